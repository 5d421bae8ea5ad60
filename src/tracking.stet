// Works out where each return stands after all of its notices (R16 to R19).
import time
import ./faults { Fault }
import ./items { Code, Contents, Item, Notice, Transaction }

const original = Code("00")
const cancellation = Code("01")
const replacement = Code("05")
const duplicate = Code("07")

// An open return has the items of one set. An unclear one has the number of the BGN that made it
// so.
pub type State = open(Transaction) | cancelled | unclear(segment: Size)

pub data Return { sender: Str, reference: Str, state: State, latest: time.Date, notices: Size }

// ISA05, ISA06 and BGN02. ISA06 has a fixed width, so trimming it has made no two senders alike.
type ReturnKey = (Code, Str, Str)

// Returns them in the order in which they first appear.
pub fn returns(contents: Contents) -> List<Return> {
  by_return(contents.sets).map((key, sets) => {
    history = sets.sorted_by(set => (set.notice.date, set.notice.segment))
    Return {
      sender: key.1,
      reference: key.2,
      state: settle(history, contents),
      latest: history[history.size - 1].notice.date,
      notices: history.size,
    }
  })
}

// Returns the items of the returns that end open, in input order. Fails if any ends unclear.
pub fn open_items(take contents: Contents) -> List<Item> {
  current = current_notices(returns(contents))
  (take contents.items).into_filtered(item => current.has(item.notice.segment))
}

// Returns the BGN numbers of the notices whose items are still expected.
fn current_notices(found: [Return]) -> Set<Size> {
  var current = Set<Size>(), unclear = List<Size>()
  for each_return in found {
    match each_return.state {
      :open(set) => _ = current.add(set.notice.segment)
      :cancelled => {}
      :unclear(segment) => unclear.push(segment)
    }
  }

  if unclear.min() is some(segment) { fail Fault { kind: :unclear, segment } }
  current
}

fn by_return(sets: [Transaction]) -> Map<ReturnKey, List<Transaction>> {
  var groups = Map<ReturnKey, List<Transaction>>()
  for set in sets {
    if not set.notice.is_test { groups.get_or_insert(key_of(set.notice), []).push(set) }
  }

  groups
}

fn key_of(notice: Notice) -> ReturnKey {
  (notice.sender_qualifier, notice.sender, notice.reference)
}

fn settle(history: [Transaction], contents: Contents) -> State {
  var state = apply(none, history[0], contents)
  for set in history[1..] { state = apply(state, set, contents) }
  state
}

// R17. A return that's new has no state yet.
fn apply(before: State?, set: Transaction, contents: Contents) -> State {
  purpose = set.notice.purpose
  if purpose == replacement { return :open(set) }
  if purpose == cancellation { return :cancelled }
  if purpose == duplicate { return before else :open(set) }
  match before {
    some(:unclear(segment)) => :unclear(segment)
    none | some(:cancelled) if purpose == original => :open(set)
    some(:open(current))
      if purpose == original and are_same(contents.items_of(current), contents.items_of(set)) =>
        :open(current)
    else => :unclear(set.notice.segment)
  }
}

// R18. The sizes come first, so that a short notice costs little however long the open one is.
fn are_same(these: [Item], those: [Item]) -> Bool {
  if these.size != those.size { return false }
  for at, item in these {
    if details(item) != details(those[at]) { return false }
  }

  true
}

// The last six fields of an item's line.
fn details(item: Item) -> (Code, Str, Int, Code, Code, Str?) {
  (item.qualifier, item.product, item.quantity, item.unit, item.disposition, item.reason)
}
