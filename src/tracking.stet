// Works out where each return stands after all of its notices (R16 to R19).
part proofs/tracking

import time
import ./faults { Fault }
import ./items { Code, Contents, Item, Notice, NoticeHeading }
import ./rules/returns { Key, Standing, Status, is_in_input_order, precedes }
import ./rules/sets { Heading }

// The purposes that R17 names.
const original_code = Code("00")
const cancellation_code = Code("01")
const replacement_code = Code("05")
const copy_code = Code("07")

// An open return has the items of one notice. An unclear one has the number of the BGN that made it
// so.
pub type State = open(Notice) | cancelled | unclear(segment: Size)

pub data Return { key: ReturnKey, state: State, latest: time.Date, notices: Size }

// ISA05, and ISA06 and BGN02 without their trailing spaces.
pub data ReturnKey { sender_qualifier: Code, sender: Str, reference: Str }

// These three are what claims compare with the spec.
pub spec fn Return.status(self) -> Status {
  Status {
    key: @key.bytes(),
    standing: @state.standing(),
    latest: items.date_number(@latest),
    notices: @notices,
  }
}

pub spec fn ReturnKey.bytes(self) -> Key {
  Key { sender_qualifier: @sender_qualifier.bytes(), sender: @sender, reference: @reference }
}

pub spec fn State.standing(self) -> Standing {
  match self {
    :open(notice) => :open(notice.heading.bgn_number)
    :cancelled => :cancelled
    :unclear(segment) => :unclear(segment)
  }
}

// Returns them in the order in which they first appear.
pub fn all_returns(contents: Contents) -> List<Return> {
  proved require contents.is_indexed()
  claim result.map(found => found.status())
    == returns.statuses(contents.headings(), contents.entries())
  claim never panics
  claim terminates

  by_return(contents.notices).map((key, notices) => follow(key, notices, contents))
}

// Returns the items of the returns that end open, in input order. Fails if any ends unclear.
pub fn open_items(take contents: Contents) -> List<Item> {
  spec headings = (old contents).headings()
  spec entries = (old contents).entries()
  proved require contents.is_indexed()
  claim succeeds == returns.are_clear(returns.statuses(headings, entries))
  claim if fails fault {
    returns.is_first_unclear(fault, returns.statuses(headings, entries))
  }

  claim if succeeds {
    result.map(item => item.entry()) == returns.open_entries(headings, entries)
  }

  claim never panics
  claim terminates

  current = current_notices(all_returns(contents))
  (take contents.items).into_filtered(item => current.has(item.heading.bgn_number))
}

// Returns the BGN numbers of the notices whose items are still expected.
fn current_notices(found: [Return]) -> Set<Size> {
  spec statuses = found.map(each_return => each_return.status())
  claim succeeds == returns.are_clear(statuses)
  claim if fails fault { returns.is_first_unclear(fault, statuses) }
  claim if succeeds {
    every segment: Size { result.has(segment) == returns.is_current(segment, statuses) }
  }

  var current = Set<Size>(), unclear = List<Size>()
  for at, each_return in found {
    invariant every segment: Size {
      current.has(segment) == any earlier in 0..at { statuses[earlier].standing == :open(segment) }
    }

    invariant every segment in unclear {
      any earlier in 0..at { statuses[earlier].standing == :unclear(segment) }
    }

    invariant every earlier in 0..at {
      if found[earlier].state is :unclear(segment) { unclear.has(segment) }
    }

    match each_return.state {
      :open(notice) => _ = current.add(notice.heading.bgn_number)
      :cancelled => {}
      :unclear(segment) => unclear.push(segment)
    }
  }

  if unclear.min() is some(segment) { fail Fault { kind: :unclear, segment } }
  current
}

fn by_return(notices: [Notice]) -> Map<ReturnKey, List<Notice>> {
  claim result.keys().map(key => key.bytes()) == returns.keys(headings_of(notices))
  claim every key, group in result { is_group(group, key, notices) }

  var groups = Map<ReturnKey, List<Notice>>()
  for at, notice in notices {
    invariant groups.keys().map(key => key.bytes()) == returns.keys(headings_of(notices[..at]))
    invariant every key, group in groups { is_group(group, key, notices[..at]) }
    invariant every earlier in notices[..at] {
      earlier.heading.is_test or groups.has(key_of(earlier.heading))
    }

    if not notice.heading.is_test {
      groups.get_or_insert(key_of(notice.heading), []).push(notice)
    }
  }

  groups
}

fn key_of(heading: NoticeHeading) -> ReturnKey {
  ReturnKey {
    sender_qualifier: heading.sender_qualifier,
    sender: heading.sender,
    reference: heading.reference,
  }
}

// `notices` is one return's, in input order.
fn follow(key: ReturnKey, notices: [Notice], contents: Contents) -> Return {
  from key
  proved require contents.is_indexed() and is_group(notices, key, contents.notices)
  claim result.status() == returns.status(key.bytes(), contents.headings(), contents.entries())

  proof group_has_its_notices(notices, key, contents)
  history = by_date(notices)
  Return {
    key,
    state: settle(history, contents),
    latest: history[history.size - 1].heading.date,
    notices: history.size,
  }
}

fn by_date(notices: [Notice]) -> List<Notice> {
  proved require is_in_input_order(headings_of(notices))
  claim headings_of(result) == returns.by_date(headings_of(notices))
  claim is_permutation(result, notices) and result.size == notices.size
  claim every notice in result {
    notice.heading.bytes().date <= result[result.size - 1].heading.bytes().date
  }

  history = notices.sorted_by(notice => (notice.heading.date, notice.heading.bgn_number))
  proof sorts_by_date(history, notices)
  history
}

fn settle(history: [Notice], contents: Contents) -> State {
  proved require history.size > 0
    and every notice in history { notice.spans_its_own(contents.items) }
  claim result.standing() == returns.replay(headings_of(history), contents.entries())

  var state = apply(none, history[0], contents)
  for at in 1..history.size {
    invariant state.standing() == returns.replay(headings_of(history)[..at], contents.entries())

    state = apply(state, history[at], contents)
  }

  state
}

// R17. A return that's new has no state yet.
fn apply(before: State?, notice: Notice, contents: Contents) -> State {
  proved require notice.spans_its_own(contents.items)
  proved require if before is some(:open(current)) { current.spans_its_own(contents.items) }
  claim result.standing()
    == returns.after(before?.standing() else :new, notice.heading.bytes(), contents.entries())
  claim if result is :open(current) { current.spans_its_own(contents.items) }

  purpose = notice.heading.purpose
  if purpose == replacement_code { return :open(notice) }
  if purpose == cancellation_code { return :cancelled }
  if purpose == copy_code { return before else :open(notice) }
  match before {
    some(:unclear(segment)) => :unclear(segment)
    none if purpose == original_code => :open(notice)
    some(:open(current)) if purpose == original_code and are_same(current, notice, contents) =>
      :open(current)
    else => :unclear(notice.heading.bgn_number)
  }
}

// R18. The sizes come first, so that a short notice costs little however long the open one is.
fn are_same(one: Notice, other: Notice, contents: Contents) -> Bool {
  proved require one.spans_its_own(contents.items) and other.spans_its_own(contents.items)
  claim result
    == returns.are_same(one.heading.bgn_number, other.heading.bgn_number, contents.entries())

  proof slices_its_entries(one, contents)
  proof slices_its_entries(other, contents)
  (these, those) = (contents.items_of(one), contents.items_of(other))
  if these.size != those.size { return false }
  for at, item in these {
    if details(item) != details(those[at]) { return false }
  }

  true
}

// The last six fields of an item's line.
fn details(item: Item) -> (Code, Str, Int, Code, Code, Str) {
  (item.qualifier, item.product, item.quantity, item.unit, item.disposition, item.reason else "")
}
