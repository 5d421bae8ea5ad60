// What a valid input holds.
import time
import ./quantities { Thousandths }
import ./rules/sets { Entry, Heading }

// Two ASCII characters, such as EA. Codes compare in byte order.
pub data Code { first: Ascii, second: Ascii }

pub Code is Ordered

pub Code is Shown {
  fn text(self) -> Text { "{Char(@first)}{Char(@second)}" }
}

pub fn Code.new(text: Str) -> Code {
  require text.size == 2 and text[0] < 128 and text[1] < 128

  Code { first: text[0], second: text[1] }
}

pub spec fn Code.bytes(self) -> [u8] { [@first, @second] }

// What all the items of one transaction set have in common.
pub data Notice {
  segment: Size,  // its BGN's number, which tells it from every other notice
  sender_qualifier: Code,
  sender: Text,
  is_test: Bool,
  reference: Text,
  purpose: Code,
  date: time.Date,
}

// A returned item, with its set's defaults filled in. An input can hold six million of these, so
// they share their notice and borrow their text from the input.
pub data Item {
  notice: Frozen<Notice>,
  qualifier: Code,
  product: Str,
  quantity: Thousandths,
  unit: Code,
  disposition: Code,
  reason: Str?,
}

// A transaction set. Its items are at `start..end` among the input's, and there may be none.
pub data Transaction { notice: Frozen<Notice>, start: Size, end: Size }

// Both lists are in input order.
pub data Contents { sets: List<Transaction> = [], items: List<Item> = [] }

// No two sets share a BGN, and each spans just its own items.
pub spec fn Contents.is_indexed(self) -> Bool {
  (every set in @sets { set.spans_its_own(@items) })
    and (every later in 0..@sets.size {
      every earlier in 0..later { @sets[earlier].notice.segment < @sets[later].notice.segment }
    })
}

pub spec fn Transaction.spans_its_own(self, items: [Item]) -> Bool {
  @start <= @end <= items.size
    and (every at in 0..items.size {
      (@start <= at < @end) == (items[at].notice.segment == @notice.segment)
    })
}

pub fn Contents.items_of(self, set: Transaction) -> [Item] {
  proved require set.start <= set.end <= @items.size

  @items[set.start..set.end]
}

// These four are what claims compare with the spec.
pub spec fn Contents.headings(self) -> [Heading] { @sets.map(set => set.heading()) }

pub spec fn Contents.entries(self) -> [Entry] { @items.map(item => item.entry()) }

pub spec fn Transaction.heading(self) -> Heading {
  Heading {
    segment: @notice.segment,
    sender_qualifier: @notice.sender_qualifier.bytes(),
    sender: @notice.sender,
    is_test: @notice.is_test,
    reference: @notice.reference,
    purpose: @notice.purpose.bytes(),
    date: date_number(@notice.date),
  }
}

pub spec fn Item.entry(self) -> Entry {
  Entry {
    notice: @notice.segment,
    sender: @notice.sender,
    reference: @notice.reference,
    purpose: @notice.purpose.bytes(),
    date: date_number(@notice.date),
    qualifier: @qualifier.bytes(),
    product: @product,
    quantity: @quantity,
    unit: @unit.bytes(),
    disposition: @disposition.bytes(),
    reason: @reason else "",
  }
}

// YYYYMMDD.
pub spec fn date_number(date: time.Date) -> Int { date.year * 10_000 + date.month * 100 + date.day }
