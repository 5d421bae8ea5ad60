// What a valid input holds.
import time
import ./quantities { Thousandths }
import ./rules/sets { Entry, Heading }

// Two ASCII characters, such as EA. Codes compare in byte order.
pub data Code { first: Ascii, second: Ascii }

pub Code is Ordered

pub Code is Shown {
  fn text(self) -> Text { "{Char(@first)}{Char(@second)}" }
}

pub fn Code.new(text: Str) -> Code {
  require text.size == 2 and text[0] < 128 and text[1] < 128

  Code { first: text[0], second: text[1] }
}

pub spec fn Code.bytes(self) -> [u8] { [@first, @second] }

// What a notice says apart from its items. It comes from the BGN and the ISA above that.
pub data NoticeHeading {
  bgn_number: Size,  // its BGN's segment number, which tells it from every other notice
  sender_qualifier: Code,
  sender: Text,
  is_test: Bool,
  reference: Text,
  purpose: Code,
  date: time.Date,
}

// A returned item, with its set's defaults filled in. An input can hold six million of these, so
// they share their notice's heading and borrow their text from the input.
pub data Item {
  heading: Frozen<NoticeHeading>,
  qualifier: Code,
  product: Str,
  quantity: Thousandths,
  unit: Code,
  disposition: Code,
  reason: Str?,
}

// A notice is one set (R16). Its items are at `start..end` among the input's, and there may be
// none.
pub data Notice { heading: Frozen<NoticeHeading>, start: Size, end: Size }

// Both lists are in input order.
pub data Contents { notices: List<Notice> = [], items: List<Item> = [] }

// No two notices share a BGN, and each spans just its own items.
pub spec fn Contents.is_indexed(self) -> Bool {
  (every notice in @notices { notice.spans_its_own(@items) })
    and (every later in 0..@notices.size {
      every earlier in 0..later {
        @notices[earlier].heading.bgn_number < @notices[later].heading.bgn_number
      }
    })
}

pub spec fn Notice.spans_its_own(self, items: [Item]) -> Bool {
  @start <= @end <= items.size
    and (every at in 0..items.size {
      (@start <= at < @end) == (items[at].heading.bgn_number == @heading.bgn_number)
    })
}

pub fn Contents.items_of(self, notice: Notice) -> [Item] {
  proved require notice.start <= notice.end <= @items.size

  @items[notice.start..notice.end]
}

// These four are what claims compare with the spec.
pub spec fn Contents.headings(self) -> [Heading] { @notices.map(notice => notice.heading.bytes()) }

pub spec fn Contents.entries(self) -> [Entry] { @items.map(item => item.entry()) }

pub spec fn NoticeHeading.bytes(self) -> Heading {
  Heading {
    bgn_number: @bgn_number,
    sender_qualifier: @sender_qualifier.bytes(),
    sender: @sender,
    is_test: @is_test,
    reference: @reference,
    purpose: @purpose.bytes(),
    date: date_number(@date),
  }
}

pub spec fn Item.entry(self) -> Entry {
  Entry {
    bgn_number: @heading.bgn_number,
    sender: @heading.sender,
    reference: @heading.reference,
    purpose: @heading.purpose.bytes(),
    date: date_number(@heading.date),
    qualifier: @qualifier.bytes(),
    product: @product,
    quantity: @quantity,
    unit: @unit.bytes(),
    disposition: @disposition.bytes(),
    reason: @reason else "",
  }
}

// YYYYMMDD.
pub spec fn date_number(date: time.Date) -> Int { date.year * 10_000 + date.month * 100 + date.day }
