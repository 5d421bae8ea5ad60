// What the spec makes of a return's notices (R16 to R19).
//
// The code groups the notices, sorts each group and keeps hold of the open one. This instead picks
// out each return from all of an input's `headings`, and finds a notice's items among all its
// `entries`. So a notice here is just its heading.
import ../faults { Fault }
import ./sets { Entry, Heading }

// ISA06 has a fixed width, so two are the same text exactly when they give the same `sender`.
pub spec data Key { sender_qualifier: List<u8>, sender: List<u8>, reference: List<u8> }

// Each number is a BGN's: of the notice whose items are expected, or of the one that's to blame.
pub spec type Standing = new | open(Int) | cancelled | unclear(Int)

// The date is the number YYYYMMDD.
pub spec data Status { key: Key, standing: Standing, latest: Int, notices: Int }

pub spec fn key_of(notice: Heading) -> Key {
  Key {
    sender_qualifier: notice.sender_qualifier,
    sender: notice.sender,
    reference: notice.reference,
  }
}

// R16. A return's notices, in input order.
pub spec fn notices_of(key: Key, headings: [Heading]) -> [Heading] {
  headings.filter(notice => not notice.is_test and key_of(notice) == key)
}

// Each return once, in the order in which they first appear.
pub spec fn keys(headings: [Heading]) -> [Key] {
  notice = headings.last() else return []
  earlier = keys(headings[..headings.size - 1])
  if notice.is_test or earlier.has(key_of(notice)) { earlier } else { earlier + [key_of(notice)] }
}

// R17. Earliest first, and each notice after those of its own date that came before it.
pub spec fn by_date(notices: [Heading]) -> [Heading] {
  notice = notices.last() else return []
  others = by_date(notices[..notices.size - 1])
  others.filter(other => other.date <= notice.date)
    + [notice]
    + others.filter(other => other.date > notice.date)
}

pub spec fn is_in_input_order(notices: [Heading]) -> Bool {
  notices.strictly_sorted((one, other) => one.bgn_number < other.bgn_number)
}

pub spec fn precedes(one: Heading, other: Heading) -> Bool {
  one.date < other.date or (one.date == other.date and one.bgn_number < other.bgn_number)
}

pub proof fn by_date_sorts(notices: [Heading]) {
  require is_in_input_order(notices)

  spec sorted = by_date(notices)
  claim sorted.strictly_sorted((one, other) => precedes(one, other))
  claim is_permutation(sorted, notices)

  if notices.size > 0 { by_date_sorts(notices[..notices.size - 1]) }
}

pub spec fn replay(history: [Heading], entries: [Entry]) -> Standing {
  notice = history.last() else return :new
  after(replay(history[..history.size - 1], entries), notice, entries)
}

// R17.
pub spec fn after(before: Standing, notice: Heading, entries: [Entry]) -> Standing {
  (purpose, segment) = (notice.purpose, notice.bgn_number)
  if purpose == "00" {
    match before {
      :new => :open(segment)
      :cancelled => :unclear(segment)
      :open(current) => if are_same(current, segment, entries) { before } else { :unclear(segment) }
      :unclear(_) => before
    }
  } else if purpose == "05" {
    :open(segment)
  } else if purpose == "01" {
    :cancelled
  } else if purpose == "07" {
    if before is :new { :open(segment) } else { before }
  } else {
    if before is :unclear(_) { before } else { :unclear(segment) }
  }
}

pub spec fn items_of(bgn_number: Int, entries: [Entry]) -> [Entry] {
  entries.filter(entry => entry.bgn_number == bgn_number)
}

// R18. numerals.printing_is_exact shows that two quantities print alike only if they're equal.
pub spec fn are_same(one: Int, other: Int, entries: [Entry]) -> Bool {
  opaque
  (these, those) = (items_of(one, entries), items_of(other, entries))
  these.size == those.size and every at in 0..these.size { are_alike(these[at], those[at]) }
}

pub spec fn are_alike(one: Entry, other: Entry) -> Bool {
  one.qualifier == other.qualifier
    and one.product == other.product
    and one.quantity == other.quantity
    and one.unit == other.unit
    and one.disposition == other.disposition
    and one.reason == other.reason
}

pub spec fn latest_date(notices: [Heading]) -> Int {
  claim every notice in notices { notice.date <= result }
  claim notices.is_empty() or any notice in notices { notice.date == result }

  notice = notices.last() else return 0
  if notices.size == 1 { return notice.date }
  max(latest_date(notices[..notices.size - 1]), notice.date)
}

pub spec fn status(key: Key, headings: [Heading], entries: [Entry]) -> Status {
  notices = notices_of(key, headings)
  Status {
    key,
    standing: replay(by_date(notices), entries),
    latest: latest_date(notices),
    notices: notices.size,
  }
}

pub spec fn statuses(headings: [Heading], entries: [Entry]) -> [Status] {
  keys(headings).map(key => status(key, headings, entries))
}

pub spec fn is_current(bgn_number: Int, all: [Status]) -> Bool {
  any one in all { one.standing == :open(bgn_number) }
}

pub spec fn open_entries(headings: [Heading], entries: [Entry]) -> [Entry] {
  entries.filter(entry => is_current(entry.bgn_number, statuses(headings, entries)))
}

pub spec fn are_clear(all: [Status]) -> Bool {
  every one in all { one.standing is not :unclear(_) }
}

// R19.
pub spec fn is_first_unclear(fault: Fault, all: [Status]) -> Bool {
  fault.kind is :unclear
    and (any one in all { one.standing == :unclear(fault.segment) })
    and (every one in all {
      if one.standing is :unclear(segment) { fault.segment <= segment }
    })
}
