// The third pass, which reads the items of each transaction set (R11 to R15).
part proofs/contents

import time
import ./elements
import ./faults { Fault }
import ./items { Code, Contents, Item, Notice, NoticeHeading }
import ./quantities { Thousandths }
import ./rules/forms
import ./rules/nesting
import ./rules/numerals
import ./rules/sets { rdr_element }
import ./rules/splitting { Piece, Split, latest }
import ./segments { Segment, Segments }

const default_unit = Code("EA")

// What an ISA says of the notices under it.
type Origin { qualifier: Code, sender: Str, is_test: Bool }

spec fn Origin.is_from(self, isa: Piece) -> Bool {
  @qualifier.bytes() == isa.element(5)
    and @sender == isa.element(6).trim_end_chars(" ")
    and @is_test == sets.is_test(isa)
}

// What a BGN says.
type Beginning { purpose: Code, reference: Str, date: time.Date }

// What a BLI says, and its segment's number.
type ItemLine { segment: Int, qualifier: Code, product: Str, quantity: Thousandths, unit: Code }

// What an RDR says.
type Handling { disposition: Code? = none, reason: Str? = none }

// An empty element stands for one that isn't given.
spec fn Handling.says(self, disposition: [u8], reason: [u8]) -> Bool {
  (@disposition?.bytes() else []) == disposition and (@reason else "") == reason and @reason != ""
}

// The input must have passed the first two passes.
pub fn read(input: [u8]) -> Contents {
  spec whole = splitting.split(input, none)
  spec all = whole.pieces
  proved require whole.fault is none and nesting.reconciles(all)
  claim succeeds == sets.is_sound_before(all, all.size)
  claim if succeeds {
    result.items.map(item => item.entry()) == sets.entries(all, all.size)
  }

  claim if succeeds {
    result.headings() == sets.headings(all, all.size) and result.is_indexed()
  }

  claim if fails fault { sets.is_first_fault(fault, all) }

  proof reconciled_is_in_order(whole)
  var rest = Segments(input), origin: Origin? = none, found = Contents {}
  while rest.next() is some(segment) {
    invariant rest.whole == whole and rest.last_id() is :isa | :gs | :se | :ge | :iea
    invariant sets.is_sound_before(all, rest.last_number)
      and lists(found.items, all, rest.last_number)
    invariant has_notices(found, all, rest.last_number)
    invariant if rest.last_number > 0 {
      origin is some(known) and known.is_from(all[latest(all, rest.last_number, :isa)])
    }

    decreases all.size - rest.last_number

    if segment.id is :isa { origin = read_origin(segment) }
    if segment.id is :st {
      read_set(origin else panic("the first pass found a header first"), edit rest, edit found)
    }
  }

  found
}

// Reads from just after an ST up to its SE, and adds its notice and its items to `found`.
fn read_set(origin: Origin, edit rest: Segments, edit found: Contents) {
  spec all = (old rest).whole.pieces
  spec start = (old rest).last_number
  proved require is_in_order(rest.whole) and rest.last_id() is :st
  proved require sets.is_sound_before(all, start) and lists(found.items, all, start)
  proved require has_notices(found, all, start) and origin.is_from(all[latest(all, start, :isa)])
  claim rest.whole == old rest.whole
  claim if fails fault { sets.is_found_at(fault, all, rest.last_number - 1) }
  claim if succeeds {
    rest.last_id() is :se
      and start < rest.last_number
      and sets.is_sound_before(all, rest.last_number)
      and lists(found.items, all, rest.last_number)
      and latest(all, rest.last_number, :isa) == latest(all, start, :isa)
  }

  claim if succeeds { has_notices(found, all, rest.last_number) }

  heading = Frozen.of(read_heading(origin, edit rest))
  first_item = found.items.size
  read_items(heading, edit rest, edit found.items)
  found.notices.push(Notice { heading, start: first_item, end: found.items.size })

  spec notice = found.notices[found.notices.size - 1]
  proof stays_indexed(old found, found, notice, start, rest.last_number)
}

// Reads the segment after an ST, which has to be a BGN (R11).
fn read_heading(origin: Origin, edit rest: Segments) -> NoticeHeading {
  spec all = (old rest).whole.pieces
  spec start = (old rest).last_number
  proved require is_in_order(rest.whole) and rest.last_id() is :st
  proved require sets.is_sound_before(all, start) and origin.is_from(all[latest(all, start, :isa)])
  claim rest.whole == old rest.whole
  claim if fails fault { sets.is_found_at(fault, all, rest.last_number - 1) }
  claim if succeeds {
    rest.last_id() is :bgn
      and rest.last_number == start + 1
      and sets.is_sound_before(all, start + 1)
      and result.bytes() == sets.heading_at(all, start)
  }

  first = next_in_set(edit rest)
  if first.id is not :bgn { fail first.fault(:missing_segment) }
  beginning = read_beginning(first)
  NoticeHeading {
    bgn_number: first.number,
    sender_qualifier: origin.qualifier,
    sender: origin.sender,
    is_test: origin.is_test,
    reference: beginning.reference,
    purpose: beginning.purpose,
    date: beginning.date,
  }
}

// Reads from just after a set's BGN up to its SE, and adds its items to `found` (R12 to R14).
fn read_items(heading: Frozen<NoticeHeading>, edit rest: Segments, edit found: List<Item>) {
  spec all = (old rest).whole.pieces
  spec start = (old rest).last_number
  proved require is_in_order(rest.whole) and rest.last_id() is :bgn
  proved require sets.is_sound_before(all, start) and lists(found, all, start)
  proved require heading.bytes() == sets.heading_at(all, start - 1)
  claim rest.whole == old rest.whole
  claim if fails fault { sets.is_found_at(fault, all, rest.last_number - 1) }
  claim if succeeds {
    rest.last_id() is :se
      and sets.is_sound_before(all, rest.last_number)
      and stays_in_set(all, start, rest.last_number)
      and lists(found, all, rest.last_number)
      and extends(found, old found, start)
  }

  (defaults, first_boundary) = read_to_boundary(edit rest)
  var boundary = first_boundary
  while boundary.id is :bli {
    spec at = boundary.number - 1

    invariant rest.whole == old rest.whole and is_reached(boundary, rest)
    invariant boundary.id is :bli | :se and stays_in_set(all, start, at)
    invariant not sets.ends_item_without_disposition(all, at)
    invariant lists(found, all, at) and extends(found, old found, start)
    decreases all.size - rest.last_number

    line = read_item_line(boundary)
    (own, next_boundary) = read_to_boundary(edit rest)
    found.push(complete_item(heading, line, own, defaults))
    boundary = next_boundary

    // These keep the search for the invariant's proof short.
    prove found[found.size - 1].entry() == sets.entry_at(all, at)
    prove sets.entries(all, boundary.number - 1) == sets.entries(all, at) + [sets.entry_at(all, at)]
  }
}

// Reads up to the next BLI or SE. Returns what the RDR on the way said, and that BLI or SE. It
// isn't checked yet, because a fault of the item that it ends comes first (R14).
fn read_to_boundary(edit rest: Segments) -> (Handling, Segment) {
  spec all = (old rest).whole.pieces
  spec start = (old rest).last_number
  spec disposition = rdr_element(all, start, 1)
  spec reason = rdr_element(all, start, 2)
  proved require is_in_order(rest.whole) and rest.last_id() is :bgn | :bli
  proved require sets.is_sound_before(all, start) and not sets.has_rdr(all, start)
  claim rest.whole == old rest.whole
  claim if fails fault { sets.is_found_at(fault, all, rest.last_number - 1) }
  claim if succeeds {
    (said, boundary) = result
    said.says(disposition, reason)
      and boundary.id is :bli | :se
      and is_reached(boundary, rest)
      and begins_nothing(all, start, boundary.number - 1)
  }

  var handling: Handling? = none
  loop {
    spec at = rest.last_number

    invariant rest.whole == old rest.whole and rest.last_id() is :bgn | :bli | :rdr | :other
    invariant sets.is_sound_before(all, at) and begins_nothing(all, start, at)
    invariant sets.has_rdr(all, at) == (handling is not none)
    invariant if handling is some(said) {
      said.says(disposition, reason)
    } else {
      rdr_element(all, at, 1) == disposition and rdr_element(all, at, 2) == reason
    }

    segment = next_in_set(edit rest)

    // A repeated segment has its elements checked before it's called a duplicate (R1).
    match segment.id {
      :bli | :se => return (handling else Handling {}, segment)
      :bgn => {
        _ = read_beginning(segment)
        fail segment.fault(:duplicate)
      }
      :rdr => {
        given = read_handling(segment)
        if handling is not none { fail segment.fault(:duplicate) }
        handling = given
      }
      :other => {}
      :isa | :iea | :gs | :ge | :st => panic("the second pass found the envelopes in order")
    }
  }
}

fn next_in_set(edit rest: Segments) -> Segment {
  rest.next() else panic("the second pass found every set closed")
}

// An item takes its disposition and its reason, each separately, from its own RDR or else from its
// set's defaults (R14).
fn complete_item(
  heading: Frozen<NoticeHeading>,
  line: ItemLine,
  own: Handling,
  defaults: Handling,
) -> Item {
  from line, own, defaults
  claim fails == (own.disposition is none and defaults.disposition is none)
  claim if succeeds {
    result.disposition
      == if own.disposition is none { defaults.disposition } else { own.disposition }
  }

  claim if succeeds {
    result.reason == if own.reason is none { defaults.reason } else { own.reason }
  }

  claim if fails fault {
    fault == Fault { kind: :no_disposition, segment: line.segment }
  }

  // The rest is its own BLI's and its own set's.
  claim if succeeds {
    result.heading == heading
      and result.qualifier == line.qualifier
      and result.product == line.product
      and result.quantity == line.quantity
      and result.unit == line.unit
  }

  disposition = own.disposition
    else defaults.disposition
    else fail Fault { kind: :no_disposition, segment: line.segment }

  Item {
    heading,
    qualifier: line.qualifier,
    product: line.product,
    quantity: line.quantity,
    unit: line.unit,
    disposition,
    reason: own.reason else defaults.reason,
  }
}

fn read_origin(isa: Segment) -> Origin {
  proved require isa.id is :isa
  claim result.is_from(isa.piece())

  Origin {
    qualifier: Code(header_text(isa, 5)),
    sender: header_text(isa, 6).trim_end_chars(" "),
    is_test: header_text(isa, 15) is "T" | "t",
  }
}

fn header_text(isa: Segment, position: Int) -> Str {
  isa.element(position).utf8() else panic("the first pass found the header's elements printable")
}

// This and the next two read their elements by position, so that the first fault is the one
// reported.
fn read_beginning(bgn: Segment) -> Beginning {
  spec piece = bgn.piece()
  proved require bgn.id is :bgn
  claim if sets.element_fault(piece) is some(kind) {
    fails fault and fault == bgn.fault(kind)
  } else {
    succeeds
  }

  claim if succeeds {
    result.purpose.bytes() == piece.element(1)
      and result.reference == sets.reference(piece)
      and items.date_number(result.date) == forms.number(piece, 3)
  }

  Beginning {
    purpose: elements.code(bgn, 1),
    reference: elements.text(bgn, 2, 1, 30).trim_end_chars(" "),
    date: elements.date(bgn, 3),
  }
}

fn read_item_line(bli: Segment) -> ItemLine {
  spec piece = bli.piece()
  proved require bli.id is :bli
  claim if sets.element_fault(piece) is some(kind) {
    fails fault and fault == bli.fault(kind)
  } else {
    succeeds
  }

  claim if succeeds {
    result.segment == bli.number
      and result.qualifier.bytes() == piece.element(1)
      and result.product == piece.element(2)
      and numerals.thousandths_in(piece.element(3)) == result.quantity
      and result.unit.bytes() == sets.unit(piece)
  }

  ItemLine {
    segment: bli.number,
    qualifier: elements.code(bli, 1),
    product: elements.text(bli, 2, 1, 48),
    quantity: elements.quantity(bli, 3),
    unit: elements.optional_code(bli, 4) else default_unit,
  }
}

fn read_handling(rdr: Segment) -> Handling {
  spec piece = rdr.piece()
  proved require rdr.id is :rdr
  claim if sets.element_fault(piece) is some(kind) {
    fails fault and fault == rdr.fault(kind)
  } else {
    succeeds
  }

  claim if succeeds { result.says(forms.given(piece, 1), forms.given(piece, 2)) }

  Handling {
    disposition: elements.optional_code(rdr, 1),
    reason: elements.optional_text(rdr, 2, 2, 3),
  }
}
