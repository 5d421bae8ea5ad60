// What the spec asks of a set's contents, and which items they hold (R11 to R15).
//
// The code reads forward and carries a set's details along. This instead works out each item by
// itself, from the segments around its BLI. `all` is the segments of an input whose envelopes
// reconcile, and `at` counts from 0.
import ../faults { Fault, Kind }
import ./forms { given, optional, required }
import ./nesting { id_before }
import ./numerals
import ./splitting { Piece, latest }

// An item's ten fields. The date is the number YYYYMMDD, and the quantity is in thousandths.
pub spec data Entry {
  bgn_number: Int,  // says which notice it's in, and isn't printed
  sender: List<u8>,
  reference: List<u8>,
  purpose: List<u8>,
  date: Int,
  qualifier: List<u8>,
  product: List<u8>,
  quantity: Int,
  unit: List<u8>,
  disposition: List<u8>,
  reason: List<u8>,
}

// An entry for each BLI before `end`, in order.
pub spec fn entries(all: [Piece], end: Int) -> [Entry] {
  require 0 <= end <= all.size

  if end == 0 { return [] }
  entries(all, end - 1) + if all[end - 1].id is :bli { [entry_at(all, end - 1)] } else { [] }
}

pub spec fn entry_at(all: [Piece], at: Int) -> Entry {
  require 0 <= at < all.size

  (bgn, bli) = (all[latest(all, at, :bgn)], all[at])
  Entry {
    bgn_number: latest(all, at, :bgn) + 1,
    sender: sender(all, at),
    reference: reference(bgn),
    purpose: bgn.element(1),
    date: forms.number(bgn, 3),
    qualifier: bli.element(1),
    product: bli.element(2),
    quantity: numerals.thousandths_in(bli.element(3)) else 0,
    unit: unit(bli),
    disposition: own_or_default(all, at, 1),
    reason: own_or_default(all, at, 2),
  }
}

// What a BGN and its ISA say of a notice (R16). `bgn_number` is the BGN's segment number.
pub spec data Heading {
  bgn_number: Int,
  sender_qualifier: List<u8>,
  sender: List<u8>,
  is_test: Bool,
  reference: List<u8>,
  purpose: List<u8>,
  date: Int,
}

// A heading for each BGN before `end`, in order.
pub spec fn headings(all: [Piece], end: Int) -> [Heading] {
  require 0 <= end <= all.size

  if end == 0 { return [] }
  headings(all, end - 1) + if all[end - 1].id is :bgn { [heading_at(all, end - 1)] } else { [] }
}

pub spec fn heading_at(all: [Piece], at: Int) -> Heading {
  require 0 <= at < all.size

  (isa, bgn) = (all[latest(all, at, :isa)], all[at])
  Heading {
    bgn_number: at + 1,
    sender_qualifier: isa.element(5),
    sender: sender(all, at),
    is_test: is_test(isa),
    reference: reference(bgn),
    purpose: bgn.element(1),
    date: forms.number(bgn, 3),
  }
}

pub spec fn sender(all: [Piece], at: Int) -> [u8] {
  require 0 <= at <= all.size, not all.is_empty()

  all[latest(all, at, :isa)].element(6).trim_end_chars(" ")
}

// R16.
pub spec fn is_test(isa: Piece) -> Bool { isa.element(15) == "T" or isa.element(15) == "t" }

// R11.
pub spec fn reference(bgn: Piece) -> [u8] { bgn.element(2).trim_end_chars(" ") }

// R12.
pub spec fn unit(bli: Piece) -> [u8] {
  if given(bli, 4).is_empty() { "EA" } else { bli.element(4) }
}

// R14. An element of the RDR of the item at `at`, or else of its set's.
pub spec fn own_or_default(all: [Piece], at: Int, position: Int) -> [u8] {
  require 0 <= at < all.size

  own = rdr_element(all, at + 1, position)
  if own.is_empty() { rdr_element(all, latest(all, at, :st) + 1, position) } else { own }
}

// R13. An element of the first RDR from `at` on. It's empty if a BLI or an SE comes first.
pub spec fn rdr_element(all: [Piece], at: Int, position: Int) -> [u8] {
  require 0 <= at
  decreases all.size - at
  claim result.is_empty() or any byte in result { byte != ' ' }

  if at >= all.size or all[at].id is :bli | :se { return [] }
  if all[at].id is :rdr { given(all[at], position) } else { rdr_element(all, at + 1, position) }
}

pub spec fn is_sound_before(all: [Piece], end: Int) -> Bool {
  0 <= end <= all.size and every at in 0..end { fault_at(all, at) is none }
}

// R1.
pub spec fn is_first_fault(fault: Fault, all: [Piece]) -> Bool {
  any at in 0..all.size { is_found_at(fault, all, at) }
}

pub spec fn is_found_at(fault: Fault, all: [Piece], at: Int) -> Bool {
  0 <= at < all.size
    and is_sound_before(all, at)
    and fault_at(all, at) == (fault.kind, fault.segment)
}

// The fault that's found on reaching `at`, and the number of the segment that it names. An item
// with no disposition is found ahead of any fault in the segment that ends it (R14).
pub spec fn fault_at(all: [Piece], at: Int) -> (Kind, Int)? {
  require 0 <= at < all.size

  if ends_item_without_disposition(all, at) { return (:no_disposition, owner(all, at) + 1) }
  (try segment_fault(all, at), at + 1)
}

pub spec fn ends_item_without_disposition(all: [Piece], at: Int) -> Bool {
  require 0 <= at < all.size

  bli = owner(all, at)
  all[at].id is :bli | :se and all[bli].id is :bli and own_or_default(all, bli, 1).is_empty()
}

// The BLI that the segment at `at` comes under, or the ST if it's before the set's first BLI.
pub spec fn owner(all: [Piece], at: Int) -> Int {
  require 0 <= at <= all.size

  max(latest(all, at, :st), latest(all, at, :bli))
}

// The owner of the segment at `at` has had an RDR already.
pub spec fn has_rdr(all: [Piece], at: Int) -> Bool {
  require 0 <= at <= all.size

  latest(all, at, :rdr) > owner(all, at)
}

// R1 gives the order within a segment.
pub spec fn segment_fault(all: [Piece], at: Int) -> Kind? {
  require 0 <= at < all.size

  id = all[at].id
  is_first = id_before(all, at) is :st
  if is_first and id is not :bgn { return :missing_segment }
  if element_fault(all[at]) is some(kind) { return kind }
  if id is :bgn and not is_first { return :duplicate }
  if id is :rdr and has_rdr(all, at) { return :duplicate }
  none
}

// R11 to R13.
pub spec fn element_fault(piece: Piece) -> Kind? {
  opaque
  match piece.id {
    :bgn => required(piece, 1, :text(2, 2))
      else required(piece, 2, :text(1, 30))
      else required(piece, 3, :date)
    :bli => required(piece, 1, :text(2, 2))
      else required(piece, 2, :text(1, 48))
      else required(piece, 3, :quantity)
      else optional(piece, 4, :text(2, 2))
    :rdr => optional(piece, 1, :text(2, 2)) else optional(piece, 2, :text(2, 3))
    else => none
  }
}
