// The second pass, which checks that the envelopes nest and reconcile (R6 to R10).
//
// Within a segment, the order of the checks decides which fault is reported. R1 sets it: the
// segment's place, its elements by position, duplicate, count and control number.
part proofs/envelopes

import ./elements
import ./faults { Fault, Kind }
import ./rules/nesting
import ./rules/splitting { Piece }
import ./segments { Id, Segment, Segments }

// ISA05, ISA06 and ISA13.
type InterchangeKey = ([u8], [u8], Int)

// The input must have passed the first pass.
pub fn check(input: [u8]) {
  spec whole = splitting.split(input, none)
  proved require whole.fault is none
  claim succeeds == nesting.reconciles(whole.pieces)
  claim if fails fault { nesting.is_first_fault(fault, whole.pieces) }

  var rest = Segments(input), interchanges = Set<InterchangeKey>()
  while rest.next() is some(segment) {
    // All that has been read so far is whole interchanges that reconcile.
    invariant rest.last_id() is :iea and nesting.is_sound_before(whole.pieces, rest.last_number)
    invariant interchanges.keys() == nesting.interchange_keys(whole.pieces, rest.last_number)

    if segment.id is not :isa { fail segment.fault(:bad_order) }
    check_interchange(segment, edit rest, edit interchanges)
  }
}

// This and the next two take an opening segment, and read `rest` up to the one that closes it.
// `seen` identifies the earlier envelopes that this one may not repeat.
fn check_interchange(isa: Segment, edit rest: Segments, edit seen: Set<InterchangeKey>) {
  from isa
  spec all = (old rest).whole.pieces
  proved require is_opened(isa, :isa, rest)
    and seen.keys() == nesting.interchange_keys(all, isa.number - 1)
  claim rest.whole == old rest.whole
  claim if fails fault { nesting.is_first_fault(fault, all) }
  claim if succeeds { is_within(isa, rest) and rest.last_id() is :iea }
  claim if succeeds {
    seen.keys() == nesting.interchange_keys(all, rest.last_number)
  } by {
    joins_its_peers(isa, rest)
  }

  if elements.required(isa, 12) != "00401" { fail isa.fault(:unsupported) }
  control = elements.number(isa, 13, 9, 9)
  if not seen.add((isa.element(5), isa.element(6), control)) { fail isa.fault(:duplicate) }

  var groups = Set<Int>()
  loop {
    invariant rest.whole == old rest.whole and is_within(isa, rest)
    invariant rest.last_id() == if groups.is_empty() { :isa } else { :ge }
    invariant groups.keys() == nesting.group_controls(all, rest.last_number)

    segment = next_inside(edit rest)
    match segment.id {
      :gs => check_group(segment, edit rest, edit groups)
      :iea if not groups.is_empty() => {
        declared = declared_count(segment)
        return reconcile(segment, declared, groups.size, elements.number(segment, 2, 9, 9), control)
      }
      else => fail segment.fault(:bad_order)
    }
  }
}

fn check_group(gs: Segment, edit rest: Segments, edit seen: Set<Int>) {
  spec all = (old rest).whole.pieces
  proved require is_opened(gs, :gs, rest)
    and seen.keys() == nesting.group_controls(all, gs.number - 1)
  claim rest.whole == old rest.whole
  claim if fails fault { nesting.is_first_fault(fault, all) }
  claim if succeeds { is_within(gs, rest) and rest.last_id() is :ge }
  claim if succeeds { seen.keys() == nesting.group_controls(all, rest.last_number) } by {
    joins_its_peers(gs, rest)
  }

  if elements.required(gs, 1) != "AN" { fail gs.fault(:unsupported) }
  control = elements.number(gs, 6, 1, 9)
  if not elements.required(gs, 8).starts_with("004010") { fail gs.fault(:unsupported) }
  if not seen.add(control) { fail gs.fault(:duplicate) }

  var sets = Set<Str>()
  loop {
    invariant rest.whole == old rest.whole and is_within(gs, rest)
    invariant rest.last_id() == if sets.is_empty() { :gs } else { :se }
    invariant sets.keys() == nesting.set_controls(all, rest.last_number)

    segment = next_inside(edit rest)
    match segment.id {
      :st => check_set(segment, edit rest, edit sets)
      :ge if not sets.is_empty() => {
        declared = declared_count(segment)
        return reconcile(segment, declared, sets.size, elements.number(segment, 2, 1, 9), control)
      }
      else => fail segment.fault(:bad_order)
    }
  }
}

fn check_set(st: Segment, edit rest: Segments, edit seen: Set<Str>) {
  from st
  spec all = (old rest).whole.pieces
  proved require is_opened(st, :st, rest)
    and seen.keys() == nesting.set_controls(all, st.number - 1)
  claim rest.whole == old rest.whole
  claim if fails fault { nesting.is_first_fault(fault, all) }
  claim if succeeds { is_within(st, rest) and rest.last_id() is :se }
  claim if succeeds { seen.keys() == nesting.set_controls(all, rest.last_number) } by {
    joins_its_peers(st, rest)
  }

  if elements.required(st, 1) != "180" { fail st.fault(:unsupported) }
  control = elements.text(st, 2, 4, 9)
  if not seen.add(control) { fail st.fault(:duplicate) }

  loop {
    invariant rest.whole == old rest.whole and is_within(st, rest)
    invariant rest.last_id() is :st | :bgn | :bli | :rdr | :other

    segment = next_inside(edit rest)
    match segment.id {
      :bgn | :bli | :rdr | :other => {}
      :se => {
        declared = declared_count(segment)
        actual = segment.number - st.number + 1
        return reconcile(segment, declared, actual, elements.text(segment, 2, 4, 9), control)
      }
      :isa | :iea | :gs | :ge | :st => fail segment.fault(:bad_order)
    }
  }
}

// Returns the next segment while an envelope is open.
fn next_inside(edit rest: Segments) -> Segment {
  rest.next() else fail Fault { kind: :unclosed, segment: rest.last_number }
}

fn declared_count(trailer: Segment) -> Int { elements.number(trailer, 1, 1, 10) }

fn reconcile<T: Equal>(trailer: Segment, declared: Int, actual: Int, closing: T, opening: T) {
  claim succeeds == (declared == actual and closing == opening)
  claim if fails fault {
    fault.segment == trailer.number
      and fault.kind == trailer_fault(declared, actual, closing, opening)
  }

  if trailer_fault(declared, actual, closing, opening) is some(kind) { fail trailer.fault(kind) }
}

// Returns none if a trailer agrees with its envelope. The control numbers are text for a set, and
// numbers for a group or an interchange (R9).
fn trailer_fault<T: Equal>(declared: Int, actual: Int, closing: T, opening: T) -> Kind? {
  // P2.
  claim (result is none) == (declared == actual and closing == opening)
  claim if declared != actual { result == :count_mismatch }
  claim if declared == actual and closing != opening { result == :control_mismatch }

  if declared != actual { return :count_mismatch }
  if closing != opening { return :control_mismatch }
  none
}
