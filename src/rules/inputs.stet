// What the spec makes of a whole input, by putting its three passes together (R1). An input
// is any bytes, so it may be one file or several joined.
import ../faults { Fault }
import ./returns { Status }
import ./nesting
import ./sets { Entry, Heading }
import ./splitting { Piece }

// An input's segments, up to the first that can't be split.
pub spec fn pieces(input: [u8]) -> [Piece] { splitting.split(input, none).pieces }

pub spec fn is_valid(input: [u8]) -> Bool {
  whole = splitting.split(input, none)
  all = whole.pieces
  not is_empty(input)
    and whole.fault is none
    and nesting.reconciles(all)
    and sets.is_sound_before(all, all.size)
}

// R2.
pub spec fn is_empty(input: [u8]) -> Bool {
  every byte in input { byte is ' ' | '\r' | '\n' }
}

// The items of a valid input.
pub spec fn entries(input: [u8]) -> [Entry] {
  all = pieces(input)
  sets.entries(all, all.size)
}

// The notices of a valid input, tests included.
pub spec fn headings(input: [u8]) -> [Heading] {
  all = pieces(input)
  sets.headings(all, all.size)
}

// Where each return of a valid input stands.
pub spec fn statuses(input: [u8]) -> [Status] { returns.statuses(headings(input), entries(input)) }

// The items of its open returns.
pub spec fn open_entries(input: [u8]) -> [Entry] {
  returns.open_entries(headings(input), entries(input))
}

// It's the first fault of the earliest pass that has one.
pub spec fn is_first_fault(fault: Fault, input: [u8]) -> Bool {
  whole = splitting.split(input, none)
  all = whole.pieces
  if whole.fault is some(kind) { return fault.kind == kind and fault.segment == all.size + 1 }
  if not nesting.reconciles(all) { return nesting.is_first_fault(fault, all) }
  sets.is_first_fault(fault, all)
}
