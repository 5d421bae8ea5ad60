// What the spec asks of the envelopes (R6 to R10).
//
// The code descends through the envelopes and keeps what it has seen. This instead judges each
// segment by looking back at those before it. `all` is an input's segments, and `at` counts from 0.
import ../faults { Fault, Kind }
import ../segments { Id }
import ./forms { number, required }
import ./splitting { Piece, latest }

// Every envelope is in its place, is well formed, is closed, and agrees with its trailer.
pub spec fn reconciles(all: [Piece]) -> Bool {
  is_sound_before(all, all.size) and id_before(all, all.size) is :iea
}

// R1. The input is only unclosed if none of its segments has a fault.
pub spec fn is_first_fault(fault: Fault, all: [Piece]) -> Bool {
  at = fault.segment - 1
  if not (0 <= at < all.size) { return false }
  if fault.kind is :unclosed {
    at == all.size - 1 and is_sound_before(all, all.size) and all[at].id is not :iea
  } else {
    is_sound_before(all, at) and fault_at(all, at) == fault.kind
  }
}

pub spec fn is_sound_before(all: [Piece], end: Int) -> Bool {
  0 <= end <= all.size and every at in 0..end { fault_at(all, at) is none }
}

// R1 gives the order within a segment.
pub spec fn fault_at(all: [Piece], at: Int) -> Kind? {
  require 0 <= at < all.size

  if not may_follow(id_before(all, at), all[at].id) { return :bad_order }
  if element_fault(all[at]) is some(kind) { return kind }
  if is_repeat(all, at) { return :duplicate }
  mismatch(all, at)
}

// No envelope is open at the start of the input, just as after an IEA.
pub spec fn id_before(all: [Piece], at: Int) -> Id {
  require 0 <= at <= all.size

  if at == 0 { :iea } else { all[at - 1].id }
}

// R6. Which envelopes are open can be told from the previous segment alone.
pub spec fn may_follow(previous: Id, id: Id) -> Bool {
  match previous {
    :iea => id is :isa
    :isa => id is :gs
    :gs => id is :st
    :st | :bgn | :bli | :rdr | :other => id is :bgn | :bli | :rdr | :other | :se
    :se => id is :st | :ge
    :ge => id is :gs | :iea
  }
}

// R7 and R8.
pub spec fn element_fault(piece: Piece) -> Kind? {
  match piece.id {
    :isa =>
      supported(piece, 12, piece.element(12) == "00401") else required(piece, 13, :digits(9, 9))
    :gs => supported(piece, 1, piece.element(1) == "AN")
      else required(piece, 6, :digits(1, 9))
      else supported(piece, 8, piece.element(8).starts_with("004010"))
    :st => supported(piece, 1, piece.element(1) == "180") else required(piece, 2, :text(4, 9))
    :se => required(piece, 1, :digits(1, 10)) else required(piece, 2, :text(4, 9))
    :ge => required(piece, 1, :digits(1, 10)) else required(piece, 2, :digits(1, 9))
    :iea => required(piece, 1, :digits(1, 10)) else required(piece, 2, :digits(9, 9))
    :bgn | :bli | :rdr | :other => none
  }
}

spec fn supported(piece: Piece, position: Int, is_supported: Bool) -> Kind? {
  required(piece, position, :any_text) else unless(is_supported, :unsupported)
}

// R10.
pub spec fn is_repeat(all: [Piece], at: Int) -> Bool {
  require 0 <= at < all.size

  match all[at].id {
    :st => set_controls(all, at).has(all[at].element(2))
    :gs => group_controls(all, at).has(number(all[at], 6))
    :isa => interchange_keys(all, at).has(interchange_key(all[at]))
    else => false
  }
}

// The STs of the latest group, the GSs of the latest interchange, or the ISAs, that are before
// `at`.
pub spec fn peers(all: [Piece], at: Int, id: Id) -> [Piece] {
  require 0 <= at <= all.size

  start = match id {
    :st => latest(all, at, :gs)
    :gs => latest(all, at, :isa)
    else => 0
  }

  all[start..at].filter(piece => piece.id == id)
}

pub spec fn set_controls(all: [Piece], at: Int) -> [[u8]] {
  require 0 <= at <= all.size

  peers(all, at, :st).map(st => st.element(2))
}

pub spec fn group_controls(all: [Piece], at: Int) -> [Int] {
  require 0 <= at <= all.size

  peers(all, at, :gs).map(gs => number(gs, 6))
}

pub spec fn interchange_keys(all: [Piece], at: Int) -> [([u8], [u8], Int)] {
  require 0 <= at <= all.size

  peers(all, at, :isa).map(isa => interchange_key(isa))
}

pub spec fn interchange_key(isa: Piece) -> ([u8], [u8], Int) {
  (isa.element(5), isa.element(6), number(isa, 13))
}

// R9.
pub spec fn mismatch(all: [Piece], at: Int) -> Kind? {
  require 0 <= at < all.size

  unless(count_agrees(all, at), :count_mismatch)
    else unless(control_agrees(all, at), :control_mismatch)
}

// This and the next are true of any segment that isn't a trailer.
pub spec fn count_agrees(all: [Piece], at: Int) -> Bool {
  require 0 <= at < all.size

  declared = number(all[at], 1)
  match all[at].id {
    :se => declared == all[latest(all, at, :st)..=at].size
    :ge => declared == peers(all, at, :st).size
    :iea => declared == peers(all, at, :gs).size
    else => true
  }
}

pub spec fn control_agrees(all: [Piece], at: Int) -> Bool {
  require 0 <= at < all.size

  match all[at].id {
    :se => all[at].element(2) == all[latest(all, at, :st)].element(2)
    :ge => number(all[at], 2) == number(all[latest(all, at, :gs)], 6)
    :iea => number(all[at], 2) == number(all[latest(all, at, :isa)], 13)
    else => true
  }
}

spec fn unless(holds: Bool, kind: Kind) -> Kind? {
  if holds { none } else { kind }
}
