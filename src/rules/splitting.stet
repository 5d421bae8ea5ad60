// What the spec says an input's segments are (R2 to R5).
import ../delimiters { Delimiters }
import ../faults { Kind }
import ../segments { Id }

// A segment as the spec sees it. `bytes` leaves out the terminator.
pub spec data Piece { id: Id, delimiters: Delimiters, bytes: List<u8> }

// An absent element is empty.
pub spec fn Piece.element(self, position: Int) -> [u8] {
  opaque
  @bytes.parts(@delimiters.element).get(position) else []
}

// Where the latest segment with this ID is, among those before `at`. It's 0 if there's none.
pub spec fn latest(all: [Piece], at: Int, id: Id) -> Int {
  require 0 <= at <= all.size
  claim result == 0 or (0 < result < at and all[result].id == id)
  claim every later in result + 1..at { all[later].id != id }

  if at == 0 { 0 } else if all[at - 1].id == id { at - 1 } else { latest(all, at - 1, id) }
}

// The segments up to the first that can't be split, and what's wrong with that one.
pub spec data Split { pieces: List<Piece>, fault: Kind? }

// `current` is the delimiters of the latest header before `input`.
pub spec fn split(input: [u8], current: Delimiters?) -> Split {
  decreases input.size

  rest = input[input.skip(0, ascii_set(" \r\n"))..]
  if rest.size == 0 { return Split { pieces: [], fault: none } }
  piece = first_piece(rest, current) catch kind { return Split { pieces: [], fault: kind } }
  later = split(rest[piece.bytes.size + 1..], piece.delimiters)
  Split { pieces: [piece] + later.pieces, fault: later.fault }
}

pub spec fn first_piece(rest: [u8], current: Delimiters?) -> Piece fails Kind {
  claim if succeeds { result.bytes.size < rest.size }

  if rest.starts_with("ISA") { header(rest) } else { ordinary(rest, current else fail :no_header) }
}

// R3. P1 says which delimiters are allowed.
pub spec fn header(rest: [u8]) -> Piece fails Kind {
  if rest.size < 106 { fail :truncated }
  delimiters = Delimiters { element: rest[3], component: rest[104], terminator: rest[105] }
  if not (delimiters.are_allowed() and is_laid_out(rest[..105], delimiters)) { fail :bad_header }
  Piece { id: :isa, delimiters, bytes: rest[..105] }
}

// The ID's, and then those of ISA01 to ISA16.
pub const widths = [3, 2, 10, 2, 10, 2, 15, 2, 15, 6, 4, 1, 5, 9, 1, 1, 1]

// R4.
pub spec fn is_laid_out(bytes: [u8], delimiters: Delimiters) -> Bool {
  opaque
  parts = bytes.parts(delimiters.element)
  parts.size == 17
    and (every at in 0..17 { parts[at].size == widths[at] })
    and (every at in 1..16 { is_plain(parts[at], delimiters) })
}

pub spec fn is_plain(bytes: [u8], delimiters: Delimiters) -> Bool {
  every byte in bytes { 32 <= byte <= 126 and not is_delimiter(byte, delimiters) }
}

// R5.
pub spec fn ordinary(rest: [u8], delimiters: Delimiters) -> Piece fails Kind {
  bytes = rest[..rest.find(delimiters.terminator) else fail :truncated]
  name = bytes.cut(delimiters.element).0
  if not (is_name(name) and is_legible(bytes, delimiters)) { fail :bad_segment }
  Piece { id: id_of(name), delimiters, bytes }
}

pub spec fn is_legible(bytes: [u8], delimiters: Delimiters) -> Bool {
  every byte in bytes { 32 <= byte <= 126 or is_delimiter(byte, delimiters) }
}

spec fn is_delimiter(byte: u8, delimiters: Delimiters) -> Bool {
  byte == delimiters.element or byte == delimiters.component or byte == delimiters.terminator
}

pub spec fn is_name(name: [u8]) -> Bool {
  name.size is 2 | 3
    and 'A' <= name[0] <= 'Z'
    and (every at in 1..name.size { 'A' <= name[at] <= 'Z' or '0' <= name[at] <= '9' })
}

pub spec fn id_of(name: [u8]) -> Id {
  if name == "IEA" { return :iea }
  if name == "GS" { return :gs }
  if name == "GE" { return :ge }
  if name == "ST" { return :st }
  if name == "SE" { return :se }
  if name == "BGN" { return :bgn }
  if name == "BLI" { return :bli }
  if name == "RDR" { return :rdr }
  :other
}
