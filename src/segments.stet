// The first pass, which splits the input into segments (R2 to R5).
part proofs/segments

import ./delimiters { Delimiters }
import ./faults { EmptyInput, Fault, Kind }
import ./rules/nesting
import ./rules/splitting { Piece, Split }

const header_size = 106
const header_widths = [2, 10, 2, 10, 2, 15, 2, 15, 6, 4, 1, 5, 9, 1, 1]  // ISA01 to ISA15
const blanks = ascii_set(" \r\n")

// The segments that the rules name.
pub type Id = isa | iea | gs | ge | st | se | bgn | bli | rdr | other

// `bytes` runs from the ID up to the terminator, which it leaves out.
pub type Segment {
  pub readonly number: Size,
  pub readonly id: Id,
  pub readonly delimiters: Delimiters,
  bytes: [u8],
}
  // No pass ever sees a segment whose delimiters could be taken for data (P1).
  claim @delimiters.are_allowed()
  // A delimiter may be any byte, but the only one that an element can hold is the component
  // separator.
  claim every part in @bytes.parts(@delimiters.element) { is_data(part, @delimiters) }
  claim if @id is :isa { splitting.is_laid_out(@bytes, @delimiters) }

pub spec fn is_data(element: [u8], delimiters: Delimiters) -> Bool {
  every byte in element { 32 <= byte <= 126 or byte == delimiters.component }
}

pub spec fn Segment.piece(self) -> Piece {
  Piece { id: @id, delimiters: @delimiters, bytes: @bytes }
}

// It's the segment that has its number, among all of an input's.
pub spec fn Segment.is_in(self, all: [Piece]) -> Bool {
  1 <= @number <= all.size and @piece() == all[@number - 1]
}

// Returns the element at a position, counting from 1. One that's absent is empty.
pub fn Segment.element(self, position: Int) -> [u8] {
  claim result == @piece().element(position)
  claim is_data(result, @delimiters)

  @bytes.split(@delimiters.element).get(position) else []
}

pub fn Segment.fault(self, kind: Kind) -> Fault { Fault { kind, segment: @number } }

// Yields an input's segments in order, and fails at the first one that can't be split. Each pass
// splits the input afresh, since a list of its segments could take many times the input's memory.
pub type Segments {
  rest: [u8],
  pub readonly last_number: Size = 0,
  delimiters: Delimiters? = none,
  pub readonly whole: ProofOnly<Split>,  // how the spec splits the whole input
}
  // Each segment uses up at least one byte, so its number always fits in a Size.
  claim @last_number + @rest.size <= 1 << 56
  claim if @delimiters is some(delimiters) { delimiters.are_allowed() }
  claim @last_number <= @whole.pieces.size
    and splitting.split(@rest, @delimiters)
      == Split { pieces: @whole.pieces[@last_number..], fault: @whole.fault }

pub fn Segments.new(input: [u8]) -> Segments {
  claim result.whole == splitting.split(input, none) and result.last_number == 0

  Segments { rest: input, whole: proof_only(splitting.split(input, none)) }
}

pub spec fn Segments.last_id(self) -> Id { nesting.id_before(@whole.pieces, @last_number) }

pub Segments is Iterator {
  fn next(edit self) -> Segment? fails Fault {
    // It yields each of the spec's segments in turn, and then ends or fails as the spec says.
    claim @whole == old @whole
    claim if old @last_number < @whole.pieces.size {
      succeeds
        and result is some(segment)
        and segment.is_in(@whole.pieces)
        and segment.number == old @last_number + 1
        and @last_number == segment.number
    } else if @whole.fault is some(kind) {
      fails Fault { kind: found, segment: number }
        and found == kind
        and number == old @last_number + 1
    } else {
      succeeds and result is none and @last_number == old @last_number
    }

    rest = @rest[@rest.skip(0, blanks)..]
    if rest.is_empty() { return none }

    number = @last_number + 1
    segment = if rest.starts_with("ISA") {
      split_header(rest, number)
    } else {
      delimiters = @delimiters else fail Fault { kind: :no_header, segment: number }
      split_ordinary(rest, number, delimiters)
    }

    @rest = rest[segment.bytes.size + 1..]
    @last_number = number
    @delimiters = segment.delimiters
    segment
  }
}

// Fails unless the whole input splits into one or more segments, and returns how many.
pub fn check(input: [u8]) -> Size {
  spec whole = splitting.split(input, none)
  claim if whole.fault is some(kind) {
    fails Fault { kind: found, segment: number }
      and found == kind
      and number == whole.pieces.size + 1
  } else if whole.pieces.is_empty() {
    fails EmptyInput
  } else {
    succeeds and result == whole.pieces.size
  }

  count = Segments(input).count()
  if count == 0 { fail EmptyInput {} }
  count
}

fn split_header(rest: [u8], number: Size) -> Segment {
  proved require rest.starts_with("ISA")
  claim if splitting.header(rest) returns piece {
    succeeds and result.piece() == piece and result.number == number
  }

  claim if splitting.header(rest) fails kind {
    fails fault and fault == Fault { kind, segment: number }
  }

  // An accepted header's delimiters are its bytes 4, 105 and 106, and they have passed P1's check.
  claim if succeeds {
    result.delimiters
        == Delimiters { element: rest[3], component: rest[104], terminator: rest[105] }
      and result.delimiters.are_allowed()
  }

  if rest.size < header_size { fail Fault { kind: :truncated, segment: number } }

  delimiters = Delimiters { element: rest[3], component: rest[104], terminator: rest[105] }
  bytes = rest[..header_size - 1]
  if not (delimiters.are_allowed() and has_header_layout(bytes, delimiters)) {
    fail Fault { kind: :bad_header, segment: number }
  }

  proof last_part_ends_the_whole(bytes, delimiters.element)
  Segment { number, id: :isa, delimiters, bytes }
}

// The widths of the first 15 elements leave room for just the 16th, the component separator.
fn has_header_layout(bytes: [u8], delimiters: Delimiters) -> Bool {
  proved require bytes.size == 105 and bytes.find_or_end(delimiters.element) == 3
  claim result == splitting.is_laid_out(bytes, delimiters)

  parts = bytes.split(delimiters.element).list()
  if parts.size != header_widths.size + 2 { return false }

  for index, width in header_widths {
    invariant every at in 1..=index { parts[at].size == splitting.widths[at] }
    invariant every at in 1..=index { splitting.is_plain(parts[at], delimiters) }

    element = parts[index + 1]
    is_plain = element.all(byte => is_printable(byte) and not delimiters.has(byte))
    if element.size != width or not is_plain { return false }
  }

  proof parts_fill_the_whole(bytes, delimiters.element)
  true
}

fn split_ordinary(rest: [u8], number: Size, delimiters: Delimiters) -> Segment {
  proved require delimiters.are_allowed()
  claim if splitting.ordinary(rest, delimiters) returns piece {
    succeeds and result.piece() == piece and result.number == number
  }

  claim if splitting.ordinary(rest, delimiters) fails kind {
    fails fault and fault == Fault { kind, segment: number }
  }

  end = rest.find(delimiters.terminator) else fail Fault { kind: :truncated, segment: number }
  bytes = rest[..end]
  id = bytes[..bytes.find_or_end(delimiters.element)]
  if not (is_id(id) and bytes.all(byte => is_printable(byte) or delimiters.has(byte))) {
    fail Fault { kind: :bad_segment, segment: number }
  }

  Segment { number, id: identify(id), delimiters, bytes }
}

fn is_printable(byte: u8) -> Bool { 32 <= byte <= 126 }

fn is_id(id: [u8]) -> Bool {
  2 <= id.size <= 3 and id[0] is 'A'..='Z' and id.all(byte => byte is 'A'..='Z' | '0'..='9')
}

table identify(id: [u8]) -> Id {
  "IEA" => :iea
  "GS"  => :gs
  "GE"  => :ge
  "ST"  => :st
  "SE"  => :se
  "BGN" => :bgn
  "BLI" => :bli
  "RDR" => :rdr
  else  => :other
}
