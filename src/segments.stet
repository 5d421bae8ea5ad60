// The first pass, which splits the input into segments (R2 to R5).
import ./delimiters { Delimiters }
import ./faults { EmptyInput, Fault, Kind }

const header_size = 106
const header_widths = [2, 10, 2, 10, 2, 15, 2, 15, 6, 4, 1, 5, 9, 1, 1]  // ISA01 to ISA15
const blanks = ascii_set(" \r\n")

// The segments that the rules name.
pub type Id = isa | iea | gs | ge | st | se | bgn | bli | rdr | other

// `bytes` runs from the ID up to the terminator, which it leaves out.
pub type Segment {
  pub readonly number: Size,
  pub readonly id: Id,
  pub readonly delimiters: Delimiters,
  bytes: [u8],
}
  // No pass ever sees a segment whose delimiters could be taken for data (P1).
  claim @delimiters.are_allowed()

// Returns the element at a position, counting from 1. One that's absent is empty.
pub fn Segment.element(self, position: Int) -> [u8] {
  @bytes.split(@delimiters.element).get(position) else []
}

pub fn Segment.fault(self, kind: Kind) -> Fault { Fault { kind, segment: @number } }

// Yields an input's segments in order, and fails at the first one that can't be split. Each pass
// splits the input afresh, since a list of its segments could take many times the input's memory.
pub type Segments { rest: [u8], pub readonly last_number: Size = 0, delimiters: Delimiters? = none }
  // Each segment uses up at least one byte, so its number always fits in a Size.
  claim @last_number + @rest.size <= 1 << 56
  claim if @delimiters is some(delimiters) { delimiters.are_allowed() }

pub fn Segments.new(input: [u8]) -> Segments { Segments { rest: input } }

pub Segments is Iterator {
  fn next(edit self) -> Segment? fails Fault {
    rest = @rest[@rest.skip(0, blanks)..]
    if rest.is_empty() { return none }

    number = @last_number + 1
    segment = if rest.starts_with("ISA") {
      split_header(rest, number)
    } else {
      delimiters = @delimiters else fail Fault { kind: :no_header, segment: number }
      split_ordinary(rest, number, delimiters)
    }

    @rest = rest[segment.bytes.size + 1..]
    @last_number = number
    @delimiters = segment.delimiters
    segment
  }
}

// Fails unless the whole input splits into one or more segments.
pub fn check(input: [u8]) {
  if Segments(input).count() == 0 { fail EmptyInput {} }
}

fn split_header(rest: [u8], number: Size) -> Segment {
  // An accepted header's delimiters are its bytes 4, 105 and 106, and they have passed P1's check.
  claim if succeeds {
    result.delimiters
        == Delimiters { element: rest[3], component: rest[104], terminator: rest[105] }
      and result.delimiters.are_allowed()
  }

  if rest.size < header_size { fail Fault { kind: :truncated, segment: number } }

  delimiters = Delimiters { element: rest[3], component: rest[104], terminator: rest[105] }
  bytes = rest[..header_size - 1]
  if not (delimiters.are_allowed() and has_header_layout(bytes, delimiters)) {
    fail Fault { kind: :bad_header, segment: number }
  }

  Segment { number, id: :isa, delimiters, bytes }
}

// The widths of the first 15 elements leave room for just the 16th, the component separator.
fn has_header_layout(bytes: [u8], delimiters: Delimiters) -> Bool {
  parts = bytes.split(delimiters.element).list()
  if parts.size != header_widths.size + 2 { return false }

  for index, width in header_widths {
    element = parts[index + 1]
    is_plain = element.all(byte => is_printable(byte) and not delimiters.has(byte))
    if element.size != width or not is_plain { return false }
  }

  true
}

fn split_ordinary(rest: [u8], number: Size, delimiters: Delimiters) -> Segment {
  proved require delimiters.are_allowed()

  end = rest.find(delimiters.terminator) else fail Fault { kind: :truncated, segment: number }
  bytes = rest[..end]
  id = bytes[..bytes.find_or_end(delimiters.element)]
  if not (is_id(id) and bytes.all(byte => is_printable(byte) or delimiters.has(byte))) {
    fail Fault { kind: :bad_segment, segment: number }
  }

  Segment { number, id: identify(id), delimiters, bytes }
}

fn is_printable(byte: u8) -> Bool { 32 <= byte <= 126 }

fn is_id(id: [u8]) -> Bool {
  2 <= id.size <= 3 and id[0] is 'A'..='Z' and id.all(byte => byte is 'A'..='Z' | '0'..='9')
}

table identify(id: [u8]) -> Id {
  "IEA" => :iea
  "GS"  => :gs
  "GE"  => :ge
  "ST"  => :st
  "SE"  => :se
  "BGN" => :bgn
  "BLI" => :bli
  "RDR" => :rdr
  else  => :other
}
