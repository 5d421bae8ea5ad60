// Reads the elements that the rules give a form, and fails at one that doesn't have it (R7).
import time
import ./items { Code }
import ./quantities { Thousandths }
import ./segments { Segment }

// An element of any size, or none if it's absent or empty.
fn optional(segment: Segment, position: Int) -> Str? {
  bytes = segment.element(position)
  if bytes.is_empty() { return none }
  if bytes.has(segment.delimiters.component) { fail segment.fault(:bad_element) }
  bytes.utf8() else panic("a segment is ASCII, apart from its delimiters")
}

// An element of any size.
pub fn required(segment: Segment, position: Int) -> Str {
  optional(segment, position) else fail segment.fault(:missing_element)
}

pub fn optional_text(segment: Segment, position: Int, min_size: Int, max_size: Int) -> Str? {
  element = try optional(segment, position)
  if not (min_size <= element.size <= max_size) { fail segment.fault(:bad_element) }
  element
}

pub fn text(segment: Segment, position: Int, min_size: Int, max_size: Int) -> Str {
  optional_text(segment, position, min_size, max_size) else fail segment.fault(:missing_element)
}

pub fn number(segment: Segment, position: Int, min_digits: Int, max_digits: Int) -> Int {
  digits = text(segment, position, min_digits, max_digits)
  digits.parse_digits(10) else fail segment.fault(:bad_element)
}

pub fn optional_code(segment: Segment, position: Int) -> Code? {
  Code(try optional_text(segment, position, 2, 2))
}

pub fn code(segment: Segment, position: Int) -> Code { Code(text(segment, position, 2, 2)) }

pub fn quantity(segment: Segment, position: Int) -> Thousandths {
  quantities.parse(required(segment, position)) else fail segment.fault(:bad_element)
}

// A real date, written YYYYMMDD, in the years 0001 to 9999.
pub fn date(segment: Segment, position: Int) -> time.Date {
  digits = number(segment, position, 8, 8)
  year = digits / 10_000
  if year == 0 { fail segment.fault(:bad_element) }
  time.Date.of(year, digits / 100 % 100, digits % 100) else fail segment.fault(:bad_element)
}
