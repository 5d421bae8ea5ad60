// Reads the elements that the rules give a form, and fails at one that doesn't have it (R7).
import time
import ./items { Code }
import ./quantities { Thousandths }
import ./rules/forms
import ./rules/numerals
import ./segments { Segment }

// An element of any size, or none if it's absent, empty or only spaces.
fn optional(segment: Segment, position: Int) -> Str? {
  bytes = segment.element(position)
  if bytes.all(byte => byte == ' ') { return none }
  if bytes.has(segment.delimiters.component) { fail segment.fault(:bad_element) }
  bytes.utf8() else panic("a segment is ASCII, apart from its delimiters")
}

// An element of any size.
pub fn required(segment: Segment, position: Int) -> Str {
  claim if forms.required(segment.piece(), position, :any_text) is some(kind) {
    fails fault and fault == segment.fault(kind)
  } else {
    succeeds and result == segment.piece().element(position)
  }

  optional(segment, position) else fail segment.fault(:missing_element)
}

pub fn optional_text(segment: Segment, position: Int, min_size: Int, max_size: Int) -> Str? {
  claim if forms.optional(segment.piece(), position, :text(min_size, max_size)) is some(kind) {
    fails fault and fault == segment.fault(kind)
  } else {
    succeeds and (result else "") == forms.given(segment.piece(), position) and result != ""
  }

  element = try optional(segment, position)
  if not (min_size <= element.size <= max_size) { fail segment.fault(:bad_element) }
  element
}

pub fn text(segment: Segment, position: Int, min_size: Int, max_size: Int) -> Str {
  claim if forms.required(segment.piece(), position, :text(min_size, max_size)) is some(kind) {
    fails fault and fault == segment.fault(kind)
  } else {
    succeeds and result == segment.piece().element(position)
  }

  optional_text(segment, position, min_size, max_size) else fail segment.fault(:missing_element)
}

pub fn number(segment: Segment, position: Int, min_digits: Int, max_digits: Int) -> Int {
  proved require max_digits <= 18  // More might not fit in an Int.
  claim if forms.required(segment.piece(), position, :digits(min_digits, max_digits))
      is some(kind) {
    fails fault and fault == segment.fault(kind)
  } else {
    succeeds and result == forms.number(segment.piece(), position)
  }

  digits = text(segment, position, min_digits, max_digits)
  proof numerals.size_bounds_value(digits)
  digits.parse_digits(10) else fail segment.fault(:bad_element)
}

pub fn optional_code(segment: Segment, position: Int) -> Code? {
  Code(try optional_text(segment, position, 2, 2))
}

pub fn code(segment: Segment, position: Int) -> Code { Code(text(segment, position, 2, 2)) }

pub fn quantity(segment: Segment, position: Int) -> Thousandths {
  claim if forms.required(segment.piece(), position, :quantity) is some(kind) {
    fails fault and fault == segment.fault(kind)
  } else {
    succeeds and numerals.thousandths_in(segment.piece().element(position)) == result
  }

  quantities.parse(required(segment, position)) else fail segment.fault(:bad_element)
}

// A real date, written YYYYMMDD, in the years 0001 to 9999.
pub fn date(segment: Segment, position: Int) -> time.Date {
  claim if forms.required(segment.piece(), position, :date) is some(kind) {
    fails fault and fault == segment.fault(kind)
  } else {
    succeeds and items.date_number(result) == forms.number(segment.piece(), position)
  }

  digits = number(segment, position, 8, 8)
  year = digits / 10_000
  if year == 0 { fail segment.fault(:bad_element) }
  time.Date.of(year, digits / 100 % 100, digits % 100) else fail segment.fault(:bad_element)
}
