// What the spec asks of one element (R7).
import ../faults { Kind }
import ./numerals
import ./splitting { Piece }

pub spec type Form =
  | any_text
  | text(min_size: Int, max_size: Int)
  | digits(min_size: Int, max_size: Int)
  | quantity
  | date

// An element that has a form counts as empty if it's only spaces.
pub spec fn given(piece: Piece, position: Int) -> [u8] {
  element = piece.element(position)
  if (every byte in element { byte == ' ' }) { [] } else { element }
}

// This and the next return none if the element has no fault.
pub spec fn required(piece: Piece, position: Int, form: Form) -> Kind? {
  if given(piece, position).size == 0 { :missing_element } else { optional(piece, position, form) }
}

pub spec fn optional(piece: Piece, position: Int, form: Form) -> Kind? {
  element = given(piece, position)
  is_good = has_form(element, form) and not element.has(piece.delimiters.component)
  if element.size == 0 or is_good { none } else { :bad_element }
}

// The value of an element that is digits.
pub spec fn number(piece: Piece, position: Int) -> Int {
  value_of_digits(piece.element(position), 10)
}

spec fn has_form(element: [u8], form: Form) -> Bool {
  match form {
    :any_text => true
    :text(min_size, max_size) => min_size <= element.size <= max_size
    :digits(min_size, max_size) =>
      min_size <= element.size <= max_size and numerals.is_digits(element)
    :quantity => numerals.is_quantity(element)
    :date =>
      element.size == 8 and numerals.is_digits(element) and is_date(value_of_digits(element, 10))
  }
}

// R11, for a date that's written as the number YYYYMMDD.
spec fn is_date(digits: Int) -> Bool {
  (year, month, day) = (digits / 10_000, digits % 10_000 / 100, digits % 100)
  is_leap = year % 400 == 0 or (year % 4 == 0 and year % 100 != 0)
  days = match month {
    2 => if is_leap { 29 } else { 28 }
    4 | 6 | 9 | 11 => 30
    else => 31
  }

  1 <= year <= 9999 and 1 <= month <= 12 and 1 <= day <= days
}
