// Quantities are kept as whole thousandths, so that they are exact.
import ./rules/numerals

// An item's quantity, from 0.001 to 999,999,999.999 (R12).
pub type Thousandths = Int where 1 <= it <= 999_999_999_999

// Reads 1 to 9 digits, or else 0 to 9 digits, a point and 1 to 3 digits. Returns none for any other
// text, and for zero.
pub fn parse(text: Str) -> Thousandths? {
  claim (result is not none) == numerals.is_quantity(text)
  claim if result is some(quantity) { numerals.thousandths_in(text) == quantity }

  (whole_digits, after_point) = text.cut('.')
  if whole_digits.size > 9 { return none }
  whole = if whole_digits.is_empty() { 0 } else { try whole_digits.parse_digits(10) }
  fraction = if after_point is some(digits) { try parse_fraction(digits) } else { 0 }
  Thousandths.of(whole * 1000 + fraction)
}

fn parse_fraction(digits: Str) -> Int? {
  value = try digits.parse_digits(10)
  match digits.size {
    1 => value * 100
    2 => value * 10
    3 => value
    else => none
  }
}

// Writes a quantity or a sum of them, with no trailing zeros after the point and no final point.
pub fn format(thousandths: i128) -> Text {
  require thousandths >= 0
  claim result == numerals.written(thousandths)

  whole = thousandths / 1000
  fraction = Int(thousandths % 1000)
  if fraction == 0 { "{whole}" } else { "{whole}.{fraction.zero_pad(3).trim_end_chars("0")}" }
}
