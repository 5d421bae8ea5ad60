// What the spec means by a number or a quantity, as it's read and as it's printed.

pub spec fn is_digits(text: [u8]) -> Bool {
  every byte in text { '0' <= byte <= '9' }
}

pub proof fn size_bounds_value(text: [u8]) {
  claim if is_digits(text) { value_of_digits(text, 10) < 10.power(text.size) }
}

// The exact value of digits, which may have a point and 1 to 3 more after them, in thousandths.
pub spec fn thousandths_in(text: [u8]) -> Int? {
  (whole, after_point) = text.cut('.')
  if text.size == 0 or not is_digits(whole) { return none }
  fraction = after_point else return value_of_digits(whole, 10) * 1000
  if not (1 <= fraction.size <= 3 and is_digits(fraction)) { return none }
  value_of_digits(whole, 10) * 1000 + value_of_digits(fraction, 10) * 10.power(3 - fraction.size)
}

// R12. A quantity is above zero, and has at most 9 digits before any point.
pub spec fn is_quantity(text: [u8]) -> Bool {
  thousandths_in(text) is some(value) and value > 0 and text.cut('.').0.size <= 9
}

// How a quantity or a sum prints: its whole part, and its places up to the last that isn't 0.
pub spec fn written(thousandths: Int) -> [u8] {
  signed_decimal(thousandths / 1000) + places(thousandths.floor_mod(1000))
}

spec fn places(fraction: Int) -> [u8] {
  if fraction == 0 { return [] }
  if fraction % 100 == 0 { return ['.', digit(fraction / 100)] }
  if fraction % 10 == 0 { return ['.', digit(fraction / 100), digit(fraction / 10)] }
  ['.', digit(fraction / 100), digit(fraction / 10), digit(fraction)]
}

// A number's last digit.
spec fn digit(number: Int) -> u8 { u8(48 + number.floor_mod(10)) }

// Printing never rounds or drops anything, however large a sum is.
pub proof fn printing_is_exact(thousandths: Int) {
  require thousandths >= 0
  claim thousandths_in(written(thousandths)) == thousandths

  decimal_back(thousandths / 1000)
  int_reads_back(thousandths / 1000, 0)
}
