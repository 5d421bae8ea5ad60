expect parse("2") == 2000
expect parse("000000002") == 2000
expect parse("01.500") == 1500
expect parse(".2") == 200
expect parse("0.05") == 50
expect parse(".001") == 1
expect parse("999999999.999") == 999_999_999_999

test "zero isn't a quantity" { expect parse(each("0", "000", ".0", "0.000")) is none }

test "a quantity has at most 9 digits before the point, and 1 to 3 after it" {
  expect parse(each("", ".", "1.", "1.0000", "0000000001", "0000000001.5", "1000000000")) is none
}

test "a quantity has only digits and one point" {
  expect parse(each("X", "-1", "+1", " 1", "1 ", "1e3", "1,5", "1_0", "1.2.3", "1..2", "1.-2"))
    is none
}

expect format(2000) == "2"
expect format(100_000) == "100"
expect format(1500) == "1.5"
expect format(300) == "0.3"
expect format(10) == "0.01"
expect format(10_101) == "10.101"
expect format(100_000_000_000_000_000_000_050) == "100000000000000000000.05"

test "a printed quantity reads back the same" (quantity: Thousandths) {
  expect parse(format(quantity)) == quantity
}
