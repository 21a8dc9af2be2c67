import ./helpers { number }

test "a decimal prints as it was read, without spare zeros" {
  expect "{number("1234.50")}" == "1234.5"
  expect "{number("007")}" == "7"
  expect "{number(".5")}" == "0.5"
  expect "{number("0.000")}" == "0"
  long = "123456789012345678901234567890.000000000000000000000000000001"
  expect "{number(long)}" == long
}

test "anything but a plain decimal is refused" {
  expect Fraction.read(each("", ".", "-1", "+1", "1,000", "1.2.3", "1e3", "1 000", "5%")) is none
}

test "printing pads to the places asked for, and never rounds" {
  expect number("12").decimal(min_places: 2) == "12.00"
  expect number("12.005").decimal(min_places: 2) == "12.005"
  expect Fraction(1, 1024).decimal(min_places: 2) == "0.0009765625"
  expect Fraction(200, 3).decimal(min_places: 2) == "66.666666…"
  expect Fraction(3, 3).decimal(min_places: 2) == "1.00"
}

test "arithmetic is exact" {
  expect "{number("0.1").plus(number("0.2"))}" == "0.3"
  expect "{sum(List.filled(3, Fraction(100, 3)))}" == "100"
  expect "{number("10").divided_by(number("0.7")).times(number("0.07"))}" == "1"
  expect "{sum([])}" == "0"
}

test "comparing goes by value" (a: u8, b: u8, c: u8, d: u8) {
  (left, right) = (Fraction(a, u64(b) + 1), Fraction(c, u64(d) + 1))
  expect left.compare(right) == (Int(a) * (Int(d) + 1) - Int(c) * (Int(b) + 1)).sign()
}
