import ./helpers { number, units }

// The duty on 2.5 units that are worth 199.
fn duty_under(percent: Str, per_unit: Str, rounding: Rounding? = none) -> Text {
  tariff = Tariff { percent: Fraction.read(percent), per_unit: Fraction.read(per_unit) }
  "{fraction.sum(tariff.charge(number("199"), units("2.5"), rounding).amounts())}"
}

test "a tariff charges on value, on quantity or on both" {
  expect duty_under("6.5", "") == "12.935"
  expect duty_under("", "0.33") == "0.825"
  expect duty_under("6.5", "0.33") == "13.76"
  expect duty_under("0", "") == "0"
}

test "the two charges are rounded before they're added" {
  expect duty_under("6.5", "0.33", Rounding { step: number("0.01"), mode: :down }) == "13.75"
}
