import ./helpers { number }

// Returns the amount as it's rounded up, down, half-up, half-down and half-even.
fn in_each_mode(exact: Str, step: Str) -> Text {
  Mode.all
    .map(mode => "{Figure(number(exact), Rounding { step: number(step), mode }).amount}")
    .join(" ")
}

test "the modes differ on a tie" {
  expect in_each_mode("2.345", "0.01") == "2.35 2.34 2.35 2.34 2.34"
  expect in_each_mode("2.355", "0.01") == "2.36 2.35 2.36 2.35 2.36"
}

test "a near tie is no tie" {
  expect in_each_mode("2.34500000000000000000001", "0.01") == "2.35 2.34 2.35 2.35 2.35"
  expect in_each_mode("2.35499999999999999999999", "0.01") == "2.36 2.35 2.35 2.35 2.35"
}

test "a step needn't be a decimal place" {
  expect in_each_mode("1.02", "0.05") == "1.05 1 1 1 1"
  expect in_each_mode("250", "100") == "300 200 300 200 200"
}

test "a multiple of the step stays as it is" {
  expect in_each_mode("7.5", "0.25") == "7.5 7.5 7.5 7.5 7.5"
  expect in_each_mode("0", "1") == "0 0 0 0 0"
}

test "with no rule, nothing is rounded" {
  expect "{Figure(Fraction(1, 3), none).amount}" == "0.333333…"
}
