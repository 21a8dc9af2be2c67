import ./helpers { number }

fn shares_of(total: Str, weights: Str, step: Str? = none) -> Text {
  require weights.words().any(word => not number(word).is_zero())

  size = step.map(text => Step.of(number(text)) else panic("that's a step"))
  shares = share_out(number(total), weights.words().map(word => number(word)), size)
  shares.map(share => "{share.amount}").join(" ")
}

test "with no step, shares are exact" {
  expect shares_of("100", "0.5 1.5 6") == "6.25 18.75 75"
  expect shares_of("100", "1 2") == "33.333333… 66.666666…"
}

test "a step that's left over goes to the share that lost the most, or the first of a tie" {
  expect shares_of("100", "1 2", step: "0.01") == "33.33 66.67"
  expect shares_of("100", "1 1 1", step: "0.01") == "33.34 33.33 33.33"
  expect shares_of("0.02", "0 1 1 1", step: "0.01") == "0 0.01 0.01 0"
}

test "a total that isn't a whole number of steps still adds back" {
  expect shares_of("10.5", "1 1 1", step: "1") == "4 3.5 3"
  expect shares_of("0.004", "1 3", step: "0.01") == "0 0.004"
}

test "a share is its weight's proportion, to within less than a step" (
  cents: u16,
  thirds: List<u8>,
  step_cents: u8,
) {
  set_time_limit(120s)
  (total, step) = (Fraction(cents, 100), Fraction(u64(step_cents) + 1, 100))
  weights = thirds.map(count => Fraction(count, 3))
  if weights.all(weight => weight.is_zero()) { return }

  shares = share_out(total, weights, Step.of(step))
  for i, share in shares {
    expect share.exact.times(fraction.sum(weights)).compare(total.times(weights[i])) == 0
    expect share.amount.compare(share.exact.plus(step)) < 0
    expect share.exact.compare(share.amount.plus(step)) < 0
    if thirds[i] == 0 { expect share.amount.is_zero() }
  }
}
