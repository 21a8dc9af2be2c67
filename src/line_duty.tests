import ./helpers { number, units }

// A line that's worth 100, at 10% inside its quota, and at 50% plus 0.333 a unit over it.
fn assess_split(inside: Str, over: Str, rounding_rules: Str = "") -> Text {
  draw = Draw { inside: units(inside), over: units(over) }
  in_quota = Tariff { percent: number("10"), per_unit: none }
  ordinary = Tariff { percent: number("50"), per_unit: number("0.333") }
  rules = rulebook.read("duty in USD\n{rounding_rules}")
  line = assess(split(draw, in_quota, ordinary), number("100"), rules)
  "{line.values.map(share => "{share.amount}").join(" + ")} pays {line.duty.amount}"
}

test "a line that's all on one side of the quota isn't split" {
  expect assess_split("4", "0") == "100 pays 10"
  expect assess_split("0", "4") == "100 pays 51.332"
  expect assess_split("4", "0", "round split values to 7") == "100 pays 10"
}

test "a split line's value follows its quantity" {
  expect assess_split("1", "3") == "25 + 75 pays 40.999"
  expect assess_split("1", "2") == "33.333333… + 66.666666… pays 37.332666…"
  expect assess_split("1", "2", "round split values to 1") == "33 + 67 pays 37.466"
}

test "a split line's duty is rounded once, and not for each part" {
  expect assess_split("1", "3", "round line duty to 1 up") == "25 + 75 pays 41"
  expect assess_split("1", "3", "round charges to 1 up") == "25 + 75 pays 42"
}
