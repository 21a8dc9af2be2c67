import ./helpers { mistake_in }

test "rules may have comments, blank lines and any spacing" {
  rules = read(
    "\u{FEFF}# Ours\r\n\r\nround  line duty\tto 0.05 half-even # why\r\nduty in CHF\r\n"
      + "round freight shares to 1"
  )
  expect rules.currency == "CHF"
  expect rules.roundings.keys() == [:line_duty] and rules.share_steps.keys() == [:freight]
  expect "{rules.roundings[:line_duty].step}" == "0.05"
  expect rules.roundings[:line_duty].mode == :half_even
  expect "{rules.share_steps[:freight]}" == "1"
}

test "a comment ends with its line, however that ends" {
  rules = read("duty in USD # ours{each("\n", "\r\n", "\r")}round line duty to 1 up")
  expect rules.roundings.keys() == [:line_duty]
  expect mistake_in(() => read("duty in USD\r\n\rround charges")).starts_with("line 3: ")
}

test "a word processor's soft line break ends a comment too" {
  rules = read("duty in USD\n# Whole dollars\u{2028}round line duty to 1 up")
  expect rules.roundings.keys() == [:line_duty]
}

test "the duty currency is given once" {
  expect mistake_in(() => read("")) == "a line has to name the duty currency, as in 'duty in USD'"
  expect mistake_in(() => read("duty in USD\nduty in EUR"))
    == "line 2: the duty currency is given twice"
}

test "a rule that isn't understood is never skipped" {
  expect mistake_in(() => read(each("round charges", "duty USD", "rund charges to 1 up")))
    == "line 1: expected a rule such as 'duty in USD' or 'round line duty to 0.01 half-up'"
  expect mistake_in(() => read("round duty to 1 up"))
    == "line 1: can't round 'duty'; the choices are conversions, customs values, charges, "
      + "line duty, shipment duty, freight shares, split values"
  expect mistake_in(() => read("round charges to 1"))
    == "line 1: expected a step and a mode, as in '0.01 up'"
  expect mistake_in(() => read("round charges to 0.00 up"))
    == "line 1: '0.00' isn't a step, which is a number above 0 such as 0.01"
  expect mistake_in(() => read("round charges to 1 near"))
    == "line 1: 'near' isn't a mode; the choices are up, down, half-up, half-down, half-even"
  expect mistake_in(() => read("round split values to 1 up"))
    == "line 1: split values take a step and no mode, since they have to add back exactly"
}

test "nothing has two rules" {
  expect mistake_in(() => read("round charges to 1 up\nround charges to 1 down"))
    == "line 2: there's already a rule for charges"
  expect mistake_in(() => read("round split values to 1\nround split values to 1"))
    == "line 2: there's already a rule for split values"
}

// Every way that Unicode has to end a line.
table Break | characters: Str {
  lf        | "\n"
  cr_lf     | "\r\n"
  cr        | "\r"
  vertical  | "\u{B}"
  form_feed | "\u{C}"
  next_line | "\u{85}"
  line      | "\u{2028}"
  paragraph | "\u{2029}"
}

test "no rule is lost, and no line miscounted, however the lines are ended and commented" (
  endings: [(Bool, Break); 4],
) {
  lines = [
    "round charges to 1 up",
    "duty in USD",
    "round split values to 5",
    "round line duty to 2 down",
  ]
  var text = ""
  for i, (has_comment, ending) in endings {
    text.add("{lines[i]}{if has_comment { " # ours" } else { "" }}{ending.characters}")
  }

  expect mistake_in(() => read("{text}rund")).starts_with("line 5: ")
  rules = read(text)
  expect rules.currency == "USD" and rules.share_steps.keys() == [:split_values]
  expect rules.roundings.keys() == [:charges, :line_duty]
}
