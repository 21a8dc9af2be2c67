import ./helpers { shipments_of }

const rates_text = """
  first_day,last_day,base,quote,rate
  2027-01-01,2027-01-31,EUR,USD,1.105
  """

// Values one shipment, from its freight and each line's weight, value and currency. Returns the
// customs values, or the reasons for refusing it.
fn values_of(freight: Str, lines: [Str], rounding_rules: Str = "") -> Text {
  invoice_rows = lines.map(line => "A,bolts,1,1,kg,{line}").join("\n")
  shipments = shipments_of("A,2027-01-10,{freight}", invoice_rows)
  rules = rulebook.read("duty in USD\n{rounding_rules}")
  valuation = value(
    shipments["A"],
    exchange.read(rates_text, "USD"),
    rules,
  ) catch Refused(refused) {
    return refused.reasons.map(reason => "{reason}").join("; ")
  }

  valuation.customs_values.map(figure => "{figure.amount}").join(" ")
}

test "freight is spread by weight, and added to the goods" {
  expect values_of("100,EUR,weight", ["1,10,USD", "4,10,EUR", "0,7,USD"]) == "32.1 99.45 7"
}

test "freight is spread by value after conversion" {
  expect values_of("30,USD,value", [",1000,EUR", ",2210,USD"]) == "1115 2230"
}

test "each rule rounds its own amounts" {
  lines: [Str] = ["1,1,EUR", "2,0.555,USD"]
  expect values_of("1,USD,weight", lines) == "1.438333… 1.221666…"
  expect values_of("3,USD,weight", lines, "round conversions to 0.1 up") == "2.2 2.555"
  expect values_of("1,USD,weight", lines, "round freight shares to 0.1") == "1.405 1.255"
  expect values_of("1,USD,weight", lines, "round customs values to 0.1 down") == "1.4 1.2"
}

test "with no freight, no weight or value is needed" {
  expect values_of("0,GBP,weight", [",0,USD"]) == "0"
}

test "each missing rate is given once, the freight's too" {
  expect values_of("5,CHF,value", [",1,GBP", ",1,EUR", ",1,GBP"])
    == "no exchange rate for GBP covers 2027-01-10: there's none for any date; "
      + "no exchange rate for CHF covers 2027-01-10: there's none for any date"
  expect values_of("5,CHF,value", [",1,USD"]).starts_with("no exchange rate for CHF")
}

test "freight is never dropped for want of something to spread it by" {
  expect values_of("5,USD,weight", []) == "it has no invoice lines"
  expect values_of("5,USD,weight", ["1,1,USD", ",1,USD"])
    == "line 2 has no weight, and the freight is spread by weight"
  expect values_of("5,USD,weight", ["0,1,USD", "0,1,USD"][..each(1, 2)])
    == "the freight can't be spread by weight, since every line's weight is 0"
  expect values_of("5,USD,value", ["1,0,USD"])
    == "the freight can't be spread by value, since every line's value is 0"
}

test "a missing rate doesn't hide what's wrong with the weights" {
  no_rate = "no exchange rate for GBP covers 2027-01-10: there's none for any date"
  (freight, goods) = each(("GBP", "USD"), ("USD", "GBP"))
  expect values_of("5,{freight},weight", ["0,1,{goods}", ",1,USD"])
    == "{no_rate}; line 2 has no weight, and the freight is spread by weight"
  expect values_of("5,{freight},weight", ["0,1,{goods}", "0,1,USD"])
    == "{no_rate}; the freight can't be spread by weight, since every line's weight is 0"
  expect values_of("5,{freight},value", [",0,{goods}"]) == no_rate
  expect values_of("0,{freight},weight", [",1,GBP"]) == no_rate
}
