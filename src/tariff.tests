import ./helpers { number, units }

fn table_of(rows: Str) -> Map<Text, Listing> {
  read("code,percent,per_unit,unit,quota\n{rows}", quota.read("quota,balance,unit\nQ,10,kg"))
}

fn mistake_in(rows: Str) -> Text {
  _ = table_of(rows) catch e { return "{e}" }
  "no mistake"
}

// The duty on 2.5 units that are worth 199.
fn duty_under(row: Str, rounding: Rounding? = none) -> Text {
  charges = table_of(row)["A"].ordinary.charge(number("199"), units("2.5"), rounding)
  "{fraction.sum(charges.amounts())}"
}

test "a tariff charges on value, on quantity or on both" {
  expect duty_under("A,6.5,,,") == "12.935"
  expect duty_under("A,,0.33,kg,") == "0.825"
  expect duty_under("A,6.5,0.33,kg,") == "13.76"
  expect duty_under("A,0,,,") == "0"
}

test "the two charges are rounded before they're added" {
  expect duty_under("A,6.5,0.33,kg,", Rounding { step: number("0.01"), mode: :down }) == "13.75"
}

test "a quota's row may come first, and gives the code the quota's unit" {
  listing = table_of("A,1,,,Q\nA,9,,,")["A"]
  expect listing.ordinary.percent == number("9") and listing.unit == "kg"
  expect listing.in_quota
    == QuotaTariff { quota: "Q", tariff: Tariff { percent: number("1"), per_unit: none } }
}

test "a tariff that's incomplete or ambiguous is a mistake" {
  expect mistake_in("A,,,,")
    == "line 2: a tariff needs a percent, a per_unit or both; if it's free, give 0"
  expect mistake_in("A,,1,,") == "line 2: per_unit needs a unit"
  expect mistake_in("A,1,,,\nA,2,,,") == "line 3: A already has an ordinary tariff"
  expect mistake_in("A,1,,,Q")
    == "line 2: A also needs a row with no quota, for its ordinary tariff"
  expect mistake_in("A,9,,,\nA,1,,,Q\nA,2,,,Q") == "line 4: A already has a quota"
  expect mistake_in("A,9,,,\nA,1,,,R") == "line 3: there's no balance for quota R"
  expect mistake_in(each("A,,9,l,\nA,1,,,Q", "A,9,,,\nA,,1,l,Q"))
    == "line 3: quota Q is counted in kg, so the tariffs for A have to be too"
}
