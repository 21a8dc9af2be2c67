import ./helpers { mistake_in, undated, units }

const heading = "quota,balance,unit\n"
const dated = "quota,balance,unit,first_day,last_day\n"

// Draws each quantity in turn from a balance of 100.5, and says how each was divided.
fn draws_of(quantities: Str) -> Text {
  var balances = read(heading + "CHEESE,100.5,kg").balances, divided = List<Text>()
  for word in quantities.words() {
    draw = balances[undated("CHEESE")].draw(units(word))
    divided.push("{draw.inside}+{draw.over}")
  }

  divided.join(" ")
}

test "the line that exhausts a quota is split, and later ones get none" {
  expect draws_of("60 60 1") == "60+0 40.5+19.5 0+1"
  expect draws_of("100.500001") == "100.5+0.000001"
}

test "a line that takes exactly what's left isn't split" {
  expect draws_of("100.5 1") == "100.5+0 0+1"
}

test "a quota has one balance, which is kept exactly or refused" {
  expect mistake_in(() => read(heading + "A,1,kg\nA,2,kg")) == "line 3: quota A is listed twice"
  expect mistake_in(() => read(heading + "A,9223372036854,kg")) == "no mistake"
  expect mistake_in(() => read(heading + "A,{each("-1", "0.0000001", "9223372036855", "")},kg"))
    == "line 2: balance: must be a number from 0 to 9223372036854, "
      + "in plain digits with at most 6 decimal places"
}

test "periods keep the file's order, and can't be mistaken for a quota with the same words" {
  found = read(dated + "A,1,kg,2027-01-01,\nA (from 2027-01-01),2,l,,\nA,3,kg,,2026-12-31")
  expect found.balances.map((period, balance) => "{period} {balance.opening}")
    == ["A (from 2027-01-01) 1", "A (from 2027-01-01) 2", "A (until 2026-12-31) 3"]
}

test "a quota's periods can't share a day, or differ in unit" {
  expect mistake_in(() => read(dated + "A,1,kg,2027-01-01,\nA,1,kg,2028-01-01,2028-12-31"))
    == "line 3: quota A is listed twice from 2028-01-01 to 2028-12-31"
  expect mistake_in(() => read(dated + "A,1,kg,2027-01-01,\nA,1,l,,2026-12-31"))
    == "line 3: another period of quota A is counted in kg, so this has to be too"
  expect mistake_in(() => read(dated + "A,1,kg,2027-01-01,2026-12-31"))
    == "line 2: last_day is before first_day"
  expect mistake_in(() => read("quota,balance,unit,last_day\nA,1,kg,"))
    == "line 2: first_day: there's no column with this name"
}

test "a file of blank cells is empty, and has no headings to be unknown" {
  expect mistake_in(() => read(each("", "\u{FEFF}\r\n", ",,\n,,\n", `"", `))) == "no mistake"
  expect mistake_in(() => read(",,\nA,1,kg")).starts_with("line 1: a blank heading is unknown")
}
