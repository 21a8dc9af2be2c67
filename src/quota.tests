import ./helpers { day, units }

const heading = "quota,balance,unit\n"

fn mistake_in(rows: Str) -> Text {
  _ = read(heading + rows) catch e { return "{e}" }
  "no mistake"
}

// Draws each quantity in turn from a balance of 100.5, and says how each was divided.
fn draws_of(quantities: Str) -> Text {
  var quotas = read(heading + "CHEESE,100.5,kg"), divided = List<Text>()
  for word in quantities.words() {
    draw = quotas["CHEESE"].draw(day("2027-01-10"), units(word))
    divided.push("{draw.inside}+{draw.over}")
  }

  divided.join(" ")
}

test "the line that exhausts a quota is split, and later ones get none" {
  expect draws_of("60 60 1") == "60+0 40.5+19.5 0+1"
  expect draws_of("100.500001") == "100.5+0.000001"
}

test "a line that takes exactly what's left isn't split" {
  expect draws_of("100.5 1") == "100.5+0 0+1"
}

test "a quota has one balance, which is kept exactly or refused" {
  expect mistake_in("A,1,kg\nA,2,kg") == "line 3: quota A is listed twice"
  expect mistake_in("A,9223372036854,kg") == "no mistake"
  expect mistake_in("A,{each("-1", "0.0000001", "9223372036855", "")},kg")
    == "line 2: balance: must be a number from 0 to 9223372036854, "
      + "in plain digits with at most 6 decimal places"
}
