import ./helpers { day, mistake_in, number }

const heading = "first_day,last_day,base,quote,rate\n"

// These are out of order, and leave February without a rate for EUR.
const sample = heading + """
  2027-03-01,2027-03-31,EUR,USD,1.20
  2027-01-01,2027-01-31,EUR,USD,1.10
  2027-01-01,2027-01-31,USD,JPY,150
  """

fn rates_of(text: Str) -> Rates { read(text, "USD") }

fn hundred_in_dollars(currency: Str, date: Str) -> Text {
  money = Money { amount: number("100"), currency }
  conversion = rates_of(sample).convert(money, day(date), none) catch e { return "{e}" }
  "{conversion.value.amount}"
}

test "a rate covers its first day and its last" {
  expect hundred_in_dollars("EUR", each("2027-01-01", "2027-01-31")) == "110"
  expect hundred_in_dollars("EUR", each("2027-03-01", "2027-03-31")) == "120"
}

test "a rate that's quoted the other way is divided by" {
  expect hundred_in_dollars("JPY", "2027-01-15") == "0.666666…"
}

test "the duty currency needs no rate" { expect hundred_in_dollars("USD", "1999-01-01") == "100" }

test "a date with no rate is explained" {
  expect hundred_in_dollars("EUR", "2027-02-01")
    == "no exchange rate for EUR covers 2027-02-01: the previous one ended on 2027-01-31, "
      + "and the next one starts on 2027-03-01"
  expect hundred_in_dollars("EUR", "2026-12-31")
    == "no exchange rate for EUR covers 2026-12-31: the next one starts on 2027-01-01"
  expect hundred_in_dollars("EUR", "9999-12-31")
    == "no exchange rate for EUR covers 9999-12-31: the previous one ended on 2027-03-31"
  expect hundred_in_dollars("GBP", "2027-01-15")
    == "no exchange rate for GBP covers 2027-01-15: there's none for any date"
}

test "two rates can't cover one day, whichever way they're quoted" {
  expect mistake_in(
    () => rates_of(sample + "\n2027-01-31,2027-02-28," + each("EUR,USD,1.1", "USD,EUR,0.9"))
  ) == "line 5: another rate for EUR also covers 2027-01-31"
  expect mistake_in(() => rates_of(sample + "\n2027-02-01,2027-02-28,USD,EUR,0.9")) == "no mistake"
}

test "a rate that makes no sense is a mistake" {
  expect mistake_in(() => rates_of(heading + "2027-01-02,2027-01-01,EUR,USD,1"))
    == "line 2: last_day is before first_day"
  expect mistake_in(
    () => rates_of(heading + "2027-01-01,2027-01-01," + each("EUR,GBP,1", "USD,USD,1"))
  ) == "line 2: either base or quote has to be the duty currency, USD"
  expect mistake_in(() => rates_of(heading + "2027-01-01,2027-01-01,EUR,USD,0"))
    == "line 2: rate: must be above 0"
}

test "a sheet may come from a spreadsheet" {
  saved = "\u{FEFF}Rate, Base,Quote,Source,First_day,Last_day\r\n,,,,,\r\n"
    + " 1.1 ,EUR,USD,\"Bank, central\",2027-01-01,2027-01-31\r\n"
  expect mistake_in(() => rates_of(saved)) == "no mistake"
}

test "a lone row isn't mistaken for the headings of an empty sheet" {
  expect mistake_in(() => rates_of("2027-01-01,2027-01-31,EUR,USD,1.1"))
    == "line 1: first_day: there's no column with this name"
  expect mistake_in(() => rates_of(each("", "\n", ",,,\n", heading))) == "no mistake"
}

test "a cell that doesn't fit is named by its line and column" {
  expect mistake_in(() => rates_of(heading + "2027-02-30,2027-03-01,EUR,USD,1"))
    == "line 2: first_day: must be a date, such as 2026-01-02"
  expect mistake_in(() => rates_of(heading + "2027-02-01,2027-03-01,EUR,USD,-1"))
    == "line 2: rate: must be a number of 0 or more, written like 1234.56"
  expect mistake_in(() => rates_of(heading + "2027-02-01,2027-03-01,,USD,1"))
    == "line 2: base: can't be blank"
  expect mistake_in(() => rates_of(heading + "2027-02-01,2027-03-01,EUR,USD,1,1"))
    == "line 2: a row has a different number of cells than the header"
  expect mistake_in(
    () => rates_of("first_day,last_day,base,quote,rat\n2027-02-01,2027-03-01,EUR,USD,1")
  ) == "line 2: rate: there's no column with this name (no field matches 'rat')"
}
