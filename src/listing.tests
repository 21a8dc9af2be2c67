import ./helpers { day, mistake_in, number, tariff_headings }

const dated = "{tariff_headings},first_day,last_day"
const by_origin = "{tariff_headings},origin"

fn table_of(rows: Str, heading: Str = tariff_headings) -> Map<Text, Listing> {
  read("{heading}\n{rows}", quota.read("quota,balance,unit\nQ,10,kg\nLITRES,10,l").quotas)
}

test "a quota's row may come first, and gives the code the quota's unit" {
  listings = table_of("A,1,,,Q\nA,9,0.5,kg,\nB,1,,,Q\nB,9,,,")
  choice = listings["A"].choose(none, day("2027-01-01"))
  expect choice.ordinary.terms == Tariff { percent: number("9"), per_unit: number("0.5") }
  expect choice.in_quota?.terms
    == QuotaTariff { quota: "Q", tariff: Tariff { percent: number("1"), per_unit: none } }
  expect listings["B"].unit == "kg"
}

test "a tariff that's incomplete or ambiguous is a mistake" {
  expect mistake_in(() => table_of("A,,,,"))
    == "line 2: a tariff needs a percent, a per_unit or both; if it's free, give 0"
  expect mistake_in(() => table_of("A,,1,,")) == "line 2: per_unit needs a unit"
  expect mistake_in(() => table_of("A,1,,,\nA,2,,,")) == "line 3: A already has an ordinary tariff"
  expect mistake_in(() => table_of("A,1,,,Q"))
    == "line 2: A also needs a row with no quota, for its ordinary tariff"
  expect mistake_in(() => table_of("A,9,,,\nA,1,,,Q\nA,2,,,Q")) == "line 4: A already has a quota"
  expect mistake_in(() => table_of("A,9,,,\nA,1,,,R")) == "line 3: there's no balance for quota R"
  expect mistake_in(() => table_of(each("A,,9,l,\nA,1,,,Q", "A,9,,,\nA,,1,l,Q")))
    == "line 3: quota Q is counted in kg, so the tariffs for A have to be too"
}

test "the two day columns go together, even with no rows" {
  expect mistake_in(() => table_of("", "{tariff_headings},first_day"))
    == "line 1: last_day: there's no column with this name"
  expect mistake_in(() => table_of("A,1,,,,", "{tariff_headings},LAST_DAY"))
    == "line 2: first_day: there's no column with this name"
  expect mistake_in(() => table_of("", each(tariff_headings, dated))) == "no mistake"
}

test "rows of one kind can't share a day" {
  expect mistake_in(() => table_of("A,1,,,,2027-06-30,\nA,2,,,,,2027-06-30", dated))
    == "line 3: A already has an ordinary tariff from 2027-06-30 to 2027-06-30"
  expect mistake_in(() => table_of("A,9,,,,,\nA,1,,,Q,,\nA,2,,,Q,2027-07-01,", dated))
    == "line 4: A already has a quota from 2027-07-01"
  expect mistake_in(() => table_of("A,1,,,,2027-07-01,\nA,2,,,,,2027-06-30", dated)) == "no mistake"
  expect mistake_in(() => table_of("A,1,,,,2027-07-01,2027-06-30", dated))
    == "line 2: last_day is before first_day"
}

test "a code has one unit, whatever the days of the rows that name it" {
  expect table_of("A,1,,kg,,,2026-12-31\nA,2,,,,2027-01-01,", dated)["A"].unit == "kg"
  expect mistake_in(() => table_of("A,1,,kg,,,2026-12-31\nA,2,,l,,2027-01-01,", dated))
    == "line 3: another tariff for A is counted in kg, so this has to be too"
  expect mistake_in(
    () => table_of("A,9,,,,,\nA,1,,,Q,,2026-12-31\nA,2,,,LITRES,2027-01-01,", dated)
  ) == "line 4: quota LITRES is counted in l, so the tariffs and other quotas for A have to be too"
}

// The percentages of the rows that are chosen for code A, or else why none are.
fn chosen(rows: Str, origin: Text?) -> Text {
  listings = table_of(rows, by_origin)
  choice = listings["A"].choose(origin, day("2027-01-01")) catch problem { return problem.name }
  [choice.ordinary.terms.percent, choice.in_quota?.terms.tariff.percent]
    .filter_map(percent => percent.map(found => "{found}"))
    .join(" ")
}

test "an origin's own ordinary row never goes with the general quota row" {
  general = "A,10,,,,\nA,5,,,Q,\n"
  expect chosen(general + "A,8,,,,NZ\nA,3,,,Q,NZ", "NZ") == "8 3"
  expect chosen(general + "A,8,,,,NZ", "NZ") == "8"
  expect chosen(general + "A,3,,,Q,NZ", "NZ") == "10 3"
  expect chosen(general + "A,8,,,,NZ\nA,3,,,Q,NZ", each("FR", "nz")) == "10 5"
}

test "a missing origin is given before a missing row, and a quota row alone won't do" {
  expect chosen(each("A,8,,,,NZ", "A,10,,,,\nA,3,,,Q,NZ"), none) == "needs_origin"
  expect chosen("A,8,,,,NZ\nA,3,,,Q,FR\nA,5,,,Q,", "FR") == "no_row"
}

test "rows of different origins can share a day, but not differ in unit" {
  expect mistake_in(() => table_of("A,9,,,,\nA,1,,,Q,NZ\nA,2,,,Q,\nA,3,,,Q,NZ", by_origin))
    == "line 5: A already has a quota for origin NZ"
  expect mistake_in(() => table_of("A,9,,kg,,NZ\nA,9,,l,,FR", by_origin))
    == "line 3: another tariff for A is counted in kg, so this has to be too"
}
