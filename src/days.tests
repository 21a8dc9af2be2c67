import ./helpers { day }
import ./mistake { Mistake }

fn between(first: Str, last: Str) -> Days {
  Days { first: Date.read(first), last: Date.read(last) }
}

test "days are put in words, unless they have no limit" {
  expect between("2027-01-01", "2027-12-31").phrase("(", ")") == "(from 2027-01-01 to 2027-12-31)"
  expect between("2027-01-01", "").phrase(", ") == ", from 2027-01-01"
  expect between("", "2027-12-31").phrase(", ") == ", until 2027-12-31"
  expect between("", "").phrase("(", ")") == ""
}

test "the first and the last day can be shared" {
  june = between("2027-06-01", "2027-06-30")
  expect june.shared_with(between("2027-06-30", "")) == between("2027-06-30", "2027-06-30")
  expect june.shared_with(between("", "2027-06-01")) == between("2027-06-01", "2027-06-01")
  expect june.shared_with(between("", "")) == june and between("", "").shared_with(june) == june
  expect june.shared_with(each(between("2027-07-01", ""), between("", "2027-05-31"))) is none
}

test "a row may be for one day, but not for less" {
  row = Row { line: 7, cells: 0 }
  expect in_row(row, day("2027-01-02"), day("2027-01-02")) == between("2027-01-02", "2027-01-02")
  expect in_row(row, day("2027-01-02"), day("2027-01-01")) fails Mistake { line: some(7), .. }
}
