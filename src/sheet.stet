// Reads a CSV file into records, and keeps each one's line for the mistakes that are found later.
import csv
import system
import ./mistake { Mistake }

// A cell that has to be filled in.
pub type Name = Text where not it.is_empty(), "can't be blank"

pub data Row<T> { line: Int, cells: T }

pub fn Row.mistake(self, message: Str) -> Mistake { Mistake { line: @line, message } }

// Every field of T needs a column, even an optional one, so that a misspelled heading can't drop a
// charge. But each group of columns in `optional` may be left out as a whole, and is then blank.
// Other columns are ignored, and so are the empty rows that spreadsheets leave.
pub fn rows<T: csv.Csv + Owned>(text: Str, optional: [[Str]] = []) -> List<Row<T>> {
  var found = List<Row<T>>()
  {
    check_line_breaks(text)
    var reader = csv.named_reader(text, ',')
    reader.rename_columns(name => name.trim().lower_ascii())
    var left_out = List<Str>()
    for group in optional {
      if not group.any(name => reader.names.has(name)) { left_out.extend(group) }
    }

    while reader.next() {
      if reader.row.all(cell => cell.is_blank()) { continue }
      cells = reader.decode<T>(csv.RecordOptions { trim_cells: true, allow_missing: left_out })
      found.push(Row { line: reader.line, cells })
    }

    // Decoding a row checks the headings. With none to decode, they may be a row that lacks them.
    if found.is_empty() and not reader.names.all(name => name.is_empty()) {
      check_headings(reader.names, csv.column_names<T>().filter(name => not left_out.has(name)))
    }
  } catch e {
    fail match e {
      Mistake(mistake) => mistake
      csv.ParseError(bad) => Mistake { line: bad.line, message: "{bad.kind.message()}" }
      csv.RecordError(bad) => {
        hint = if bad.hint.is_empty() { "" } else { " ({bad.hint})" }
        Mistake { line: bad.line, message: "{bad.column}: {bad.message}{hint}" }
      }
    }
  }

  found
}

// CSV lets a quoted cell run on to later lines, and then two stray quotes swallow the rows between
// them. So each line has to be a whole row.
fn check_line_breaks(text: Str) {
  rule = "a cell can't have a line break"
  var reader = csv.line_reader(',')
  reader.max_row_bytes = system.no_limit
  for index, written in text.split_inclusive('\n') {
    line = index + 1
    match reader.add_line(written) {
      :row => if reader.row.any(cell => cell.has('\r')) { fail Mistake { line, message: rule } }
      :need_input => if reader.is_mid_row() {
        fail Mistake { line, message: "a quote isn't closed on its line, and {rule}" }
      }
      :invalid(kind) => fail Mistake { line, message: "{kind.message()}" }
    }
  }
}

fn check_headings(headings: [Text], needed: [Text]) {
  if needed.first_where(name => not headings.has(name)) is some(missing) {
    fail Mistake { line: 1, message: "{missing}: there's no column with this name" }
  }
}
