// Reads a CSV file into records, and keeps each one's line for the mistakes that are found later.
import csv
import system
import unicode
import ./mistake { Mistake }

// A cell that has to be filled in.
pub type Name = Text where not it.is_empty(), "can't be blank"

// A tariff code or an origin. One that only looked right could leave goods on the general tariff.
pub type Code = Name where not has_unseen(it), "has an unseen character inside it, so retype it"

// White space, and the soft hyphens, joiners and direction marks that come with pasted text.
fn is_unseen(c: Char) -> Bool {
  c.is_space()
    or c is '\u{AD}' | '\u{FEFF}'
    or c is '\u{200B}'..='\u{200F}' | '\u{202A}'..='\u{202E}' | '\u{2060}'..='\u{2069}'
}

fn has_unseen(text: Str) -> Bool { text.chars.any(c => c != ' ' and is_unseen(c)) }

pub data Row<T> { line: Int, cells: T }

pub fn Row.mistake(self, message: Str) -> Mistake { Mistake { line: @line, message } }

// When a sheet may have a column with an unknown heading, which could be an optional one misnamed.
pub type Spares = allowed | only_with_all_optional

// Every field of T needs a column, even an optional one, so that a misspelled heading can't drop a
// charge. But each group of columns in `optional` may be left out as a whole, and is then blank.
// Spare columns are ignored where they're allowed, and so are the empty rows that spreadsheets
// leave.
pub fn rows<T: csv.Csv + Owned>(
  text: Str,
  optional: [[Str]] = [],
  spares: Spares = :allowed,
) -> List<Row<T>> {
  var found = List<Row<T>>()
  {
    trimmed = with_trimmed_cells(text)
    var reader = csv.named_reader(trimmed, ',')
    reader.rename_columns(name => name.lower_ascii())
    if spares is :only_with_all_optional and not is_all_blank(text) {
      check_spares(reader, csv.column_names<T>(), optional)
    }

    var left_out = List<Str>()
    for group in optional {
      if not group.any(name => reader.names.has(name)) { left_out.extend(group) }
    }

    while reader.next() {
      if reader.row.all(cell => cell.is_empty()) { continue }
      cells = reader.decode<T>(csv.RecordOptions { allow_missing: left_out })
      found.push(Row { line: reader.line, cells })
    }

    // Decoding a row checks the headings. With none to decode, they may be a row that lacks them.
    if found.is_empty() and not reader.names.all(name => name.is_empty()) {
      check_headings(reader.names, csv.column_names<T>().filter(name => not left_out.has(name)))
    }
  } catch e {
    fail match e {
      Mistake(mistake) => mistake
      csv.ParseError(bad) => Mistake { line: bad.line, message: "{bad.kind.message()}" }
      csv.RecordError(bad) => {
        hint = if bad.hint.is_empty() { "" } else { " ({bad.hint})" }
        Mistake { line: bad.line, message: "{bad.column}: {bad.message}{hint}" }
      }
    }
  }

  found
}

// Returns the same rows on the same lines, without the unseen characters around their cells.
//
// CSV lets a quoted cell run on to later lines, and then two stray quotes swallow the rows between
// them. So here each line has to be a whole row.
fn with_trimmed_cells(text: Str) -> Text {
  rule = "a cell can't have a line break"
  var reader = csv.line_reader(','), trimmed = ""
  reader.max_row_bytes = system.no_limit
  for index, written in text.split_inclusive('\n') {
    line = index + 1
    match reader.add_line(written) {
      :row => {
        if reader.row.any(cell => cell.has('\r')) { fail Mistake { line, message: rule } }
        cells: List<Text> = reader.row.map(cell => unicode.trim_where(cell, is_unseen))
        csv.add_exact_row(edit trimmed, cells, ',')
      }
      :need_input if reader.is_mid_row() => fail Mistake {
        line,
        message: "a quote isn't closed on its line, and {rule}",
      }
      :need_input => trimmed.add("\n")
      :invalid(kind) => fail Mistake { line, message: "{kind.message()}" }
    }
  }

  trimmed
}

// An empty spreadsheet may be saved as blank cells, and those aren't headings.
fn is_all_blank(text: Str) -> Bool { text.chars.all(c => is_unseen(c) or c is ',' | '"') }

// The reader has read just the headings.
fn check_spares(reader: csv.Reader, known: [Text], optional: [[Str]]) {
  unknown = reader.names.first_where(name => not known.has(name)) else return
  missing = optional.flat_map(group => group.filter(name => not reader.names.has(name)))
  if missing.is_empty() { return }

  heading = if unknown.is_empty() { "a blank heading" } else { "the heading '{unknown}'" }
  fail Mistake {
    line: reader.line,
    message: "{heading} is unknown, so correct it or add the missing columns, "
      + "which may be added blank: {missing.join(", ")}",
  }
}

fn check_headings(headings: [Text], needed: [Text]) {
  if needed.first_where(name => not headings.has(name)) is some(missing) {
    fail Mistake { line: 1, message: "{missing}: there's no column with this name" }
  }
}
