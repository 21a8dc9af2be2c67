// Reads a CSV file into records, and keeps each one's line for the mistakes that are found later.
import csv
import system
import unicode
import ./mistake { Mistake }

// A cell that has to be filled in.
pub type Name = Text where not it.is_empty(), "can't be blank"

// A tariff code or an origin. One that only looked right could leave goods on the general tariff.
pub type Code = Name where not has_unseen(it), "has an unseen character inside it, so retype it"

// White space, and the soft hyphens, joiners and direction marks that come with pasted text.
fn is_unseen(c: Char) -> Bool {
  c.is_space()
    or c is '\u{AD}' | '\u{FEFF}'
    or c is '\u{200B}'..='\u{200F}' | '\u{202A}'..='\u{202E}' | '\u{2060}'..='\u{2069}'
}

fn has_unseen(text: Str) -> Bool { text.chars.any(c => c != ' ' and is_unseen(c)) }

pub data Row<T> { line: Int, cells: T }

pub fn Row.mistake(self, message: Str) -> Mistake { Mistake { line: @line, message } }

// When a sheet may have a column with an unknown heading, which could be an optional one misnamed.
pub type Spares = allowed | only_with_all_optional

// Every field of T needs a column, even an optional one, so that a misspelled heading can't drop a
// charge. But each group of columns in `optional` may be left out as a whole, and is then blank.
// Spare columns are ignored where they're allowed, and so are the empty rows that spreadsheets
// leave.
//
// A sheet has to satisfy these rules, which are checked in this order:
// 1. Every line is a whole row of CSV.
// 2. No heading but a blank one is repeated.
// 3. Unless every cell is blank, there's no spare column that isn't allowed, and none is missing.
// 4. Row by row, there's a cell for each heading, and the cells make a T.
pub fn rows<T: csv.Csv + Owned>(
  text: Str,
  optional: [[Str]] = [],
  spares: Spares = :allowed,
) -> List<Row<T>> {
  trimmed = with_trimmed_cells(text)
  {
    var reader = csv.named_reader(trimmed, ',')
    reader.rename_columns(name => name.lower_ascii())
    left_out = columns_left_out(optional, reader.names)
    if has_filled_row(csv.reader(trimmed, ',')) {
      columns = Columns { known: csv.column_names<T>(), optional, left_out, spares }
      check_headings(reader, columns, trimmed)
    }

    var found = List<Row<T>>()
    while next_filled_row(edit reader) { found.push(decode_row<T>(reader, left_out)) }
    found
  } catch csv.ParseError(bad) {
    fail invalid_csv(bad.line, bad.kind)
  }
}

fn invalid_csv(line: Int, kind: csv.ErrorKind) -> Mistake {
  Mistake { line, message: "{kind.message()}" }
}

// Returns the same rows on the same lines, without the unseen characters around their cells.
// They're written out as CSV again because a csv.Reader decodes only the cells that it has parsed,
// and can trim only spaces and tabs from them.
//
// CSV lets a quoted cell run on to later lines, and then two stray quotes swallow the rows between
// them. So here each line has to be a whole row.
fn with_trimmed_cells(text: Str) -> Text {
  rule = "a cell can't have a line break"
  var reader = csv.line_reader(','), trimmed = ""
  reader.max_row_bytes = system.no_limit
  for index, written in text.split_inclusive('\n') {
    line = index + 1
    match reader.add_line(written) {
      :row => {
        if reader.row.any(cell => cell.has('\r')) { fail Mistake { line, message: rule } }
        cells: List<Text> = reader.row.map(cell => unicode.trim_where(cell, is_unseen))
        csv.add_exact_row(edit trimmed, cells, ',')
      }
      :need_input if reader.is_mid_row() => fail Mistake {
        line,
        message: "a quote isn't closed on its line, and {rule}",
      }
      :need_input => trimmed.add("\n")
      :invalid(kind) => fail invalid_csv(line, kind)
    }
  }

  trimmed
}

fn columns_left_out(optional: [[Str]], headings: [Text]) -> List<Str> {
  from optional

  var left_out = List<Str>()
  for group in optional {
    if not group.any(name => headings.has(name)) { left_out.extend(group) }
  }

  left_out
}

fn next_filled_row(edit reader: csv.Reader) -> Bool {
  while reader.next() {
    if reader.row.any(cell => not cell.is_empty()) { return true }
  }

  false
}

fn has_filled_row(take reader: csv.Reader) -> Bool { next_filled_row(edit reader) }

// The columns that a sheet is read for. `left_out` has those of the optional groups that it lacks.
data Columns { known: List<Text>, optional: [[Str]], left_out: [Str], spares: Spares }

// The reader has read just the headings of `text`.
fn check_headings(reader: csv.Reader, columns: Columns, text: Str) {
  Columns { known, optional, left_out, spares } = columns
  headings = reader.names
  spare = headings.first_where(name => not known.has(name))
  if spare is some(unknown) and spares is :only_with_all_optional {
    lacking = optional.flat_map(group => group.filter(name => not headings.has(name)))
    if not lacking.is_empty() and has_words(text) { fail misnamed(reader.line, unknown, lacking) }
  }

  // If there's a row, decoding it finds the missing column, and hints at the heading to correct.
  missing = known.first_where(name => not headings.has(name) and not left_out.has(name))
  if missing is some(name) and not has_filled_row(copy reader) {
    fail Mistake { line: 1, message: "{name}: there's no column with this name" }
  }
}

// A sheet of nothing but commas and quotes hasn't misnamed a column. It just lacks them all.
fn has_words(text: Str) -> Bool {
  text.chars.any(c => not is_unseen(c) and c != ',' and c != '"')
}

fn misnamed(line: Int, unknown: Str, lacking: [Str]) -> Mistake {
  heading = if unknown.is_empty() { "a blank heading" } else { "the heading '{unknown}'" }
  Mistake {
    line,
    message: "{heading} is unknown, so correct it or add the missing columns, "
      + "which may be added blank: {lacking.join(", ")}",
  }
}

fn decode_row<T: csv.Csv + Owned>(reader: csv.Reader, left_out: [Str]) -> Row<T> {
  cells = reader.decode<T>(csv.RecordOptions { allow_missing: left_out }) catch bad {
    hint = if bad.hint.is_empty() { "" } else { " ({bad.hint})" }
    fail Mistake { line: bad.line, message: "{bad.column}: {bad.message}{hint}" }
  }

  Row { line: reader.line, cells }
}
