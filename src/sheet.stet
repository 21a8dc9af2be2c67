// Reads a CSV file into records, and keeps each one's line for the mistakes that are found later.
import csv
import ./mistake { Mistake }

// A cell that has to be filled in.
pub type Name = Text where not it.is_empty(), "can't be blank"

pub data Row<T> { line: Int, cells: T }

pub fn Row.mistake(self, message: Str) -> Mistake { Mistake { line: @line, message } }

// Every field of T needs a column, even an optional one, so that a misspelled heading can't drop a
// charge. Other columns are ignored, and so are the empty rows that spreadsheets leave.
pub fn rows<T: csv.Csv + Owned>(text: Str) -> List<Row<T>> {
  var found = List<Row<T>>()
  {
    var reader = csv.named_reader(text, ',')
    reader.rename_columns(name => name.trim().lower_ascii())
    while reader.next() {
      if reader.row.all(cell => cell.is_blank()) { continue }
      cells = reader.decode<T>(csv.RecordOptions { trim_cells: true })
      found.push(Row { line: reader.line, cells })
    }
  } catch e {
    fail match e {
      csv.ParseError(bad) => Mistake { line: bad.line, message: "{bad.kind.message()}" }
      csv.RecordError(bad) => {
        hint = if bad.hint.is_empty() { "" } else { " ({bad.hint})" }
        Mistake { line: bad.line, message: "{bad.column}: {bad.message}{hint}" }
      }
    }
  }

  found
}
