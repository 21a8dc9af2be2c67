import ./helpers { mistake_in }

data Goods { id: Text, item: Text? }

Goods is csv.Csv

// The ways to type a cell, and what's meant by each that's sound.
table Typing  | typed: Str     | meant: Str? {
  plain       | "pipe"         | "pipe"
  with_comma  | `"pipe, bent"` | "pipe, bent"
  with_inches | `"pipe 6"""`   | `pipe 6"`
  ditto       | `"`            | none
  opening     | `"one`         | none
  closing     | `pipe 6"`      | none
  with_lf     | "\"a\nb\""     | none
  with_cr     | "\"a\rb\""     | none
  with_cr_lf  | "\"a\r\nb\""   | none
  unquoted_cr | "a\rb"         | none
  only_lf     | "\"\n\""       | none
  last_cr     | "\"a\r\""      | none
}

fn rows_with_no_spares(text: Str) -> List<Row<Goods>> {
  rows<Goods>(text, optional: [["item"]], spares: :only_with_all_optional)
}

type Column = item | spare | spare_in_empty_row

test "each line is a row of its own, or else the first bad cell's line is named" (
  heading: Typing?,
  drawn: List<(Column, Typing)>,
  is_from_windows: Bool,
) {
  var lines: List<Text> = ["id,item,{heading?.typed else "note"}"], meant = List<Row<Goods>>()
  var first_bad: Int? = if heading is some(typing) and typing.meant is none { 1 } else { none }
  for (column, cell) in drawn {
    line = lines.size + 1
    lines.push(match column {
      :item => "{line},{cell.typed},"
      :spare => "{line},,{cell.typed}"
      :spare_in_empty_row => ",,{cell.typed}"
    })

    if cell.meant is none { first_bad = first_bad else line }
    id = if column is :spare_in_empty_row { "" } else { "{line}" }
    item = if column is :item { cell.meant } else { none }
    meant.push(Row { line, cells: Goods { id, item } })
  }

  text = lines.join(if is_from_windows { "\r\n" } else { "\n" })
  found = rows<Goods>(text) catch mistake {
    expect mistake.line == first_bad
    return
  }

  expect first_bad is none and found == meant
}

test "a row may be longer than the CSV reader's usual limit" {
  item = "x".repeat(1_100_000)
  expect rows<Goods>("id,item\n1,{item}")[0].cells.item == item
}

test "trimming keeps each row's line, and the characters next to the unseen ones" {
  c = each("\u{AC}\u{AE}\u{2010}\u{2027}\u{2030}\u{205E}\u{206A}\u{FEFE}".char_list())
  expect rows<Goods>("\u{FEFF}\r\n\"id\",item\n\n\u{AD},\n {c}1{c} ,\u{A0}\n")
    == [Row { line: 5, cells: Goods { id: "{c}1{c}", item: none } }]
}

test "like a space, an unseen character is a mistake outside quotes, or alone on a line" {
  c = each(" ", "\u{A0}", "\u{FEFF}")
  line = each("{c}\"1\",", "\"1\"{c},", "{c}")
  expect rows<Goods>("\u{FEFF}\"id\",item\n{line}\n") fails Mistake { line: some(2), .. }
}

test "of two mistakes in a sheet, the one that's checked first is reported" {
  (text, start) = each(
    ("id,ID\n\"", "line 2: a quote isn't closed"),
    ("note,NOTE", "line 1: {csv.ErrorKind.duplicate_column.message()}"),
    ("note\n,,", "line 1: the heading 'note' is unknown"),
    ("item\n,,", "line 2: a row has a different number of cells"),
    ("item\npipe\n,,", "line 2: id: there's no column"),
  )
  expect mistake_in(() => rows_with_no_spares(text)).starts_with(start)
}

test "a missing column is named on the first filled row, or on line 1 if there's none" {
  (text, line) = each(("\nitem\n \npipe", 4), ("\nitem\n \n", 1))
  expect mistake_in(() => rows<Goods>(text)) == "line {line}: id: there's no column with this name"
}

test "a sheet whose cells have only commas and quotes is told of a missing column" {
  (text, line) = each((`","`, 1), (`""""`, 1), (",\n\",\",", 2))
  expect mistake_in(() => rows_with_no_spares(text))
    .starts_with("line {line}: id: there's no column")
}
