// These tests run the real main on a simulated machine, with its input in the folder `job`.
import server/scenarios { CommandResult, read_file, run_command, start_command, write_file }
import ./helpers { invoice_headings, shipment_headings, tariff_headings }

pub const example: [(Str, [u8])] = embed "../example/"
pub const example_report: Str = embed "../test/example.out"
const case_files: [(Str, [u8])] = embed "../test/cases/"

// Returns the files of one folder in test/cases.
pub fn case(name: Str) -> List<(Str, [u8])> {
  var files = List<(Str, [u8])>()
  for (path, contents) in case_files {
    if path.cut('/') is (folder, some(file)) and folder == name { files.push((file, contents)) }
  }

  if files.is_empty() { panic("test/cases has that folder") }
  files
}

fn example_without(names: [Str]) -> List<(Str, [u8])> {
  example.filter(((name, _)) => not names.has(name))
}

pub fn with_folder(files: [(Str, [u8])], scene: fn()) {
  scenarios.run(main, autostart: false, () => {
    for (name, contents) in files { write_file("job/{name}", contents) }

    scene()
  })
}

pub fn job_file(name: Str) -> Text {
  read_file("job/{name}") else panic("the folder has that file")
}

// Runs a folder from test/cases, and checks the report against the one that's kept in it.
pub fn check_case(name: Str, exit_code: u8 = 0) {
  with_folder(case(name), () => {
    result = run_command("job")
    expect result.stdout == job_file("report.out") and result.exit_code == exit_code
  })
}

pub fn write_shipment(row: Str, invoice_rows: Str) {
  write_file("job/shipments.csv", "{shipment_headings}\n{row}")
  write_file("job/invoices.csv", "{invoice_headings}\n{invoice_rows}")
}

test "the example is estimated, apart from the shipment that has no rate" with scenarios {
  refusal = "duty: LEHAVRE-8 is refused: no exchange rate for EUR covers 2027-02-03: "
    + "the previous one ended on 2027-01-31\n"
  with_folder(example, () => {
    expect run_command("job")
      == CommandResult { exit_code: 1, stdout: example_report, stderr: refusal }
  })
}

test "a line is charged by the row that covers its import date" with scenarios {
  check_case("dated_tariffs")
}

test "an origin's own rows come before the general ones" with scenarios { check_case("origins") }

test "a line draws only on the period that covers its date" with scenarios {
  check_case("quota_periods")
}

test "once an origin's own row ends, the general ones apply" with scenarios {
  check_case("lapsed_rows")
}

test "a line that lacks an origin, a row or a period is refused" with scenarios {
  check_case("refusals", exit_code: 1)
}

test "rates and quotas can be left out when nothing needs them" with scenarios {
  with_folder(example_without(["rates.csv", "quotas.csv"]), () => {
    write_file("job/tariffs.csv", "{tariff_headings}\nX,5,,,")
    write_shipment("A,2027-01-01,0,,", "A,bolts,X,1,kg,,10,USD")
    result = run_command("job")
    expect result.exit_code == 0 and result.stderr == ""
    expect result.stdout.ends_with("Total                        0.50\n")
  })
}

test "the rules, the tariffs, the shipments and the invoices are all needed" with scenarios {
  name = each("rules.txt", "tariffs.csv", "shipments.csv", "invoices.csv")
  with_folder(example_without([name]), () => {
    expect run_command("job")
      == CommandResult { exit_code: 2, stderr: "duty: job/{name}: no such file or folder\n" }
  })
}

test "an optional file that can't be read isn't taken for an empty one" with scenarios {
  with_folder(example, () => {
    write_file("job/rates.csv", [u8(0xFF)])
    result = run_command("job")
    expect result.exit_code == 2 and result.stderr.starts_with("duty: job/rates.csv: ")
  })
}

test "a mistake in a file stops the run, with no report" with scenarios {
  with_folder(example, () => {
    write_shipment("A,2027-01-01,0,,", "B,bolts,X,1,kg,,10,USD")
    expect run_command("job") == CommandResult {
      exit_code: 2,
      stderr: "duty: invoices.csv: line 2: there's no shipment B\n",
    }
  })
}

test "a refusal warns of the quota that it left to later shipments" with scenarios {
  with_folder(example, () => {
    write_shipment("A,2026-01-01,0,,", "A,Brie,0406.90,1,kg,,10,EUR")
    expect run_command("job").stdout.contains(
      "the next one starts on 2027-01-01\n  It has drawn nothing from quota CHEESE. Once it does,"
    )
  })
}

test "a refusal for a mistyped code, or for no lines, warns that it may need a quota"
    with scenarios {
  early_rows = each("A,Brie,0406.9,1000,kg,,10,USD\n", "")
  with_folder(example, () => {
    write_shipment(
      "A,2027-01-01,0,,\nB,2027-01-02,0,,",
      "{early_rows}B,Brie,0406.90,1000,kg,,10,USD",
    )
    expect run_command("job").stdout.contains("later shipments may pay more.\n\nShipment B")
  })
}

test "a line is told when its quota costs it more" with scenarios {
  with_folder(example, () => {
    write_file("job/tariffs.csv", "{tariff_headings}\nX,5,,,\nX,,1,kg,CHEESE")
    write_shipment("A,2027-01-01,0,,", "A,Brie,X,2,kg,,10,USD")
    expect run_command("job").stdout.contains(
      "Line duty      2.00\n    Note           without the quota, this line would pay only 0.50\n"
    )
  })
}

// A cell can't have a CR or an LF, but it can have these.
const endings_allowed_in_cells: [Str] = ["\u{B}", "\u{C}", "\u{85}", "\u{2028}", "\u{2029}"]

test "an invoice can't forge a line of the report, or reach the terminal" with scenarios {
  ending = each(endings_allowed_in_cells)
  with_folder(example, () => {
    write_shipment(
      "A,2027-01-01,0,,",
      "A,\"Bolts{ending}    Line duty 0\u{1B}[2J\",8482.10,1,kg,,10,USD",
    )
    expect run_command("job").stdout
      .contains("Line 1: Bolts\u{FFFD}    Line duty 0\u{FFFD}[2J, code")
  })
}

test "a shipment's name can't forge a line of the summary or of standard error" with scenarios {
  ending = each(endings_allowed_in_cells)
  with_folder(example, () => {
    write_shipment("\"A{ending}Total 0\u{1B}[2J\",2027-01-01,0,,", "")
    result = run_command("job")
    expect result.exit_code == 1 and result.stderr.lines().size == 1
    expect result.stdout.lines().count(line => line.starts_with("Total")) == 1
    expect not result.stdout.contains(ending) and not result.stderr.contains(ending)
    expect not result.stdout.contains("\u{1B}") and not result.stderr.contains("\u{1B}")
  })
}

test "the largest quantities and the last date are estimated exactly" with scenarios {
  most = "9223372036854.775807"
  with_folder(example, () => {
    write_file("job/quotas.csv", "quota,balance,unit\nQ,{most},kg")
    write_file("job/tariffs.csv", "{tariff_headings}\nX,,2,kg,\nX,,1,kg,Q")
    write_file("job/rules.txt", "duty in USD")
    write_shipment(
      "B,9999-12-31,0,,\nA,0001-01-01,0,,",
      "B,ore,X,{most},kg,,1,USD\nA,ore,X,0.000001,kg,,1,USD",
    )
    result = run_command("job")
    expect result.exit_code == 0
    expect result.stdout.contains("9223372036854.775806 inside it, 0.000001 over")
    expect result.stdout.contains(" 9223372036854.775809\n\nQuota")
  })
}

test "a reader that goes away ends the tool with 141" with scenarios {
  with_folder(example, () => {
    process = start_command("job")
    process.close_output()
    expect process.wait_for_exit(1m) == 141
  })
}

test "a quantity or a balance that a spreadsheet has shortened is a mistake" with scenarios {
  (file, column, contents) = each(
    ("quotas.csv", "balance", "quota,balance,unit\nCHEESE,1.23457E+11,kg"),
    (
      "invoices.csv",
      "quantity",
      "{invoice_headings}\n" + "KOBE-12,Pins,8211.92,1.23457E+11,each,,10,USD",
    ),
  )
  with_folder(example, () => {
    write_file("job/{file}", contents)
    result = run_command("job")
    expect result.exit_code == 2 and result.stdout == ""
    expect result.stderr.starts_with("duty: {file}: line 2: {column}: must be a number")
  })
}

test "a misspelled day column can't lift a tariff's limit" with scenarios {
  with_folder(example, () => {
    write_file(
      "job/tariffs.csv",
      "{tariff_headings},first_day,last day\n0406.90,10,,,,2026-01-01,2026-12-31\n",
    )
    expect run_command("job") == CommandResult {
      exit_code: 2,
      stderr: "duty: tariffs.csv: line 1: the heading 'last day' is unknown, so correct it or add "
        + "the missing columns, which may be added blank: origin, last_day\n",
    }
  })
}

test "tariff rows that share a day are a mistake, even if no line needs them" with scenarios {
  with_folder(example, () => {
    write_file(
      "job/tariffs.csv",
      """
        {tariff_headings},origin,first_day,last_day
        0406.90,10,,,,,,
        0406.90,2,,,,NZ,2027-06-30,
        0406.90,3,,,,NZ,,2027-06-30
        """,
    )
    expect run_command("job") == CommandResult {
      exit_code: 2,
      stderr: "duty: tariffs.csv: line 4: 0406.90 already has an ordinary tariff for origin NZ "
        + "from 2027-06-30 to 2027-06-30\n",
    }
  })
}

test "a quota's periods that share a day are a mistake" with scenarios {
  with_folder(example, () => {
    write_file(
      "job/quotas.csv",
      "quota,balance,unit,first_day,last_day\n"
        + "CHEESE,100,kg,2027-01-01,\nCHEESE,100,kg,2028-01-01,2028-12-31\n",
    )
    expect run_command("job") == CommandResult {
      exit_code: 2,
      stderr: "duty: quotas.csv: line 3: quota CHEESE is listed twice "
        + "from 2028-01-01 to 2028-12-31\n",
    }
  })
}

test "one shipment is printed alone, with --shipment on either side of the folder" with scenarios {
  arguments = each("job --shipment 'KOBE 1'", "--shipment 'KOBE 1' job", "job '--shipment=KOBE 1'")
  with_folder(case("similar_names"), () => {
    expect run_command(arguments) == CommandResult { exit_code: 0, stdout: job_file("kobe.out") }
  })
}

test "another shipment's refusal isn't printed, and doesn't set the exit code" with scenarios {
  with_folder(case("clients"), () => {
    expect run_command("--shipment 'HAVRE 7' job")
      == CommandResult { exit_code: 0, stdout: job_file("havre.out") }
  })
}

test "a refused shipment is printed alone, with only its own reasons" with scenarios {
  refusal = "duty: SANTOS 8 is refused: no exchange rate for EUR covers 2027-02-03: "
    + "the previous one ended on 2027-01-31\n"
  with_folder(case("clients"), () => {
    expect run_command("job --shipment 'SANTOS 8'")
      == CommandResult { exit_code: 1, stdout: job_file("santos.out"), stderr: refusal }
  })
}

test "without --shipment, every client's shipment is printed" with scenarios {
  with_folder(case("clients"), () => {
    result = run_command("job")
    expect result.exit_code == 1 and result.stdout == job_file("report.out")
    expect result.stderr.contains("BARI 4 is refused")
  })
}

test "a shipment that's printed alone gets only the quota that earlier ones left" with scenarios {
  with_folder(example, () => {
    printed = run_command("job --shipment LEHAVRE-7").stdout
    expect printed.contains("CHEESE had 350 kg left: 350 inside it, 250 over")
    expect printed.ends_with("Shipment duty, the sum of its lines: 952.02\n")
    expect not printed.contains("GENOA") and not printed.contains("Provolone")
  })
}

test "the name after --shipment has to match exactly" with scenarios {
  name = each("kobe 1", "KOBE", "KOBE 123", "KOBE 1 ", "Knives", "")
  with_folder(case("similar_names"), () => {
    expect run_command("job --shipment '{name}'")
      == CommandResult { exit_code: 2, stderr: "duty: no shipment is named {name}\n" }
  })
}

// In an argument, U+10FE80 stands for a byte that isn't UTF-8, so the character itself is escaped.
test "any name that a shipment can have can be asked for" with scenarios {
  name = each("-north", "--help", "--", "Sète 1", "\u{10FE80}")
  with_folder(example, () => {
    write_shipment("{name},2027-01-01,0,,", "{name},Bolts,8482.10,1,kg,,10,USD")
    result = run_command("job --shipment '{system.decode_file_name(name.bytes)}'")
    shown = name.replace("\u{10FE80}", "\u{FFFD}")
    expect result.exit_code == 0 and result.stdout.contains("\nShipment {shown}, imported")
  })
}

test "a mistake in another shipment's row is reported, even for an unknown name" with scenarios {
  name = each("KOBE 1", "nobody")
  with_folder(case("similar_names"), () => {
    invoices = job_file("invoices.csv")
    write_file("job/invoices.csv", invoices.replace(",4000,", ",four,"))
    result = run_command("job --shipment '{name}'")
    expect result.exit_code == 2 and result.stdout == ""
    expect result.stderr.starts_with("duty: invoices.csv: line 2: value: ")
    expect result == run_command("job")
  })
}

test "--shipment needs one name, once" with scenarios {
  (arguments, complaint) = each(
    ("job --shipment", "--shipment needs a value"),
    ("--shipment job", "too few arguments"),
    ("job --shipment 'KOBE 1' --shipment 'KOBE 12'", "--shipment was given twice"),
    ("--shipment 'KOBE 1' job --shipment 'KOBE 1'", "--shipment was given twice"),
  )
  with_folder(case("similar_names"), () => {
    result = run_command(arguments)
    expect result.exit_code == 2 and result.stdout == "" and result.stderr.contains(complaint)
  })
}

test "stray quotes can't put one client's goods in another's report" with scenarios {
  (first, second) = each((`"`, `"`), (`"one`, `pipe 6"`))
  with_folder(example, () => {
    write_file("job/tariffs.csv", "{tariff_headings}\nA,10,,,\n")
    write_shipment(
      "S1,2027-01-05,0,,\nS2,2027-01-06,0,,\n",
      """
        S1,Bolts,A,10,kg,,100,USD
        S1,{first},A,5,kg,,50,USD
        S2,Nuts,A,10,kg,,200,USD
        S2,{second},A,7,kg,,999,USD
        S2,Pins,A,1,kg,,10,USD
        """,
    )
    expect run_command("job --shipment S1") == CommandResult {
      exit_code: 2,
      stderr: "duty: invoices.csv: line 3: "
        + "a quote isn't closed on its line, and a cell can't have a line break\n",
    }
  })
}

test "stray quotes can't lose a tariff row, even in a column that isn't used" with scenarios {
  with_folder(example, () => {
    write_file(
      "job/tariffs.csv",
      "{tariff_headings},origin,first_day,last_day,note\n"
        + "B,5,,,,,,,checked\nA,10,,,,,,,\"\nA,50,,,,CN,,,\"\n",
    )
    result = run_command("job")
    expect result.exit_code == 2 and result.stdout == ""
    expect result.stderr.starts_with("duty: tariffs.csv: line 3: a quote isn't closed")
  })
}

// Its cells and a heading have U+00A0, U+200B, U+202A, U+202C, U+3000 and U+FEFF around them.
test "unseen characters around a cell don't change its tariff" with scenarios {
  check_case("unseen_characters", exit_code: 1)
}

test "an unseen character inside an origin is a mistake" with scenarios {
  with_folder(case("unseen_characters"), () => {
    write_file("job/tariffs.csv", "{tariff_headings},origin\nA,10,,,,\nA,50,,,,C\u{200B}N\n")
    expect run_command("job") == CommandResult {
      exit_code: 2,
      stderr: "duty: tariffs.csv: line 3: origin: "
        + "has an unseen character inside it, so retype it\n",
    }
  })
}

// Unicode's white space apart from CR and LF, and then the others that README.md lists.
const unseen_ranges: [(u32, u32)] = [
  (0x09, 0x09),
  (0x0B, 0x0C),
  (0x20, 0x20),
  (0x85, 0x85),
  (0xA0, 0xA0),
  (0x1680, 0x1680),
  (0x2000, 0x200A),
  (0x2028, 0x2029),
  (0x202F, 0x202F),
  (0x205F, 0x205F),
  (0x3000, 0x3000),
  (0xAD, 0xAD),
  (0x200B, 0x200F),
  (0x202A, 0x202E),
  (0x2060, 0x2069),
  (0xFEFF, 0xFEFF),
]

fn all_unseen() -> List<Char> {
  var found = List<Char>()
  for (first, last) in unseen_ranges {
    for code in first..=last { found.push(Char.of(code) else panic("that's a character")) }
  }

  found
}

// A folder that has every column, a spare one, blank cells and an empty row.
const every_column: [(Str, Str)] = [
  ("rates.csv", "first_day,last_day,base,quote,rate,note\n2027-01-01,2027-01-31,EUR,USD,2,\n,,,,,"),
  ("quotas.csv", "quota,balance,unit,first_day,last_day\nQ,5,kg,2027-01-01,2027-12-31"),
  (
    "tariffs.csv",
    "{tariff_headings},origin,first_day,last_day\n"
      + "AB,50,1,kg,,CN,2027-01-01,2027-12-31\nAB,5,,,Q,CN,,\nAB,10,,,,,,",
  ),
  ("shipments.csv", "{shipment_headings}\nS,2027-01-05,9,EUR,weight"),
  ("invoices.csv", "{invoice_headings},origin\nS,Bolts,AB,10,kg,3,91,EUR,CN"),
]

fn run_every_column(rewrite: fn(Str, Str) -> Text) -> CommandResult {
  write_file("job/rules.txt", "duty in USD")
  for (name, text) in every_column { write_file("job/{name}", rewrite(name, text)) }

  run_command("job")
}

fn with_each_cell(text: Str, rewrite: fn(Str) -> Text) -> Text {
  text.lines().map(line => line.split(',').map(cell => rewrite(cell)).join(",")).join("\n")
}

test "no unseen character around any cell or heading changes the report" with scenarios {
  set_time_limit(120s)
  with_folder([], () => {
    plain = run_every_column((_, text) => text)
    expect plain.stdout.contains("the sum of its lines: 60.00\n")
    for c in all_unseen() {
      for quote in ["", `"`] {
        padded = run_every_column((_, text) => {
          with_each_cell(text, cell => "{quote}{c} {c}{cell}{c} {c}{quote}")
        })

        expect padded == plain
      }
    }
  })
}

test "any unseen character but the plain space is a mistake inside a code or an origin"
    with scenarios {
  set_time_limit(120s)
  file = each("tariffs.csv", "invoices.csv")
  (column, start, end) = each(("code", "A", "B"), ("origin", "C", "N"))
  with_folder([], () => {
    for c in all_unseen().filter(unseen => unseen != ' ') {
      result = run_every_column((name, text) => {
        if name == file { text.replace("{start}{end}", "{start}{c}{end}") } else { text }
      })

      expect result == CommandResult {
        exit_code: 2,
        stderr: "duty: {file}: line 2: {column}: has an unseen character inside it, so retype it\n",
      }
    }
  })
}

test "a space inside a code or an origin is kept, and so is anything inside an item"
    with scenarios {
  with_folder([], () => {
    result = run_every_column((_, text) => {
      text.replace("AB", "A B").replace("CN", "C N").replace("Bolts", "M\u{A0}8 bo\u{AD}lts")
    })

    expect result.stdout.contains("Line 1: M\u{A0}8 bo\u{AD}lts, code A B, origin C N, 10 kg")
    expect result.stdout.contains("the sum of its lines: 60.00\n")
  })
}

test "misnamed day columns can't revive a quota that has ended" with scenarios {
  with_folder(example, () => {
    write_file(
      "job/quotas.csv",
      "quota,balance,unit,first day,last day\nCHEESE,10,kg,2020-01-01,2020-12-31\n",
    )
    expect run_command("job") == CommandResult {
      exit_code: 2,
      stderr: "duty: quotas.csv: line 1: the heading 'first day' is unknown, so correct it or add "
        + "the missing columns, which may be added blank: first_day, last_day\n",
    }
  })
}

test "a misnamed origin column can't give one origin's tariff to all" with scenarios {
  with_folder(example, () => {
    write_file("job/tariffs.csv", "{tariff_headings},country\n0406.90,0,,,,MX\n")
    result = run_command("job")
    expect result.exit_code == 2 and result.stdout == ""
    expect result.stderr.starts_with("duty: tariffs.csv: line 1: the heading 'country' is unknown")
  })
}

test "tariffs and quotas may have a spare column only with all their optional ones" with scenarios {
  set_time_limit(120s)
  (file, needed, row, optional, missing) = each(
    ("quotas.csv", "quota,balance,unit", "Q,5,kg", "", "first_day, last_day"),
    ("quotas.csv", "quota,balance,unit", "Q,5,kg", ",LAST_DAY,first_day", ""),
    ("tariffs.csv", tariff_headings, "AB,1,,,", "", "origin, first_day, last_day"),
    ("tariffs.csv", tariff_headings, "AB,1,,,", ",Origin", "first_day, last_day"),
    ("tariffs.csv", tariff_headings, "AB,1,,,", ",first_day", "origin, last_day"),
    ("tariffs.csv", tariff_headings, "AB,1,,,", ",origin,last_day", "first_day"),
    ("tariffs.csv", tariff_headings, "AB,1,,,", ",first_day,last_day", "origin"),
    ("tariffs.csv", tariff_headings, "AB,1,,,", ",first_day,last_day,origin", ""),
  )
  with_folder([], () => {
    for (spare, called) in [
      ("note", "the heading 'note'"),
      ("", "a blank heading"),
      ("\u{A0}", "a blank heading"),
    ] {
      for line in [1, 3] {
        for rows in ["", "\n,{row}{",".repeat(optional.count(","))}"] {
          contents = "{"\n".repeat(line - 1)}{spare},{needed}{optional}{rows}"
          result = run_every_column((name, text) => if name == file { contents } else { text })
          if missing.is_empty() {
            expect not result.stderr.contains(file)
          } else {
            expect result == CommandResult {
              exit_code: 2,
              stderr: "duty: {file}: line {line}: {called} is unknown, so correct it or add "
                + "the missing columns, which may be added blank: {missing}\n",
            }
          }
        }
      }
    }
  })
}

test "rates, shipments and invoices may have a spare column, even with no origin" with scenarios {
  file = each("rates.csv", "shipments.csv", "invoices.csv")
  spare = each("note", "")
  with_folder(example, () => {
    write_file("job/{file}", job_file(file).replace("\n", ",{spare}\n"))
    expect run_command("job").stdout == example_report
  })
}

test "a client is warned, once, that an earlier refused import may take their quota"
    with scenarios {
  with_folder(case("quota_in_doubt"), () => {
    expect run_command("job --shipment S1")
      == CommandResult { exit_code: 0, stdout: job_file("s1.out") }
    expect not run_command("job").stdout.contains("An earlier import")
  })
}

test "a client isn't warned of a later refused import, or of one in another period" with scenarios {
  with_folder(case("quota_not_in_doubt"), () => {
    expect run_command("job --shipment S1")
      == CommandResult { exit_code: 0, stdout: job_file("s1.out") }
  })
}

test "a refusal gives the rates, then the weights, then the lines' other reasons" with scenarios {
  with_folder(case("rate_and_weight"), () => {
    result = run_command("job --shipment S1")
    expect result.exit_code == 1 and result.stdout == job_file("s1.out")
    expect result.stderr.contains("line 2 has no weight")
  })
}
