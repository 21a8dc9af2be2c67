// These tests run the real main on a simulated machine, with its input in the folder `job`.
// They cover the files that it needs and how it ends. The tests in end_to_end/ take one subject
// each, and use the helpers here.
import server/scenarios { CommandResult, read_file, run_command, start_command, write_file }
import ./helpers { invoice_headings, shipment_headings, tariff_headings }

pub const example: [(Str, [u8])] = embed "../example/"
pub const example_report: Str = embed "../test/example.out"
const case_files: [(Str, [u8])] = embed "../test/cases/"

// Returns the files of one folder in test/cases.
pub fn case(name: Str) -> List<(Str, [u8])> {
  var files = List<(Str, [u8])>()
  for (path, contents) in case_files {
    if path.cut('/') is (folder, some(file)) and folder == name { files.push((file, contents)) }
  }

  if files.is_empty() { panic("test/cases has that folder") }
  files
}

fn example_without(names: [Str]) -> List<(Str, [u8])> {
  example.filter(((name, _)) => not names.has(name))
}

pub fn with_folder(files: [(Str, [u8])], scene: fn()) {
  scenarios.run(main, autostart: false, () => {
    for (name, contents) in files { write_file("job/{name}", contents) }

    scene()
  })
}

pub fn job_file(name: Str) -> Text {
  read_file("job/{name}") else panic("the folder has that file")
}

// Runs a folder from test/cases, and checks the report against the one that's kept in it.
pub fn check_case(name: Str, exit_code: u8 = 0) {
  with_folder(case(name), () => {
    result = run_command("job")
    expect result.stdout == job_file("report.out") and result.exit_code == exit_code
  })
}

pub fn write_shipment(row: Str, invoice_rows: Str) {
  write_file("job/shipments.csv", "{shipment_headings}\n{row}")
  write_file("job/invoices.csv", "{invoice_headings}\n{invoice_rows}")
}

// A folder that has every column, a spare one, blank cells and an empty row.
const every_column: [(Str, Str)] = [
  ("rates.csv", "first_day,last_day,base,quote,rate,note\n2027-01-01,2027-01-31,EUR,USD,2,\n,,,,,"),
  ("quotas.csv", "quota,balance,unit,first_day,last_day\nQ,5,kg,2027-01-01,2027-12-31"),
  (
    "tariffs.csv",
    "{tariff_headings},origin,first_day,last_day\n"
      + "AB,50,1,kg,,CN,2027-01-01,2027-12-31\nAB,5,,,Q,CN,,\nAB,10,,,,,,",
  ),
  ("shipments.csv", "{shipment_headings}\nS,2027-01-05,9,EUR,weight"),
  ("invoices.csv", "{invoice_headings},origin\nS,Bolts,AB,10,kg,3,91,EUR,CN"),
]

// Runs that folder, having passed each CSV file's name and text through `rewrite`.
pub fn run_every_column(rewrite: fn(Str, Str) -> Text) -> CommandResult {
  write_file("job/rules.txt", "duty in USD")
  for (name, text) in every_column { write_file("job/{name}", rewrite(name, text)) }

  run_command("job")
}

test "the example is estimated, apart from the shipment that has no rate" with scenarios {
  refusal = "duty: LEHAVRE-8 is refused: no exchange rate for EUR covers 2027-02-03: "
    + "the previous one ended on 2027-01-31\n"
  with_folder(example, () => {
    expect run_command("job")
      == CommandResult { exit_code: 1, stdout: example_report, stderr: refusal }
  })
}

test "a reader that goes away ends the tool with 141" with scenarios {
  with_folder(example, () => {
    process = start_command("job")
    process.close_output()
    expect process.wait_for_exit(1m) == 141
  })
}

test "rates and quotas can be left out when nothing needs them" with scenarios {
  with_folder(example_without(["rates.csv", "quotas.csv"]), () => {
    write_file("job/tariffs.csv", "{tariff_headings}\nX,5,,,")
    write_shipment("A,2027-01-01,0,,", "A,bolts,X,1,kg,,10,USD")
    result = run_command("job")
    expect result.exit_code == 0 and result.stderr == ""
    expect result.stdout.ends_with("Total                        0.50\n")
  })
}

test "the rules, the tariffs, the shipments and the invoices are all needed" with scenarios {
  name = each("rules.txt", "tariffs.csv", "shipments.csv", "invoices.csv")
  with_folder(example_without([name]), () => {
    expect run_command("job")
      == CommandResult { exit_code: 2, stderr: "duty: job/{name}: no such file or folder\n" }
  })
}

test "an optional file that can't be read isn't taken for an empty one" with scenarios {
  with_folder(example, () => {
    write_file("job/rates.csv", [u8(0xFF)])
    result = run_command("job")
    expect result.exit_code == 2 and result.stderr.starts_with("duty: job/rates.csv: ")
  })
}

test "a mistake in a file stops the run, with no report" with scenarios {
  with_folder(example, () => {
    write_shipment("A,2027-01-01,0,,", "B,bolts,X,1,kg,,10,USD")
    expect run_command("job") == CommandResult {
      exit_code: 2,
      stderr: "duty: invoices.csv: line 2: there's no shipment B\n",
    }
  })
}

test "a quantity or a balance that a spreadsheet has shortened is a mistake" with scenarios {
  (file, column, contents) = each(
    ("quotas.csv", "balance", "quota,balance,unit\nCHEESE,1.23457E+11,kg"),
    (
      "invoices.csv",
      "quantity",
      "{invoice_headings}\n" + "KOBE-12,Pins,8211.92,1.23457E+11,each,,10,USD",
    ),
  )
  with_folder(example, () => {
    write_file("job/{file}", contents)
    result = run_command("job")
    expect result.exit_code == 2 and result.stdout == ""
    expect result.stderr.starts_with("duty: {file}: line 2: {column}: must be a number")
  })
}

test "tariff rows that share a day are a mistake, even if no line needs them" with scenarios {
  with_folder(example, () => {
    write_file(
      "job/tariffs.csv",
      """
        {tariff_headings},origin,first_day,last_day
        0406.90,10,,,,,,
        0406.90,2,,,,NZ,2027-06-30,
        0406.90,3,,,,NZ,,2027-06-30
        """,
    )
    expect run_command("job") == CommandResult {
      exit_code: 2,
      stderr: "duty: tariffs.csv: line 4: 0406.90 already has an ordinary tariff for origin NZ "
        + "from 2027-06-30 to 2027-06-30\n",
    }
  })
}

test "a quota's periods that share a day are a mistake" with scenarios {
  with_folder(example, () => {
    write_file(
      "job/quotas.csv",
      "quota,balance,unit,first_day,last_day\n"
        + "CHEESE,100,kg,2027-01-01,\nCHEESE,100,kg,2028-01-01,2028-12-31\n",
    )
    expect run_command("job") == CommandResult {
      exit_code: 2,
      stderr: "duty: quotas.csv: line 3: quota CHEESE is listed twice "
        + "from 2028-01-01 to 2028-12-31\n",
    }
  })
}

test "rates need their headings, both days and no overlap, even if no line uses them"
    with scenarios {
  headings = "first_day,last_day,base,quote,rate"
  (contents, mistake) = each(
    (
      "{headings}\n2027-01-31,2027-02-28,USD,EUR,0.9\n2027-01-01,2027-01-31,EUR,USD,1.1\n",
      "line 2: another rate for EUR also covers 2027-01-31",
    ),
    (
      "{headings}\n2027-01-01,,EUR,USD,1.1\n",
      "line 2: last_day: must be a date, such as 2026-01-02",
    ),
    (
      "{headings}\n,2027-01-31,EUR,USD,1.1\n",
      "line 2: first_day: must be a date, such as 2026-01-02",
    ),
    ("2027-01-01,2027-01-31,EUR,USD,1.1\n", "line 1: first_day: there's no column with this name"),
  )
  with_folder(case("same_day"), () => {
    write_file("job/rates.csv", contents)
    expect run_command("job")
      == CommandResult { exit_code: 2, stderr: "duty: rates.csv: {mistake}\n" }
  })
}
