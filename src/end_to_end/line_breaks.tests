// Quotes that would join two rows of a file, and cells that would start a line of the report.
import server/scenarios { CommandResult, run_command, write_file }
import ../helpers { tariff_headings }
import ../main { example, with_folder, write_shipment }

// A cell can't have a CR or an LF, but it can have these.
const endings_allowed_in_cells: [Str] = ["\u{B}", "\u{C}", "\u{85}", "\u{2028}", "\u{2029}"]

test "stray quotes can't put one client's goods in another's report" with scenarios {
  (first, second) = each((`"`, `"`), (`"one`, `pipe 6"`))
  with_folder(example, () => {
    write_file("job/tariffs.csv", "{tariff_headings}\nA,10,,,\n")
    write_shipment(
      "S1,2027-01-05,0,,\nS2,2027-01-06,0,,\n",
      """
        S1,Bolts,A,10,kg,,100,USD
        S1,{first},A,5,kg,,50,USD
        S2,Nuts,A,10,kg,,200,USD
        S2,{second},A,7,kg,,999,USD
        S2,Pins,A,1,kg,,10,USD
        """,
    )
    expect run_command("job --shipment S1") == CommandResult {
      exit_code: 2,
      stderr: "duty: invoices.csv: line 3: "
        + "a quote isn't closed on its line, and a cell can't have a line break\n",
    }
  })
}

test "stray quotes can't lose a tariff row, even in a column that isn't used" with scenarios {
  with_folder(example, () => {
    write_file(
      "job/tariffs.csv",
      "{tariff_headings},origin,first_day,last_day,note\n"
        + "B,5,,,,,,,checked\nA,10,,,,,,,\"\nA,50,,,,CN,,,\"\n",
    )
    result = run_command("job")
    expect result.exit_code == 2 and result.stdout == ""
    expect result.stderr.starts_with("duty: tariffs.csv: line 3: a quote isn't closed")
  })
}

test "an invoice can't forge a line of the report, or reach the terminal" with scenarios {
  ending = each(endings_allowed_in_cells)
  with_folder(example, () => {
    write_shipment(
      "A,2027-01-01,0,,",
      "A,\"Bolts{ending}    Line duty 0\u{1B}[2J\",8482.10,1,kg,,10,USD",
    )
    expect run_command("job").stdout
      .contains("Line 1: Bolts\u{FFFD}    Line duty 0\u{FFFD}[2J, code")
  })
}

test "a shipment's name can't forge a line of the summary or of standard error" with scenarios {
  ending = each(endings_allowed_in_cells)
  with_folder(example, () => {
    write_shipment("\"A{ending}Total 0\u{1B}[2J\",2027-01-01,0,,", "")
    result = run_command("job")
    expect result.exit_code == 1 and result.stderr.lines().size == 1
    expect result.stdout.lines().count(line => line.starts_with("Total")) == 1
    expect not result.stdout.contains(ending) and not result.stderr.contains(ending)
    expect not result.stdout.contains("\u{1B}") and not result.stderr.contains("\u{1B}")
  })
}
