// Misnamed and spare columns.
import server/scenarios { CommandResult, run_command, write_file }
import ../helpers { tariff_headings }
import ../main { example, example_report, job_file, run_every_column, with_folder }

test "a misspelled day column can't lift a tariff's limit" with scenarios {
  with_folder(example, () => {
    write_file(
      "job/tariffs.csv",
      "{tariff_headings},first_day,last day\n0406.90,10,,,,2026-01-01,2026-12-31\n",
    )
    expect run_command("job") == CommandResult {
      exit_code: 2,
      stderr: "duty: tariffs.csv: line 1: the heading 'last day' is unknown, so correct it or add "
        + "the missing columns, which may be added blank: origin, last_day\n",
    }
  })
}

test "misnamed day columns can't revive a quota that has ended" with scenarios {
  with_folder(example, () => {
    write_file(
      "job/quotas.csv",
      "quota,balance,unit,first day,last day\nCHEESE,10,kg,2020-01-01,2020-12-31\n",
    )
    expect run_command("job") == CommandResult {
      exit_code: 2,
      stderr: "duty: quotas.csv: line 1: the heading 'first day' is unknown, so correct it or add "
        + "the missing columns, which may be added blank: first_day, last_day\n",
    }
  })
}

test "a misnamed origin column can't give one origin's tariff to all" with scenarios {
  with_folder(example, () => {
    write_file("job/tariffs.csv", "{tariff_headings},country\n0406.90,0,,,,MX\n")
    result = run_command("job")
    expect result.exit_code == 2 and result.stdout == ""
    expect result.stderr.starts_with("duty: tariffs.csv: line 1: the heading 'country' is unknown")
  })
}

test "tariffs and quotas may have a spare column only with all their optional ones" with scenarios {
  set_time_limit(120s)
  (file, needed, row, optional, missing) = each(
    ("quotas.csv", "quota,balance,unit", "Q,5,kg", "", "first_day, last_day"),
    ("quotas.csv", "quota,balance,unit", "Q,5,kg", ",LAST_DAY,first_day", ""),
    ("tariffs.csv", tariff_headings, "AB,1,,,", "", "origin, first_day, last_day"),
    ("tariffs.csv", tariff_headings, "AB,1,,,", ",Origin", "first_day, last_day"),
    ("tariffs.csv", tariff_headings, "AB,1,,,", ",first_day", "origin, last_day"),
    ("tariffs.csv", tariff_headings, "AB,1,,,", ",origin,last_day", "first_day"),
    ("tariffs.csv", tariff_headings, "AB,1,,,", ",first_day,last_day", "origin"),
    ("tariffs.csv", tariff_headings, "AB,1,,,", ",first_day,last_day,origin", ""),
  )
  with_folder([], () => {
    for (spare, called) in [
      ("note", "the heading 'note'"),
      ("", "a blank heading"),
      ("\u{A0}", "a blank heading"),
    ] {
      for line in [1, 3] {
        for rows in ["", "\n,{row}{",".repeat(optional.count(","))}"] {
          contents = "{"\n".repeat(line - 1)}{spare},{needed}{optional}{rows}"
          result = run_every_column((name, text) => if name == file { contents } else { text })
          if missing.is_empty() {
            expect not result.stderr.contains(file)
          } else {
            expect result == CommandResult {
              exit_code: 2,
              stderr: "duty: {file}: line {line}: {called} is unknown, so correct it or add "
                + "the missing columns, which may be added blank: {missing}\n",
            }
          }
        }
      }
    }
  })
}

test "rates, shipments and invoices may have a spare column, even with no origin" with scenarios {
  file = each("rates.csv", "shipments.csv", "invoices.csv")
  spare = each("note", "")
  with_folder(example, () => {
    write_file("job/{file}", job_file(file).replace("\n", ",{spare}\n"))
    expect run_command("job").stdout == example_report
  })
}
