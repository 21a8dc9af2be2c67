// duty FOLDER
//
// Reads the input files, and prints the estimate. This is the only module that uses files, and it
// never changes one.
import cli
import io
import system
import ./estimate { Estimate, Tables }
import ./exchange
import ./listing
import ./mistake { Mistake }
import ./quota
import ./report
import ./rulebook
import ./shipment

// Estimates the import duty on shipments, and shows the arithmetic.
//
// FOLDER holds rules.txt, tariffs.csv, shipments.csv and invoices.csv, and rates.csv and quotas.csv
// if they're needed. README.md describes them. The exit code is 1 if a shipment was refused, and 2
// if a file has a mistake.
data Options { folder: cli.File }

Options is cli.Cli { folder as "FOLDER" }

table File  | file_name: Str  | is_optional: Bool {
  rules     | "rules.txt"     | false
  rates     | "rates.csv"     | true
  quotas    | "quotas.csv"    | true
  tariffs   | "tariffs.csv"   | false
  shipments | "shipments.csv" | false
  invoices  | "invoices.csv"  | false
}

type BadInput { message: Text }

// An optional file that's missing reads as an empty one.
fn parse_file<T: Owned>(folder: Path, file: File, parse: fn(Str) -> T fails Mistake) -> T {
  text = io.read_text("{folder}/{file.file_name}") catch e {
    if not (file.is_optional and e.reason is :missing) { fail BadInput { message: e.unquoted() } }
    ""
  }

  parse(text) catch mistake { fail BadInput { message: "{file.file_name}: {mistake}" } }
}

fn estimate_folder(folder: Path) -> Estimate {
  rules = parse_file(folder, :rules, text => rulebook.read(text))
  rates = parse_file(folder, :rates, text => exchange.read(text, rules.currency))
  quotas = parse_file(folder, :quotas, text => quota.read(text))
  listings = parse_file(folder, :tariffs, text => listing.read(text, quotas.calendars))
  var shipments = parse_file(folder, :shipments, text => shipment.read(text))
  parse_file(folder, :invoices, text => shipment.add_invoices(edit shipments, text))
  tables = Tables { rules, rates, listings, calendars: quotas.calendars }
  Estimate(shipments.values(), tables, quotas.balances)
}

fn main() -> u8 {
  options = cli.read<Options>("duty") catch e { return cli.report(e) }
  found = estimate_folder(options.folder.path()) catch bad {
    return io.report(2, "duty: {system.unquoted_line(bad.message)}")
  }

  io.with_stdout(add => report.write(found, add)) catch e {
    return io.report(3, "duty: the report is incomplete: {e}")
  }

  // Refusals go to standard error too, where they're seen when the report goes to a file.
  for (refused, outcome) in found.outcomes {
    :refused(reasons, _) = outcome else continue
    for reason in reasons {
      Log.line("duty: {system.unquoted_line("{refused.name} is refused: {reason}")}")
    }
  }

  if found.refused_count() > 0 { 1 } else { 0 }
}
