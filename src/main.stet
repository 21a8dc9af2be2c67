// duty FOLDER [--shipment NAME]
//
// Reads the input files, and prints the estimate. This is the only module that uses files, and it
// never changes one.
import cli
import io
import system
import ./estimate { Estimate, Outcome }
import ./exchange
import ./listing
import ./lookup { Tables }
import ./mistake { Mistake }
import ./quota { QuotaTable }
import ./report
import ./rulebook
import ./shipment { Shipment }
import ./working

// Estimates the import duty on shipments, and shows the arithmetic.
//
// FOLDER holds rules.txt, tariffs.csv, shipments.csv and invoices.csv, and rates.csv and quotas.csv
// if they're needed. README.md describes them. The exit code is 1 if a shipment was refused, and 2
// if a file has a mistake.
//
// With --shipment, the other shipments still draw on the quotas, but aren't shown. The exit code is
// 1 only if that one was refused, and 2 if no shipment has that name.
data Options {
  folder: cli.File,
  shipment: cli.AnyText?,  // print only the shipment with exactly this name, for its client
}

Options is cli.Cli { folder as "FOLDER", shipment as "--shipment NAME" }

table File  | file_name: Str  | is_optional: Bool {
  rules     | "rules.txt"     | false
  rates     | "rates.csv"     | true
  quotas    | "quotas.csv"    | true
  tariffs   | "tariffs.csv"   | false
  shipments | "shipments.csv" | false
  invoices  | "invoices.csv"  | false
}

type BadInput { message: Text }

// An optional file that's missing reads as an empty one.
fn parse_file<T: Owned>(folder: Path, file: File, parse: fn(Str) -> T fails Mistake) -> T {
  text = io.read_text("{folder}/{file.file_name}") catch e {
    if not (file.is_optional and e.reason is :missing) { fail BadInput { message: e.unquoted() } }
    ""
  }

  parse(text) catch mistake { fail BadInput { message: "{file.file_name}: {mistake}" } }
}

fn estimate_folder(folder: Path) -> Estimate {
  rules = parse_file(folder, :rules, text => rulebook.read(text))
  rates = parse_file(folder, :rates, text => exchange.read(text, rules.currency))
  QuotaTable { quotas, balances } = parse_file(folder, :quotas, text => quota.read(text))
  listings = parse_file(folder, :tariffs, text => listing.read(text, quotas))
  var shipments = parse_file(folder, :shipments, text => shipment.read(text))
  parse_file(folder, :invoices, text => shipment.add_invoices(edit shipments, text))
  tables = Tables { rules, rates, listings, quotas }
  Estimate(shipments.values(), tables, balances)
}

// Refusals go to standard error too, where they're seen when the report goes to a file.
fn log_refusal(shipment: Shipment, outcome: Outcome) {
  :refused(reasons, _) = outcome else return
  for reason in reasons {
    Log.line("duty: {system.unquoted_line("{shipment.name} is refused: {reason}")}")
  }
}

// Returns the exit code.
fn print_all(found: Estimate) -> u8 {
  io.with_stdout(add => report.write(found, add))
  for (shipment, outcome) in found.outcomes { log_refusal(shipment, outcome) }

  if found.refused_count() > 0 { 1 } else { 0 }
}

spec fn is_named(shipment: Shipment, argument: Str) -> Bool {
  shipment.name.bytes == system.raw_name_bytes(argument)
}

// Returns the exit code. `name` is an argument, so its odd bytes are escaped.
fn print_one(found: Estimate, name: Str) -> u8 {
  claim if succeeds {
    if any (shipment, _) in found.outcomes { is_named(shipment, name) } {
      any at, (shipment, outcome) in found.outcomes {
        is_named(shipment, name)
          and io.printed()
            == report.alone(found.currency, shipment, outcome, found.is_in_doubt(at)).bytes
          and result == if outcome is :refused(_, _) { 1 } else { 0 }
      }
    } else {
      io.with_stdout never called and result == 2
    }
  }

  wanted = system.raw_name_bytes(name)
  position = found.outcomes.find_where(pair => pair.0.name.bytes == wanted)
    else return io.report(2, "duty: no shipment is named {system.unquoted_line(name)}")

  (shipment, outcome) = found.outcomes[position]
  is_in_doubt = found.is_in_doubt(position)
  io.with_stdout(add => add(report.alone(found.currency, shipment, outcome, is_in_doubt)))
  log_refusal(shipment, outcome)
  if outcome is :refused(_, _) { 1 } else { 0 }
}

// Whether the command line lets this shipment be shown.
spec fn may_show(shipment: Shipment) -> Bool {
  any cli.read<Options>(_, _, _, _, _) returned options {
    if options.shipment is some(name) { is_named(shipment, name.text()) }
  }
}

// A client never sees another shipment's arithmetic, its refusal, or the tables that list it.
claim before working.show(shown, _) { may_show(shown) }
claim before log_refusal(logged, _) { may_show(logged) }

claim before print_all(_) {
  any cli.read<Options>(_, _, _, _, _) returned options { options.shipment is none }
}

claim never uses Stdout except [print_all, print_one, cli.read, cli.report]

fn main() -> u8 {
  options = cli.read<Options>("duty", reject_repeats: true) catch e { return cli.report(e) }

  // Even if only one shipment is printed, all are estimated, since earlier ones get quota first.
  found = estimate_folder(options.folder.path()) catch bad {
    return io.report(2, "duty: {system.unquoted_line(bad.message)}")
  }

  {
    if options.shipment is some(name) { print_one(found, name.text()) } else { print_all(found) }
  } catch e {
    io.report(3, "duty: the report is incomplete: {e}")
  }
}
