// Printing one shipment for its client, with --shipment.
import system
import server/scenarios { CommandResult, run_command, write_file }
import ../main { case, example, job_file, with_folder, write_shipment }

test "one shipment is printed alone, with --shipment on either side of the folder" with scenarios {
  arguments = each("job --shipment 'KOBE 1'", "--shipment 'KOBE 1' job", "job '--shipment=KOBE 1'")
  with_folder(case("similar_names"), () => {
    expect run_command(arguments) == CommandResult { exit_code: 0, stdout: job_file("kobe.out") }
  })
}

test "another shipment's refusal isn't printed, and doesn't set the exit code" with scenarios {
  with_folder(case("clients"), () => {
    expect run_command("--shipment 'HAVRE 7' job")
      == CommandResult { exit_code: 0, stdout: job_file("havre.out") }
  })
}

test "a refused shipment is printed alone, with only its own reasons" with scenarios {
  refusal = "duty: SANTOS 8 is refused: no exchange rate for EUR covers 2027-02-03: "
    + "the previous one ended on 2027-01-31\n"
  with_folder(case("clients"), () => {
    expect run_command("job --shipment 'SANTOS 8'")
      == CommandResult { exit_code: 1, stdout: job_file("santos.out"), stderr: refusal }
  })
}

test "without --shipment, every client's shipment is printed" with scenarios {
  with_folder(case("clients"), () => {
    result = run_command("job")
    expect result.exit_code == 1 and result.stdout == job_file("report.out")
    expect result.stderr.contains("BARI 4 is refused")
  })
}

test "a shipment that's printed alone gets only the quota that earlier ones left" with scenarios {
  with_folder(example, () => {
    printed = run_command("job --shipment LEHAVRE-7").stdout
    expect printed.contains("CHEESE had 350 kg left: 350 inside it, 250 over")
    expect printed.ends_with("Shipment duty, the sum of its lines: 952.02\n")
    expect not printed.contains("GENOA") and not printed.contains("Provolone")
  })
}

test "the name after --shipment has to match exactly" with scenarios {
  name = each("kobe 1", "KOBE", "KOBE 123", "KOBE 1 ", "Knives", "")
  with_folder(case("similar_names"), () => {
    expect run_command("job --shipment '{name}'")
      == CommandResult { exit_code: 2, stderr: "duty: no shipment is named {name}\n" }
  })
}

// In an argument, U+10FE80 stands for a byte that isn't UTF-8, so the character itself is escaped.
test "any name that a shipment can have can be asked for" with scenarios {
  name = each("-north", "--help", "--", "Sète 1", "\u{10FE80}")
  with_folder(example, () => {
    write_shipment("{name},2027-01-01,0,,", "{name},Bolts,8482.10,1,kg,,10,USD")
    result = run_command("job --shipment '{system.decode_file_name(name.bytes)}'")
    shown = name.replace("\u{10FE80}", "\u{FFFD}")
    expect result.exit_code == 0 and result.stdout.contains("\nShipment {shown}, imported")
  })
}

test "a mistake in another shipment's row is reported, even for an unknown name" with scenarios {
  name = each("KOBE 1", "nobody")
  with_folder(case("similar_names"), () => {
    invoices = job_file("invoices.csv")
    write_file("job/invoices.csv", invoices.replace(",4000,", ",four,"))
    result = run_command("job --shipment '{name}'")
    expect result.exit_code == 2 and result.stdout == ""
    expect result.stderr.starts_with("duty: invoices.csv: line 2: value: ")
    expect result == run_command("job")
  })
}

test "--shipment needs one name, once" with scenarios {
  (arguments, complaint) = each(
    ("job --shipment", "--shipment needs a value"),
    ("--shipment job", "too few arguments"),
    ("job --shipment 'KOBE 1' --shipment 'KOBE 12'", "--shipment was given twice"),
    ("--shipment 'KOBE 1' job --shipment 'KOBE 1'", "--shipment was given twice"),
  )
  with_folder(case("similar_names"), () => {
    result = run_command(arguments)
    expect result.exit_code == 2 and result.stdout == "" and result.stderr.contains(complaint)
  })
}
