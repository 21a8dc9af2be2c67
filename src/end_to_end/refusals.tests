// What a refusal says, and who is warned that it may yet take a quota.
import server/scenarios { CommandResult, run_command }
import ../main { case, check_case, example, job_file, with_folder, write_shipment }

test "a line that lacks an origin, a row or a period is refused" with scenarios {
  check_case("refusals", exit_code: 1)
}

test "a shipment that lacks a rate, lines or a way to spread its freight is refused"
    with scenarios {
  with_folder(case("unvalued"), () => {
    result = run_command("job")
    expect result.exit_code == 1 and result.stdout == job_file("report.out")
    expect result.stderr.contains("S3 is refused")
  })
}

test "a refusal gives the rates, then the weights, then the lines' other reasons" with scenarios {
  with_folder(case("rate_and_weight"), () => {
    result = run_command("job --shipment S1")
    expect result.exit_code == 1 and result.stdout == job_file("s1.out")
    expect result.stderr.contains("line 2 has no weight")
  })
}

test "a refusal warns of the quota that it left to later shipments" with scenarios {
  with_folder(example, () => {
    write_shipment("A,2026-01-01,0,,", "A,Brie,0406.90,1,kg,,10,EUR")
    expect run_command("job").stdout.contains(
      "the next one starts on 2027-01-01\n  It has drawn nothing from quota CHEESE. Once it does,"
    )
  })
}

test "a refusal for a mistyped code, or for no lines, warns that it may need a quota"
    with scenarios {
  early_rows = each("A,Brie,0406.9,1000,kg,,10,USD\n", "")
  with_folder(example, () => {
    write_shipment(
      "A,2027-01-01,0,,\nB,2027-01-02,0,,",
      "{early_rows}B,Brie,0406.90,1000,kg,,10,USD",
    )
    expect run_command("job").stdout.contains("later shipments may pay more.\n\nShipment B")
  })
}

test "a client is warned, once, that an earlier refused import may take their quota"
    with scenarios {
  with_folder(case("quota_in_doubt"), () => {
    expect run_command("job --shipment S1")
      == CommandResult { exit_code: 0, stdout: job_file("s1.out") }
    expect not run_command("job").stdout.contains("An earlier import")
  })
}

test "a client isn't warned of a later refused import, or of one in another period" with scenarios {
  with_folder(case("quota_not_in_doubt"), () => {
    expect run_command("job --shipment S1")
      == CommandResult { exit_code: 0, stdout: job_file("s1.out") }
  })
}
