// The tariffs, quotas, rates and roundings that go into a duty, as the report shows them.
import server/scenarios { run_command, write_file }
import ../helpers { tariff_headings }
import ../main { check_case, example, with_folder, write_shipment }

test "a line is charged by the row that covers its import date" with scenarios {
  check_case("dated_tariffs")
}

test "an origin's own rows come before the general ones" with scenarios { check_case("origins") }

test "once an origin's own row ends, the general ones apply" with scenarios {
  check_case("lapsed_rows")
}

test "a line draws only on the period that covers its date" with scenarios {
  check_case("quota_periods")
}

test "on one day, the shipment that's listed first gets the quota, even at a loss" with scenarios {
  check_case("same_day")
}

test "a line is told when its quota costs it more" with scenarios {
  with_folder(example, () => {
    write_file("job/tariffs.csv", "{tariff_headings}\nX,5,,,\nX,,1,kg,CHEESE")
    write_shipment("A,2027-01-01,0,,", "A,Brie,X,2,kg,,10,USD")
    expect run_command("job").stdout.contains(
      "Line duty      2.00\n    Note           without the quota, this line would pay only 0.50\n"
    )
  })
}

test "one currency's rates may be quoted either way round" with scenarios {
  check_case("rates_both_ways")
}

test "each stage is rounded by its own rule" with scenarios { check_case("every_rounding") }

test "one freight share carries the odd piece, and a weightless line gets none" with scenarios {
  check_case("odd_piece")
}

test "the largest quantities and the last date are estimated exactly" with scenarios {
  most = "9223372036854.775807"
  with_folder(example, () => {
    write_file("job/quotas.csv", "quota,balance,unit\nQ,{most},kg")
    write_file("job/tariffs.csv", "{tariff_headings}\nX,,2,kg,\nX,,1,kg,Q")
    write_file("job/rules.txt", "duty in USD")
    write_shipment(
      "B,9999-12-31,0,,\nA,0001-01-01,0,,",
      "B,ore,X,{most},kg,,1,USD\nA,ore,X,0.000001,kg,,1,USD",
    )
    result = run_command("job")
    expect result.exit_code == 0
    expect result.stdout.contains("9223372036854.775806 inside it, 0.000001 over")
    expect result.stdout.contains(" 9223372036854.775809\n\nQuota")
  })
}
