import ./helpers { shipments_of, undated }
import ./working
import ./rulebook
import ./exchange

// Each kilogram is worth 1. Cheese and curd share a quota of 100 kg, inside which they pay 10% and
// not 50%. Whey has a quota that costs more than it saves.
fn estimate_of(shipment_rows: Str, lines: [(Str, Str, Int, Str)]) -> Estimate {
  quota.QuotaTable { quotas, balances } =
    quota.read("quota,balance,unit\nDAIRY,100,kg\nWHEY,100,kg")
  listings = listing.read(
    """
      code,percent,per_unit,unit,quota
      cheese,50,,,
      cheese,10,,,DAIRY
      curd,50,,,
      curd,10,,,DAIRY
      whey,1,,,
      whey,,1,kg,WHEY
      milk,,1,l,
      """,
    quotas,
  )
  var invoice_rows = ""
  for (name, code, kilograms, currency) in lines {
    invoice_rows.add("{name},goods,{code},{kilograms},kg,,{kilograms},{currency}\n")
  }

  tables = Tables {
    rules: rulebook.read("duty in USD"),
    rates: exchange.read("", "USD"),
    listings,
    quotas,
  }

  Estimate(shipments_of(shipment_rows, invoice_rows).values(), tables, balances)
}

// Each shipment's line duties, or the reasons for refusing it.
fn Estimate.outline(self) -> Text {
  @outcomes
    .map(((shipment, outcome)) => match outcome {
      :assessed(found) =>
        "{shipment.name} {found.lines.map(line => "{line.assessed.duty.amount}").join("+")}"
      :refused(reasons, _) => "{shipment.name} {reasons.map(reason => "{reason}").join(" & ")}"
    })
    .join("; ")
}

test "earlier imports get the quota first, however they're listed" {
  found = estimate_of("C,2027-03-01,0,,\nB,2027-02-01,0,,\nA,2026-12-31,0,,", [
    ("C", "cheese", 60, "USD"),
    ("B", "curd", 60, "USD"),
    ("A", "cheese", 60, "USD"),
  ])
  expect found.outline() == "A 6; B 14; C 30"
  expect found.balances[undated("DAIRY")].remaining == 0
}

test "on one day, the order of the shipments decides, and then the order of the lines" {
  found = estimate_of("Z,2027-01-01,0,,\nA,2027-01-01,0,,", [
    ("A", "cheese", 60, "USD"),
    ("Z", "curd", 70, "USD"),
    ("Z", "cheese", 60, "USD"),
  ])
  expect found.outline() == "Z 7+18; A 30"
}

test "a refused shipment has all its reasons given, and draws no quota" {
  found = estimate_of("A,2027-01-01,0,,\nB,2027-01-02,0,,\nC,2027-01-03,0,,", [
    ("A", "cheese", 60, "USD"),
    ("A", "milk", 1, "EUR"),
    ("A", "jam", 1, "USD"),
    ("B", "cheese", 100, "USD"),
    ("C", "cheese", 1, "USD"),
    ("C", "jam", 1, "USD"),
  ])
  expect found.outline()
    == "A no exchange rate for EUR covers 2027-01-01: there's none for any date"
      + " & line 2 is counted in kg, but its tariff or quota is counted in l"
      + " & line 3 has the code jam, which isn't in the tariff table"
      + "; B 10; C line 2 has the code jam, which isn't in the tariff table"
  expect found.refused_count() == 2
  expect found.outcomes[0].1 is :refused(_, warning)
    and warning == Warning { periods: [undated("DAIRY")], may_need_others: true }
  expect found.outcomes[2].1 is :refused(_, later) and later.periods.is_empty()
}

test "a quota that costs more than the ordinary tariff is drawn, and pointed out" {
  found = estimate_of("A,2027-01-01,0,,", [("A", "whey", 50, "USD"), ("A", "cheese", 50, "USD")])
  expect found.outline() == "A 50+5"
  :assessed(assessment) = found.outcomes[0].1 else panic("it's assessed")
  expect assessment.lines.map(line => line.duty_without_quota.map(duty => "{duty}"))
    == ["0.5", none]
}

type Goods = cheese | curd | whey
type Kilograms = Int where 1 <= it <= 120
type Cargo = List<(Goods, Kilograms)> where 1 <= it.size <= 3

// The ways to get a sound shipment refused.
type Flaw = no_rate | no_weight | wrong_unit | first_code_mistyped | no_lines

// Shipments A, B and C arrive in that order, and B may have a flaw.
fn three_shipments(a: Cargo, b: Cargo, c: Cargo, flaw: Flaw?) -> Estimate {
  var lines = List<(Str, Str, Int, Str)>()
  for (goods, kilograms) in a { lines.push(("A", goods.name, kilograms, "USD")) }
  for (goods, kilograms) in c { lines.push(("C", goods.name, kilograms, "USD")) }
  for i, (goods, kilograms) in b {
    code: Str = if flaw == :first_code_mistyped and i == 0 { "chese" } else { goods.name }
    currency: Str = if flaw == :no_rate { "EUR" } else { "USD" }
    if flaw != :no_lines { lines.push(("B", code, kilograms, currency)) }
  }

  if flaw == :wrong_unit { lines.push(("B", "milk", 1, "USD")) }
  freight = if flaw == :no_weight { "1,USD,weight" } else { "0,," }
  estimate_of("A,2027-01-01,0,,\nB,2027-01-02,{freight}\nC,2027-01-03,0,,", lines)
}

fn Estimate.printed(self, position: Size) -> Text {
  (shipment, outcome) = @outcomes[position]
  working.show(shipment, outcome)
}

test "whenever mending a refusal changes a later shipment, both reports had warned of it" (
  a: Cargo,
  b: Cargo,
  c: Cargo,
) {
  set_time_limit(120s)
  mended = three_shipments(a, b, c, none)
  for flaw in Flaw.all {
    flawed = three_shipments(a, b, c, flaw)
    expect flawed.refused_count() == 1
    if flawed.printed(2) != mended.printed(2) {
      expect flawed.printed(1).contains("later shipments may pay more")
      expect flawed.is_in_doubt(2)
    }

    expect not flawed.is_in_doubt(0) and not flawed.is_in_doubt(1) and not mended.is_in_doubt(2)
  }
}
