// The terms in which estimate.stet claims that no line gets a tariff or a quota that isn't its own.
// They go by the tables' rows, and not by the rule for choosing among them. Nothing here runs.
part of estimate

spec fn Outcome.uses_own_rows(
  self,
  shipment: Shipment,
  tables: Tables,
  balances: Map<Period, Balance>,
) -> Bool {
  opaque

  every i, found in @lines() {
    shipment.lines.get(i) is some(line)
      and pays_own_tariffs(found, line, shipment.date, tables)
      and draws_own_period(found, line, shipment.date, balances)
  }
}

spec fn pays_own_tariffs(found: AssessedLine, line: Line, date: Date, tables: Tables) -> Bool {
  tables.listings.get(line.code) is some(listed)
    and every part in found.assessed.charges { listed.offers(part.tariff, line.origin, date) }
}

// Whether any period that the line drew on is in the line's unit, and is the only one of its quota
// that covers the date.
spec fn draws_own_period(
  found: AssessedLine,
  line: Line,
  date: Date,
  balances: Map<Period, Balance>,
) -> Bool {
  used = found.quota_use else return true
  balances.get(used.period)?.unit == line.unit and every period, _ in balances {
    if period.quota == used.period.quota { period.days.covers(date) == (period == used.period) }
  }
}

proof fn no_misuse(
  shipment: Shipment,
  outcome: Outcome,
  tables: Tables,
  balances: Map<Period, Balance>,
) {
  require outcome.is_of(shipment, tables), quota.agree(tables.quotas, balances)
  require listing.match_quotas(tables.listings, tables.quotas)
  claim outcome.uses_own_rows(shipment, tables, balances)

  :assessed(found) = outcome else return
  prove every i, line in shipment.lines {
    pays_own_tariffs(found.lines[i], line, shipment.date, tables)
  } by {
    own_tariffs(found.lines[i], line, shipment.date, tables)
  }

  prove every i, line in shipment.lines {
    draws_own_period(found.lines[i], line, shipment.date, balances)
  } by {
    own_period(found.lines[i], line, shipment.date, tables, balances)
  }
}

proof fn own_tariffs(found: AssessedLine, line: Line, date: Date, tables: Tables) {
  require found.is_of(line, date, tables)
  claim pays_own_tariffs(found, line, date, tables)
}

proof fn own_period(
  found: AssessedLine,
  line: Line,
  date: Date,
  tables: Tables,
  balances: Map<Period, Balance>,
) {
  require found.is_of(line, date, tables), lookup.has_tariff(line, date, tables)
  require quota.agree(tables.quotas, balances), listing.match_quotas(tables.listings, tables.quotas)
  claim draws_own_period(found, line, date, balances)
}
