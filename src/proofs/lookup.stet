// The terms in which lookup.stet claims that it finds a line's rows, or just what's missing.
part of lookup

pub spec fn period_covering(tables: Tables, quota: Str, date: Date) -> Period? {
  tables.quotas.get(quota)?.periods.covering(date)?.value
}

pub spec fn has_tariff(line: Line, date: Date, tables: Tables) -> Bool {
  tables.listings.get(line.code) is some(listed)
    and not listed.lacks_origin(line.origin, date)
    and listed.applying(line.origin, date) is some(choice)
    and (listed.unit is none or listed.unit == line.unit)
    and if choice.in_quota is some(lower) {
      period_covering(tables, lower.terms.quota, date) is not none
    } else {
      true
    }
}

pub spec fn is_tariff_problem(reason: Reason, shipment: Shipment, tables: Tables) -> Bool {
  lines = shipment.lines
  listings = tables.listings
  match reason {
    :no_tariff(number, code) =>
      lines.get(number - 1) is some(line) and line.code == code and not listings.has(code)
    :no_origin(number, code) => lines.get(number - 1) is some(line)
      and line.code == code
      and listings.get(code) is some(listed)
      and listed.lacks_origin(line.origin, shipment.date)
    :no_row(number, code, origin, date) => lines.get(number - 1) is some(line)
      and line.code == code
      and line.origin == origin
      and date == shipment.date
      and listings.get(code) is some(listed)
      and not listed.lacks_origin(origin, date)
      and listed.applying(origin, date) is none
    :no_period(number, quota, date) => lines.get(number - 1) is some(line)
      and date == shipment.date
      and listings.get(line.code) is some(listed)
      and not listed.lacks_origin(line.origin, date)
      and listed.applying(line.origin, date)?.in_quota?.terms.quota == quota
      and period_covering(tables, quota, date) is none
    :wrong_unit(number, unit, needed) => lines.get(number - 1) is some(line)
      and line.unit == unit
      and unit != needed
      and listings.get(line.code)?.unit == needed
    else => false
  }
}

// The line that a tariff problem is about, or 0 for any other reason.
spec fn line_number(reason: Reason) -> Int {
  match reason {
    :no_tariff(number, _) | :no_origin(number, _) | :no_row(number, _, _, _) => number
    :no_period(number, _, _) | :wrong_unit(number, _, _) => number
    else => 0
  }
}

pub spec fn are_terms_of(terms: [Terms], shipment: Shipment, tables: Tables) -> Bool {
  terms.size == shipment.lines.size
    and every i, line in shipment.lines { terms[i].are_of(line, shipment.date, tables) }
}

// Whether these are the rows that apply to the line, and the period that covers its date.
pub spec fn Terms.are_of(self, line: Line, date: Date, tables: Tables) -> Bool {
  opaque

  choice = tables.listings.get(line.code)?.applying(line.origin, date) else return false
  if @scopes is some(named)
      and (named.ordinary != choice.ordinary.scope or named.in_quota != choice.in_quota?.scope) {
    return false
  }

  @ordinary == choice.ordinary.terms
    and if choice.in_quota?.terms is some(lower) {
      @in_quota is some(found)
        and found.tariff == lower.tariff
        and found.period == period_covering(tables, lower.quota, date)
    } else {
      @in_quota is none
    }
}
