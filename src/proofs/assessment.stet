// The terms in which assessment.stet claims that each line is charged as it should be.
part of assessment

// Whether this is the shipment's valuation, the duty on each of its lines, and their sum.
pub spec fn Assessment.is_of(self, shipment: Shipment, tables: Tables) -> Bool {
  opaque

  @valuation.is_of(shipment, tables.rates, tables.rules)
    and @lines.size == shipment.lines.size
    and @valuation.customs_values.size == shipment.lines.size
    and (every i, line in shipment.lines {
      @lines[i].is_of(line, shipment.date, tables)
        and @lines[i].assessed.is_on(@valuation.customs_values[i].amount, tables.rules)
    })
    and @duty.exact.is_sum_of(@lines.map(line => line.assessed.duty.amount))
    and @duty.follows(tables.rules.roundings.get(:shipment_duty))
}

// Whether the line is charged by the rows chosen for it: at the quota's tariff on as much as was
// left in the period that covers its date, and at the ordinary tariff on the rest.
pub spec fn AssessedLine.is_of(self, line: Line, date: Date, tables: Tables) -> Bool {
  opaque

  choice = tables.listings.get(line.code)?.applying(line.origin, date) else return false
  if @scopes is some(named)
      and (named.ordinary != choice.ordinary.scope or named.in_quota != choice.in_quota?.scope) {
    return false
  }

  ordinary = choice.ordinary.terms
  parts = @assessed.charges
  lower = choice.in_quota?.terms
    else return @quota_use is none and is_charged(parts, ordinary, Int(line.quantity))
  used = @quota_use else return false
  inside = min(Int(line.quantity), Int(used.available))
  over = Int(line.quantity) - inside
  first_over = if inside > 0 { 1 } else { 0 }
  used.period == lookup.period_covering(tables, lower.quota, date)
    and Int(used.draw.inside) == inside
    and Int(used.draw.over) == over
    and first_over <= parts.size
    and is_charged(parts[..first_over], lower.tariff, inside)
    and is_charged(parts[first_over..], ordinary, over)
}

// Whether `parts` is one part with this tariff and quantity, or is empty if the quantity is 0.
spec fn is_charged(parts: [Charges], tariff: Tariff, quantity: Int) -> Bool {
  if quantity == 0 { return parts.size == 0 }
  parts.size == 1 and parts[0].tariff == tariff and Int(parts[0].quantity) == quantity
}
