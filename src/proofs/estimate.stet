// The terms in which estimate.stet claims that each shipment has the right outcome.
part of estimate

// Whether the shipment was estimated from all that it needs, or else refused for true reasons.
spec fn Outcome.is_of(self, shipment: Shipment, tables: Tables) -> Bool {
  opaque

  match self {
    :assessed(found) => valuation.has_rates(shipment, tables.rates)
      and (every line in shipment.lines { lookup.has_tariff(line, shipment.date, tables) })
      and found.is_of(shipment, tables)
    :refused(reasons, _) => not reasons.is_empty()
      and (shipment.lines.is_empty()
        or valuation.name_missing_rates(reasons, shipment, tables.rates))
      and name_line_problems(reasons, shipment, tables)
      and every reason in reasons {
        valuation.is_obstacle(reason, shipment, tables.rates, tables.rules)
          or lookup.is_tariff_problem(reason, shipment, tables)
      }
  }
}

// Whether the reasons name all that's wrong with the lines' weights and tariffs, so that none hides
// another.
spec fn name_line_problems(reasons: [Reason], shipment: Shipment, tables: Tables) -> Bool {
  every reason: Reason {
    if valuation.is_weight_problem(reason, shipment)
        or lookup.is_tariff_problem(reason, shipment, tables) {
      reasons.has(reason)
    }
  }
}

// Whether this is the shipment's valuation, the duty on each of its lines, and their sum.
spec fn Assessment.is_of(self, shipment: Shipment, tables: Tables) -> Bool {
  opaque

  @valuation.is_of(shipment, tables.rates, tables.rules)
    and @lines.size == shipment.lines.size
    and @valuation.customs_values.size == shipment.lines.size
    and (every i, line in shipment.lines {
      @lines[i].is_of(line, shipment.date, tables)
        and @lines[i].assessed.is_on(@valuation.customs_values[i].amount, tables.rules)
    })
    and @duty.exact.is_sum_of(@lines.map(line => line.assessed.duty.amount))
    and @duty.follows(tables.rules.roundings.get(:shipment_duty))
}

// Whether the line is charged by the rows chosen for it: at the quota's tariff on as much as was
// left in the period that covers its date, and at the ordinary tariff on the rest.
spec fn AssessedLine.is_of(self, line: Line, date: Date, tables: Tables) -> Bool {
  opaque

  choice = tables.listings.get(line.code)?.applying(line.origin, date) else return false
  if @scopes is some(named)
      and (named.ordinary != choice.ordinary.scope or named.in_quota != choice.in_quota?.scope) {
    return false
  }

  ordinary = choice.ordinary.terms
  parts = @assessed.charges
  lower = choice.in_quota?.terms
    else return @quota_use is none and is_charged(parts, ordinary, Int(line.quantity))
  used = @quota_use else return false
  inside = min(Int(line.quantity), Int(used.available))
  over = Int(line.quantity) - inside
  first_over = if inside > 0 { 1 } else { 0 }
  used.period == lookup.period_covering(tables, lower.quota, date)
    and Int(used.draw.inside) == inside
    and Int(used.draw.over) == over
    and first_over <= parts.size
    and is_charged(parts[..first_over], lower.tariff, inside)
    and is_charged(parts[first_over..], ordinary, over)
}

// Whether `parts` is one part with this tariff and quantity, or is empty if the quantity is 0.
spec fn is_charged(parts: [Charges], tariff: Tariff, quantity: Int) -> Bool {
  if quantity == 0 { return parts.size == 0 }
  parts.size == 1 and parts[0].tariff == tariff and Int(parts[0].quantity) == quantity
}
