// The terms in which estimate.stet claims that each shipment has the right outcome.
part of estimate

// Whether the shipment was estimated from all that it needs, or else refused for true reasons.
spec fn Outcome.is_of(self, shipment: Shipment, tables: Tables) -> Bool {
  opaque

  match self {
    :assessed(found) => valuation.has_rates(shipment, tables.rates)
      and (every line in shipment.lines { lookup.has_tariff(line, shipment.date, tables) })
      and found.is_of(shipment, tables)
    :refused(reasons, _) => not reasons.is_empty()
      and (shipment.lines.is_empty()
        or valuation.name_missing_rates(reasons, shipment, tables.rates))
      and name_line_problems(reasons, shipment, tables)
      and every reason in reasons {
        valuation.is_obstacle(reason, shipment, tables.rates, tables.rules)
          or lookup.is_tariff_problem(reason, shipment, tables)
      }
  }
}

// Whether the reasons name all that's wrong with the lines' weights and tariffs, so that none hides
// another.
spec fn name_line_problems(reasons: [Reason], shipment: Shipment, tables: Tables) -> Bool {
  every reason: Reason {
    if valuation.is_weight_problem(reason, shipment)
        or lookup.is_tariff_problem(reason, shipment, tables) {
      reasons.has(reason)
    }
  }
}

spec fn Outcome.lines(self) -> [AssessedLine] {
  if self is :assessed(found) { found.lines } else { [] }
}

spec fn all_lines(outcomes: [(Shipment, Outcome)]) -> [AssessedLine] {
  outcomes.flat_map(pair => pair.1.lines())
}
