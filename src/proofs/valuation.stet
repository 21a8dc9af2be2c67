// The terms in which valuation.stet claims that a valuation is right, or that a refusal is true.
part of valuation

// Whether a rate covers the import date for each currency that the shipment uses.
pub spec fn has_rates(shipment: Shipment, rates: Rates) -> Bool {
  (every line in shipment.lines { rates.covers(line.goods.currency, shipment.date) })
    and if shipment.freight is some(bill) {
      rates.covers(bill.cost.currency, shipment.date)
    } else {
      true
    }
}

// Whether this is the shipment's valuation: all money is converted at the import date's rate, each
// customs value is the goods plus their share of the freight, and each has its own rounding rule.
// A shipment with no lines has none, since its invoice is missing rather than worth nothing.
pub spec fn Valuation.is_of(self, shipment: Shipment, rates: Rates, rules: Rules) -> Bool {
  opaque

  not shipment.lines.is_empty()
    and @goods.size == shipment.lines.size
    and @customs_values.size == shipment.lines.size
    and (every i, line in shipment.lines {
      is_conversion(@goods[i], line.goods, shipment, rates, rules)
    })
    and (every value in @customs_values { value.follows(rules.roundings.get(:customs_values)) })
    and if shipment.freight is some(bill) {
      @freight is some(spread)
        and is_conversion(spread.cost, bill.cost, shipment, rates, rules)
        and spread.goes_by(bill.basis, shipment.lines, @goods)
        and spread.shares.size == shipment.lines.size
        and sharing.are_shares(
          spread.shares,
          spread.cost.value.amount,
          spread.weights,
          rules.share_steps.get(:freight),
        )
        and every i, value in @customs_values {
          value.exact.is_sum_of([@goods[i].value.amount, spread.shares[i].amount])
        }
    } else {
      @freight is none
        and every i, value in @customs_values { value.exact.is_sum_of([@goods[i].value.amount]) }
    }
}

spec fn is_conversion(
  conversion: Conversion,
  money: Money,
  shipment: Shipment,
  rates: Rates,
  rules: Rules,
) -> Bool {
  conversion.is_of(money, shipment.date, rates, rules.roundings.get(:conversions))
}

spec fn Spread.goes_by(self, basis: Basis, lines: [Line], goods: [Conversion]) -> Bool {
  @basis == basis
    and @weights.size == lines.size
    and goods.size == lines.size
    and every i, weight in @weights {
      match basis {
        :weight => lines[i].weight == weight
        :value => goods[i].value.amount == weight
      }
    }
}

spec fn uses_currency(shipment: Shipment, currency: Str) -> Bool {
  (any line in shipment.lines { line.goods.currency == currency })
    or (shipment.freight is some(bill) and bill.cost.currency == currency)
}

spec fn lacks_rate(shipment: Shipment, currency: Str, rates: Rates) -> Bool {
  uses_currency(shipment, currency) and not rates.covers(currency, shipment.date)
}

// Whether this is all of the shipment's money, with none left out.
spec fn Converted.is_all_of(self, shipment: Shipment, rates: Rates, rules: Rules) -> Bool {
  @goods.size == shipment.lines.size
    and (every i, line in shipment.lines {
      is_conversion(@goods[i], line.goods, shipment, rates, rules)
    })
    and if shipment.freight is some(bill) {
      @freight_cost is some(cost) and is_conversion(cost, bill.cost, shipment, rates, rules)
    } else {
      true
    }
}

// Whether the reason is true of the shipment, and so it really can't be valued.
pub spec fn is_obstacle(reason: Reason, shipment: Shipment, rates: Rates, rules: Rules) -> Bool {
  lines = shipment.lines
  match reason {
    :no_lines => lines.is_empty()
    :no_rate(gap) => gap.date == shipment.date
      and uses_currency(shipment, gap.currency)
      and not rates.covers(gap.currency, gap.date)
    :no_weight(_) | :nothing_to_spread_by(:weight) => is_weight_problem(reason, shipment)
    :nothing_to_spread_by(:value) => shipment.freight?.basis == :value
      and every line in lines { is_worthless(line, shipment, rates, rules) }
    :no_tariff(_, _) | :no_origin(_, _) | :no_row(_, _, _, _) => false
    :no_period(_, _, _) | :wrong_unit(_, _, _) => false
  }
}

pub spec fn is_weight_problem(reason: Reason, shipment: Shipment) -> Bool {
  lines = shipment.lines
  shipment.freight?.basis == :weight and match reason {
    :no_weight(number) => lacks_weight(lines, number)
    :nothing_to_spread_by(:weight) => not lines.is_empty()
      and every line in lines { line.weight is some(weight) and weight.top() == 0 }
    else => false
  }
}

spec fn lacks_weight(lines: [Line], number: Int) -> Bool {
  1 <= number <= lines.size and lines[number - 1].weight is none
}

// Whether the goods come to 0 in the duty currency, which they may do by being rounded.
spec fn is_worthless(line: Line, shipment: Shipment, rates: Rates, rules: Rules) -> Bool {
  any goods: Conversion {
    is_conversion(goods, line.goods, shipment, rates, rules) and goods.value.amount.top() == 0
  }
}

// Whether the reasons name every currency of the shipment that has no rate for its date.
pub spec fn name_missing_rates(reasons: [Reason], shipment: Shipment, rates: Rates) -> Bool {
  every currency: Text {
    if uses_currency(shipment, currency) and not rates.covers(currency, shipment.date) {
      any reason in reasons { reason is :no_rate(gap) and gap.currency == currency }
    }
  }
}

// Whether the reason follows from these gaps in the rates and these known weights.
spec fn is_found(reason: Reason, shipment: Shipment, gaps: [NoRate], weights: [Fraction]) -> Bool {
  if shipment.lines.is_empty() { return reason is :no_lines }
  match reason {
    :no_rate(gap) => gaps.has(gap)
    :no_weight(_) => is_weight_problem(reason, shipment)
    :nothing_to_spread_by(basis) => shipment.freight?.basis == basis
      and weights.size == shipment.lines.size
      and every weight in weights { weight.top() == 0 }
    else => false
  }
}

// Whether these are the weights of all the lines, or else are too few since a line has none.
spec fn are_known_weights(weights: [Fraction], lines: [Line]) -> Bool {
  if weights.size == lines.size {
    every i, line in lines { line.weight == weights[i] }
  } else {
    weights.size < lines.size and any line in lines { line.weight is none }
  }
}

// The prover only considers the reasons that something mentions, so this names each kind.
proof fn each_obstacle(reasons: [Reason], shipment: Shipment, gaps: [NoRate], weights: [Fraction]) {
  require every reason: Reason {
    reasons.has(reason) == is_found(reason, shipment, gaps, weights)
  }

  claim reasons.has(:no_lines) == shipment.lines.is_empty()
  claim every gap in gaps { shipment.lines.is_empty() or reasons.has(:no_rate(gap)) }
  claim every i, line in shipment.lines {
    if shipment.freight?.basis == :weight and line.weight is none { reasons.has(:no_weight(i + 1)) }
  }

  claim if shipment.freight is some(bill) {
    reasons.has(:nothing_to_spread_by(bill.basis))
      == is_found(:nothing_to_spread_by(bill.basis), shipment, gaps, weights)
  }
}
