// Works out each line's customs value, which is its goods plus its share of the freight, in the
// duty currency. No quota is in reach here, so a shipment that's refused can't have drawn on one.
part proofs/valuation

import ./exchange { Conversion, Money, NoRate, Rates }
import ./fraction { Fraction }
import ./refusal { Reason, Refused }
import ./rounding { Figure }
import ./rulebook { Rules }
import ./sharing { Share }
import ./shipment { Basis, Line, Shipment }

// Freight that's been spread. `weights` are what it went by, and so may be the lines' values.
pub data Spread { cost: Conversion, basis: Basis, weights: List<Fraction>, shares: List<Share> }

// Each list here, and in the spread, has an item for each of the shipment's lines.
pub data Valuation { goods: List<Conversion>, freight: Spread?, customs_values: List<Figure> }

pub fn value(shipment: Shipment, rates: Rates, rules: Rules) -> Valuation {
  claim if succeeds {
    has_rates(shipment, rates) and result.is_of(shipment, rates, rules)
  }

  claim if fails Refused(refused) {
    not refused.reasons.is_empty()
      and (every reason in refused.reasons { is_obstacle(reason, shipment, rates, rules) })
      and (shipment.lines.is_empty() or name_missing_rates(refused.reasons, shipment, rates))
      and every reason: Reason {
        if is_weight_problem(reason, shipment) { refused.reasons.has(reason) }
      }
  }

  converted = convert_all(shipment, rates, rules)
  weights = freight_weights(shipment, converted)
  reasons = obstacles(shipment, converted.gaps, weights)
  proof each_obstacle(reasons, shipment, converted.gaps, weights)
  if not reasons.is_empty() { fail Refused { reasons } }

  Converted { goods, freight_cost, .. } = take converted
  freight: Spread? = if shipment.freight is some(bill) and take freight_cost is some(cost) {
    shares = sharing.share_out(cost.value.amount, weights, rules.share_steps.get(:freight))
    Spread { cost, basis: bill.basis, weights, shares }
  } else {
    none
  }

  customs_values = List.filled_by(goods.size, i => {
    share = if freight is some(spread) { spread.shares[i].amount } else { Fraction(0) }
    Figure(goods[i].value.amount.plus(share), rules.roundings.get(:customs_values))
  })

  Valuation { goods, freight, customs_values }
}

// A shipment's money in the duty currency. An amount that has no rate is left out, and `gaps` has
// each such currency once, so that the broker can look them all up together.
data Converted { goods: List<Conversion>, freight_cost: Conversion?, gaps: List<NoRate> }

fn convert_all(shipment: Shipment, rates: Rates, rules: Rules) -> Converted {
  claim every gap in result.gaps {
    gap.date == shipment.date and lacks_rate(shipment, gap.currency, rates)
  }

  claim every currency: Text {
    if lacks_rate(shipment, currency, rates) {
      any gap in result.gaps { gap.currency == currency }
    }
  }

  claim if result.gaps.is_empty() {
    has_rates(shipment, rates) and result.is_all_of(shipment, rates, rules)
  }

  rounding = rules.roundings.get(:conversions)
  var goods = List<Conversion>(), gaps = List<NoRate>()
  for line in shipment.lines {
    goods.push(rates.convert(line.goods, shipment.date, rounding)) catch gap {
      gaps.push_unique(gap)
    }
  }

  freight_cost: Conversion? = shipment.freight.map(
    bill => rates.convert(bill.cost, shipment.date, rounding)
  ) catch gap {
    gaps.push_unique(gap)
    none
  }

  Converted { goods, freight_cost, gaps }
}

// Returns what the freight goes by, for each line where that's known. Weights need no rate, but no
// value counts as known while a rate is missing.
fn freight_weights(shipment: Shipment, converted: Converted) -> List<Fraction> {
  claim if shipment.freight?.basis == :weight { are_known_weights(result, shipment.lines) }
  claim if shipment.freight?.basis == :value {
    if converted.gaps.is_empty() {
      result == converted.goods.map(goods => goods.value.amount)
    } else {
      result.is_empty()
    }
  }

  match shipment.freight?.basis {
    some(:weight) => shipment.lines.filter_map(line => line.weight)
    some(:value) if converted.gaps.is_empty() => converted.goods.map(goods => goods.value.amount)
    some(:value) | none => []
  }
}

// Returns every reason why the shipment can't be valued, in the order that a refusal gives them.
fn obstacles(shipment: Shipment, gaps: [NoRate], weights: [Fraction]) -> List<Reason> {
  claim every reason: Reason {
    result.has(reason) == is_found(reason, shipment, gaps, weights)
  }

  if shipment.lines.is_empty() { return [:no_lines] }

  var reasons = gaps.map(gap => Reason.no_rate(gap))
  basis = shipment.freight?.basis else return reasons
  for i, line in shipment.lines {
    invariant every reason: Reason {
      reasons.has(reason) == match reason {
        :no_rate(gap) => gaps.has(gap)
        :no_weight(number) => number <= i and is_weight_problem(reason, shipment)
        else => false
      }
    }

    if basis is :weight and line.weight is none { reasons.push(:no_weight(i + 1)) }
  }

  if weights.size == shipment.lines.size and weights.all(weight => weight.is_zero()) {
    reasons.push(:nothing_to_spread_by(basis))
  }

  reasons
}
