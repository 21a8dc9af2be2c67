// Works out each line's customs value, which is its goods plus its share of the freight, in the
// duty currency. No quota is in reach here, so a shipment that's refused can't have drawn on one.
import ./exchange { Conversion, Money, NoRate, Rates }
import ./fraction { Fraction }
import ./refusal { Reason, Refused }
import ./rounding { Figure }
import ./rulebook { Rules }
import ./sharing { Share }
import ./shipment { Basis, Line, Shipment }

// Freight that's been spread. `weights` are what it went by, and so may be the lines' values.
pub data Spread { cost: Conversion, basis: Basis, weights: List<Fraction>, shares: List<Share> }

// Each list here, and in the spread, has an item for each of the shipment's lines.
pub data Valuation { goods: List<Conversion>, freight: Spread?, customs_values: List<Figure> }

// Whether a rate covers the import date for each currency that the shipment uses.
pub spec fn has_rates(shipment: Shipment, rates: Rates) -> Bool {
  (every line in shipment.lines { rates.covers(line.goods.currency, shipment.date) })
    and if shipment.freight is some(bill) {
      rates.covers(bill.cost.currency, shipment.date)
    } else {
      true
    }
}

pub fn value(shipment: Shipment, rates: Rates, rules: Rules) -> Valuation {
  claim if succeeds { has_rates(shipment, rates) }
  claim if succeeds and shipment.freight is some(bill) {
    result.freight is some(spread)
      and spread.cost.original == bill.cost
      and spread.shares.size == shipment.lines.size
      and sharing.adds_back(spread.shares, spread.cost.value.amount)
  }

  if shipment.lines.is_empty() { fail Refused { reasons: [:no_lines] } }

  var goods = List<Conversion>()
  for line in shipment.lines { goods.push(convert(line.goods, shipment, rates, rules)) }

  freight: Spread? = if shipment.freight is some(bill) {
    cost = convert(bill.cost, shipment, rates, rules)
    weights = match bill.basis {
      :weight => weights_of(shipment.lines)
      :value => goods.map(conversion => conversion.value.amount)
    }

    shares = sharing.share_out(cost.value.amount, weights, rules.share_steps.get(:freight))
      else fail Refused { reasons: [:nothing_to_spread_by(bill.basis)] }
    Spread { cost, basis: bill.basis, weights, shares }
  } else {
    none
  }

  customs_values = List.filled_by(goods.size, i => {
    share = if freight is some(spread) { spread.shares[i].amount } else { Fraction(0) }
    Figure(goods[i].value.amount.plus(share), rules.roundings.get(:customs_values))
  })

  Valuation { goods, freight, customs_values }
}

fn convert(money: Money, shipment: Shipment, rates: Rates, rules: Rules) -> Conversion {
  rates.convert(money, shipment.date, rules.roundings.get(:conversions)) catch _ {
    fail Refused { reasons: missing_rates(shipment, rates) }
  }
}

// Lists every currency that lacks a rate, so that the broker can look them all up at once.
fn missing_rates(shipment: Shipment, rates: Rates) -> List<Reason> {
  var amounts = shipment.lines.map(line => line.goods), reasons = List<Reason>()
  if shipment.freight is some(bill) { amounts.push(bill.cost) }
  for money in amounts {
    _ = rates.convert(money, shipment.date, none) catch NoRate(gap) {
      reasons.push_unique(:no_rate(gap))
    }
  }

  reasons
}

fn weights_of(lines: [Line]) -> List<Fraction> {
  claim if succeeds { result.size == lines.size }

  var weights = List<Fraction>(), reasons = List<Reason>()
  for i, line in lines {
    if line.weight is some(weight) { weights.push(weight) } else { reasons.push(:no_weight(i + 1)) }
  }

  if not reasons.is_empty() { fail Refused { reasons } }
  weights
}
