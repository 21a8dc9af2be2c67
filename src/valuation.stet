// Works out each line's customs value, which is its goods plus its share of the freight, in the
// duty currency. No quota is in reach here, so a shipment that's refused can't have drawn on one.
part proofs/valuation

import ./exchange { Conversion, Money, NoRate, Rates }
import ./fraction { Fraction }
import ./refusal { Reason, Refused }
import ./rounding { Figure }
import ./rulebook { Rules }
import ./sharing { Share }
import ./shipment { Basis, Line, Shipment }

// Freight that's been spread. `weights` are what it went by, and so may be the lines' values.
pub data Spread { cost: Conversion, basis: Basis, weights: List<Fraction>, shares: List<Share> }

// Each list here, and in the spread, has an item for each of the shipment's lines.
pub data Valuation { goods: List<Conversion>, freight: Spread?, customs_values: List<Figure> }

pub fn value(shipment: Shipment, rates: Rates, rules: Rules) -> Valuation {
  claim if succeeds {
    has_rates(shipment, rates) and result.is_of(shipment, rates, rules)
  }

  claim if succeeds and shipment.freight is some(bill) {
    result.freight is some(spread)
      and spread.cost.original == bill.cost
      and spread.shares.size == shipment.lines.size
      and sharing.adds_back(spread.shares, spread.cost.value.amount)
  }

  claim if fails Refused(refused) {
    not refused.reasons.is_empty()
      and (every reason in refused.reasons { is_obstacle(reason, shipment, rates, rules) })
      and (shipment.lines.is_empty() or name_missing_rates(refused.reasons, shipment, rates))
      and every reason: Reason {
        if is_weight_problem(reason, shipment) { refused.reasons.has(reason) }
      }
  }

  if shipment.lines.is_empty() { fail Refused { reasons: [:no_lines] } }
  problems = weight_problems(shipment)
  if not problems.is_empty() {
    fail Refused { reasons: missing_rates(shipment, rates) + problems }
  }

  var goods = List<Conversion>()
  for done, line in shipment.lines {
    invariant goods.size == done and every i, conversion in goods {
      is_conversion(conversion, shipment.lines[i].goods, shipment, rates, rules)
    }

    goods.push(convert(line.goods, shipment, rates, rules))
  }

  freight: Spread? = if shipment.freight is some(bill) {
    cost = convert(bill.cost, shipment, rates, rules)
    weights = match bill.basis {
      :weight => shipment.lines.map(line => line.weight else panic("a missing weight is refused"))
      :value => goods.map(conversion => conversion.value.amount)
    }

    shares = sharing.share_out(cost.value.amount, weights, rules.share_steps.get(:freight))
      else fail Refused { reasons: [:nothing_to_spread_by(bill.basis)] }
    Spread { cost, basis: bill.basis, weights, shares }
  } else {
    none
  }

  customs_values = List.filled_by(goods.size, i => {
    share = if freight is some(spread) { spread.shares[i].amount } else { Fraction(0) }
    Figure(goods[i].value.amount.plus(share), rules.roundings.get(:customs_values))
  })

  Valuation { goods, freight, customs_values }
}

fn convert(money: Money, shipment: Shipment, rates: Rates, rules: Rules) -> Conversion {
  claim succeeds == rates.covers(money.currency, shipment.date)
  claim if succeeds { is_conversion(result, money, shipment, rates, rules) }
  claim if fails Refused(refused) { refused.reasons == missing_rates(shipment, rates) }

  rates.convert(money, shipment.date, rules.roundings.get(:conversions)) catch _ {
    fail Refused { reasons: missing_rates(shipment, rates) }
  }
}

// Lists every currency that lacks a rate, so that the broker can look them all up at once.
fn missing_rates(shipment: Shipment, rates: Rates) -> List<Reason> {
  claim name_missing_rates(result, shipment, rates)
  claim every reason in result {
    reason is :no_rate(gap)
      and gap.date == shipment.date
      and uses_currency(shipment, gap.currency)
      and not rates.covers(gap.currency, gap.date)
  }

  var amounts = shipment.lines.map(line => line.goods), reasons = List<Reason>()
  if shipment.freight is some(bill) { amounts.push(bill.cost) }
  for money in amounts {
    _ = rates.convert(money, shipment.date, none) catch NoRate(gap) {
      reasons.push_unique(:no_rate(gap))
    }
  }

  reasons
}

// Weights need no rate, so unlike values they can be checked even if one is missing.
fn weight_problems(shipment: Shipment) -> List<Reason> {
  require not shipment.lines.is_empty()
  claim every reason: Reason { result.has(reason) == is_weight_problem(reason, shipment) }

  if shipment.freight?.basis != :weight { return [] }
  if shipment.lines.all(line => line.weight is some(weight) and weight.is_zero()) {
    return [:nothing_to_spread_by(:weight)]
  }

  var reasons = List<Reason>()
  for i, line in shipment.lines {
    if line.weight is none { reasons.push(:no_weight(i + 1)) }
  }

  reasons
}
