// Works out each line's customs value, which is its goods plus its share of the freight, in the
// duty currency. No quota is in reach here, so a shipment that's refused can't have drawn on one.
import ./exchange { Conversion, Money, NoRate, Rates }
import ./fraction { Fraction }
import ./refusal { Reason, Refused }
import ./rounding { Figure }
import ./rulebook { Rules }
import ./sharing { Share }
import ./shipment { Basis, Line, Shipment }

// Freight that's been spread. `weights` are what it went by, and so may be the lines' values.
pub data Spread { cost: Conversion, basis: Basis, weights: List<Fraction>, shares: List<Share> }

// Each list here, and in the spread, has an item for each of the shipment's lines.
pub data Valuation { goods: List<Conversion>, freight: Spread?, customs_values: List<Figure> }

// Whether a rate covers the import date for each currency that the shipment uses.
pub spec fn has_rates(shipment: Shipment, rates: Rates) -> Bool {
  (every line in shipment.lines { rates.covers(line.goods.currency, shipment.date) })
    and if shipment.freight is some(bill) {
      rates.covers(bill.cost.currency, shipment.date)
    } else {
      true
    }
}

// Whether this is the shipment's valuation: all money is converted at the import date's rate, each
// customs value is the goods plus their share of the freight, and each has its own rounding rule.
// A shipment with no lines has none, since its invoice is missing rather than worth nothing.
pub spec fn Valuation.is_of(self, shipment: Shipment, rates: Rates, rules: Rules) -> Bool {
  opaque

  not shipment.lines.is_empty()
    and @goods.size == shipment.lines.size
    and @customs_values.size == shipment.lines.size
    and (every i, line in shipment.lines {
      is_conversion(@goods[i], line.goods, shipment, rates, rules)
    })
    and (every value in @customs_values { value.follows(rules.roundings.get(:customs_values)) })
    and if shipment.freight is some(bill) {
      @freight is some(spread)
        and is_conversion(spread.cost, bill.cost, shipment, rates, rules)
        and spread.goes_by(bill.basis, shipment.lines, @goods)
        and spread.shares.size == shipment.lines.size
        and sharing.are_shares(
          spread.shares,
          spread.cost.value.amount,
          spread.weights,
          rules.share_steps.get(:freight),
        )
        and every i, value in @customs_values {
          value.exact.is_sum_of([@goods[i].value.amount, spread.shares[i].amount])
        }
    } else {
      @freight is none
        and every i, value in @customs_values { value.exact.is_sum_of([@goods[i].value.amount]) }
    }
}

spec fn is_conversion(
  conversion: Conversion,
  money: Money,
  shipment: Shipment,
  rates: Rates,
  rules: Rules,
) -> Bool {
  conversion.is_of(money, shipment.date, rates, rules.roundings.get(:conversions))
}

spec fn Spread.goes_by(self, basis: Basis, lines: [Line], goods: [Conversion]) -> Bool {
  @basis == basis
    and @weights.size == lines.size
    and goods.size == lines.size
    and every i, weight in @weights {
      match basis {
        :weight => lines[i].weight == weight
        :value => goods[i].value.amount == weight
      }
    }
}

spec fn uses_currency(shipment: Shipment, currency: Str) -> Bool {
  (any line in shipment.lines { line.goods.currency == currency })
    or (shipment.freight is some(bill) and bill.cost.currency == currency)
}

// Whether the reason is true of the shipment, and so it really can't be valued.
pub spec fn is_obstacle(reason: Reason, shipment: Shipment, rates: Rates, rules: Rules) -> Bool {
  lines = shipment.lines
  match reason {
    :no_lines => lines.is_empty()
    :no_rate(gap) => gap.date == shipment.date
      and uses_currency(shipment, gap.currency)
      and not rates.covers(gap.currency, gap.date)
    :no_weight(_) | :nothing_to_spread_by(:weight) => is_weight_problem(reason, shipment)
    :nothing_to_spread_by(:value) => shipment.freight?.basis == :value
      and every line in lines { is_worthless(line, shipment, rates, rules) }
    :no_tariff(_, _) | :no_origin(_, _) | :no_row(_, _, _, _) => false
    :no_period(_, _, _) | :wrong_unit(_, _, _) => false
  }
}

pub spec fn is_weight_problem(reason: Reason, shipment: Shipment) -> Bool {
  lines = shipment.lines
  shipment.freight?.basis == :weight and match reason {
    :no_weight(number) => lacks_weight(lines, number)
    :nothing_to_spread_by(:weight) => not lines.is_empty()
      and every line in lines { line.weight is some(weight) and weight.top() == 0 }
    else => false
  }
}

spec fn lacks_weight(lines: [Line], number: Int) -> Bool {
  1 <= number <= lines.size and lines[number - 1].weight is none
}

// Whether the goods come to 0 in the duty currency, which they may do by being rounded.
spec fn is_worthless(line: Line, shipment: Shipment, rates: Rates, rules: Rules) -> Bool {
  any goods: Conversion {
    is_conversion(goods, line.goods, shipment, rates, rules) and goods.value.amount.top() == 0
  }
}

// Whether the reasons name every currency of the shipment that has no rate for its date.
pub spec fn name_missing_rates(reasons: [Reason], shipment: Shipment, rates: Rates) -> Bool {
  every currency: Text {
    if uses_currency(shipment, currency) and not rates.covers(currency, shipment.date) {
      any reason in reasons { reason is :no_rate(gap) and gap.currency == currency }
    }
  }
}

pub fn value(shipment: Shipment, rates: Rates, rules: Rules) -> Valuation {
  claim if succeeds {
    has_rates(shipment, rates) and result.is_of(shipment, rates, rules)
  }

  claim if succeeds and shipment.freight is some(bill) {
    result.freight is some(spread)
      and spread.cost.original == bill.cost
      and spread.shares.size == shipment.lines.size
      and sharing.adds_back(spread.shares, spread.cost.value.amount)
  }

  claim if fails Refused(refused) {
    not refused.reasons.is_empty()
      and (every reason in refused.reasons { is_obstacle(reason, shipment, rates, rules) })
      and (shipment.lines.is_empty() or name_missing_rates(refused.reasons, shipment, rates))
      and every reason: Reason {
        if is_weight_problem(reason, shipment) { refused.reasons.has(reason) }
      }
  }

  if shipment.lines.is_empty() { fail Refused { reasons: [:no_lines] } }
  problems = weight_problems(shipment)
  if not problems.is_empty() {
    fail Refused { reasons: missing_rates(shipment, rates) + problems }
  }

  var goods = List<Conversion>()
  for done, line in shipment.lines {
    invariant goods.size == done and every i, conversion in goods {
      is_conversion(conversion, shipment.lines[i].goods, shipment, rates, rules)
    }

    goods.push(convert(line.goods, shipment, rates, rules))
  }

  freight: Spread? = if shipment.freight is some(bill) {
    cost = convert(bill.cost, shipment, rates, rules)
    weights = match bill.basis {
      :weight => shipment.lines.map(line => line.weight else panic("a missing weight is refused"))
      :value => goods.map(conversion => conversion.value.amount)
    }

    shares = sharing.share_out(cost.value.amount, weights, rules.share_steps.get(:freight))
      else fail Refused { reasons: [:nothing_to_spread_by(bill.basis)] }
    Spread { cost, basis: bill.basis, weights, shares }
  } else {
    none
  }

  customs_values = List.filled_by(goods.size, i => {
    share = if freight is some(spread) { spread.shares[i].amount } else { Fraction(0) }
    Figure(goods[i].value.amount.plus(share), rules.roundings.get(:customs_values))
  })

  Valuation { goods, freight, customs_values }
}

fn convert(money: Money, shipment: Shipment, rates: Rates, rules: Rules) -> Conversion {
  claim succeeds == rates.covers(money.currency, shipment.date)
  claim if succeeds { is_conversion(result, money, shipment, rates, rules) }
  claim if fails Refused(refused) { refused.reasons == missing_rates(shipment, rates) }

  rates.convert(money, shipment.date, rules.roundings.get(:conversions)) catch _ {
    fail Refused { reasons: missing_rates(shipment, rates) }
  }
}

// Lists every currency that lacks a rate, so that the broker can look them all up at once.
fn missing_rates(shipment: Shipment, rates: Rates) -> List<Reason> {
  claim name_missing_rates(result, shipment, rates)
  claim every reason in result {
    reason is :no_rate(gap)
      and gap.date == shipment.date
      and uses_currency(shipment, gap.currency)
      and not rates.covers(gap.currency, gap.date)
  }

  var amounts = shipment.lines.map(line => line.goods), reasons = List<Reason>()
  if shipment.freight is some(bill) { amounts.push(bill.cost) }
  for money in amounts {
    _ = rates.convert(money, shipment.date, none) catch NoRate(gap) {
      reasons.push_unique(:no_rate(gap))
    }
  }

  reasons
}

// Weights need no rate, so unlike values they can be checked even if one is missing.
fn weight_problems(shipment: Shipment) -> List<Reason> {
  require not shipment.lines.is_empty()
  claim every reason: Reason { result.has(reason) == is_weight_problem(reason, shipment) }

  if shipment.freight?.basis != :weight { return [] }
  if shipment.lines.all(line => line.weight is some(weight) and weight.is_zero()) {
    return [:nothing_to_spread_by(:weight)]
  }

  var reasons = List<Reason>()
  for i, line in shipment.lines {
    if line.weight is none { reasons.push(:no_weight(i + 1)) }
  }

  reasons
}
