// The duty on one invoice line, which is split between two tariffs where its quota runs out.
import ./fraction { Fraction }
import ./quantity { Quantity }
import ./quota { Draw }
import ./rounding { Figure }
import ./rulebook { Rules }
import ./sharing { Share }
import ./tariff { Charges, Tariff }

// A quantity that's to be charged at one tariff.
pub data Portion { tariff: Tariff, quantity: Quantity } where quantity > 0

// `values` and `charges` have an item for each portion of the line.
pub data LineDuty { values: List<Share>, charges: List<Charges>, duty: Figure }

// Whether this is the duty on a line of this value, given each part's tariff and quantity. The
// parts share the value by quantity, the duty is the sum of their charges, and each of those three
// stages has its own rounding rule.
pub spec fn LineDuty.is_on(self, value: Fraction, rules: Rules) -> Bool {
  opaque

  @values.size == @charges.size
    and sharing.are_shares(
      @values,
      value,
      @charges.map(part => part.quantity.fraction()),
      rules.share_steps.get(:split_values),
    )
    and (every i, part in @charges {
      part.value == @values[i].amount and part.are_right(rules.roundings.get(:charges))
    })
    and @duty.exact.is_sum_of(@charges.flat_map(part => part.due()))
    and @duty.follows(rules.roundings.get(:line_duty))
}

// The line's value goes to its portions in proportion to their quantities.
pub fn assess(portions: [Portion], value: Fraction, rules: Rules) -> LineDuty {
  require not portions.is_empty()
  claim result.is_on(value, rules)
  claim result.values.size == portions.size and result.charges.size == portions.size
  claim every i, charged in result.charges {
    charged.value == result.values[i].amount
      and charged.quantity == portions[i].quantity
      and charged.tariff == portions[i].tariff
  }

  weights = portions.map(portion => portion.quantity.fraction())
  values = sharing.share_out(value, weights, rules.share_steps.get(:split_values))
  var charges = List<Charges>()
  for i, portion in portions {
    charges.push(
      portion.tariff.charge(values[i].amount, portion.quantity, rules.roundings.get(:charges))
    )
  }

  prove charges.map(part => part.quantity.fraction()) == weights
  total = fraction.sum(terms(charges))
  LineDuty { values, charges, duty: Figure(total, rules.roundings.get(:line_duty)) }
}

// The amounts that add up to a line's duty. The report prints these same ones.
pub fn terms(charges: [Charges]) -> List<Fraction> {
  claim result == charges.flat_map(part => part.due())

  charges.flat_map(part => part.amounts())
}

// Returns the portion that's inside the quota and then the one that's over it, leaving out either
// if it's empty.
pub fn split(draw: Draw, in_quota: Tariff, ordinary: Tariff) -> List<Portion> {
  claim result.sum(portion => Int(portion.quantity)) == Int(draw.inside) + Int(draw.over)
  claim result.size
    == if draw.inside > 0 and draw.over > 0 {
      2
    } else if draw.inside > 0 or draw.over > 0 {
      1
    } else {
      0
    }

  claim every i, portion in result {
    if i == 0 and draw.inside > 0 {
      portion.tariff == in_quota and portion.quantity == draw.inside
    } else {
      portion.tariff == ordinary and portion.quantity == draw.over
    }
  }

  var portions = List<Portion>()
  if draw.inside > 0 {
    portions.push(Portion { tariff: in_quota, quantity: draw.inside })
  }

  if draw.over > 0 {
    portions.push(Portion { tariff: ordinary, quantity: draw.over })
  }

  portions
}
