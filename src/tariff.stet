// What a tariff charges.
import ./fraction { Fraction }
import ./quantity { Quantity }
import ./rounding { Figure, Rounding }

// A compound tariff has both parts. `per_unit` is in the duty currency.
pub data Tariff { percent: Fraction?, per_unit: Fraction? }

// What a tariff charges on a line, or on one part of a split line.
pub data Charges {
  tariff: Tariff,
  value: Fraction,
  quantity: Quantity,
  on_value: Figure?,
  on_quantity: Figure?,
}

// Whether these are the tariff's percentage of the value and its amount per unit times the
// quantity, each rounded by this rule.
pub spec fn Charges.are_right(self, rounding: Rounding?) -> Bool {
  opaque

  is_right_on_value = if @tariff.percent is some(percent) {
    @on_value is some(charge)
      and charge.exact.is_ratio(
        @value.top() * percent.top(),
        @value.bottom() * percent.bottom() * 100,
      )
      and charge.follows(rounding)
  } else {
    @on_value is none
  }

  is_right_on_quantity = if @tariff.per_unit is some(amount) {
    @on_quantity is some(charge)
      and charge.exact.is_ratio(Int(@quantity) * amount.top(), 1_000_000 * amount.bottom())
      and charge.follows(rounding)
  } else {
    @on_quantity is none
  }

  is_right_on_value and is_right_on_quantity
}

pub fn Tariff.charge(self, value: Fraction, quantity: Quantity, rounding: Rounding?) -> Charges {
  claim result.tariff == self and result.value == value and result.quantity == quantity
  claim result.are_right(rounding)

  Charges {
    tariff: self,
    value,
    quantity,
    on_value: @percent.map(
      percent => Figure(value.times(percent).times(Fraction(1, 100)), rounding)
    ),
    on_quantity: @per_unit.map(amount => Figure(quantity.fraction().times(amount), rounding)),
  }
}

pub spec fn Charges.due(self) -> [Fraction] {
  on_value: [Fraction] = if @on_value is some(charge) { [charge.amount] } else { [] }
  on_quantity: [Fraction] = if @on_quantity is some(charge) { [charge.amount] } else { [] }
  on_value + on_quantity
}

// The one or two amounts that are charged, after any rounding.
pub fn Charges.amounts(self) -> List<Fraction> {
  claim result == @due()

  [@on_value, @on_quantity].filter_map(charge => charge?.amount)
}
