// The tariff table, and what a tariff charges.
import csv
import ./fraction { Fraction }
import ./quantity { Quantity }
import ./quota { Quota }
import ./rounding { Figure, Rounding }
import ./sheet { Name, Row }

// A compound tariff has both parts. `per_unit` is in the duty currency.
pub data Tariff { percent: Fraction?, per_unit: Fraction? }

pub data QuotaTariff { quota: Text, tariff: Tariff }

// All that the table says of one code. `unit` is none if any unit of quantity will do.
pub data Listing { ordinary: Tariff, in_quota: QuotaTariff?, unit: Text? }

// What a tariff charges on a line, or on one part of a split line.
pub data Charges {
  tariff: Tariff,
  value: Fraction,
  quantity: Quantity,
  on_value: Figure?,
  on_quantity: Figure?,
}

// Whether these are the tariff's percentage of the value and its amount per unit times the
// quantity, each rounded by this rule.
pub spec fn Charges.are_right(self, rounding: Rounding?) -> Bool {
  opaque

  is_right_on_value = if @tariff.percent is some(percent) {
    @on_value is some(charge)
      and charge.exact.is_ratio(
        @value.top() * percent.top(),
        @value.bottom() * percent.bottom() * 100,
      )
      and charge.follows(rounding)
  } else {
    @on_value is none
  }

  is_right_on_quantity = if @tariff.per_unit is some(amount) {
    @on_quantity is some(charge)
      and charge.exact.is_ratio(Int(@quantity) * amount.top(), 1_000_000 * amount.bottom())
      and charge.follows(rounding)
  } else {
    @on_quantity is none
  }

  is_right_on_value and is_right_on_quantity
}

pub fn Tariff.charge(self, value: Fraction, quantity: Quantity, rounding: Rounding?) -> Charges {
  claim result.tariff == self and result.value == value and result.quantity == quantity
  claim result.are_right(rounding)

  Charges {
    tariff: self,
    value,
    quantity,
    on_value: @percent.map(
      percent => Figure(value.times(percent).times(Fraction(1, 100)), rounding)
    ),
    on_quantity: @per_unit.map(amount => Figure(quantity.fraction().times(amount), rounding)),
  }
}

pub spec fn Charges.due(self) -> [Fraction] {
  on_value: [Fraction] = if @on_value is some(charge) { [charge.amount] } else { [] }
  on_quantity: [Fraction] = if @on_quantity is some(charge) { [charge.amount] } else { [] }
  on_value + on_quantity
}

// The one or two amounts that are charged, after any rounding.
pub fn Charges.amounts(self) -> List<Fraction> {
  claim result == @due()

  [@on_value, @on_quantity].filter_map(charge => charge?.amount)
}

// A row that names a quota has the code's tariff inside that quota.
data Entry { code: Name, percent: Fraction?, per_unit: Fraction?, unit: Text?, quota: Text? }

Entry is csv.Csv

// Whether each quota that a listing names has a balance, in the unit that the listing demands of a
// line. So litres can't be drawn from a quota of kilograms.
pub spec fn match_quotas(listings: Map<Text, Listing>, quotas: Map<Text, Quota>) -> Bool {
  every _, listing in listings {
    if listing.in_quota is some(lower) {
      quotas.get(lower.quota) is some(quota) and listing.unit == quota.unit
    }
  }
}

// Returns the listings by code.
pub fn read(text: Str, quotas: Map<Text, Quota>) -> Map<Text, Listing> {
  claim if succeeds { match_quotas(result, quotas) }

  rows = sheet.rows<Entry>(text)
  var listings = Map<Text, Listing>()
  for row in rows {
    Entry { code, unit, quota, .. } = row.cells
    if quota is not none { continue }
    if listings.has(code) { fail row.mistake("{code} already has an ordinary tariff") }
    listings[code] = Listing { ordinary: tariff_in(row), in_quota: none, unit }
  }

  for row in rows {
    Entry { code, quota: some(name), .. } = row.cells else continue
    edit listing = listings.get(code)
      else fail row.mistake("{code} also needs a row with no quota, for its ordinary tariff")
    if listing.in_quota is not none { fail row.mistake("{code} already has a quota") }

    unit = quotas.get(name)?.unit else fail row.mistake("there's no balance for quota {name}")
    if (listing.unit else unit) != unit or (row.cells.unit else unit) != unit {
      fail row.mistake(
        "quota {name} is counted in {unit}, so the tariffs for {code} have to be too"
      )
    }

    listing.in_quota = QuotaTariff { quota: name, tariff: tariff_in(row) }
    listing.unit = unit
  }

  listings
}

fn tariff_in(row: Row<Entry>) -> Tariff {
  Entry { percent, per_unit, unit, .. } = row.cells
  if percent is none and per_unit is none {
    fail row.mistake("a tariff needs a percent, a per_unit or both; if it's free, give 0")
  }

  if per_unit is not none and unit is none { fail row.mistake("per_unit needs a unit") }
  Tariff { percent, per_unit }
}
