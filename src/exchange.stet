// Dated exchange rates, and conversion into the duty currency.
import csv
import time { Date }
import ./days
import ./fraction { Fraction }
import ./rounding { Figure, Rounding }
import ./sheet { Name }
import ./timeline { Dated, Timeline }

pub data Money { amount: Fraction, currency: Text }

type Price = Fraction where not it.is_zero(), "must be above 0"

// 1 of `base` is worth `price` of `quote`.
pub data Rate { base: Text, quote: Text, price: Price }

// Each foreign currency has a timeline, so there's never a choice of rate for a day.
pub type Rates { pub readonly duty_currency: Text, by_currency: Map<Text, Timeline<Rate>> }
  claim every currency, rates in @by_currency { are_sound(rates, currency, @duty_currency) }

// Whether each rate is between the two currencies, one way round or the other, and has both of its
// days, so that it can't be used for ever.
spec fn are_sound(rates: Timeline<Rate>, currency: Str, duty_currency: Str) -> Bool {
  every rate in rates.entries {
    rate.value.is_between(currency, duty_currency)
      and rate.days.first is not none
      and rate.days.last is not none
  }
}

spec fn Rate.is_between(self, one: Str, other: Str) -> Bool {
  (@base == one and @quote == other) or (@base == other and @quote == one)
}

// Money that's already in the duty currency has no rate, and isn't rounded.
pub data Conversion { original: Money, rate: Dated<Rate>?, value: Figure }

// Says why there's no rate, by the days on either side of the gap.
pub data NoRate { currency: Text, date: Date, last_covered: Date?, next_covered: Date? }

pub NoRate is Shown {
  fn text(self) -> Text {
    var nearest = List<Text>()
    if @last_covered is some(day) { nearest.push("the previous one ended on {day}") }
    if @next_covered is some(day) { nearest.push("the next one starts on {day}") }
    if nearest.is_empty() { nearest.push("there's none for any date") }
    "no exchange rate for {@currency} covers {@date}: {nearest.join(", and ")}"
  }
}

// Unlike a tariff or a quota, a rate can't leave either day blank.
data Entry { first_day: Date, last_day: Date, base: Name, quote: Name, rate: Price }

Entry is csv.Csv

pub fn read(text: Str, duty_currency: Str) -> Rates {
  claim if succeeds { result.duty_currency == duty_currency }

  // Of two rates that overlap, the one that starts later is blamed, wherever it is in the file.
  var rows = sheet.rows<Entry>(text), by_currency = Map<Text, Timeline<Rate>>()
  rows.sort_by(row => row.cells.first_day)
  for row in rows {
    invariant every currency, rates in by_currency { are_sound(rates, currency, duty_currency) }

    Entry { first_day, last_day, base, quote, rate: price } = row.cells
    when = days.in_row(row, first_day, last_day)
    if (base == duty_currency) == (quote == duty_currency) {
      fail row.mistake("either base or quote has to be the duty currency, {duty_currency}")
    }

    currency = if base == duty_currency { quote[..] } else { base[..] }
    edit rates = by_currency.get_or_insert(currency, Timeline())
    if rates.overlap(when) is not none {
      fail row.mistake("another rate for {currency} also covers {first_day}")
    }

    rates.add(when, Rate { base, quote, price })
  }

  Rates { duty_currency, by_currency }
}

spec fn Rates.listed(self, currency: Str) -> [Dated<Rate>] {
  @by_currency.get(currency)?.entries else []
}

pub spec fn Rates.covers(self, currency: Str, date: Date) -> Bool {
  currency == @duty_currency or @listed(currency).any(rate => rate.days.covers(date))
}

// Whether this is `money` in the duty currency, at the rate that covers `date`.
pub spec fn Conversion.is_of(
  self,
  money: Money,
  date: Date,
  rates: Rates,
  rounding: Rounding?,
) -> Bool {
  opaque

  @original == money
    and if money.currency == rates.duty_currency {
      @rate is none and @value.exact == money.amount and @value.follows(none)
    } else {
      @rate is some(rate)
        and rates.listed(money.currency).has(rate)
        and rate.days.covers(date)
        and is_converted(@value.exact, money, rate.value)
        and @value.follows(rounding)
    }
}

pub fn Rates.convert(self, money: Money, date: Date, rounding: Rounding?) -> Conversion {
  claim succeeds == @covers(money.currency, date)
  claim if succeeds { result.is_of(money, date, self, rounding) }
  claim if fails NoRate(gap) { gap.currency == money.currency and gap.date == date }

  if money.currency == @duty_currency {
    return Conversion { original: money, rate: none, value: Figure(money.amount, none) }
  }

  rates: read Timeline<Rate>? = @by_currency.get(money.currency)
  dated = rates?.on(date) else {
    (last_covered, next_covered) = rates?.days_around(date) else (none, none)
    fail NoRate { currency: money.currency, date, last_covered, next_covered }
  }

  rate = dated.value
  exact = if rate.base == money.currency {
    money.amount.times(rate.price)
  } else {
    money.amount.divided_by(rate.price)
  }

  Conversion { original: money, rate: dated, value: Figure(exact, rounding) }
}

// Whether the amount in the quote currency is the rate times the amount in the base currency.
spec fn is_converted(converted: Fraction, money: Money, rate: Rate) -> Bool {
  (base, quote) = if rate.base == money.currency {
    (money.amount, converted)
  } else {
    (converted, money.amount)
  }

  quote.is_ratio(base.top() * rate.price.top(), base.bottom() * rate.price.bottom())
}
