// Dated exchange rates, and conversion into the duty currency.
import csv
import time { Date }
import ./fraction { Fraction }
import ./rounding { Figure, Rounding }
import ./sheet { Name, Row }

pub data Money { amount: Fraction, currency: Text }

type Price = Fraction where not it.is_zero(), "must be above 0"

// From the first day to the last, both included, 1 of `base` is worth `rate` of `quote`.
pub data Rate { first_day: Date, last_day: Date, base: Name, quote: Name, rate: Price }

Rate is csv.Csv

// `by_currency` has each foreign currency's rates, in order of date.
pub type Rates { pub readonly duty_currency: Text, by_currency: Map<Text, List<Rate>> }
  // Each rate is between its currency and the duty currency, one way round or the other.
  claim every currency, rates in @by_currency {
    every rate in rates { rate.is_between(currency, @duty_currency) }
  }

  // No day has two rates for one currency, so there's never a choice of rate.
  claim every _, rates in @by_currency { are_in_sequence(rates) }

spec fn Rate.is_between(self, one: Str, other: Str) -> Bool {
  (@base == one and @quote == other) or (@base == other and @quote == one)
}

spec fn are_in_sequence(rates: [Rate]) -> Bool {
  every i, rate in rates {
    rate.first_day <= rate.last_day
      and every earlier in 0..i { rates[earlier].last_day < rate.first_day }
  }
}

// Money that's already in the duty currency has no rate, and isn't rounded.
pub data Conversion { original: Money, rate: Rate?, value: Figure }

// Says why there's no rate, by the days on either side of the gap.
pub data NoRate { currency: Text, date: Date, last_covered: Date?, next_covered: Date? }

pub NoRate is Shown {
  fn text(self) -> Text {
    var nearest = List<Text>()
    if @last_covered is some(day) { nearest.push("the previous one ended on {day}") }
    if @next_covered is some(day) { nearest.push("the next one starts on {day}") }
    if nearest.is_empty() { nearest.push("there's none for any date") }
    "no exchange rate for {@currency} covers {@date}: {nearest.join(", and ")}"
  }
}

pub fn read(text: Str, duty_currency: Str) -> Rates {
  claim if succeeds { result.duty_currency == duty_currency }

  var rows = sheet.rows<Rate>(text), by_currency = Map<Text, List<Rate>>()
  rows.sort_by(row => row.cells.first_day)
  for row in rows {
    invariant every currency, rates in by_currency {
      are_in_sequence(rates) and every rate in rates { rate.is_between(currency, duty_currency) }
    }

    rate = row.cells
    if rate.last_day < rate.first_day { fail row.mistake("last_day is before first_day") }
    if (rate.base == duty_currency) == (rate.quote == duty_currency) {
      fail row.mistake("either base or quote has to be the duty currency, {duty_currency}")
    }

    currency = if rate.base == duty_currency { rate.quote[..] } else { rate.base[..] }
    edit earlier = by_currency.get_or_insert(currency, [])
    if earlier.last() is some(previous) and previous.last_day >= rate.first_day {
      fail row.mistake("another rate for {currency} also covers {rate.first_day}")
    }

    earlier.push(rate)
  }

  Rates { duty_currency, by_currency }
}

spec fn Rates.listed(self, currency: Str) -> [Rate] { @by_currency.get(currency) else [] }

pub spec fn Rates.covers(self, currency: Str, date: Date) -> Bool {
  currency == @duty_currency
    or @listed(currency).any(rate => rate.first_day <= date <= rate.last_day)
}

// Whether this is `money` in the duty currency, at the rate that covers `date`.
pub spec fn Conversion.is_of(
  self,
  money: Money,
  date: Date,
  rates: Rates,
  rounding: Rounding?,
) -> Bool {
  opaque

  @original == money
    and if money.currency == rates.duty_currency {
      @rate is none and @value.exact == money.amount and @value.follows(none)
    } else {
      @rate is some(rate)
        and rates.listed(money.currency).has(rate)
        and rate.first_day <= date <= rate.last_day
        and is_converted(@value.exact, money, rate)
        and @value.follows(rounding)
    }
}

pub fn Rates.convert(self, money: Money, date: Date, rounding: Rounding?) -> Conversion {
  claim succeeds == @covers(money.currency, date)
  claim if succeeds { result.is_of(money, date, self, rounding) }
  claim if fails NoRate(gap) { gap.currency == money.currency and gap.date == date }

  if money.currency == @duty_currency {
    return Conversion { original: money, rate: none, value: Figure(money.amount, none) }
  }

  rates: [Rate] = @by_currency.get(money.currency) else []
  rate = rates.first_where(each => each.first_day <= date and date <= each.last_day)
    else fail NoRate {
      currency: money.currency,
      date,
      last_covered: rates.last_where(each => each.last_day < date)?.last_day,
      next_covered: rates.first_where(each => each.first_day > date)?.first_day,
    }

  exact = if rate.base == money.currency {
    money.amount.times(rate.rate)
  } else {
    money.amount.divided_by(rate.rate)
  }

  Conversion { original: money, rate, value: Figure(exact, rounding) }
}

// Whether the amount in the quote currency is the rate times the amount in the base currency.
spec fn is_converted(converted: Fraction, money: Money, rate: Rate) -> Bool {
  (base, quote) = if rate.base == money.currency {
    (money.amount, converted)
  } else {
    (converted, money.amount)
  }

  quote.is_ratio(base.top() * rate.rate.top(), base.bottom() * rate.rate.bottom())
}
