// Quotas. Each period of one has its own balance, which imports draw on.
import csv
import time { Date }
import ./days { Days }
import ./quantity { Quantity }
import ./sheet { Name }
import ./timeline { Timeline }

pub data Period { quota: Text, days: Days }

pub Period is Shown {
  fn text(self) -> Text { @quota + @days.phrase(" (", ")") }
}

// One quota's periods, and the unit that they're all counted in.
pub data Calendar { unit: Text, periods: Timeline<Period> }

// How a line's quantity was divided: `inside` came out of the quota, and `over` is the rest.
pub data Draw { inside: Quantity, over: Quantity }

// What a quota allows in one period.
pub type Quota {
  pub readonly unit: Text,
  pub readonly opening: Quantity,
  pub readonly remaining: Quantity,
}
  claim @remaining <= @opening

pub fn Quota.new(unit: Str, opening: Quantity) -> Quota {
  claim result.opening == opening and result.remaining == opening

  Quota { unit, opening, remaining: opening }
}

pub fn Quota.drawn(self) -> Quantity {
  claim Int(result) + Int(@remaining) == Int(@opening)

  @opening - @remaining
}

pub fn Quota.draw(edit self, wanted: Quantity) -> Draw {
  claim result.inside == min(wanted, old @remaining)
  claim result.inside + result.over == wanted
  claim @remaining == old @remaining - result.inside and @opening == old @opening

  inside = min(wanted, @remaining)
  @remaining -= inside
  Draw { inside, over: wanted - inside }
}

data Balance { quota: Name, balance: Quantity, unit: Name, first_day: Date?, last_day: Date? }

Balance is csv.Csv

// Whether the calendars list just the periods that have a balance, each under its own name, days
// and unit.
pub spec fn agree(calendars: Map<Text, Calendar>, quotas: Map<Period, Quota>) -> Bool {
  (every name, calendar in calendars {
    every entry in calendar.periods.entries {
      entry.value.quota == name
        and entry.value.days == entry.days
        and quotas.get(entry.value)?.unit == calendar.unit
    }
  })
    and every period, _ in quotas {
      calendars.get(period.quota) is some(calendar)
        and any entry in calendar.periods.entries { entry.value == period }
    }
}

// `calendars` is by the quota's name, and `balances` is in the file's order.
pub data Quotas { calendars: Map<Text, Calendar>, balances: Map<Period, Quota> }

pub fn read(text: Str) -> Quotas {
  claim if succeeds {
    agree(result.calendars, result.balances)
      and every _, quota in result.balances { quota.remaining == quota.opening }
  }

  var calendars = Map<Text, Calendar>(), balances = Map<Period, Quota>()
  for row in sheet.rows<Balance>(text, optional: [days.columns], spares: :only_with_all_optional) {
    Balance { quota: name, balance, unit, first_day, last_day } = row.cells
    period = Period { quota: name, days: days.in_row(row, first_day, last_day) }
    edit calendar = calendars.get_or_insert(name, Calendar { unit, periods: Timeline() })
    if calendar.periods.overlap(period.days) is some(both) {
      fail row.mistake("quota {name} is listed twice{both.phrase(" ")}")
    }

    if calendar.unit != unit {
      fail row.mistake(
        "another period of quota {name} is counted in {calendar.unit}, so this has to be too"
      )
    }

    calendar.periods.add(period.days, period)
    balances[period] = Quota(unit, balance)
  }

  Quotas { calendars, balances }
}
