// Quotas. Each period of one has its own balance, with a record of the imports that drew on it.
import csv
import time { Date }
import ./days { Days }
import ./quantity { Quantity }
import ./sheet { Name }
import ./timeline { Timeline }

pub data Period { quota: Text, days: Days }

pub Period is Shown {
  fn text(self) -> Text { @quota + @days.phrase(" (", ")") }
}

// One quota's periods, and the unit that they're all counted in.
pub data Calendar { unit: Text, periods: Timeline<Period> }

// How a line's quantity was divided: `inside` came out of the quota, and `over` is the rest.
pub data Draw { date: Date, inside: Quantity, over: Quantity }

// What a quota allows in one period.
pub type Quota {
  pub readonly unit: Text,
  pub readonly opening: Quantity,
  pub readonly remaining: Quantity,
  pub readonly draws: List<Draw>,
}
  // The quota is never overdrawn, since `remaining` can't be negative.
  claim @draws.sum(draw => Int(draw.inside)) + Int(@remaining) == Int(@opening)

  // Nobody pays the ordinary tariff while there's quota left.
  claim every draw in @draws { draw.over == 0 or @remaining == 0 }

  // If an import got any of the quota, every earlier one got all that it asked for.
  claim every early in @draws {
    every late in @draws {
      if early.date < late.date and late.inside > 0 { early.over == 0 }
    }
  }

  claim every draw in @draws { draw.date <= @draws[@draws.size - 1].date }

pub fn Quota.new(unit: Str, balance: Quantity) -> Quota {
  claim result.opening == balance and result.draws.is_empty()

  Quota { unit, opening: balance, remaining: balance, draws: [] }
}

pub fn Quota.drawn(self) -> Quantity {
  claim Int(result) == @draws.sum(draw => Int(draw.inside))

  @opening - @remaining
}

pub spec fn Quota.has_no_draw_after(self, date: Date) -> Bool {
  every draw in @draws { draw.date <= date }
}

// Imports have to draw in order of date.
pub fn Quota.draw(edit self, date: Date, wanted: Quantity) -> Draw {
  proved require @has_no_draw_after(date)
  require if @draws.last() is some(latest) { latest.date <= date }
  claim result.inside == min(wanted, old @remaining)
  claim result.inside + result.over == wanted and result.date == date
  claim @draws == old @draws + [result] and @opening == old @opening

  inside = min(wanted, @remaining)
  draw = Draw { date, inside, over: wanted - inside }
  @remaining -= inside
  @draws.push(draw)
  draw
}

data Balance { quota: Name, balance: Quantity, unit: Name, first_day: Date?, last_day: Date? }

Balance is csv.Csv

// Whether the calendars list just the periods that have a balance, each under its own name, days
// and unit.
pub spec fn agree(calendars: Map<Text, Calendar>, quotas: Map<Period, Quota>) -> Bool {
  (every name, calendar in calendars {
    every entry in calendar.periods.entries {
      entry.value.quota == name
        and entry.value.days == entry.days
        and quotas.get(entry.value)?.unit == calendar.unit
    }
  })
    and every period, _ in quotas {
      calendars.get(period.quota) is some(calendar)
        and any entry in calendar.periods.entries { entry.value == period }
    }
}

// `calendars` is by the quota's name, and `balances` is in the file's order.
pub data Quotas { calendars: Map<Text, Calendar>, balances: Map<Period, Quota> }

pub fn read(text: Str) -> Quotas {
  claim if succeeds {
    agree(result.calendars, result.balances)
      and every _, quota in result.balances { quota.draws.is_empty() }
  }

  var calendars = Map<Text, Calendar>(), balances = Map<Period, Quota>()
  for row in sheet.rows<Balance>(text, optional: [days.columns], spares: :only_with_all_optional) {
    Balance { quota: name, balance, unit, first_day, last_day } = row.cells
    period = Period { quota: name, days: days.in_row(row, first_day, last_day) }
    edit calendar = calendars.get_or_insert(name, Calendar { unit, periods: Timeline() })
    if calendar.periods.overlap(period.days) is some(both) {
      fail row.mistake("quota {name} is listed twice{both.phrase(" ")}")
    }

    if calendar.unit != unit {
      fail row.mistake(
        "another period of quota {name} is counted in {calendar.unit}, so this has to be too"
      )
    }

    calendar.periods.add(period.days, period)
    balances[period] = Quota(unit, balance)
  }

  Quotas { calendars, balances }
}
