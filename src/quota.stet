// Quotas, each with a record of the imports that have drawn on it.
import csv
import time { Date }
import ./quantity { Quantity }
import ./sheet { Name }

// How a line's quantity was divided: `inside` came out of the quota, and `over` is the rest.
pub data Draw { date: Date, inside: Quantity, over: Quantity }

pub type Quota {
  pub readonly unit: Text,
  pub readonly opening: Quantity,
  pub readonly remaining: Quantity,
  pub readonly draws: List<Draw>,
}
  // The quota is never overdrawn, since `remaining` can't be negative.
  claim @draws.sum(draw => Int(draw.inside)) + Int(@remaining) == Int(@opening)

  // Nobody pays the ordinary tariff while there's quota left.
  claim every draw in @draws { draw.over == 0 or @remaining == 0 }

  // If an import got any of the quota, every earlier one got all that it asked for.
  claim every early in @draws {
    every late in @draws {
      if early.date < late.date and late.inside > 0 { early.over == 0 }
    }
  }

  claim every draw in @draws { draw.date <= @draws[@draws.size - 1].date }

pub fn Quota.new(unit: Str, balance: Quantity) -> Quota {
  claim result.opening == balance and result.draws.is_empty()

  Quota { unit, opening: balance, remaining: balance, draws: [] }
}

pub fn Quota.drawn(self) -> Quantity {
  claim Int(result) == @draws.sum(draw => Int(draw.inside))

  @opening - @remaining
}

pub spec fn Quota.has_no_draw_after(self, date: Date) -> Bool {
  every draw in @draws { draw.date <= date }
}

// Imports have to draw in order of date.
pub fn Quota.draw(edit self, date: Date, wanted: Quantity) -> Draw {
  proved require @has_no_draw_after(date)
  require if @draws.last() is some(latest) { latest.date <= date }
  claim result.inside == min(wanted, old @remaining)
  claim result.inside + result.over == wanted and result.date == date
  claim @draws == old @draws + [result] and @opening == old @opening

  inside = min(wanted, @remaining)
  draw = Draw { date, inside, over: wanted - inside }
  @remaining -= inside
  @draws.push(draw)
  draw
}

data Balance { quota: Name, balance: Quantity, unit: Name }

Balance is csv.Csv

// Returns the quotas by name, in the file's order.
pub fn read(text: Str) -> Map<Text, Quota> {
  claim if succeeds {
    every _, quota in result { quota.draws.is_empty() }
  }

  var quotas = Map<Text, Quota>()
  for row in sheet.rows<Balance>(text) {
    name = row.cells.quota
    if quotas.has(name) { fail row.mistake("quota {name} is listed twice") }
    quotas[name] = Quota(row.cells.unit, row.cells.balance)
  }

  quotas
}
