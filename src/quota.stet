// Quotas. Each period of one has its own balance, which imports draw on.
import csv
import time { Date }
import ./days { Days }
import ./quantity { Quantity }
import ./sheet { Name }
import ./timeline { Timeline }

pub data Period { quota: Text, days: Days }

pub Period is Shown {
  fn text(self) -> Text { @quota + @days.phrase(" (", ")") }
}

// One quota's periods, and the unit that they're all counted in.
pub data Quota { unit: Text, periods: Timeline<Period> }

// How a line's quantity was divided: `inside` came out of the quota, and `over` is the rest.
pub data Draw { inside: Quantity, over: Quantity }

// What a quota allows in one period, and how much of that is left.
pub type Balance {
  pub readonly unit: Text,
  pub readonly opening: Quantity,
  pub readonly remaining: Quantity,
}
  claim @remaining <= @opening

pub fn Balance.new(unit: Str, opening: Quantity) -> Balance {
  claim result.opening == opening and result.remaining == opening

  Balance { unit, opening, remaining: opening }
}

pub fn Balance.drawn(self) -> Quantity {
  claim Int(result) + Int(@remaining) == Int(@opening)

  @opening - @remaining
}

pub fn Balance.draw(edit self, wanted: Quantity) -> Draw {
  claim result.inside == min(wanted, old @remaining)
  claim result.inside + result.over == wanted
  claim @remaining == old @remaining - result.inside and @opening == old @opening

  inside = min(wanted, @remaining)
  @remaining -= inside
  Draw { inside, over: wanted - inside }
}

// Each row is one period of its quota.
data Entry { quota: Name, balance: Quantity, unit: Name, first_day: Date?, last_day: Date? }

Entry is csv.Csv

// Whether the quotas list just the periods that have a balance, each under its own name, days
// and unit.
pub spec fn agree(quotas: Map<Text, Quota>, balances: Map<Period, Balance>) -> Bool {
  (every name, quota in quotas {
    every entry in quota.periods.entries {
      entry.value.quota == name
        and entry.value.days == entry.days
        and balances.get(entry.value)?.unit == quota.unit
    }
  })
    and every period, _ in balances {
      quotas.get(period.quota) is some(quota)
        and any entry in quota.periods.entries { entry.value == period }
    }
}

// All that quotas.csv says. `quotas` is by name, and `balances` is in the file's order.
pub data QuotaTable { quotas: Map<Text, Quota>, balances: Map<Period, Balance> }

pub fn read(text: Str) -> QuotaTable {
  claim if succeeds {
    agree(result.quotas, result.balances)
      and every _, balance in result.balances { balance.remaining == balance.opening }
  }

  var quotas = Map<Text, Quota>(), balances = Map<Period, Balance>()
  for row in sheet.rows<Entry>(text, optional: [days.columns], spares: :only_with_all_optional) {
    Entry { quota: name, balance, unit, first_day, last_day } = row.cells
    period = Period { quota: name, days: days.in_row(row, first_day, last_day) }
    edit quota = quotas.get_or_insert(name, Quota { unit, periods: Timeline() })
    if quota.periods.overlap(period.days) is some(both) {
      fail row.mistake("quota {name} is listed twice{both.phrase(" ")}")
    }

    if quota.unit != unit {
      fail row.mistake(
        "another period of quota {name} is counted in {quota.unit}, so this has to be too"
      )
    }

    quota.periods.add(period.days, period)
    balances[period] = Balance(unit, balance)
  }

  QuotaTable { quotas, balances }
}
