// The terms in which the claims tie the quotas' balances to the lines that were charged.
// `AssessedLine.is_of` ties a line's draw to the tariffs that it pays.
import ../assessment { AssessedLine }
import ../quantity { Quantity }
import ../quota { Balance, Period }

// How much of these lines is charged at a quota's tariff, out of this period.
pub spec fn inside(lines: [AssessedLine], period: Period) -> Int {
  claim result >= 0

  lines.sum(line => if line.quota_use is some(used) and used.period == period {
    Int(used.draw.inside)
  } else {
    0
  })
}

// How much of these lines asked for this period of a quota, and is charged at the ordinary tariff.
pub spec fn over(lines: [AssessedLine], period: Period) -> Int {
  claim result >= 0

  lines.sum(line => if line.quota_use is some(used) and used.period == period {
    Int(used.draw.over)
  } else {
    0
  })
}

pub spec fn left(balances: Map<Period, Balance>, period: Period) -> Int {
  if balances.get(period) is some(balance) { Int(balance.remaining) } else { 0 }
}

spec fn opening(balances: Map<Period, Balance>, period: Period) -> Quantity? {
  balances.get(period)?.opening
}

// Whether these lines, and nothing else, took the balances from `before` to `after`, and none of
// them went over a period that has anything left.
pub spec fn account_for(
  lines: [AssessedLine],
  before: Map<Period, Balance>,
  after: Map<Period, Balance>,
) -> Bool {
  every period: Period {
    left(after, period) == left(before, period) - inside(lines, period)
      and opening(after, period) == opening(before, period)
      and (over(lines, period) == 0 or left(after, period) == 0)
  }
}

// Whether each line was offered just what the lines before it had left of its period.
pub spec fn take_turns(lines: [AssessedLine], before: Map<Period, Balance>) -> Bool {
  every i, line in lines {
    if line.quota_use is some(used) {
      Int(used.available) == left(before, used.period) - inside(lines[..i], used.period)
    }
  }
}

pub proof fn one_after_another(
  first: [AssessedLine],
  second: [AssessedLine],
  start: Map<Period, Balance>,
  middle: Map<Period, Balance>,
  end: Map<Period, Balance>,
) {
  require take_turns(first, start), account_for(first, start, middle)
  require take_turns(second, middle), account_for(second, middle, end)
  claim take_turns(first + second, start) and account_for(first + second, start, end)
}
