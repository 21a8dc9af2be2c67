// The terms in which estimate.stet's claims tie the quotas' balances to the lines that were
// charged. Nothing here runs. `AssessedLine.is_of` ties a line's draw to the tariffs that it pays.
part of estimate

spec fn Outcome.lines(self) -> [AssessedLine] {
  if self is :assessed(found) { found.lines } else { [] }
}

spec fn all_lines(outcomes: [(Shipment, Outcome)]) -> [AssessedLine] {
  outcomes.flat_map(pair => pair.1.lines())
}

// How much of these lines is charged at the named quota's tariff.
spec fn inside(lines: [AssessedLine], name: Str) -> Int {
  claim result >= 0

  lines.sum(line => if line.quota_use is some(used) and used.quota == name {
    Int(used.draw.inside)
  } else {
    0
  })
}

// How much of these lines asked for the named quota, and is charged at the ordinary tariff.
spec fn over(lines: [AssessedLine], name: Str) -> Int {
  claim result >= 0

  lines.sum(line => if line.quota_use is some(used) and used.quota == name {
    Int(used.draw.over)
  } else {
    0
  })
}

spec fn left(quotas: Map<Text, Quota>, name: Str) -> Int {
  if quotas.get(name) is some(quota) { Int(quota.remaining) } else { 0 }
}

spec fn opening(quotas: Map<Text, Quota>, name: Str) -> Quantity? { quotas.get(name)?.opening }

// Whether these lines, and nothing else, took the quotas from `before` to `after`, and none of them
// went over a quota that has anything left.
spec fn account_for(
  lines: [AssessedLine],
  before: Map<Text, Quota>,
  after: Map<Text, Quota>,
) -> Bool {
  every name: Text {
    left(after, name) == left(before, name) - inside(lines, name)
      and opening(after, name) == opening(before, name)
      and (over(lines, name) == 0 or left(after, name) == 0)
  }
}

// Whether each line was offered just what the lines before it had left of its quota.
spec fn take_turns(lines: [AssessedLine], before: Map<Text, Quota>) -> Bool {
  every i, line in lines {
    if line.quota_use is some(used) {
      Int(used.available) == left(before, used.quota) - inside(lines[..i], used.quota)
    }
  }
}

spec fn have_no_draw_after(quotas: Map<Text, Quota>, date: Date) -> Bool {
  every _, quota in quotas { quota.has_no_draw_after(date) }
}

proof fn one_after_another(
  first: [AssessedLine],
  second: [AssessedLine],
  start: Map<Text, Quota>,
  middle: Map<Text, Quota>,
  end: Map<Text, Quota>,
) {
  require take_turns(first, start), account_for(first, start, middle)
  require take_turns(second, middle), account_for(second, middle, end)
  claim take_turns(first + second, start) and account_for(first + second, start, end)
}
