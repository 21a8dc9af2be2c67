// Estimates a batch of shipments in order of import date, which is the order that they get quota
// in.
part doubt, ledger, misuse

import time { Date }
import ./exchange { Rates }
import ./fraction { Fraction }
import ./line_duty { LineDuty, Portion }
import ./listing { Listing, Scope }
import ./quantity { Quantity }
import ./quota { Quota, Draw, Period, Balance }
import ./refusal { Reason, Refused }
import ./rounding { Figure }
import ./rulebook { Rules }
import ./sharing
import ./shipment { Line, Shipment }
import ./tariff { Charges, Tariff }
import ./valuation { Valuation }

// What doesn't change from one shipment to the next.
pub data Tables {
  rules: Rules,
  rates: Rates,
  listings: Map<Text, Listing>,
  quotas: Map<Text, Quota>,
}

// What a line got of its quota. `available` is what was left just before.
pub data QuotaUse { period: Period, available: Quantity, draw: Draw }

// What the tariff rows that were chosen for a line are for.
pub data Scopes { ordinary: Scope, in_quota: Scope? }

// `scopes` is only given where some row of the code has one. `duty_without_quota` is only given
// where it's less, and so the quota was no help.
pub data AssessedLine {
  assessed: LineDuty,
  scopes: Scopes?,
  quota_use: QuotaUse?,
  duty_without_quota: Fraction?,
}

pub data Assessment { valuation: Valuation, lines: List<AssessedLine>, duty: Figure }

// The periods that a refused shipment would have drawn on, and that had something left. If some of
// its goods are unknown, it may need others.
pub data Warning { periods: List<Period>, may_need_others: Bool }

pub type Outcome = assessed(Assessment) | refused(reasons: List<Reason>, warning: Warning)

pub data Estimate {
  currency: Text,
  outcomes: List<(Shipment, Outcome)>,
  balances: Map<Period, Balance>,
}

// Whether the shipment was estimated from all that it needs, or else refused for true reasons.
spec fn Outcome.is_of(self, shipment: Shipment, tables: Tables) -> Bool {
  opaque

  match self {
    :assessed(found) => valuation.has_rates(shipment, tables.rates)
      and (every line in shipment.lines { has_tariff(line, shipment.date, tables) })
      and found.is_of(shipment, tables)
    :refused(reasons, _) => not reasons.is_empty()
      and (shipment.lines.is_empty()
        or valuation.name_missing_rates(reasons, shipment, tables.rates))
      and name_line_problems(reasons, shipment, tables)
      and every reason in reasons {
        valuation.is_obstacle(reason, shipment, tables.rates, tables.rules)
          or is_tariff_problem(reason, shipment, tables)
      }
  }
}

// Whether the reasons name all that's wrong with the lines' weights and tariffs, so that none hides
// another.
spec fn name_line_problems(reasons: [Reason], shipment: Shipment, tables: Tables) -> Bool {
  every reason: Reason {
    if valuation.is_weight_problem(reason, shipment)
        or is_tariff_problem(reason, shipment, tables) {
      reasons.has(reason)
    }
  }
}

spec fn period_covering(tables: Tables, quota: Str, date: Date) -> Period? {
  tables.quotas.get(quota)?.periods.covering(date)?.value
}

spec fn has_tariff(line: Line, date: Date, tables: Tables) -> Bool {
  tables.listings.get(line.code) is some(listed)
    and not listed.lacks_origin(line.origin, date)
    and listed.applying(line.origin, date) is some(choice)
    and (listed.unit is none or listed.unit == line.unit)
    and if choice.in_quota is some(lower) {
      period_covering(tables, lower.terms.quota, date) is not none
    } else {
      true
    }
}

spec fn is_tariff_problem(reason: Reason, shipment: Shipment, tables: Tables) -> Bool {
  lines = shipment.lines
  listings = tables.listings
  match reason {
    :no_tariff(number, code) =>
      lines.get(number - 1) is some(line) and line.code == code and not listings.has(code)
    :no_origin(number, code) => lines.get(number - 1) is some(line)
      and line.code == code
      and listings.get(code) is some(listed)
      and listed.lacks_origin(line.origin, shipment.date)
    :no_row(number, code, origin, date) => lines.get(number - 1) is some(line)
      and line.code == code
      and line.origin == origin
      and date == shipment.date
      and listings.get(code) is some(listed)
      and not listed.lacks_origin(origin, date)
      and listed.applying(origin, date) is none
    :no_period(number, quota, date) => lines.get(number - 1) is some(line)
      and date == shipment.date
      and listings.get(line.code) is some(listed)
      and not listed.lacks_origin(line.origin, date)
      and listed.applying(line.origin, date)?.in_quota?.terms.quota == quota
      and period_covering(tables, quota, date) is none
    :wrong_unit(number, unit, needed) => lines.get(number - 1) is some(line)
      and line.unit == unit
      and unit != needed
      and listings.get(line.code)?.unit == needed
    else => false
  }
}

// Whether this is the shipment's valuation, the duty on each of its lines, and their sum.
spec fn Assessment.is_of(self, shipment: Shipment, tables: Tables) -> Bool {
  opaque

  @valuation.is_of(shipment, tables.rates, tables.rules)
    and @lines.size == shipment.lines.size
    and @valuation.customs_values.size == shipment.lines.size
    and (every i, line in shipment.lines {
      @lines[i].is_of(line, shipment.date, tables)
        and @lines[i].assessed.is_on(@valuation.customs_values[i].amount, tables.rules)
    })
    and @duty.exact.is_sum_of(@lines.map(line => line.assessed.duty.amount))
    and @duty.follows(tables.rules.roundings.get(:shipment_duty))
}

// Whether the line is charged by the rows chosen for it: at the quota's tariff on as much as was
// left in the period that covers its date, and at the ordinary tariff on the rest.
spec fn AssessedLine.is_of(self, line: Line, date: Date, tables: Tables) -> Bool {
  opaque

  choice = tables.listings.get(line.code)?.applying(line.origin, date) else return false
  if @scopes is some(named)
      and (named.ordinary != choice.ordinary.scope or named.in_quota != choice.in_quota?.scope) {
    return false
  }

  ordinary = choice.ordinary.terms
  parts = @assessed.charges
  lower = choice.in_quota?.terms
    else return @quota_use is none and is_charged(parts, ordinary, Int(line.quantity))
  used = @quota_use else return false
  inside = min(Int(line.quantity), Int(used.available))
  over = Int(line.quantity) - inside
  first_over = if inside > 0 { 1 } else { 0 }
  used.period == period_covering(tables, lower.quota, date)
    and Int(used.draw.inside) == inside
    and Int(used.draw.over) == over
    and first_over <= parts.size
    and is_charged(parts[..first_over], lower.tariff, inside)
    and is_charged(parts[first_over..], ordinary, over)
}

// Whether `parts` is one part with this tariff and quantity, or is empty if the quantity is 0.
spec fn is_charged(parts: [Charges], tariff: Tariff, quantity: Int) -> Bool {
  if quantity == 0 { return parts.size == 0 }
  parts.size == 1 and parts[0].tariff == tariff and Int(parts[0].quantity) == quantity
}

pub fn Estimate.new(
  take shipments: List<Shipment>,
  tables: Tables,
  take balances: Map<Period, Balance>,
) -> Estimate {
  proved require every _, balance in balances { balance.remaining == balance.opening }
  proved require quota.agree(tables.quotas, balances)
  proved require listing.match_quotas(tables.listings, tables.quotas)
  proved require tables.rates.duty_currency == tables.rules.currency
  claim result.currency == tables.rates.duty_currency

  // Each shipment is there once, in order of date, and within a day in the order that it was given.
  claim keeps_ties(result.outcomes.map(pair => pair.0), old shipments, (a, b) => a.date < b.date)
  claim result.outcomes.map(pair => pair.0).sorted((a, b) => a.date < b.date)
  claim every (shipment, outcome) in result.outcomes { outcome.is_of(shipment, tables) }

  claim take_turns(all_lines(result.outcomes), old balances)
  claim account_for(all_lines(result.outcomes), old balances, result.balances)

  // Nobody pays another origin's tariff or another day's, or uses up another day's quota.
  claim every (shipment, outcome) in result.outcomes {
    outcome.uses_own_rows(shipment, tables, old balances)
  }

  // No more is charged at a quota's tariff than each period's balance allows.
  claim every period, balance in old balances {
    inside(all_lines(result.outcomes), period) <= Int(balance.opening)
  }

  // What a period says was drawn from it is what was charged at its quota's tariff.
  claim every period, balance in result.balances {
    Int(balance.drawn()) == inside(all_lines(result.outcomes), period)
  }

  // Nobody pays the ordinary tariff for want of a period that still has something left.
  claim every period, balance in result.balances {
    over(all_lines(result.outcomes), period) == 0 or balance.remaining == 0
  }

  // No import pays the ordinary tariff on anything while a later one gets the same period's quota.
  claim every (early, first) in result.outcomes {
    every (late, second) in result.outcomes {
      every period: Period {
        if early.date < late.date and inside(second.lines(), period) > 0 {
          over(first.lines(), period) == 0
        }
      }
    }
  }

  // The sort is stable, so shipments of the same day stay in the order that they were listed.
  shipments.sort_by(shipment => shipment.date)
  var outcomes = List<(Shipment, Outcome)>()
  spec in_order = shipments
  for done, shipment in take shipments {
    invariant outcomes.map(pair => pair.0) == in_order[..done]
    invariant every (earlier, outcome) in outcomes { outcome.is_of(earlier, tables) }

    invariant take_turns(all_lines(outcomes), old balances)
    invariant account_for(all_lines(outcomes), old balances, balances)
    invariant every (_, outcome) in outcomes {
      every period: Period {
        over(outcome.lines(), period) == 0 or left(balances, period) == 0
      }
    }

    invariant every j in 0..outcomes.size {
      every i in 0..j {
        every period: Period {
          inside(outcomes[j].1.lines(), period) == 0 or over(outcomes[i].1.lines(), period) == 0
        }
      }
    }

    spec before = balances
    outcome = decide(shipment, tables, edit balances)
    proof one_after_another(all_lines(outcomes), outcome.lines(), old balances, before, balances)
    outcomes.push((shipment, outcome))
  }

  prove every (shipment, outcome) in outcomes {
    outcome.uses_own_rows(shipment, tables, old balances)
  } by {
    no_misuse(shipment, outcome, tables, old balances)
  }

  Estimate { currency: tables.rules.currency, outcomes, balances }
}

pub fn Estimate.refused_count(self) -> Int {
  @outcomes.count(((_, outcome)) => outcome is :refused(_, _))
}

fn decide(shipment: Shipment, tables: Tables, edit balances: Map<Period, Balance>) -> Outcome {
  claim take_turns(result.lines(), old balances)
    and account_for(result.lines(), old balances, balances)
  claim if result is :refused(_, _) { identical(balances, old balances) }
  claim result.is_of(shipment, tables)

  reasons = tariff_problems(shipment, tables)
  valued = valuation.value(shipment, tables.rates, tables.rules) catch refused {
    return :refused(refused.reasons + reasons, warning_for(shipment, tables, balances))
  }

  if not reasons.is_empty() {
    return :refused(reasons, warning_for(shipment, tables, balances))
  }

  var lines = List<AssessedLine>()
  for i, line in shipment.lines {
    invariant lines.size == i

    // The lines so far explain every change to the balances.
    invariant take_turns(lines, old balances) and account_for(lines, old balances, balances)

    spec before = balances
    next = assess_line(line, valued.customs_values[i].amount, shipment.date, tables, edit balances)

    // This extends the invariant by one more line.
    proof one_after_another(lines, [next], old balances, before, balances)
    lines.push(next)
  }

  total = fraction.sum(lines.map(line => line.assessed.duty.amount))
  duty = Figure(total, tables.rules.roundings.get(:shipment_duty))
  :assessed(Assessment { valuation: valued, lines, duty })
}

fn Tables.period_on(self, quota: Str, date: Date) -> read Period? {
  @quotas[quota].periods.on(date)?.value
}

fn tariff_problems(shipment: Shipment, tables: Tables) -> List<Reason> {
  claim every reason in result { is_tariff_problem(reason, shipment, tables) }
  claim every reason: Reason {
    if is_tariff_problem(reason, shipment, tables) { result.has(reason) }
  }

  claim if result.is_empty() {
    every line in shipment.lines { has_tariff(line, shipment.date, tables) }
  }

  var reasons = List<Reason>()
  for i, line in shipment.lines {
    listed = tables.listings.get(line.code) else {
      reasons.push(:no_tariff(i + 1, line.code))
      continue
    }

    if missing_row(i + 1, line, shipment.date, tables) is some(reason) { reasons.push(reason) }
    if listed.unit is some(unit) and unit != line.unit {
      reasons.push(:wrong_unit(i + 1, line.unit, unit))
    }
  }

  reasons
}

// Says which row of the tariffs or the quotas a line lacks, given that its code is known.
fn missing_row(number: Int, line: Line, date: Date, tables: Tables) -> Reason? {
  choice = tables.listings[line.code].choose(line.origin, date) catch problem {
    return match problem {
      :needs_origin => :no_origin(number, line.code)
      :no_row => :no_row(number, line.code, line.origin, date)
    }
  }

  quota = try choice.in_quota?.terms.quota
  if tables.period_on(quota, date) is none { :no_period(number, quota, date) } else { none }
}

fn warning_for(shipment: Shipment, tables: Tables, balances: Map<Period, Balance>) -> Warning {
  var periods = List<Period>(), has_unknown_goods = shipment.lines.is_empty()
  for line in shipment.lines {
    listed = tables.listings.get(line.code) else {
      has_unknown_goods = true
      continue
    }

    choice = listed.choose(line.origin, shipment.date) catch _ {
      has_unknown_goods = true
      continue
    }

    lower = choice.in_quota?.terms else continue
    period = tables.period_on(lower.quota, shipment.date) else continue
    if balances[period].remaining > 0 { periods.push_unique(period) }
  }

  may_need_others = has_unknown_goods and tables.quotas.any((_, quota) => {
    quota.periods.on(shipment.date)?.value is some(period)
      and balances[period].remaining > 0
      and not periods.has(period)
  })

  Warning { periods, may_need_others }
}

fn assess_line(
  line: Line,
  value: Fraction,
  date: Date,
  tables: Tables,
  edit balances: Map<Period, Balance>,
) -> AssessedLine {
  claim take_turns([result], old balances) and account_for([result], old balances, balances)

  // However the line is split, all of it is charged, and none of it twice.
  claim result.assessed.charges.sum(part => Int(part.quantity)) == Int(line.quantity)
  claim sharing.adds_back(result.assessed.values, value)
  claim result.is_of(line, date, tables) and result.assessed.is_on(value, tables.rules)

  listed = tables.listings[line.code]
  choice = listed.choose(line.origin, date) catch _ { panic("a line with no tariff is refused") }
  scopes: Scopes? = if listed.has_scopes() {
    Scopes { ordinary: choice.ordinary.scope, in_quota: choice.in_quota?.scope }
  } else {
    none
  }

  whole = Portion { tariff: choice.ordinary.terms, quantity: line.quantity }
  ordinary = line_duty.assess([whole], value, tables.rules)
  lower = choice.in_quota?.terms else return AssessedLine {
    assessed: ordinary,
    scopes,
    quota_use: none,
    duty_without_quota: none,
  }

  period = tables.period_on(lower.quota, date) else panic("a line with no period is refused")
  edit balance = balances[period]
  available = balance.remaining
  draw = balance.draw(line.quantity)
  assessed =
    line_duty.assess(line_duty.split(draw, lower.tariff, whole.tariff), value, tables.rules)
  is_dearer = assessed.duty.amount.compare(ordinary.duty.amount) > 0
  AssessedLine {
    assessed,
    scopes,
    quota_use: QuotaUse { period, available, draw },
    duty_without_quota: if is_dearer { ordinary.duty.amount } else { none },
  }
}
