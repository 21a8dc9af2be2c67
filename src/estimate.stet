// Estimates a batch of shipments in order of import date, which is the order that they get quota
// in.
part doubt, proofs/estimate, proofs/ledger, proofs/misuse

import time { Date }
import ./exchange { Rates }
import ./fraction { Fraction }
import ./line_duty { LineDuty, Portion }
import ./listing { Listing, Scope }
import ./lookup { Lookup, Scopes, Tables, Terms }
import ./quantity { Quantity }
import ./quota { Quota, Draw, Period, Balance }
import ./refusal { Reason, Refused }
import ./rounding { Figure }
import ./rulebook { Rules }
import ./sharing
import ./shipment { Line, Shipment }
import ./tariff { Charges, Tariff }
import ./valuation { Valuation }

// What a line got of its quota. `available` is what was left just before.
pub data QuotaUse { period: Period, available: Quantity, draw: Draw }

// `scopes` is only given where some row of the code has one. `duty_without_quota` is only given
// where it's less, and so the quota was no help.
pub data AssessedLine {
  assessed: LineDuty,
  scopes: Scopes?,
  quota_use: QuotaUse?,
  duty_without_quota: Fraction?,
}

pub data Assessment { valuation: Valuation, lines: List<AssessedLine>, duty: Figure }

pub type Outcome = assessed(Assessment) | refused(reasons: List<Reason>, warning: Warning)

pub data Estimate {
  currency: Text,
  outcomes: List<(Shipment, Outcome)>,
  balances: Map<Period, Balance>,
}

pub fn Estimate.new(
  take shipments: List<Shipment>,
  tables: Tables,
  take balances: Map<Period, Balance>,
) -> Estimate {
  proved require every _, balance in balances { balance.remaining == balance.opening }
  proved require quota.agree(tables.quotas, balances)
  proved require listing.match_quotas(tables.listings, tables.quotas)
  proved require tables.rates.duty_currency == tables.rules.currency
  claim result.currency == tables.rates.duty_currency

  // Each shipment is there once, in order of date, and within a day in the order that it was given.
  claim keeps_ties(result.outcomes.map(pair => pair.0), old shipments, (a, b) => a.date < b.date)
  claim result.outcomes.map(pair => pair.0).sorted((a, b) => a.date < b.date)
  claim every (shipment, outcome) in result.outcomes { outcome.is_of(shipment, tables) }

  claim take_turns(all_lines(result.outcomes), old balances)
  claim account_for(all_lines(result.outcomes), old balances, result.balances)

  // Nobody pays another origin's tariff or another day's, or uses up another day's quota.
  claim every (shipment, outcome) in result.outcomes {
    outcome.uses_own_rows(shipment, tables, old balances)
  }

  // No more is charged at a quota's tariff than each period's balance allows.
  claim every period, balance in old balances {
    inside(all_lines(result.outcomes), period) <= Int(balance.opening)
  }

  // What a period says was drawn from it is what was charged at its quota's tariff.
  claim every period, balance in result.balances {
    Int(balance.drawn()) == inside(all_lines(result.outcomes), period)
  }

  // Nobody pays the ordinary tariff for want of a period that still has something left.
  claim every period, balance in result.balances {
    over(all_lines(result.outcomes), period) == 0 or balance.remaining == 0
  }

  // No import pays the ordinary tariff on anything while a later one gets the same period's quota.
  claim every (early, first) in result.outcomes {
    every (late, second) in result.outcomes {
      every period: Period {
        if early.date < late.date and inside(second.lines(), period) > 0 {
          over(first.lines(), period) == 0
        }
      }
    }
  }

  // The sort is stable, so shipments of the same day stay in the order that they were listed.
  shipments.sort_by(shipment => shipment.date)
  var outcomes = List<(Shipment, Outcome)>()
  spec in_order = shipments
  for done, shipment in take shipments {
    invariant outcomes.map(pair => pair.0) == in_order[..done]
    invariant every (earlier, outcome) in outcomes { outcome.is_of(earlier, tables) }

    invariant take_turns(all_lines(outcomes), old balances)
    invariant account_for(all_lines(outcomes), old balances, balances)
    invariant every (_, outcome) in outcomes {
      every period: Period {
        over(outcome.lines(), period) == 0 or left(balances, period) == 0
      }
    }

    invariant every j in 0..outcomes.size {
      every i in 0..j {
        every period: Period {
          inside(outcomes[j].1.lines(), period) == 0 or over(outcomes[i].1.lines(), period) == 0
        }
      }
    }

    spec before = balances
    outcome = decide(shipment, tables, edit balances)
    proof one_after_another(all_lines(outcomes), outcome.lines(), old balances, before, balances)
    outcomes.push((shipment, outcome))
  }

  prove every (shipment, outcome) in outcomes {
    outcome.uses_own_rows(shipment, tables, old balances)
  } by {
    no_misuse(shipment, outcome, tables, old balances)
  }

  Estimate { currency: tables.rules.currency, outcomes, balances }
}

pub fn Estimate.refused_count(self) -> Int {
  @outcomes.count(((_, outcome)) => outcome is :refused(_, _))
}

fn decide(shipment: Shipment, tables: Tables, edit balances: Map<Period, Balance>) -> Outcome {
  claim take_turns(result.lines(), old balances)
    and account_for(result.lines(), old balances, balances)
  claim if result is :refused(_, _) { identical(balances, old balances) }
  claim result.is_of(shipment, tables)

  Lookup { terms, problems } = tables.look_up(shipment)
  reasons = {
    valued = valuation.value(shipment, tables.rates, tables.rules)
    if problems.is_empty() {
      return :assessed(assess(shipment, valued, terms, tables, edit balances))
    }

    problems
  } catch refused {
    refused.reasons + problems
  }

  :refused(reasons, warning_for(reasons, terms, shipment.date, tables.quotas, balances))
}

fn assess(
  shipment: Shipment,
  take valued: Valuation,
  terms: [Terms],
  tables: Tables,
  edit balances: Map<Period, Balance>,
) -> Assessment {
  proved require valued.is_of(shipment, tables.rates, tables.rules)
  proved require lookup.are_terms_of(terms, shipment, tables)
  claim result.is_of(shipment, tables)
  claim take_turns(result.lines, old balances) and account_for(result.lines, old balances, balances)

  var lines = List<AssessedLine>()
  for i, line in shipment.lines {
    invariant lines.size == i

    // The lines so far explain every change to the balances.
    invariant take_turns(lines, old balances) and account_for(lines, old balances, balances)

    spec before = balances
    next = assess_line(line, valued.customs_values[i].amount, terms[i], tables.rules, edit balances)

    // This extends the invariant by one more line.
    proof one_after_another(lines, [next], old balances, before, balances)
    lines.push(next)
  }

  total = fraction.sum(lines.map(line => line.assessed.duty.amount))
  duty = Figure(total, tables.rules.roundings.get(:shipment_duty))
  Assessment { valuation: valued, lines, duty }
}

fn assess_line(
  line: Line,
  value: Fraction,
  terms: Terms,
  rules: Rules,
  edit balances: Map<Period, Balance>,
) -> AssessedLine {
  claim take_turns([result], old balances) and account_for([result], old balances, balances)

  // However the line is split, all of it is charged, and none of it twice.
  claim result.assessed.charges.sum(part => Int(part.quantity)) == Int(line.quantity)
  claim sharing.adds_back(result.assessed.values, value)
  claim result.assessed.is_on(value, rules)
  claim every date: Date, tables: Tables {
    if terms.are_of(line, date, tables) { result.is_of(line, date, tables) }
  }

  whole = Portion { tariff: terms.ordinary, quantity: line.quantity }
  ordinary = line_duty.assess([whole], value, rules)
  in_quota = terms.in_quota else return AssessedLine {
    assessed: ordinary,
    scopes: terms.scopes,
    quota_use: none,
    duty_without_quota: none,
  }

  edit balance = balances[in_quota.period]
  available = balance.remaining
  draw = balance.draw(line.quantity)
  assessed = line_duty.assess(line_duty.split(draw, in_quota.tariff, terms.ordinary), value, rules)
  is_dearer = assessed.duty.amount.compare(ordinary.duty.amount) > 0
  AssessedLine {
    assessed,
    scopes: terms.scopes,
    quota_use: QuotaUse { period: in_quota.period, available, draw },
    duty_without_quota: if is_dearer { ordinary.duty.amount } else { none },
  }
}
