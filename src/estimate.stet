// Estimates a batch of shipments in order of import date, which is the order that they get quota
// in.
part doubt, proofs/estimate, proofs/misuse

import time { Date }
import ./assessment { AssessedLine, Assessment }
import ./listing
import ./lookup { Lookup, Tables, Terms }
import ./proofs/ledger { account_for, inside, left, one_after_another, over, take_turns }
import ./quota { Balance, Period, Quota }
import ./refusal { Reason }
import ./shipment { Line, Shipment }
import ./valuation

pub type Outcome = assessed(Assessment) | refused(reasons: List<Reason>, warning: Warning)

pub data Estimate {
  currency: Text,
  outcomes: List<(Shipment, Outcome)>,
  balances: Map<Period, Balance>,
}

pub fn Estimate.new(
  take shipments: List<Shipment>,
  tables: Tables,
  take balances: Map<Period, Balance>,
) -> Estimate {
  proved require every _, balance in balances { balance.remaining == balance.opening }
  proved require quota.agree(tables.quotas, balances)
  proved require listing.match_quotas(tables.listings, tables.quotas)
  proved require tables.rates.duty_currency == tables.rules.currency
  claim result.currency == tables.rates.duty_currency

  // Each shipment is there once, in order of date, and within a day in the order that it was given.
  claim keeps_ties(result.outcomes.map(pair => pair.0), old shipments, (a, b) => a.date < b.date)
  claim result.outcomes.map(pair => pair.0).sorted((a, b) => a.date < b.date)
  claim every (shipment, outcome) in result.outcomes { outcome.is_of(shipment, tables) }

  claim take_turns(all_lines(result.outcomes), old balances)
  claim account_for(all_lines(result.outcomes), old balances, result.balances)

  // Nobody pays another origin's tariff or another day's, or uses up another day's quota.
  claim every (shipment, outcome) in result.outcomes {
    outcome.uses_own_rows(shipment, tables, old balances)
  }

  // No more is charged at a quota's tariff than each period's balance allows.
  claim every period, balance in old balances {
    inside(all_lines(result.outcomes), period) <= Int(balance.opening)
  }

  // What a period says was drawn from it is what was charged at its quota's tariff.
  claim every period, balance in result.balances {
    Int(balance.drawn()) == inside(all_lines(result.outcomes), period)
  }

  // Nobody pays the ordinary tariff for want of a period that still has something left.
  claim every period, balance in result.balances {
    over(all_lines(result.outcomes), period) == 0 or balance.remaining == 0
  }

  // No import pays the ordinary tariff on anything while a later one gets the same period's quota.
  claim every (early, first) in result.outcomes {
    every (late, second) in result.outcomes {
      every period: Period {
        if early.date < late.date and inside(second.lines(), period) > 0 {
          over(first.lines(), period) == 0
        }
      }
    }
  }

  // The sort is stable, so shipments of the same day stay in the order that they were listed.
  shipments.sort_by(shipment => shipment.date)
  var outcomes = List<(Shipment, Outcome)>()
  spec in_order = shipments
  for done, shipment in take shipments {
    invariant outcomes.map(pair => pair.0) == in_order[..done]

    // Each was estimated from all that it needs, or refused for true reasons.
    invariant every (earlier, outcome) in outcomes { outcome.is_of(earlier, tables) }

    // The shipments so far explain every change to the balances.
    invariant account_for(all_lines(outcomes), old balances, balances)

    // Each of their lines was offered just what the earlier ones had left.
    invariant take_turns(all_lines(outcomes), old balances)
    invariant every (_, outcome) in outcomes {
      every period: Period {
        over(outcome.lines(), period) == 0 or left(balances, period) == 0
      }
    }

    invariant every j in 0..outcomes.size {
      every i in 0..j {
        every period: Period {
          inside(outcomes[j].1.lines(), period) == 0 or over(outcomes[i].1.lines(), period) == 0
        }
      }
    }

    spec before = balances
    outcome = decide(shipment, tables, edit balances)
    proof one_after_another(all_lines(outcomes), outcome.lines(), old balances, before, balances)
    outcomes.push((shipment, outcome))
  }

  prove every (shipment, outcome) in outcomes {
    outcome.uses_own_rows(shipment, tables, old balances)
  } by {
    no_misuse(shipment, outcome, tables, old balances)
  }

  Estimate { currency: tables.rules.currency, outcomes, balances }
}

pub fn Estimate.refused_count(self) -> Int {
  @outcomes.count(((_, outcome)) => outcome is :refused(_, _))
}

fn decide(shipment: Shipment, tables: Tables, edit balances: Map<Period, Balance>) -> Outcome {
  claim take_turns(result.lines(), old balances)
    and account_for(result.lines(), old balances, balances)
  claim if result is :refused(_, _) { identical(balances, old balances) }
  claim result.is_of(shipment, tables)

  Lookup { terms, problems } = tables.look_up(shipment)
  valued = valuation.value(shipment, tables.rates, tables.rules) catch refused {
    return refuse(refused.reasons + problems, terms, shipment.date, tables, balances)
  }

  if not problems.is_empty() {
    return refuse(problems, terms, shipment.date, tables, balances)
  }

  :assessed(assessment.assess(shipment, valued, terms, tables, edit balances))
}

fn refuse(
  take reasons: List<Reason>,
  terms: [Terms],
  date: Date,
  tables: Tables,
  balances: Map<Period, Balance>,
) -> Outcome {
  warning = warning_for(reasons, terms, date, tables.quotas, balances)
  :refused(reasons, warning)
}
