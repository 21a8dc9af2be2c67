// Charges the lines of a shipment that has all it needs, and draws on their quotas.
part proofs/assessment

import time { Date }
import ./fraction { Fraction }
import ./line_duty { LineDuty, Portion }
import ./lookup { Scopes, Tables, Terms }
import ./proofs/ledger { account_for, one_after_another, take_turns }
import ./quantity { Quantity }
import ./quota { Balance, Draw, Period }
import ./rounding { Figure }
import ./rulebook { Rules }
import ./shipment { Line, Shipment }
import ./tariff { Charges, Tariff }
import ./valuation { Valuation }

// What a line got of its quota. `available` is what was left just before.
pub data QuotaUse { period: Period, available: Quantity, draw: Draw }

// `scopes` is only given where some row of the code has one. `duty_without_quota` is only given
// where it's less, and so the quota was no help.
pub data AssessedLine {
  assessed: LineDuty,
  scopes: Scopes?,
  quota_use: QuotaUse?,
  duty_without_quota: Fraction?,
}

pub data Assessment { valuation: Valuation, lines: List<AssessedLine>, duty: Figure }

pub fn assess(
  shipment: Shipment,
  take valued: Valuation,
  terms: [Terms],
  tables: Tables,
  edit balances: Map<Period, Balance>,
) -> Assessment {
  proved require valued.is_of(shipment, tables.rates, tables.rules)
  proved require lookup.are_terms_of(terms, shipment, tables)
  claim result.is_of(shipment, tables)
  claim take_turns(result.lines, old balances) and account_for(result.lines, old balances, balances)

  var lines = List<AssessedLine>()
  for i, line in shipment.lines {
    invariant lines.size == i

    // The lines so far explain every change to the balances.
    invariant take_turns(lines, old balances) and account_for(lines, old balances, balances)

    spec before = balances
    next = assess_line(line, valued.customs_values[i].amount, terms[i], tables.rules, edit balances)

    // This extends the invariant by one more line.
    proof one_after_another(lines, [next], old balances, before, balances)
    lines.push(next)
  }

  total = fraction.sum(lines.map(line => line.assessed.duty.amount))
  duty = Figure(total, tables.rules.roundings.get(:shipment_duty))
  Assessment { valuation: valued, lines, duty }
}

fn assess_line(
  line: Line,
  value: Fraction,
  terms: Terms,
  rules: Rules,
  edit balances: Map<Period, Balance>,
) -> AssessedLine {
  claim take_turns([result], old balances) and account_for([result], old balances, balances)

  // However the line is split, all of it is charged, and none of it twice.
  claim result.assessed.charges.sum(part => Int(part.quantity)) == Int(line.quantity)
  claim result.assessed.is_on(value, rules)
  claim every date: Date, tables: Tables {
    if terms.are_of(line, date, tables) { result.is_of(line, date, tables) }
  }

  whole = Portion { tariff: terms.ordinary, quantity: line.quantity }
  ordinary = line_duty.assess([whole], value, rules)
  in_quota = terms.in_quota else return AssessedLine {
    assessed: ordinary,
    scopes: terms.scopes,
    quota_use: none,
    duty_without_quota: none,
  }

  edit balance = balances[in_quota.period]
  available = balance.remaining
  draw = balance.draw(line.quantity)
  assessed = line_duty.assess(line_duty.split(draw, in_quota.tariff, terms.ordinary), value, rules)
  is_dearer = assessed.duty.amount.compare(ordinary.duty.amount) > 0
  AssessedLine {
    assessed,
    scopes: terms.scopes,
    quota_use: QuotaUse { period: in_quota.period, available, draw },
    duty_without_quota: if is_dearer { ordinary.duty.amount } else { none },
  }
}
