// Looks up a shipment's lines in the tariffs and the quotas. Each line is looked up once, and the
// answer serves to charge it, to refuse it or to warn of the quota that it would have drawn on.
part proofs/lookup

import time { Date }
import ./exchange { Rates }
import ./listing { Listing, Scope }
import ./quota { Period, Quota }
import ./refusal { Reason }
import ./rulebook { Rules }
import ./shipment { Line, Shipment }
import ./tariff { Tariff }

// What doesn't change from one shipment to the next.
pub data Tables {
  rules: Rules,
  rates: Rates,
  listings: Map<Text, Listing>,
  quotas: Map<Text, Quota>,
}

// What the tariff rows that were chosen for a line are for.
pub data Scopes { ordinary: Scope, in_quota: Scope? }

// The period that a line draws on, and the tariff on as much as it gets.
pub data QuotaTerms { period: read Period, tariff: read Tariff }

// What a line is to be charged by. `scopes` is only given where some row of the code has one.
pub data Terms { ordinary: read Tariff, in_quota: QuotaTerms?, scopes: Scopes? }

// `terms` leaves out any line that lacks a row. If there are no problems, it has every line's.
pub data Lookup { terms: List<Terms>, problems: List<Reason> }

pub fn Tables.look_up(self, shipment: Shipment) -> Lookup {
  claim every reason: Reason {
    result.problems.has(reason) == is_tariff_problem(reason, shipment, self)
  }

  claim if result.problems.is_empty() {
    are_terms_of(result.terms, shipment, self)
      and every line in shipment.lines { has_tariff(line, shipment.date, self) }
  }

  var terms = List<Terms>(), problems = List<Reason>()
  for i, line in shipment.lines {
    invariant every reason: Reason {
      problems.has(reason)
        == (is_tariff_problem(reason, shipment, self) and line_number(reason) <= i)
    }

    number = i + 1
    listed = @listings.get(line.code) else {
      problems.push(:no_tariff(number, line.code))
      continue
    }

    terms.push(@terms_for(number, line, listed, shipment.date)) catch reason {
      problems.push(reason)
    }

    if listed.unit is some(unit) and unit != line.unit {
      problems.push(:wrong_unit(number, line.unit, unit))
    }
  }

  Lookup { terms, problems }
}

// Fails with the row of the tariffs or the quotas that the line lacks.
fn Tables.terms_for(self, number: Int, line: Line, listed: Listing, date: Date) -> Terms {
  choice = listed.choose(line.origin, date) catch problem {
    fail match problem {
      :needs_origin => Reason.no_origin(number, line.code)
      :no_row => Reason.no_row(number, line.code, line.origin, date)
    }
  }

  in_quota: QuotaTerms? = if choice.in_quota?.terms is some(lower) {
    dated =
      @quotas[lower.quota].periods.on(date) else fail Reason.no_period(number, lower.quota, date)
    QuotaTerms { period: dated.value, tariff: lower.tariff }
  } else {
    none
  }

  scopes: Scopes? = if listed.has_scopes() {
    Scopes { ordinary: choice.ordinary.scope, in_quota: choice.in_quota?.scope }
  } else {
    none
  }

  Terms { ordinary: choice.ordinary.terms, in_quota, scopes }
}
