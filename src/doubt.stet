// The quotas that a refused shipment may yet draw on, and so whether a later one may lose them.
part of estimate

// The periods that a refused shipment would have drawn on, and that had something left. If some of
// its goods are unknown, it may need others.
pub data Warning { periods: List<Period>, may_need_others: Bool }

// `terms` are those that were found for the refused shipment's lines.
fn warning_for(
  reasons: [Reason],
  terms: [Terms],
  date: Date,
  quotas: Map<Text, Quota>,
  balances: Map<Period, Balance>,
) -> Warning {
  var periods = List<Period>()
  for found in terms {
    in_quota = found.in_quota else continue
    if balances[in_quota.period].remaining > 0 { periods.push_unique(in_quota.period) }
  }

  may_need_others = reasons.any(leaves_goods_unknown) and quotas.any((_, quota) => {
    quota.periods.on(date)?.value is some(period)
      and balances[period].remaining > 0
      and not periods.has(period)
  })

  Warning { periods, may_need_others }
}

fn leaves_goods_unknown(reason: Reason) -> Bool {
  match reason {
    :no_lines | :no_tariff(_, _) | :no_origin(_, _) | :no_row(_, _, _, _) => true
    :no_rate(_) | :no_weight(_) | :nothing_to_spread_by(_) => false
    :no_period(_, _, _) | :wrong_unit(_, _, _) => false
  }
}

// The periods that refusals name, and the dates of those that may need others. One with unknown
// goods has its date left out only if the other periods had nothing left for anyone to draw.
data Doubts { periods: Set<Period>, dates: Set<Date> }

fn doubts_from(outcomes: [(Shipment, Outcome)]) -> Doubts {
  claim every period: Period {
    result.periods.has(period) == any (_, outcome) in outcomes {
      outcome is :refused(_, warning) and warning.periods.has(period)
    }
  }

  claim every date: Date {
    result.dates.has(date) == any (shipment, outcome) in outcomes {
      outcome is :refused(_, warning) and warning.may_need_others and shipment.date == date
    }
  }

  var periods = Set<Period>(), dates = Set<Date>()
  for (shipment, outcome) in outcomes {
    :refused(_, warning) = outcome else continue
    periods.extend(warning.periods)
    if warning.may_need_others { dates.add(shipment.date) }
  }

  Doubts { periods, dates }
}

fn Doubts.include(self, period: Period) -> Bool {
  claim result
    == (@periods.has(period) or any date: Date { @dates.has(date) and period.days.covers(date) })

  @periods.has(period) or @dates.any(date => period.days.include(date))
}

spec fn draw_on(lines: [AssessedLine], period: Period) -> Bool {
  any line in lines {
    line.quota_use is some(used) and used.period == period and used.draw.inside > 0
  }
}

fn periods_drawn(lines: [AssessedLine]) -> Set<Period> {
  claim every period: Period { result.has(period) == draw_on(lines, period) }

  var drawn = Set<Period>()
  for line in lines {
    if line.quota_use is some(used) and used.draw.inside > 0 { drawn.add(used.period) }
  }

  drawn
}

// Whether the shipment at this position drew on a period that an earlier one put in doubt.
pub fn Estimate.is_in_doubt(self, position: Size) -> Bool {
  require position < @outcomes.size
  claim result == any (earlier, outcome) in @outcomes[..position] {
    outcome is :refused(_, warning) and any period: Period {
      draw_on(@outcomes[position].1.lines(), period)
        and (warning.periods.has(period)
          or (warning.may_need_others and period.days.covers(earlier.date)))
    }
  }

  :assessed(found) = @outcomes[position].1 else return false
  doubts = doubts_from(@outcomes[..position])
  periods_drawn(found.lines).any(period => doubts.include(period))
}
