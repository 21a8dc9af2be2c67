// Whether a shipment may yet lose its quota to an earlier one that's refused.
part of estimate

// The periods that refusals name, and the dates of those that may need others. One with unknown
// goods has its date left out only if the other periods had nothing left for anyone to draw.
data Doubts { periods: Set<Period>, dates: Set<Date> }

fn doubts_from(outcomes: [(Shipment, Outcome)]) -> Doubts {
  claim every period: Period {
    result.periods.has(period) == any (_, outcome) in outcomes {
      outcome is :refused(_, warning) and warning.periods.has(period)
    }
  }

  claim every date: Date {
    result.dates.has(date) == any (shipment, outcome) in outcomes {
      outcome is :refused(_, warning) and warning.may_need_others and shipment.date == date
    }
  }

  var periods = Set<Period>(), dates = Set<Date>()
  for (shipment, outcome) in outcomes {
    :refused(_, warning) = outcome else continue
    periods.extend(warning.periods)
    if warning.may_need_others { dates.add(shipment.date) }
  }

  Doubts { periods, dates }
}

fn Doubts.include(self, period: Period) -> Bool {
  claim result
    == (@periods.has(period) or any date: Date { @dates.has(date) and period.days.covers(date) })

  @periods.has(period)
    or @dates.any(date => not period.days.ends_before(date) and not period.days.starts_after(date))
}

spec fn draw_on(lines: [AssessedLine], period: Period) -> Bool {
  any line in lines {
    line.quota_use is some(used) and used.period == period and used.draw.inside > 0
  }
}

fn periods_drawn(lines: [AssessedLine]) -> Set<Period> {
  claim every period: Period { result.has(period) == draw_on(lines, period) }

  var drawn = Set<Period>()
  for line in lines {
    if line.quota_use is some(used) and used.draw.inside > 0 { drawn.add(used.period) }
  }

  drawn
}

// Whether the shipment at this position drew on a period that an earlier one put in doubt.
pub fn Estimate.is_in_doubt(self, position: Size) -> Bool {
  require position < @outcomes.size
  claim result == any (earlier, outcome) in @outcomes[..position] {
    outcome is :refused(_, warning) and any period: Period {
      draw_on(@outcomes[position].1.lines(), period)
        and (warning.periods.has(period)
          or (warning.may_need_others and period.days.covers(earlier.date)))
    }
  }

  :assessed(found) = @outcomes[position].1 else return false
  doubts = doubts_from(@outcomes[..position])
  periods_drawn(found.lines).any(period => doubts.include(period))
}
