// Whether a shipment may yet lose its quota to an earlier one that's refused.
part of estimate

// `date` is the refused shipment's. If `may_need_others` is false though some of its goods are
// unknown, the other periods had nothing left, so no later shipment can have drawn on one.
fn QuotasAtStake.include_any(self, drawn: Set<Period>, date: Date) -> Bool {
  claim result == any period: Period {
    drawn.has(period) and (@periods.has(period) or (@may_need_others and period.days.covers(date)))
  }

  if @periods.any(period => drawn.has(period)) { return true }
  @may_need_others
    and drawn.any(
      period => not period.days.ends_before(date) and not period.days.starts_after(date)
    )
}

spec fn draw_on(lines: [AssessedLine], period: Period) -> Bool {
  any line in lines {
    line.quota_use is some(used) and used.period == period and used.draw.inside > 0
  }
}

fn periods_drawn(lines: [AssessedLine]) -> Set<Period> {
  claim every period: Period { result.has(period) == draw_on(lines, period) }

  var drawn = Set<Period>()
  for done, line in lines {
    invariant every period: Period { drawn.has(period) == draw_on(lines[..done], period) }

    if line.quota_use is some(used) and used.draw.inside > 0 { drawn.add(used.period) }
  }

  drawn
}

// Whether the shipment at this position drew on a period that an earlier one put in doubt.
pub fn Estimate.is_in_doubt(self, position: Size) -> Bool {
  require position < @outcomes.size
  claim result == any (earlier, outcome) in @outcomes[..position] {
    outcome is :refused(_, quotas) and any period: Period {
      draw_on(@outcomes[position].1.lines(), period)
        and (quotas.periods.has(period)
          or (quotas.may_need_others and period.days.covers(earlier.date)))
    }
  }

  :assessed(found) = @outcomes[position].1 else return false
  drawn = periods_drawn(found.lines)
  @outcomes[..position].any(((earlier, outcome)) => {
    outcome is :refused(_, quotas) and quotas.include_any(drawn, earlier.date)
  })
}
