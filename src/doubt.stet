// Whether a shipment may yet lose its quota to an earlier one that's refused.
part of estimate

// `date` is the refused shipment's. If `may_need_others` is false though some of its goods are
// unknown, the other periods had nothing left, so no later shipment can have drawn on one.
fn QuotasAtStake.include(self, period: Period, date: Date) -> Bool {
  @periods.has(period)
    or (@may_need_others
      and not period.days.ends_before(date)
      and not period.days.starts_after(date))
}

// Whether the shipment at this position drew on a period that an earlier one put in doubt.
pub fn Estimate.is_in_doubt(self, position: Size) -> Bool {
  :assessed(found) = @outcomes[position].1 else return false
  var drawn = Set<Period>()
  for line in found.lines {
    if line.quota_use is some(used) and used.draw.inside > 0 { drawn.add(used.period) }
  }

  @outcomes[..position].any(((earlier, outcome)) => {
    outcome is :refused(_, quotas) and drawn.any(period => quotas.include(period, earlier.date))
  })
}
