// Values that each hold for some days, with never two for the same day.
import time { Date }
import ./days { Days }

pub data Dated<T> { days: Days, value: T }

// The entries are in order of date, whatever order they were added in.
pub type Timeline<T> { pub readonly entries: List<Dated<T>> }
  claim every j, later in @entries {
    every i in 0..j { @entries[i].days.ends_before(later.days.first) }
  }

pub fn Timeline.new<T>() -> Timeline<T> { Timeline { entries: [] } }

pub spec fn Timeline.covering(self, date: Date) -> Dated<T>? {
  @entries.first_where(entry => entry.days.covers(date))
}

pub fn Timeline.on(self, date: Date) -> read Dated<T>? {
  claim result == @covering(date)

  // There's never a choice, so the order of a file's rows can't matter.
  claim every entry in @entries {
    if entry.days.covers(date) { result == entry }
  }

  entry = try @entries.get(@count_before(date))
  if entry.days.include(date) { entry } else { none }
}

// For a date that has no value, returns the nearest days before and after it that have one.
pub fn Timeline.days_around(self, date: Date) -> (Date?, Date?) {
  next = @count_before(date)
  (@entries.get(next - 1)?.days.last, @entries.get(next)?.days.first)
}

// Returns the earliest stretch of these days that already has a value.
pub fn Timeline.overlap(self, days: Days) -> Days? {
  (try @entries.get(@count_before(days.first))).days.shared_with(days)
}

pub fn Timeline.add(edit self, days: Days, take value: T) {
  proved require @overlap(days) is none

  @entries.insert(@count_before(days.first), Dated { days, value })
}

fn Timeline.count_before(self, day: Date?) -> Size {
  @entries.partition_point(entry => entry.days.ends_before(day))
}
