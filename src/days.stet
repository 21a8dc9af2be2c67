// The days for which a tariff row, a quota's balance or an exchange rate holds.
import time { Date }
import ./sheet { Row }

pub const columns: [Str] = ["first_day", "last_day"]

// Both days are included, and none means no limit.
pub data Days { first: Date?, last: Date? } where not is_before(last, first)

// Whether one stretch of days is over before another starts.
fn is_before(end: Date?, start: Date?) -> Bool {
  end is some(last) and start is some(first) and last < first
}

pub spec fn Days.covers(self, date: Date) -> Bool {
  (@first else date) <= date <= (@last else date)
}

pub fn Days.include(self, date: Date) -> Bool {
  claim result == @covers(date)

  not @ends_before(date) and not @starts_after(date)
}

pub fn Days.is_dated(self) -> Bool { @first is not none or @last is not none }

pub fn Days.ends_before(self, day: Date?) -> Bool { is_before(@last, day) }

fn Days.starts_after(self, day: Date?) -> Bool { is_before(day, @first) }

// Returns the days that are in both, if there are any.
pub fn Days.shared_with(self, other: Days) -> Days? {
  if @ends_before(other.first) or @starts_after(other.last) { return none }
  Days {
    first: if @first is some(day) { max(day, other.first else day) } else { other.first },
    last: if @last is some(day) { min(day, other.last else day) } else { other.last },
  }
}

// Returns the days in words, between `before` and `after`, or nothing at all if they have no limit.
pub fn Days.phrase(self, before: Str, after: Str = "") -> Text {
  match (@first, @last) {
    (some(first), some(last)) => "{before}from {first} to {last}{after}"
    (some(first), none) => "{before}from {first}{after}"
    (none, some(last)) => "{before}until {last}{after}"
    (none, none) => ""
  }
}

pub fn in_row<T>(row: Row<T>, first: Date?, last: Date?) -> Days {
  if is_before(last, first) { fail row.mistake("last_day is before first_day") }
  Days { first, last }
}
