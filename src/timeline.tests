// Days of January, where 1 and 12 stand for no limit.
type Day = Int where 1 <= it <= 12

fn january(day: Day) -> Date { Date { year: 2027, month: 1, day } }

test "a timeline agrees with a calendar that has a slot for each day" (
  stretches: List<(Day, Day)>,
) {
  var timeline = Timeline.new<Int>(), slots = Map<Int, Int>()
  for i, (one, other) in stretches {
    (first, last) = (min(one, other), max(one, other))
    days = Days {
      first: if first > 1 { january(first) } else { none },
      last: if last < 12 { january(last) } else { none },
    }

    is_free = not slots.any((day, _) => first <= day <= last)
    expect (timeline.overlap(days) is none) == is_free
    if is_free {
      timeline.add(days, i)
      for day in first..=last { slots[day] = i }
    }

    for day in 1..=12 { expect timeline.on(january(day))?.value == slots.get(day) }
  }

  for day in 1..=12 {
    if slots.has(day) { continue }
    taken = slots.keys().map(slot => january(slot))
    (earlier, later) = (taken.filter(date => date.day < day), taken.filter(date => date.day > day))
    expect timeline.days_around(january(day)) == (earlier.max(), later.min())
  }
}
