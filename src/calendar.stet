// Sorts intervals into days, which are counted from 1970-01-01. An interval is on the day when it
// began, and never runs past that day's end.
import ./clock { seconds_per_day }
import ./spans { Span }
import ./timeline { Interval, has_anything }

pub fn day_of(time: Int) -> Int { time / seconds_per_day }

pub fn span_of(day: Int) -> Span {
  Span { start: day * seconds_per_day, end: (day + 1) * seconds_per_day }
}

// A day with no interval has no entry.
pub fn by_day(intervals: [Interval]) -> Map<Int, List<Interval>> {
  intervals.group_by(interval => day_of(interval.start))
}

pub fn days_logged(log: [Interval]) -> Set<Int> {
  claim every day: Int {
    result.has(day)
      == any interval in log { has_anything(interval) and interval.start / 86_400 == day }
  }

  days_where(log, interval => not interval.is_empty())
}

pub fn days_with_water(log: [Interval]) -> Set<Int> {
  claim every day: Int {
    result.has(day)
      == any interval in log { interval.pulses > 0 and interval.start / 86_400 == day }
  }

  days_where(log, interval => interval.pulses > 0)
}

fn days_where(log: [Interval], counts: fn(Interval) -> Bool) -> Set<Int> {
  var days = Set<Int>()
  for interval in log {
    if counts(interval) { days.add(day_of(interval.start)) }
  }

  days
}
