// Decides whether a window of time, such as a day or a night, was fully logged.
import ./interruptions { Interruption, has_break, has_skip }
import ./spans { Span, is_in_any }
import ./timeline { Interval, is_logged }

pub spec fn is_logged_or_skipped(
  start: Int,
  end: Int,
  intervals: [Interval],
  found: [Interruption],
) -> Bool {
  every second in start..end { is_logged(second, intervals) or has_skip(found, second) }
}

// Whether the seconds that these intervals lack add up to less than the shortest of their lengths.
pub spec fn lacks_little(start: Int, end: Int, intervals: [Interval]) -> Bool {
  unlogged = range_list(start, end).count(second => not is_logged(second, intervals))
  intervals.size > 0 and every interval in intervals { unlogged < interval.minutes * 60 }
}

// Whether every second has an interval. A small step forward doesn't count against a window.
pub fn is_covered(window: Span, intervals: [Interval], found: [Interruption]) -> Bool {
  claim result
    == (is_logged_or_skipped(window.start, window.end, intervals, found)
      and lacks_little(window.start, window.end, intervals))

  if intervals.is_empty() { return false }
  logged = intervals.map(each => Span { start: each.start, end: each.end })
  unlogged = window.seconds_outside(logged)
  prove every second: Int { is_in_any(second, logged) == is_logged(second, intervals) }
  prove unlogged
    == range_list(window.start, window.end).count(second => not is_logged(second, intervals))
  if intervals.any(each => unlogged >= each.minutes * 60) { return false }
  if unlogged == 0 { return true }
  skips = found.filter(each => each.cause is :clock_forward and each.span.overlaps(window))
  window.seconds_outside(logged + skips.map(each => each.span)) == 0
}

// It isn't enough for every second to have an interval. When the clock is set back, an hour can be
// logged on one pass and lost on the other.
pub fn is_complete(window: Span, intervals: [Interval], found: [Interruption]) -> Bool {
  claim result
    == (is_logged_or_skipped(window.start, window.end, intervals, found)
      and lacks_little(window.start, window.end, intervals)
      and not has_break(found, window.start, window.end))

  is_covered(window, intervals, found)
    and not found.any(each => each.cause.is_break and each.span.overlaps(window))
}
