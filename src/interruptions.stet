// Finds where a meter's log doesn't run smoothly.
import ./clock { seconds_per_day }
import ./spans { Span, is_in_any }
import ./timeline { Interval, is_logged }

part interruptions_rules

// Lost time really passed, but has no intervals. A break is either lost time or the instant when a
// log starts or ends, and it spoils the day or the night that it falls in. A clock correction is
// neither, since no real time passes in it. Notes list the causes in this order.
pub table Cause  | is_break: Bool | is_lost_time: Bool {
  log_starts     | true           | false
  log_ends       | true           | false
  meter_swap     | true           | false
  not_downloaded | true           | true
  power_loss     | true           | true
  clock_forward  | false          | false
  clock_back     | false          | false
}

pub data Interruption { cause: Cause, span: Span }

pub fn instant(cause: Cause, at: Int) -> Interruption {
  Interruption { cause, span: Span { start: at, end: at } }
}

pub fn find(log: [Interval]) -> List<Interruption> {
  claim are_breaks_of(result, log)
  claim are_skips_of(result, log)
  claim are_corrections_of(result, log)

  var found = List<Interruption>()
  for index, interval in log {
    if index == 0 { found.push(instant(:log_starts, interval.start)) }
    if index > 0 and not interval.follows(log[index - 1]) {
      found.push(missing_between(log[index - 1], interval))
    }

    if caused_by_event(interval) is some(interruption) { found.push(interruption) }
    if index == log.size - 1 { found.push(instant(:log_ends, interval.next_start())) }
  }

  prove every each in found {
    if breaks_log(each.cause) { is_explained(each, log) }
  }

  found.append(missing_passes(log))
  found
}

// If the clock was set back in the part that's missing, there are more entries than the gap has
// room for. So the span takes in as many intervals as are missing, counted from either side. It
// reaches at most a day past the gap, since a change of interval length also leaves entries to
// spare.
fn missing_between(before: Interval, after: Interval) -> Interruption {
  claim marks_gap(result, before.next_start(), after.start)
  claim is_near_gap(result.span, before.next_start(), after.start)

  count = after.entry - before.entry - 1
  (stopped, resumed) = (before.next_start(), after.start)
  (length_before, length_after) = (before.next_minutes() * 60, after.minutes * 60)
  earliest = (resumed.ceil_div(length_after) - count) * length_after
  latest = (stopped / length_before + count) * length_before
  (low, high) = (min(stopped, resumed), max(stopped, resumed))
  span = Span {
    start: earliest.clamp(low - seconds_per_day, low),
    end: latest.clamp(high, high + seconds_per_day),
  }

  Interruption { cause: :not_downloaded, span }
}

fn caused_by_event(interval: Interval) -> Interruption? {
  at = interval.end
  match try interval.event {
    :power_lost(until) => Interruption { cause: :power_loss, span: Span { start: at, end: until } }
    :clock_set(to) if to > at => Interruption {
      cause: :clock_forward,
      span: Span { start: at, end: to },
    }
    :clock_set(to) if to < at => Interruption {
      cause: :clock_back,
      span: Span { start: to, end: at },
    }
    :clock_set(_) | :interval_set(_) | :dial_read(_) => none
  }
}

// Where the clock was set back, some of the logged time may also have passed before the log's first
// entry, or have been still to come after its last.
fn missing_passes(log: [Interval]) -> List<Interruption> {
  claim every each in result { each.cause is :not_downloaded and is_explained(each, log) }
  claim every second: Int {
    if lacks_a_pass(second, log) {
      any each in result { each.span.start <= second < each.span.end }
    }
  }

  (some(first), some(last)) = (log.first(), log.last()) else return []
  before = Span { start: first.start - first.entry * first.minutes * 60, end: first.start }
  after = Span { start: last.next_start(), end: Int.max_value() }
  parts = logged_parts(before, log) + logged_parts(after, log)
  parts.map(span => Interruption { cause: :not_downloaded, span })
}

// Intervals that meet are joined, since every day and night has to look through all the parts.
fn logged_parts(span: Span, log: [Interval]) -> List<Span> {
  claim every part in result { part.start < part.end }
  claim every second: Int {
    is_in_any(second, result) == (span.start <= second < span.end and is_logged(second, log))
  }

  var parts = List<Span>()
  for interval in log {
    (start, end) = (max(span.start, interval.start), min(span.end, interval.end))
    if end <= start { continue }
    if edit parts.last() is some(last) and last.end == start {
      last.end = end
    } else {
      parts.push(Span { start, end })
    }
  }

  parts
}
