// Finds where a meter's log doesn't run smoothly, and whether a stretch of time was fully logged.
import ./clock { seconds_per_day }
import ./timeline { Interval }

// Clock time from `start` up to `end`. If they're equal, it's an instant.
pub data Span { start: Int, end: Int }

// An instant only overlaps a span that it's strictly inside.
pub fn Span.overlaps(self, other: Span) -> Bool { @start < other.end and other.start < @end }

fn Span.contains(self, other: Span) -> Bool { @start <= other.start and other.end <= @end }

// No real time passes in a clock correction. What it skips is only missing if no interval has it.
pub table Cause  | note: Str                | loses_time: Bool {
  log_starts     | "log starts"             | true
  log_ends       | "log ends"               | true
  meter_swap     | "meter swap"             | true
  not_downloaded | "entries not downloaded" | true
  power_loss     | "power loss"             | true
  clock_forward  | "clock set forward"      | false
  clock_back     | "clock set back"         | false
}

pub data Interruption { cause: Cause, span: Span }

pub spec fn marks_gap(interruption: Interruption, stopped: Int, resumed: Int) -> Bool {
  interruption.cause is :not_downloaded
    and interruption.span.start <= min(stopped, resumed)
    and max(stopped, resumed) <= interruption.span.end
}

// Claims use this and not the column `loses_time`, so that they don't follow a slip in the table.
pub spec fn is_loss(cause: Cause) -> Bool { cause is not (:clock_forward | :clock_back) }

pub spec fn has_loss(found: [Interruption], start: Int, end: Int) -> Bool {
  any each in found {
    is_loss(each.cause) and each.span.start < end and start < each.span.end
  }
}

// Whether the log gives a reason for this loss of time.
pub spec fn is_explained(loss: Interruption, log: [Interval]) -> Bool {
  Span { start, end } = loss.span
  match loss.cause {
    :log_starts => log.size > 0 and start == end == log[0].start
    :log_ends => log.size > 0 and start == end == log[log.size - 1].next_start()
    :power_loss => any interval in log {
      interval.event is some(:power_lost(until)) and start == interval.end and end == until
    }
    :not_downloaded => any i in 1..log.size {
      log[i].entry != log[i - 1].entry + 1
        and is_near_gap(loss.span, log[i - 1].next_start(), log[i].start)
    }
    :meter_swap | :clock_forward | :clock_back => false
  }
}

pub spec fn is_near_gap(span: Span, stopped: Int, resumed: Int) -> Bool {
  min(stopped, resumed) - 86_400 <= span.start and span.end <= max(stopped, resumed) + 86_400
}

// Whether the log goes from `start` to `end` without ending, losing power or lacking entries. Those
// that it lacks elsewhere have to be at least `margin` seconds away.
pub spec fn runs_through(log: [Interval], start: Int, end: Int, margin: Int) -> Bool {
  ends_inside = log.size > 0 and start < log[log.size - 1].next_start() < end
  power_stayed_on = every interval in log {
    if interval.event is some(:power_lost(until)) { until <= start or end <= interval.end }
  }

  all_downloaded = every i in 1..log.size {
    if log[i].entry != log[i - 1].entry + 1 {
      (stopped, resumed) = (log[i - 1].next_start(), log[i].start)
      max(stopped, resumed) + margin <= start or end <= min(stopped, resumed) - margin
    }
  }

  not ends_inside and power_stayed_on and all_downloaded
}

// Every loss of time in the log has been found, and none is made up.
pub spec fn are_losses_of(found: [Interruption], log: [Interval]) -> Bool {
  opaque
  has_ends = if log.size > 0 {
    found.has(instant(:log_starts, log[0].start))
      and found.has(instant(:log_ends, log[log.size - 1].next_start()))
  } else {
    true
  }

  has_power_losses = every interval in log {
    if interval.event is some(:power_lost(until)) {
      found.has(Interruption { cause: :power_loss, span: Span { start: interval.end, end: until } })
    }
  }

  has_gaps = every i in 1..log.size {
    if log[i].entry != log[i - 1].entry + 1 {
      any each in found { marks_gap(each, log[i - 1].next_start(), log[i].start) }
    }
  }

  has_no_others = every each in found {
    if is_loss(each.cause) { is_explained(each, log) }
  }

  has_ends and has_power_losses and has_gaps and has_no_others
}

pub proof fn losses_follow_the_log(found: [Interruption], log: [Interval], start: Int, end: Int) {
  require are_losses_of(found, log)
  claim if not has_loss(found, start, end) {
    runs_through(log, start, end, 0) and not starts_inside(log, start, end)
  }

  claim if has_loss(found, start, end) {
    not runs_through(log, start, end, 86_400) or starts_inside(log, start, end)
  }
}

pub spec fn starts_inside(log: [Interval], start: Int, end: Int) -> Bool {
  log.size > 0 and start < log[0].start < end
}

pub fn find(log: [Interval]) -> List<Interruption> {
  claim are_losses_of(result, log)

  var found = List<Interruption>()
  for index, interval in log {
    if index == 0 { found.push(instant(:log_starts, interval.start)) }
    if index > 0 and not interval.follows(log[index - 1]) {
      found.push(missing_between(log[index - 1], interval))
    }

    if caused_by_event(interval) is some(interruption) { found.push(interruption) }
    if index == log.size - 1 { found.push(instant(:log_ends, interval.next_start())) }
  }

  found
}

pub fn instant(cause: Cause, at: Int) -> Interruption {
  Interruption { cause, span: Span { start: at, end: at } }
}

// If the clock was set back in the part that's missing, there are more entries than the gap has
// room for. So the span takes in as many intervals as are missing, counted from either side. It
// reaches at most a day past the gap, since a change of interval length also leaves entries to
// spare.
fn missing_between(before: Interval, after: Interval) -> Interruption {
  claim marks_gap(result, before.next_start(), after.start)
  claim is_near_gap(result.span, before.next_start(), after.start)

  count = after.entry - before.entry - 1
  (stopped, resumed) = (before.next_start(), after.start)
  (length_before, length_after) = (before.next_minutes() * 60, after.minutes * 60)
  earliest = (resumed.ceil_div(length_after) - count) * length_after
  latest = (stopped / length_before + count) * length_before
  (low, high) = (min(stopped, resumed), max(stopped, resumed))
  span = Span {
    start: earliest.clamp(low - seconds_per_day, low),
    end: latest.clamp(high, high + seconds_per_day),
  }

  Interruption { cause: :not_downloaded, span }
}

fn caused_by_event(interval: Interval) -> Interruption? {
  at = interval.end
  match try interval.event {
    :power_lost(until) => Interruption { cause: :power_loss, span: Span { start: at, end: until } }
    :clock_set(to) if to > at => Interruption {
      cause: :clock_forward,
      span: Span { start: at, end: to },
    }
    :clock_set(to) if to < at => Interruption {
      cause: :clock_back,
      span: Span { start: to, end: at },
    }
    :clock_set(_) | :interval_set(_) | :dial_read(_) => none
  }
}

// What to tell a reader about a window that has these intervals.
pub fn causes_in(
  window: Span,
  intervals: [Interval],
  interruptions: [Interruption],
) -> List<Cause> {
  touching = interruptions.filter(each => each.touches(window))
  Cause.all.filter(cause => {
    spans = touching.filter(each => each.cause == cause).map(each => each.span)
    not spans.is_empty()
      and (spans.any(span => not span.contains(window)) or leaves_a_mark(cause, intervals))
  })
}

// A swap at midnight costs neither day any time, but is still noted on the one that begins.
fn Interruption.touches(self, window: Span) -> Bool {
  @span.overlaps(window) or (@cause is :meter_swap and @span.start == window.start)
}

// Whether something that spans a whole window shows in its intervals. A clock that's corrected from
// a wrong year jumps over windows that were logged as usual, and isn't mentioned in those.
fn leaves_a_mark(cause: Cause, intervals: [Interval]) -> Bool {
  cause.loses_time or intervals.is_empty() or (cause is :clock_back and repeats_time(intervals))
}

fn repeats_time(intervals: [Interval]) -> Bool {
  in_order = intervals.sorted_by(each => (each.start, each.end))
  for i in 1..in_order.size {
    if in_order[i].start < in_order[i - 1].end { return true }
  }

  false
}

pub spec fn is_logged(second: Int, intervals: [Interval]) -> Bool {
  any interval in intervals { interval.start <= second < interval.end }
}

pub spec fn is_all_logged(start: Int, end: Int, intervals: [Interval]) -> Bool {
  every second in start..end { is_logged(second, intervals) }
}

// Whether a correction in the log set the clock forward over this second.
pub spec fn is_skipped(second: Int, log: [Interval]) -> Bool {
  any interval in log {
    interval.event is some(:clock_set(to)) and interval.end <= second < to
  }
}

// Whether the seconds that these intervals lack add up to less than the shortest of their lengths.
pub spec fn lacks_little(start: Int, end: Int, intervals: [Interval]) -> Bool {
  unlogged = range_list(start, end).count(second => not is_logged(second, intervals))
  intervals.size > 0 and every interval in intervals { unlogged < interval.minutes * 60 }
}

// It isn't enough for every second to have an interval. When the clock is set back, an hour can be
// logged on one pass and lost on the other.
pub fn is_complete(window: Span, intervals: [Interval], interruptions: [Interruption]) -> Bool {
  claim result
    == (is_all_logged(window.start, window.end, intervals)
      and not has_loss(interruptions, window.start, window.end))

  covers(intervals, window)
    and not interruptions.any(each => each.cause.loses_time and each.span.overlaps(window))
}

fn covers(intervals: [Interval], window: Span) -> Bool {
  claim result == is_all_logged(window.start, window.end, intervals)

  var reached = window.start
  in_order = intervals.sorted_by(each => each.start)
  for index, interval in in_order {
    invariant reached >= window.start
    invariant every second in window.start..reached { is_logged(second, intervals) }
    invariant every i in 0..index { in_order[i].end <= reached or reached < in_order[i].start }

    if interval.start <= reached { reached = max(reached, interval.end) }
  }

  // The second at `reached` is the first that has no interval.
  prove not is_logged(reached, intervals)
  reached >= window.end
}
