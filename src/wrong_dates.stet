// Takes a long forward correction for a wrong date, and not for time that the meter failed to log.
// A new meter may log a few seconds of 2000 before its clock is first set.
import ./accounts { MeterLog }
import ./calendar
import ./clock { seconds_per_day }
import ./interruptions { Interruption, are_breaks_of, are_corrections_of, loses_no_time }
import ./spans { Span }
import ./timeline { Interval, has_anything }

// A correction of more days than this is a jump, and a longer run of empty dates isn't listed.
const most_days = 300

// Whether the log has a jump right over this time.
pub spec fn is_jumped_over(start: Int, end: Int, log: [Interval]) -> Bool {
  any interval in log {
    interval.event is some(:clock_set(to))
      and to - interval.end > 300 * 86_400
      and interval.end <= start
      and end <= to
  }
}

fn is_jump(each: Interruption) -> Bool {
  each.cause is :clock_forward and each.span.end - each.span.start > most_days * seconds_per_day
}

// Whether a jump goes right over the window, and no time was lost in it.
pub fn jump_over(window: Span, found: [Interruption]) -> Bool {
  found.any(each => is_jump(each) and each.span.contains(window))
    and not found.any(each => each.cause.is_lost_time and each.span.overlaps(window))
}

// Within a day of missing entries, time may count as lost or not.
pub proof fn jumps_follow_the_log(window: Span, found: [Interruption], log: [Interval]) {
  require are_breaks_of(found, log) and are_corrections_of(found, log)
  require window.start < window.end
  claim if jump_over(window, found) {
    is_jumped_over(window.start, window.end, log)
      and loses_no_time(log, window.start, window.end, 0)
  } else {
    not is_jumped_over(window.start, window.end, log)
      or not loses_no_time(log, window.start, window.end, 86_400)
  }

  // Whatever lost time was found in the window, the log has a reason for it.
  prove every each in found {
    if each.cause is :power_loss | :not_downloaded and each.span.overlaps(window) {
      interruptions.is_explained(each, log)
        and not loses_no_time(log, window.start, window.end, 86_400)
    }
  }
}

// Whether the date is wholly inside a jump, and no log has an interval or lost time on it.
spec fn is_empty_date(day: Int, logs: [MeterLog]) -> Bool {
  (start, end) = (day * 86_400, (day + 1) * 86_400)
  (any log in logs { is_jumped_over(start, end, log.intervals) }) and every log in logs {
    loses_no_time(log.intervals, start, end, 0) and every interval in log.intervals {
      not (has_anything(interval) and interval.start / 86_400 == day)
    }
  }
}

// Whether the date is one of more than 300 in a row that are empty.
pub spec fn is_in_empty_run(day: Int, logs: [MeterLog]) -> Bool {
  any first in day - 300..day + 1 { are_empty_from(first, logs) }
}

spec fn are_empty_from(first: Int, logs: [MeterLog]) -> Bool {
  every day in first..first + 301 { is_empty_date(day, logs) }
}

// Each date of an empty run is itself empty, so leaving it out loses no water.
pub proof fn empty_run_has_no_interval(day: Int, logs: [MeterLog]) {
  claim if is_in_empty_run(day, logs) { is_empty_date(day, logs) }
}

// The dates that a report would only list because of a wrong date.
pub fn empty_runs(logs: [MeterLog]) -> Set<Int> {
  claim every day: Int {
    if result.has(day) { is_in_empty_run(day, logs) }
  }

  var dates = Set<Int>()
  empty = empty_dates(logs)
  (some(first), some(last)) = (empty.keys().min(), empty.keys().max()) else return dates
  var run_start = first
  for day in first..last + 1 {
    invariant run_start <= day and every done in run_start..day { is_empty_date(done, logs) }

    if not empty.has(day) { run_start = day + 1 }
    if day - run_start < most_days { continue }
    prove every other in day - 300..day + 1 { is_in_empty_run(other, logs) } by {
      prove are_empty_from(day - 300, logs)
    }

    dates.add(day)
    if day - run_start == most_days { dates.extend(List.filled_by(most_days, i => run_start + i)) }
  }

  dates
}

fn empty_dates(logs: [MeterLog]) -> Set<Int> {
  claim every day: Int {
    if result.has(day) { is_empty_date(day, logs) }
  }

  var dates = Set<Int>()
  found = jumps_and_lost_time(logs)
  jumps = found.filter(is_jump)
  first = jumps.map(jump => calendar.day_of(jump.span.start)).min() else return dates
  end = jumps.map(jump => calendar.day_of(jump.span.end)).max() else return dates
  logged = days_logged_by_any(logs)
  for day in first..end {
    if not logged.has(day) and jump_over(calendar.span_of(day), found) { dates.add(day) }
  }

  dates
}

fn jumps_and_lost_time(logs: [MeterLog]) -> List<Interruption> {
  claim are_found_in(result, logs)

  var found = List<Interruption>()
  for index, log in logs {
    invariant are_found_in(found, logs[..index])

    found.append(
      interruptions.find(log.intervals).filter(each => is_jump(each) or each.cause.is_lost_time)
    )
  }

  found
}

// Whether each of these jumps is in one of the logs, and none of the logs' lost time is left out.
spec fn are_found_in(found: [Interruption], logs: [MeterLog]) -> Bool {
  no_other_jumps = every each in found {
    if is_jump(each) {
      any log in logs {
        is_jumped_over(each.span.start, each.span.end, log.intervals)
      }
    }
  }

  no_other_jumps and every window: Span {
    (any each in found { each.cause.is_lost_time and each.span.overlaps(window) })
      or every log in logs { loses_no_time(log.intervals, window.start, window.end, 0) }
  }
}

fn days_logged_by_any(logs: [MeterLog]) -> Set<Int> {
  claim every log in logs {
    every interval in log.intervals {
      if has_anything(interval) { result.has(interval.start / 86_400) }
    }
  }

  var days = Set<Int>()
  for log in logs { days.add_all(calendar.days_logged(log.intervals)) }
  days
}
