// Judges whether the flow through one meter ever stopped during each night.
import ./clock { Time, seconds_per_day, seconds_per_hour }
import ./interruptions { Cause, Interruption, Span, is_logged }
import ./timeline { Interval }

pub type Hour = Int where 0 <= it <= 23

// When night is. If `from` is the later hour, a night begins on the evening before its date.
pub data Hours { from: Hour, to: Hour } where from != to

pub table Verdict | text: Str {
  continuous      | "continuous"
  stopped         | "stopped"
  not_judged      | "not judged"
}

pub data Night {
  day: Int,  // The day on which it ends, counted from 1970-01-01.
  verdict: Verdict,
  liters: Int?,         // This is none if it has no intervals at all.
  causes: List<Cause>,  // What interrupted it.
}

fn Hours.start_offset(self) -> Int {
  (if @from > @to { @from - 24 } else { @from }) * seconds_per_hour
}

fn Hours.window(self, day: Int) -> Span {
  midnight = day * seconds_per_day
  Span { start: midnight + @start_offset(), end: midnight + @to * seconds_per_hour }
}

// The day of the last night that began at or before this time.
fn Hours.latest_night(self, time: Time) -> Int {
  (time - @start_offset()).floor_div(seconds_per_day)
}

fn Hours.includes(self, time: Time) -> Bool { time < @window(@latest_night(time)).end }

// The night of this day, stated apart from the code that works it out.
spec fn night_of(day: Int, hours: Hours) -> (Int, Int) {
  first_day = if hours.from < hours.to { day } else { day - 1 }
  (first_day * 86_400 + hours.from * 3600, day * 86_400 + hours.to * 3600)
}

spec fn has_nothing_missing(night: (Int, Int), log: [Interval]) -> Bool {
  (start, end) = night
  all_logged = every second in start..end { is_logged(second, log) }
  power_stayed_on = every interval in log {
    if interval.event is some(:power_lost(until)) { until <= start or end <= interval.end }
  }

  all_downloaded = every i in 1..log.size {
    if log[i].entry != log[i - 1].entry + 1 {
      (stopped, resumed) = (log[i - 1].next_start(), log[i].start)
      max(stopped, resumed) <= start or end <= min(stopped, resumed)
    }
  }

  all_logged and power_stayed_on and all_downloaded
}

spec fn is_dry(interval: Interval) -> Bool {
  interval.pulses == 0 and interval.end - interval.start == interval.minutes * 60
}

// What the log has to show for a night to get its verdict.
spec fn is_fair(night: Night, hours: Hours, log: [Interval]) -> Bool {
  (start, end) = night_of(night.day, hours)
  never_dry = every interval in log {
    if start <= interval.start < end { not is_dry(interval) }
  }

  match night.verdict {
    :continuous => has_nothing_missing((start, end), log) and never_dry
    :stopped => has_nothing_missing((start, end), log)
    :not_judged => true
  }
}

// Lists every night from the log's earliest interval to its latest.
pub fn judge(log: [Interval], hours: Hours) -> List<Night> {
  claim every night in result { is_fair(night, hours, log) }

  found = interruptions.find(log)
  used = log.filter(interval => not interval.is_empty())
  by_night = used
    .filter(interval => hours.includes(interval.start))
    .group_by(interval => hours.latest_night(interval.start))
  starts = used.map(interval => interval.start)
  (some(earliest), some(latest)) = (starts.min(), starts.max()) else return []
  first = hours.latest_night(earliest) + if hours.includes(earliest) { 0 } else { 1 }
  var nights = List<Night>()
  for day in first..hours.latest_night(latest) + 1 {
    invariant every night in nights { is_fair(night, hours, log) }

    intervals = by_night.get(day) else []
    window = hours.window(day)
    prove night_of(day, hours) == (window.start, window.end)
    prove every interval in intervals { log.has(interval) }
    prove every interval in log {
      if window.start <= interval.start < window.end {
        hours.latest_night(interval.start) == day and hours.includes(interval.start)
      }
    }

    prove every interval in log {
      if window.start <= interval.start < window.end and is_dry(interval) {
        intervals.has(interval)
      }
    }

    prove if interruptions.is_complete(window, intervals, found) {
      has_nothing_missing((window.start, window.end), log)
    }

    nights.push(Night {
      day,
      verdict: verdict(window, intervals, found),
      liters: if intervals.is_empty() {
        none
      } else {
        intervals.sum(interval => interval.liters())
      },
      causes: interruptions.causes_in(window, intervals, found),
    })
  }

  nights
}

fn verdict(window: Span, intervals: [Interval], found: [Interruption]) -> Verdict {
  if not interruptions.is_complete(window, intervals, found) { return :not_judged }
  if flow_stopped(intervals) { :stopped } else { :continuous }
}

// An event can cut an interval down to seconds, and steady flow needn't make a pulse in so short a
// time. So the flow has stopped when intervals in a row have no pulse for a full interval's length.
fn flow_stopped(intervals: [Interval]) -> Bool {
  claim if intervals.any(is_dry) { result }
  claim if intervals.all(interval => interval.pulses > 0) { not result }

  var dry_seconds = 0
  for index, interval in intervals {
    invariant dry_seconds >= 0 and not intervals[..index].any(is_dry)

    dry_seconds = if interval.pulses == 0 { dry_seconds + interval.seconds() } else { 0 }
    if dry_seconds >= interval.minutes * 60 { return true }
  }

  false
}
