// Judges whether the flow through a meter ever stopped during each night.
import ./coverage { lacks_little }
import ./interruptions {
  Cause, Interruption, is_skipped, loses_no_time, runs_through, starts_inside,
}
import ./night_hours { Hours, night_of, nights_spanned }
import ./notes
import ./spans { Span }
import ./timeline { Interval, has_anything, is_logged, starts_in }
import ./wrong_dates { is_jumped_over }

pub table Verdict | text: Str {
  continuous      | "continuous"
  stopped         | "stopped"
  not_judged      | "not judged"
}

pub data Night {
  day: Int,  // The day on which it ends, counted from 1970-01-01.
  verdict: Verdict,
  liters: Int?,                     // This is none if it has no intervals at all.
  causes: List<Cause>,              // What interrupted it.
  is_out_of_service: Bool = false,  // Whether all that the meter has of it is a jump.
}

// The intervals that began in a night, in the order that they were logged. Those with no time and
// no water are left out.
spec fn intervals_in(night: (Int, Int), log: [Interval]) -> [Interval] {
  log.filter(interval => has_anything(interval) and night.0 <= interval.start < night.1)
}

// A few seconds that the clock skipped aren't missing. With a margin, missing entries have to be
// that many seconds clear of the night.
pub spec fn has_nothing_missing(night: (Int, Int), log: [Interval], margin: Int) -> Bool {
  (start, end) = night
  intervals = intervals_in(night, log)
  (every second in start..end { is_logged(second, intervals) or is_skipped(second, log) })
    and lacks_little(start, end, intervals)
    and not starts_inside(log, start, end)
    and runs_through(log, start, end, margin)
}

// Whether a jump goes right over the night, and the meter neither logged nor lost time in it.
pub spec fn is_out_of_service(night: (Int, Int), log: [Interval], margin: Int) -> Bool {
  is_jumped_over(night.0, night.1, log)
    and intervals_in(night, log).size == 0
    and loses_no_time(log, night.0, night.1, margin)
}

// Within a day of missing entries, a meter may be out of service or not.
pub spec fn has_its_service(night: Night, hours: Hours, log: [Interval]) -> Bool {
  opaque
  span = night_of(night.day, hours)
  if night.is_out_of_service {
    is_out_of_service(span, log, 0)
  } else {
    not is_out_of_service(span, log, 86_400)
  }
}

spec fn began_in(night: (Int, Int), interval: Interval) -> Bool {
  has_anything(interval) and night.0 <= interval.start < night.1
}

spec fn seconds_in(night: (Int, Int), intervals: [Interval]) -> Int {
  intervals.sum(interval => if began_in(night, interval) {
    interval.end - interval.start
  } else {
    0
  })
}

// Whether log[from..to] has no pulse at all, and lasts a full interval length within the night.
spec fn is_stop(night: (Int, Int), log: [Interval], from: Int, to: Int) -> Bool {
  0 <= from < to <= log.size
    and (every i in from..to { log[i].pulses == 0 })
    and began_in(night, log[to - 1])
    and seconds_in(night, log[from..to]) >= log[to - 1].minutes * 60
}

spec fn has_stop_at(night: (Int, Int), log: [Interval], to: Int) -> Bool {
  any from in 0..to { is_stop(night, log, from, to) }
}

spec fn has_stop(night: (Int, Int), log: [Interval]) -> Bool {
  any to in 1..log.size + 1 { has_stop_at(night, log, to) }
}

spec fn is_dry(interval: Interval) -> Bool {
  interval.pulses == 0 and interval.end - interval.start == interval.minutes * 60
}

spec fn has_pulse(night: (Int, Int), log: [Interval]) -> Bool {
  any interval in log { night.0 <= interval.start < night.1 and interval.pulses > 0 }
}

// What the log has to show for a night to get its verdict. Within a day of missing entries, a
// night may be judged or not.
pub spec fn is_fair(night: Night, hours: Hours, log: [Interval]) -> Bool {
  opaque
  span = night_of(night.day, hours)
  match night.verdict {
    :continuous =>
      has_nothing_missing(span, log, 0) and has_pulse(span, log) and not has_stop(span, log)
    :stopped => has_nothing_missing(span, log, 0) and has_stop(span, log)
    :not_judged => not has_nothing_missing(span, log, 86_400)
      or not (has_pulse(span, log) or has_stop(span, log))
  }
}

// `is_fair` is opaque, so this tells other modules what a judged night means.
pub proof fn judged_lacks_nothing(night: Night, hours: Hours, log: [Interval]) {
  claim if is_fair(night, hours, log) and night.verdict is not :not_judged {
    has_nothing_missing(night_of(night.day, hours), log, 0)
  }
}

// The harms: a leak is reported where a whole interval was dry, or dismissed where none was.
pub spec fn is_harmless(night: Night, hours: Hours, log: [Interval]) -> Bool {
  opaque
  (start, end) = night_of(night.day, hours)
  match night.verdict {
    :continuous => every interval in log {
      if start <= interval.start < end { not is_dry(interval) }
    }
    :stopped => any interval in log {
      start <= interval.start < end and interval.start < interval.end and interval.pulses == 0
    }
    :not_judged => true
  }
}

pub spec fn has_its_water(night: Night, hours: Hours, log: [Interval]) -> Bool {
  opaque
  intervals = intervals_in(night_of(night.day, hours), log)
  liters = night.liters else return intervals.size == 0
  intervals.size > 0
    and liters == intervals.sum(interval => interval.pulses * interval.liters_per_pulse)
}

pub spec fn has_interval_before(time: Int, log: [Interval]) -> Bool {
  any interval in log { has_anything(interval) and interval.start < time }
}

pub spec fn has_interval_from(time: Int, log: [Interval]) -> Bool {
  any interval in log { has_anything(interval) and time <= interval.start }
}

// Whether the log has an interval that began before this night ended, and one that began once it
// had begun.
pub spec fn is_within(night: (Int, Int), log: [Interval]) -> Bool {
  has_interval_before(night.1, log) and has_interval_from(night.0, log)
}

// Lists every night from the log's earliest interval to its latest.
pub fn judge(log: [Interval], hours: Hours) -> List<Night> {
  // Each night within the log is listed once, in order, and no other.
  claim every i in 0..result.size { result[i].day == result[0].day + i }
  claim every day: Int {
    is_within(night_of(day, hours), log)
      == (result.size > 0 and 0 <= day - result[0].day < result.size)
  }

  // Each has the verdict and the liters that its intervals call for.
  claim every night in result { is_fair(night, hours, log) }
  claim every night in result { is_harmless(night, hours, log) }
  claim every night in result { has_its_water(night, hours, log) }
  claim every night in result { has_its_service(night, hours, log) }

  found = interruptions.find(log)
  by_night = group_by_night(log, hours)
  stops = nights_with_a_stop(log, hours)
  (first, last) = nights_spanned(starts_in(log), hours)
  prove every day: Int {
    is_within(night_of(day, hours), log) == (first <= day <= last)
  }

  var nights = List<Night>()
  for day in first..last + 1 {
    invariant nights.size == day - first

    intervals = by_night.get(day) else []
    nights.push(summarize(day, hours, intervals, found, stops.has(day), proof_only(log)))
  }

  nights
}

fn group_by_night(log: [Interval], hours: Hours) -> Map<Int, List<Interval>> {
  claim every day: Int {
    if result.get(day) is some(group) {
      identical(group, intervals_in(night_of(day, hours), log))
    } else {
      intervals_in(night_of(day, hours), log).size == 0
    }
  }

  at_night = log.filter(interval => not interval.is_empty() and hours.includes(interval.start))
  prove every day: Int {
    identical(
      at_night.filter(interval => hours.latest_night(interval.start) == day),
      intervals_in(night_of(day, hours), log),
    )
  }

  at_night.group_by(interval => hours.latest_night(interval.start))
}

// The log is only here for the claims to refer to.
fn summarize(
  day: Int,
  hours: Hours,
  intervals: [Interval],
  found: [Interruption],
  flow_stopped: Bool,
  log: ProofOnly<List<Interval>>,
) -> Night {
  proved require identical(intervals, intervals_in(night_of(day, hours), log))
  proved require interruptions.are_breaks_of(found, log) and interruptions.are_skips_of(found, log)
  proved require interruptions.are_corrections_of(found, log)
  proved require flow_stopped == has_stop(night_of(day, hours), log)
  claim result.day == day
  claim is_fair(result, hours, log)
  claim is_harmless(result, hours, log)
  claim has_its_water(result, hours, log)
  claim has_its_service(result, hours, log)

  window = hours.window(day)
  proof interruptions.breaks_follow_the_log(found, log, window.start, window.end)
  proof dry_interval_is_a_stop(night_of(day, hours), log)
  proof wrong_dates.jumps_follow_the_log(window, found, log)
  Night {
    day,
    verdict: verdict(window, intervals, found, flow_stopped),
    liters: if intervals.is_empty() { none } else { intervals.sum(interval => interval.liters()) },
    causes: notes.causes_in(window, intervals, found),
    is_out_of_service: intervals.is_empty() and wrong_dates.jump_over(window, found),
  }
}

fn verdict(
  window: Span,
  intervals: [Interval],
  found: [Interruption],
  flow_stopped: Bool,
) -> Verdict {
  if not coverage.is_complete(window, intervals, found) { return :not_judged }
  if flow_stopped { return :stopped }

  // A skip can leave a night too short to hold a stop, even if it's dry from end to end.
  if intervals.any(interval => interval.pulses > 0) { :continuous } else { :not_judged }
}

// An event can cut an interval down to seconds, and steady flow needn't make a pulse in so short a
// time. So the flow has stopped when a night has a full interval's length with no pulse. This goes
// through the whole log, since the clock can leave a night and come back after water has flowed.
fn nights_with_a_stop(log: [Interval], hours: Hours) -> Set<Int> {
  claim every day: Int { result.has(day) == has_stop(night_of(day, hours), log) }

  // The seconds of each night that have passed since the last pulse.
  var dry_seconds = Map<Int, Int>(), stops = Set<Int>()
  spec var dry_from = 0
  for index, interval in log {
    invariant 0 <= dry_from <= index and (dry_from == 0 or log[dry_from - 1].pulses > 0)
    invariant every i in dry_from..index { log[i].pulses == 0 }
    invariant every day: Int {
      (dry_seconds.get(day) else 0) == seconds_in(night_of(day, hours), log[dry_from..index])
    }

    invariant every day: Int {
      stops.has(day) == any to in 1..index + 1 { has_stop_at(night_of(day, hours), log, to) }
    }

    proof longest_stretch_decides(log, dry_from, index + 1, hours)
    if interval.pulses > 0 {
      dry_seconds.clear()
      spec dry_from = index + 1
    } else if not interval.is_empty() and hours.includes(interval.start) {
      day = hours.latest_night(interval.start)
      seconds = (dry_seconds.get(day) else 0) + interval.seconds()
      dry_seconds[day] = seconds
      if seconds >= interval.minutes * 60 { stops.add(day) }
    }
  }

  stops
}

// Of the dry stretches that end at `to`, only the one since the last pulse has to be looked at.
proof fn longest_stretch_decides(log: [Interval], from: Int, to: Int, hours: Hours) {
  require 0 <= from < to <= log.size, from == 0 or log[from - 1].pulses > 0
  require every i in from..to - 1 { log[i].pulses == 0 }
  claim every day: Int {
    night = night_of(day, hours)
    has_stop_at(night, log, to)
      == (log[to - 1].pulses == 0
        and began_in(night, log[to - 1])
        and seconds_in(night, log[from..to]) >= log[to - 1].minutes * 60)
  }
}

// One full interval with no pulse is a stop by itself.
proof fn dry_interval_is_a_stop(night: (Int, Int), log: [Interval]) {
  claim every i in 0..log.size {
    if began_in(night, log[i]) and is_dry(log[i]) { has_stop(night, log) }
  }
}
