// Judges whether the flow through a meter ever stopped during each night.
import ./accounts { Account, MeterLog }
import ./coverage { lacks_little }
import ./date_range { DateRange }
import ./interruptions {
  Cause, Interruption, is_skipped, loses_no_time, runs_through, starts_inside,
}
import ./night_hours { Hours, night_of, nights_spanned }
import ./notes
import ./spans { Span }
import ./swaps { swap_time }
import ./timeline { Interval, has_anything, is_logged, starts_in }
import ./wrong_dates { empty_runs, is_jumped_over }

pub table Verdict | text: Str {
  continuous      | "continuous"
  stopped         | "stopped"
  not_judged      | "not judged"
}

pub data Night {
  day: Int,  // The day on which it ends, counted from 1970-01-01.
  verdict: Verdict,
  liters: Int?,                // This is none if it has no intervals at all.
  causes: List<Cause>,         // What interrupted it.
  is_in_service: Bool = true,  // This is false if all that the meter has of it is a jump.
}

// A night of an account, and which of the account's logs it's within, if any. A serial number
// wouldn't say that, since a meter has a log for each stay.
pub data AccountNight { log_index: Size?, night: Night }

// The intervals that began in a night, in the order that they were logged. Those with no time and
// no water are left out.
spec fn intervals_in(night: (Int, Int), log: [Interval]) -> [Interval] {
  log.filter(interval => has_anything(interval) and night.0 <= interval.start < night.1)
}

// A few seconds that the clock skipped aren't missing. With a margin, missing entries have to be
// that many seconds clear of the night.
pub spec fn has_nothing_missing(night: (Int, Int), log: [Interval], margin: Int) -> Bool {
  (start, end) = night
  intervals = intervals_in(night, log)
  (every second in start..end { is_logged(second, intervals) or is_skipped(second, log) })
    and lacks_little(start, end, intervals)
    and not starts_inside(log, start, end)
    and runs_through(log, start, end, margin)
}

// Whether a jump goes right over the night, and the meter neither logged nor lost time in it.
pub spec fn is_out_of_service(night: (Int, Int), log: [Interval], margin: Int) -> Bool {
  is_jumped_over(night.0, night.1, log)
    and intervals_in(night, log).size == 0
    and loses_no_time(log, night.0, night.1, margin)
}

// Within a day of missing entries, a meter may be out of service or not.
spec fn has_its_service(night: Night, hours: Hours, log: [Interval]) -> Bool {
  opaque
  span = night_of(night.day, hours)
  if night.is_in_service {
    not is_out_of_service(span, log, 86_400)
  } else {
    is_out_of_service(span, log, 0)
  }
}

spec fn began_in(night: (Int, Int), interval: Interval) -> Bool {
  has_anything(interval) and night.0 <= interval.start < night.1
}

spec fn seconds_in(night: (Int, Int), intervals: [Interval]) -> Int {
  intervals.sum(interval => if began_in(night, interval) {
    interval.end - interval.start
  } else {
    0
  })
}

// Whether log[from..to] has no pulse at all, and lasts a full interval length within the night.
spec fn is_stop(night: (Int, Int), log: [Interval], from: Int, to: Int) -> Bool {
  0 <= from < to <= log.size
    and (every i in from..to { log[i].pulses == 0 })
    and began_in(night, log[to - 1])
    and seconds_in(night, log[from..to]) >= log[to - 1].minutes * 60
}

spec fn has_stop_at(night: (Int, Int), log: [Interval], to: Int) -> Bool {
  any from in 0..to { is_stop(night, log, from, to) }
}

spec fn has_stop(night: (Int, Int), log: [Interval]) -> Bool {
  any to in 1..log.size + 1 { has_stop_at(night, log, to) }
}

spec fn is_dry(interval: Interval) -> Bool {
  interval.pulses == 0 and interval.end - interval.start == interval.minutes * 60
}

spec fn has_pulse(night: (Int, Int), log: [Interval]) -> Bool {
  any interval in log { night.0 <= interval.start < night.1 and interval.pulses > 0 }
}

// What the log has to show for a night to get its verdict. Within a day of missing entries, a
// night may be judged or not.
spec fn is_fair(night: Night, hours: Hours, log: [Interval]) -> Bool {
  opaque
  span = night_of(night.day, hours)
  match night.verdict {
    :continuous =>
      has_nothing_missing(span, log, 0) and has_pulse(span, log) and not has_stop(span, log)
    :stopped => has_nothing_missing(span, log, 0) and has_stop(span, log)
    :not_judged => not has_nothing_missing(span, log, 86_400)
      or not (has_pulse(span, log) or has_stop(span, log))
  }
}

// The harms: a leak is reported where a whole interval was dry, or dismissed where none was.
spec fn is_harmless(night: Night, hours: Hours, log: [Interval]) -> Bool {
  opaque
  (start, end) = night_of(night.day, hours)
  match night.verdict {
    :continuous => every interval in log {
      if start <= interval.start < end { not is_dry(interval) }
    }
    :stopped => any interval in log {
      start <= interval.start < end and interval.start < interval.end and interval.pulses == 0
    }
    :not_judged => true
  }
}

spec fn has_its_water(night: Night, hours: Hours, log: [Interval]) -> Bool {
  opaque
  intervals = intervals_in(night_of(night.day, hours), log)
  liters = night.liters else return intervals.size == 0
  intervals.size > 0
    and liters == intervals.sum(interval => interval.pulses * interval.liters_per_pulse)
}

spec fn has_interval_before(time: Int, log: [Interval]) -> Bool {
  any interval in log { has_anything(interval) and interval.start < time }
}

spec fn has_interval_from(time: Int, log: [Interval]) -> Bool {
  any interval in log { has_anything(interval) and time <= interval.start }
}

// Whether the log has an interval that began before this night ended, and one that began once it
// had begun.
pub spec fn is_within(night: (Int, Int), log: [Interval]) -> Bool {
  has_interval_before(night.1, log) and has_interval_from(night.0, log)
}

// The same, where the two intervals may be in different logs.
spec fn is_within_account(night: (Int, Int), logs: [MeterLog]) -> Bool {
  (any log in logs { has_interval_before(night.1, log.intervals) })
    and any log in logs { has_interval_from(night.0, log.intervals) }
}

// The rows to report. Leaks are found from `of_account`, since a row that's left out here may still
// have lost time on the evening before its date.
pub fn in_range(account: Account, hours: Hours, range: DateRange) -> List<AccountNight> {
  claim every each in result {
    range.has(each.night.day) and of_account(account, hours).has(each)
  }

  claim every each in of_account(account, hours) {
    if range.has(each.night.day) and not result.has(each) {
      each.night.liters is none and wrong_dates.is_in_empty_run(each.night.day, account.logs)
    }
  }

  left_out = empty_runs(account.logs)
  of_account(account, hours).filter(each => {
    night = each.night
    range.has(night.day) and (night.liters is not none or not left_out.has(night.day))
  })
}

// Lists the account's nights in order of date. A meter that's out of service has no row on a night
// when another is in service.
pub fn of_account(account: Account, hours: Hours) -> List<AccountNight> {
  // No night from the account's earliest interval to its latest is left out, since it would be
  // taken for a quiet one. Nor is any meter's, unless it's out of service.
  claim every day: Int {
    if is_within_account(night_of(day, hours), account.logs) {
      any each in result { each.night.day == day }
    }
  }

  claim every i in 0..account.logs.size {
    every day: Int {
      (night, log) = (night_of(day, hours), account.logs[i].intervals)
      if is_within(night, log) and not is_out_of_service(night, log, 0) { has_row(i, day, result) }
    }
  }

  claim every each in result { is_right_for(account.logs, each, hours) }

  // The harm: a meter with a wrong date casts doubt on a night that another meter logged.
  claim every each in result {
    night = night_of(each.night.day, hours)
    if each.log_index is some(i) and is_out_of_service(night, account.logs[i].intervals, 86_400) {
      every log in account.logs {
        if is_within(night, log.intervals) { is_out_of_service(night, log.intervals, 0) }
      }
    }
  }

  var listed = every_night(account, hours)
  served = Set.of(listed.filter(each => each.night.is_in_service).map(each => each.night.day))
  listed.retain(each => each.night.is_in_service or not served.has(each.night.day))
  listed
}

// Lists the nights of all the account's meters, and those between their logs, in order of date.
fn every_night(account: Account, hours: Hours) -> List<AccountNight> {
  claim every day: Int {
    if is_within_account(night_of(day, hours), account.logs) {
      any each in result { each.night.day == day }
    }
  }

  claim every i in 0..account.logs.size { lists_nights_of(account.logs, i, result, hours) }
  claim every each in result { is_right_for(account.logs, each, hours) }

  var listed = List<AccountNight>()
  for index in 0..account.logs.size {
    invariant every i in 0..index { lists_nights_of(account.logs, i, listed, hours) }

    listed.append(of_log(account.logs, index, hours))
  }

  metered = Set.of(listed.map(each => each.night.day))
  (first, last) = nights_spanned(account.logs.flat_map(log => starts_in(log.intervals)), hours)
  prove every day: Int {
    if is_within_account(night_of(day, hours), account.logs) { first <= day <= last }
  }

  for day in first..last + 1 {
    invariant every done: Int {
      if first <= done < day or metered.has(done) {
        any each in listed { each.night.day == done }
      }
    }

    if metered.has(day) { continue }
    night = Night { day, verdict: :not_judged, liters: none, causes: [:meter_swap] }
    listed.push(AccountNight { log_index: none, night })
  }

  listed.sort_by(each => each.night.day)
  listed
}

// The night that a swap falls in isn't judged. The log alone may excuse what its clock skipped as
// it was first set, but that's time which passed before the meter was fitted.
fn of_log(logs: [MeterLog], index: Size, hours: Hours) -> List<AccountNight> {
  require index < logs.size
  claim lists_nights_of(logs, index, result, hours)
  claim every each in result { is_right_for(logs, each, hours) }
  claim every each in result { is_harmless(each.night, hours, logs[index].intervals) }

  swap = swaps.of_log(logs, index)
  listed = judge(logs[index].intervals, hours).map(night => {
    has_swap = swap is some(each) and each.span.overlaps(hours.window(night.day))
    AccountNight {
      log_index: index,
      night: if has_swap { Night { ..night, verdict: :not_judged } } else { night },
    }
  })

  prove every day: Int {
    if is_within(night_of(day, hours), logs[index].intervals) {
      listed[day - listed[0].night.day].night.day == day
    }
  }

  listed
}

spec fn lists_nights_of(
  logs: [MeterLog],
  index: Int,
  listed: [AccountNight],
  hours: Hours,
) -> Bool {
  every day: Int {
    if logs.get(index) is some(log) and is_within(night_of(day, hours), log.intervals) {
      has_row(index, day, listed)
    }
  }
}

spec fn has_row(index: Int, day: Int, listed: [AccountNight]) -> Bool {
  any each in listed {
    each.night.day == day and each.log_index is some(i) and i == index
  }
}

spec fn is_fair_after(swapped_at: Int?, night: Night, hours: Hours, log: [Interval]) -> Bool {
  (start, end) = night_of(night.day, hours)
  if swapped_at is some(time) and start < time < end { return night.verdict is :not_judged }
  is_fair(night, hours, log)
}

// A night has what its own meter's log calls for. It only has no meter if it's within no log.
pub spec fn is_right_for(logs: [MeterLog], each: AccountNight, hours: Hours) -> Bool {
  night = each.night
  if each.log_index is some(index) {
    index < logs.size
      and is_fair_after(swap_time(logs, index), night, hours, logs[index].intervals)
      and has_its_water(night, hours, logs[index].intervals)
      and has_its_service(night, hours, logs[index].intervals)
  } else {
    night.verdict is :not_judged
      and night.liters is none
      and every log in logs { not is_within(night_of(night.day, hours), log.intervals) }
  }
}

// `is_fair` is opaque, so this tells other modules what a judged night means.
pub proof fn judged_lacks_nothing(logs: [MeterLog], each: AccountNight, hours: Hours) {
  require is_right_for(logs, each, hours)
  claim if each.night.verdict is not :not_judged {
    each.log_index is some(index)
      and index < logs.size
      and has_nothing_missing(night_of(each.night.day, hours), logs[index].intervals, 0)
  }
}

// Lists every night from the log's earliest interval to its latest.
fn judge(log: [Interval], hours: Hours) -> List<Night> {
  // Each night within the log is listed once, in order, and no other.
  claim every i in 0..result.size { result[i].day == result[0].day + i }
  claim every day: Int {
    is_within(night_of(day, hours), log)
      == (result.size > 0 and 0 <= day - result[0].day < result.size)
  }

  // Each has the verdict and the liters that its intervals call for.
  claim every night in result { is_fair(night, hours, log) }
  claim every night in result { is_harmless(night, hours, log) }
  claim every night in result { has_its_water(night, hours, log) }
  claim every night in result { has_its_service(night, hours, log) }

  found = interruptions.find(log)
  by_night = group_by_night(log, hours)
  stops = nights_with_a_stop(log, hours)
  (first, last) = nights_spanned(starts_in(log), hours)
  prove every day: Int {
    is_within(night_of(day, hours), log) == (first <= day <= last)
  }

  var nights = List<Night>()
  for day in first..last + 1 {
    invariant nights.size == day - first

    intervals = by_night.get(day) else []
    nights.push(summarize(day, hours, intervals, found, stops.has(day), proof_only(log)))
  }

  nights
}

fn group_by_night(log: [Interval], hours: Hours) -> Map<Int, List<Interval>> {
  claim every day: Int {
    if result.get(day) is some(group) {
      identical(group, intervals_in(night_of(day, hours), log))
    } else {
      intervals_in(night_of(day, hours), log).size == 0
    }
  }

  at_night = log.filter(interval => not interval.is_empty() and hours.includes(interval.start))
  prove every day: Int {
    identical(
      at_night.filter(interval => hours.latest_night(interval.start) == day),
      intervals_in(night_of(day, hours), log),
    )
  }

  at_night.group_by(interval => hours.latest_night(interval.start))
}

// The log is only here for the claims to refer to.
fn summarize(
  day: Int,
  hours: Hours,
  intervals: [Interval],
  found: [Interruption],
  flow_stopped: Bool,
  log: ProofOnly<List<Interval>>,
) -> Night {
  proved require identical(intervals, intervals_in(night_of(day, hours), log))
  proved require interruptions.are_breaks_of(found, log) and interruptions.are_skips_of(found, log)
  proved require interruptions.are_corrections_of(found, log)
  proved require flow_stopped == has_stop(night_of(day, hours), log)
  claim result.day == day
  claim is_fair(result, hours, log)
  claim is_harmless(result, hours, log)
  claim has_its_water(result, hours, log)
  claim has_its_service(result, hours, log)

  window = hours.window(day)
  proof interruptions.breaks_follow_the_log(found, log, window.start, window.end)
  proof dry_interval_is_a_stop(night_of(day, hours), log)
  proof wrong_dates.jumps_follow_the_log(window, found, log)
  Night {
    day,
    verdict: verdict(window, intervals, found, flow_stopped),
    liters: if intervals.is_empty() { none } else { intervals.sum(interval => interval.liters()) },
    causes: notes.causes_in(window, intervals, found),
    is_in_service: not (intervals.is_empty() and wrong_dates.jump_over(window, found)),
  }
}

fn verdict(
  window: Span,
  intervals: [Interval],
  found: [Interruption],
  flow_stopped: Bool,
) -> Verdict {
  if not coverage.is_complete(window, intervals, found) { return :not_judged }
  if flow_stopped { return :stopped }

  // A skip can leave a night too short to hold a stop, even if it's dry from end to end.
  if intervals.any(interval => interval.pulses > 0) { :continuous } else { :not_judged }
}

// An event can cut an interval down to seconds, and steady flow needn't make a pulse in so short a
// time. So the flow has stopped when a night has a full interval's length with no pulse. This goes
// through the whole log, since the clock can leave a night and come back after water has flowed.
fn nights_with_a_stop(log: [Interval], hours: Hours) -> Set<Int> {
  claim every day: Int { result.has(day) == has_stop(night_of(day, hours), log) }

  // The seconds of each night that have passed since the last pulse.
  var dry_seconds = Map<Int, Int>(), stops = Set<Int>()
  spec var dry_from = 0
  for index, interval in log {
    invariant 0 <= dry_from <= index and (dry_from == 0 or log[dry_from - 1].pulses > 0)
    invariant every i in dry_from..index { log[i].pulses == 0 }
    invariant every day: Int {
      (dry_seconds.get(day) else 0) == seconds_in(night_of(day, hours), log[dry_from..index])
    }

    invariant every day: Int {
      stops.has(day) == any to in 1..index + 1 { has_stop_at(night_of(day, hours), log, to) }
    }

    proof longest_stretch_decides(log, dry_from, index + 1, hours)
    if interval.pulses > 0 {
      dry_seconds.clear()
      spec dry_from = index + 1
    } else if not interval.is_empty() and hours.includes(interval.start) {
      day = hours.latest_night(interval.start)
      seconds = (dry_seconds.get(day) else 0) + interval.seconds()
      dry_seconds[day] = seconds
      if seconds >= interval.minutes * 60 { stops.add(day) }
    }
  }

  stops
}

// Of the dry stretches that end at `to`, only the one since the last pulse has to be looked at.
proof fn longest_stretch_decides(log: [Interval], from: Int, to: Int, hours: Hours) {
  require 0 <= from < to <= log.size, from == 0 or log[from - 1].pulses > 0
  require every i in from..to - 1 { log[i].pulses == 0 }
  claim every day: Int {
    night = night_of(day, hours)
    has_stop_at(night, log, to)
      == (log[to - 1].pulses == 0
        and began_in(night, log[to - 1])
        and seconds_in(night, log[from..to]) >= log[to - 1].minutes * 60)
  }
}

// One full interval with no pulse is a stop by itself.
proof fn dry_interval_is_a_stop(night: (Int, Int), log: [Interval]) {
  claim every i in 0..log.size {
    if began_in(night, log[i]) and is_dry(log[i]) { has_stop(night, log) }
  }
}
