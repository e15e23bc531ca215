// Guesses how many meters serve an account at once, since no file says, and finds the days that
// lack one of them. A meter that has several logs on the account counts once.
import ./accounts { MeterLog }
import ./calendar
import ./coverage { lacks_little }
import ./download { Name }
import ./interruptions { is_skipped }
import ./spans { Span }
import ./timeline { Interval, has_anything, is_logged }

// What a log can have of a day.
type Share =
  | water
  | interval
  | whole_day  // It had begun by the day's start, covers it, and got as far as its end.

// A day with no meter has no entry.
type MetersByDay = Map<Int, Set<Name>>

pub type Roster {
  most: Size = 0,
  with_interval: MetersByDay = Map(),
  with_whole_day: MetersByDay = Map(),
}

pub fn Roster.new(logs: [MeterLog]) -> Roster {
  claim every day: Int { result.too_few_all_day(day) == not has_all_meters(day, logs) }

  most = most_meters(logs)
  if most == 0 { return Roster {} }
  Roster {
    most,
    with_interval: meters_by_day(:interval, logs),
    with_whole_day: meters_by_day(:whole_day, logs),
  }
}

pub fn Roster.has_side_by_side(self) -> Bool { @most > 0 }

// Whether too few meters have an interval on this day.
pub fn Roster.too_few_present(self, day: Int) -> Bool { count_on(day, @with_interval) < @most }

// Whether too few have the day from end to end. A log that stops short of that usually ends in the
// day, but a clock correction may have taken it out of the day first.
pub fn Roster.too_few_all_day(self, day: Int) -> Bool { count_on(day, @with_whole_day) < @most }

fn count_on(day: Int, meters: MetersByDay) -> Size { meters.get(day)?.size else 0 }

// The most meters that are side by side, or 0 if none are.
pub fn most_meters(logs: [MeterLog]) -> Size {
  claim every count: Size { (count >= result) == are_enough(count, logs) }

  if logs.size < 2 { return 0 }
  most = most_together(logs)
  if most < 2 { 0 } else { most }
}

// The most meters that each logged water on the same three days in a row.
fn most_together(logs: [MeterLog]) -> Size {
  claim every first: Int { together_from(first, logs) <= result }
  claim result == 0 or any first: Int { together_from(first, logs) == result }

  with_water = meters_by_day(:water, logs)
  var most: Size = 0
  for day, _ in with_water {
    most = max(most, count_together(day, with_water, proof_only(logs)))
  }

  most
}

fn count_together(day: Int, with_water: MetersByDay, logs: ProofOnly<List<MeterLog>>) -> Size {
  proved require are_meters_with(:water, with_water, logs)
  claim result == together_from(day, logs)

  prove every serial in meters_together(day, logs).keys() {
    lists(with_water, day, serial)
      and lists(with_water, day + 1, serial)
      and lists(with_water, day + 2, serial)
  }

  prove if together_from(day, logs) > 0 {
    lists(with_water, day, meters_together(day, logs).keys()[0])
  }

  first = with_water.get(day) else return 0
  second = with_water.get(day + 1) else return 0
  third = with_water.get(day + 2) else return 0
  together = first.intersection(second).intersection(third)
  proof same_size(together, meters_together(day, logs))
  together.size
}

fn meters_by_day(share: Share, logs: [MeterLog]) -> MetersByDay {
  claim are_meters_with(share, result, logs)
  claim every day: Int {
    count_on(day, result) == meters_with(share, day, logs).size()
  }

  var meters = MetersByDay()
  for index, log in logs {
    invariant every day: Int {
      every serial: Name {
        lists(meters, day, serial) == any done in logs[..index] {
          done.meter.serial == serial and has_share(share, day, done.intervals)
        }
      }
    }

    spec before = meters
    days = days_with(share, log.intervals)
    for day in days {
      invariant every other: Int {
        every serial: Name {
          lists(meters, other, serial)
            == (lists(before, other, serial)
              or (serial == log.meter.serial and days.has(other) and not _rest.has(other)))
        }
      }

      meters.get_or_insert(day, Set()).add(log.meter.serial)
    }
  }

  prove every day, serials in meters { serials.size == meters_with(share, day, logs).size() } by {
    same_size(serials, meters_with(share, day, logs))
  }

  meters
}

fn days_with(share: Share, log: [Interval]) -> Set<Int> {
  claim every day: Int { result.has(day) == has_share(share, day, log) }

  match share {
    :water => calendar.days_with_water(log)
    :interval => calendar.days_logged(log)
    :whole_day => whole_days(log)
  }
}

// A log can cover a day without reaching both its ends, since a small skip doesn't count against
// it.
fn whole_days(log: [Interval]) -> Set<Int> {
  claim every day: Int { result.has(day) == has_share(:whole_day, day, log) }

  start = timeline.starts_in(log).min() else return Set()
  end = log.map(interval => interval.next_start()).max() else return Set()
  reached = Span { start, end }
  var days = days_covered(log)
  days.retain(day => reached.contains(calendar.span_of(day)))
  days
}

fn days_covered(log: [Interval]) -> Set<Int> {
  claim every day: Int { result.has(day) == covers(day, log) }

  found = interruptions.find(log)
  used = log.filter(each => not each.is_empty())
  by_day = calendar.by_day(used)
  var days = Set<Int>()
  for day, intervals in by_day {
    invariant every done: Int {
      days.has(done) == (by_day.has(done) and not _rest.has(done) and covers(done, log))
    }

    prove identical(intervals, used.filter(each => each.start / 86_400 == day))
    prove identical(intervals, intervals_on(day, log))
    if coverage.is_covered(calendar.span_of(day), intervals, found) { days.add(day) }
  }

  days
}

// Whether as many meters logged across this day as were ever side by side.
pub spec fn has_all_meters(day: Int, logs: [MeterLog]) -> Bool {
  every first: Int {
    together_from(first, logs) < 2
      or together_from(first, logs) <= meters_with(:whole_day, day, logs).size()
  }
}

// Whether this many meters are as many as were ever side by side.
pub spec fn are_enough(count: Int, logs: [MeterLog]) -> Bool {
  every first: Int {
    together_from(first, logs) < 2 or together_from(first, logs) <= count
  }
}

spec fn together_from(day: Int, logs: [MeterLog]) -> Int { meters_together(day, logs).size() }

// The meters that each logged water on this day and the next two.
spec fn meters_together(day: Int, logs: [MeterLog]) -> SpecSet<Name> {
  meters_with(:water, day, logs)
    .intersection(meters_with(:water, day + 1, logs))
    .intersection(meters_with(:water, day + 2, logs))
}

spec fn meters_with(share: Share, day: Int, logs: [MeterLog]) -> SpecSet<Name> {
  SpecSet.of(logs.filter(log => has_share(share, day, log.intervals)).map(log => log.meter.serial))
}

spec fn has_share(share: Share, day: Int, log: [Interval]) -> Bool {
  has_interval = any interval in log { has_anything(interval) and interval.start / 86_400 == day }
  match share {
    :water => any interval in log { interval.pulses > 0 and interval.start / 86_400 == day }
    :interval => has_interval
    :whole_day => has_interval
      and (any interval in log { has_anything(interval) and interval.start <= day * 86_400 })
      and any interval in log { interval.next_start() >= (day + 1) * 86_400 }
      and covers(day, log)
  }
}

// Whether the log has an interval for each second of the day, but for a few that its clock skipped.
spec fn covers(day: Int, log: [Interval]) -> Bool {
  opaque
  (start, end) = (day * 86_400, (day + 1) * 86_400)
  own = intervals_on(day, log)
  (every second in start..end { is_logged(second, own) or is_skipped(second, log) })
    and lacks_little(start, end, own)
}

spec fn intervals_on(day: Int, log: [Interval]) -> [Interval] {
  log.filter(interval => has_anything(interval)).filter(interval => interval.start / 86_400 == day)
}

spec fn are_meters_with(share: Share, meters: MetersByDay, logs: [MeterLog]) -> Bool {
  every day: Int {
    every serial: Name {
      lists(meters, day, serial) == meters_with(share, day, logs).has(serial)
    }
  }
}

spec fn lists(meters: MetersByDay, day: Int, serial: Name) -> Bool {
  meters.get(day) is some(serials) and serials.has(serial)
}

proof fn same_size(built: Set<Name>, meant: SpecSet<Name>) {
  require every serial: Name { built.has(serial) == meant.has(serial) }
  claim built.size == meant.size()
}
