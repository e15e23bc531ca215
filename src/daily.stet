// Totals an account's use for each day, from its intervals alone. The dial plays no part.
import ./accounts { Account }
import ./clock { Time, seconds_per_day }
import ./interruptions {
  Cause, Interruption, Span, has_loss, is_all_logged, is_logged, runs_through, starts_inside,
}
import ./timeline { Interval, has_anything }

pub type Coverage = complete | partial | missing

pub data Day {
  number: Int,  // Days since 1970-01-01.
  liters: Int,
  logged_seconds: Int,  // This can be more than a day if the clock was set back.
  coverage: Coverage,
  causes: List<Cause>,  // What interrupted it.
}

pub fn of_account(account: Account) -> List<Day> {
  // Each day has the water of all the account's meters, and each day with water is listed once.
  claim every day in result {
    day.liters == account.logs.sum(log => liters_on(day.number, log.intervals))
  }

  claim every i in 0..result.size { result[i].number == result[0].number + i }
  claim every log in account.logs {
    every interval in log.intervals {
      if interval.pulses > 0 {
        result.size > 0 and 0 <= interval.start / 86_400 - result[0].number < result.size
      }
    }
  }

  // A missing day is printed with no liters, so it mustn't have any. A day that was logged and had
  // no water isn't missing, and one that wasn't logged at all isn't shown as 0 liters.
  claim every day in result {
    if day.coverage is :missing { day.liters == 0 }
  }

  claim every day in result {
    (day.coverage is :missing) == every log in account.logs {
      every interval in log.intervals {
        not (has_anything(interval) and interval.start / 86_400 == day.number)
      }
    }
  }

  // A day is only complete if each of its seconds has an interval, and no meter lost time in it.
  claim every day in result {
    if day.coverage is :complete {
      (start, end) = (day.number * 86_400, (day.number + 1) * 86_400)
      (every second in start..end {
        any log in account.logs { is_logged(second, log.intervals) }
      })
        and every i in 0..account.logs.size {
          is_unbroken(day.number, account.logs[i].intervals, i > 0)
        }
    }
  }

  var intervals = List<Interval>(), found = List<Interruption>()
  for index, log in account.logs {
    invariant every interval in intervals {
      has_anything(interval) and any done in account.logs { done.intervals.has(interval) }
    }

    invariant every day: Int {
      if not has_loss_on(day, found) {
        every i in 0..index { is_unbroken(day, account.logs[i].intervals, i > 0) }
      }
    }

    invariant every done in account.logs[..index] {
      every interval in done.intervals {
        if has_anything(interval) { intervals.has(interval) }
      }
    }

    invariant every day: Int {
      liters_on(day, intervals) == account.logs[..index].sum(done => liters_on(day, done.intervals))
    }

    used = log.intervals.filter(interval => not interval.is_empty())
    found.append(interruptions_of(log.intervals, is_replacement: index > 0))
    intervals.append(used)
  }

  days(intervals, found)
}

fn interruptions_of(log: [Interval], is_replacement: Bool) -> List<Interruption> {
  claim every day: Int {
    if not has_loss_on(day, result) { is_unbroken(day, log, is_replacement) }
  }

  found = interruptions.find(log)
  if not is_replacement or log.is_empty() { return found }
  swap = interruptions.instant(:meter_swap, fitted_at(log))
  found.map(each => if each.cause is :log_starts { swap } else { each })
}

// A new meter's log may begin by setting its clock, so the swap is put after the records that take
// no time. Time does pass in a power loss, and may have in entries that are missing.
fn fitted_at(log: [Interval]) -> Time {
  require not log.is_empty()
  claim result == after_setup(log)

  var at = log[0].start
  for index, interval in log {
    invariant every i in 0..index { is_setup(log, i) }
    invariant at == if index == 0 { log[0].start } else { log[index - 1].next_start() }

    is_after_gap = interval.entry != log[0].entry + index
    if is_after_gap or not interval.is_empty() or interval.event is some(:power_lost(_)) { break }
    at = interval.next_start()
  }

  at
}

spec fn is_setup(log: [Interval], i: Int) -> Bool {
  log.get(i) is some(interval)
    and interval.entry == log[0].entry + i
    and not has_anything(interval)
    and interval.event is not some(:power_lost(_))
}

spec fn after_setup(log: [Interval]) -> Int {
  require log.size > 0

  count = range_list(0, log.size).find_where(i => not is_setup(log, i)) else log.size
  if count == 0 { log[0].start } else { log[count - 1].next_start() }
}

// Whether a meter logged through this day with no loss of time, and wasn't fitted during it.
spec fn is_unbroken(day: Int, log: [Interval], is_replacement: Bool) -> Bool {
  opaque
  (start, end) = (day * 86_400, (day + 1) * 86_400)
  begins_inside = if is_replacement and log.size > 0 {
    start < after_setup(log) < end
  } else {
    starts_inside(log, start, end)
  }

  runs_through(log, start, end, 0) and not begins_inside
}

spec fn has_loss_on(day: Int, found: [Interruption]) -> Bool {
  has_loss(found, day * 86_400, (day + 1) * 86_400)
}

spec fn liters_on(day: Int, intervals: [Interval]) -> Int {
  intervals
    .filter(interval => interval.start / 86_400 == day)
    .sum(interval => interval.pulses * interval.liters_per_pulse)
}

spec fn is_covered_as_said(day: Day, intervals: [Interval], found: [Interruption]) -> Bool {
  (start, end) = (day.number * 86_400, (day.number + 1) * 86_400)
  has_interval = any interval in intervals { interval.start / 86_400 == day.number }
  match day.coverage {
    :complete =>
      has_interval and is_all_logged(start, end, intervals) and not has_loss_on(day.number, found)
    :partial => has_interval
    :missing => not has_interval and day.liters == 0
  }
}

// Lists every day from the first that has an interval to the last.
fn days(intervals: [Interval], found: [Interruption]) -> List<Day> {
  // A day has the water of the intervals that began on it, and no other.
  claim every day in result { day.liters == liters_on(day.number, intervals) }

  // No day is listed twice, and no interval's day is left out.
  claim every i in 0..result.size { result[i].number == result[0].number + i }
  claim every interval in intervals {
    result.size > 0 and 0 <= interval.start / 86_400 - result[0].number < result.size
  }

  claim every day in result { is_covered_as_said(day, intervals, found) }

  by_day = intervals.group_by(interval => interval.start / seconds_per_day)
  numbers = by_day.keys()
  (some(first), some(last)) = (numbers.min(), numbers.max()) else return []
  var listed = List<Day>()
  for number in first..last + 1 {
    invariant every day in listed { is_covered_as_said(day, intervals, found) }
    invariant listed.size == number - first
    invariant every i in 0..listed.size { listed[i].number == first + i }

    listed.push(summarize(number, by_day.get(number) else [], found))
  }

  listed
}

fn summarize(number: Int, intervals: [Interval], found: [Interruption]) -> Day {
  span = Span { start: number * seconds_per_day, end: (number + 1) * seconds_per_day }
  coverage: Coverage = if intervals.is_empty() {
    :missing
  } else if interruptions.is_complete(span, intervals, found) {
    :complete
  } else {
    :partial
  }

  Day {
    number,
    liters: intervals.sum(interval => interval.liters()),
    logged_seconds: intervals.sum(interval => interval.seconds()),
    coverage,
    causes: interruptions.causes_in(span, intervals, found),
  }
}
