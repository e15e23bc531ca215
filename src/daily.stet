// Totals an account's use for each day, from its intervals alone. The dial plays no part.
import time
import ./accounts { Account, MeterLog }
import ./calendar
import ./coverage { is_logged_or_skipped, lacks_little }
import ./date_range { DateRange }
import ./interruptions {
  Cause, Interruption, are_skips_of, has_break, has_skip, is_skipped, runs_through, starts_inside,
}
import ./notes
import ./side_by_side { Roster }
import ./swaps { after_setup }
import ./timeline { Interval, has_anything, is_logged }
import ./wrong_dates { empty_runs }

pub type Coverage = complete | partial | missing

pub data Day {
  number: Int,  // Days since 1970-01-01.
  liters: Int,
  logged_seconds: Int,  // This can be more than a day if the clock was set back.
  coverage: Coverage,
  causes: List<Cause>,  // What interrupted it.
  lacks_meter: Bool,    // Whether it has some of the meters that are side by side, but too few.
}

// The days are worked out from the whole logs, so that the range's edges spoil none of them, and a
// meter that's side by side is still missed where the range has none of its water.
pub fn in_range(account: Account, range: DateRange) -> List<Day> {
  claim result == of_account(account)
    .filter(day => range.has(day.number) and not empty_runs(account.logs).has(day.number))

  // The harm: a day that has liters is left out as a wrong date.
  claim every day in of_account(account) {
    if range.has(day.number) and day.coverage is not :missing { result.has(day) }
  }

  // The harm: a short range hides a missing meter, and its days are billed as complete.
  claim every day in result {
    if day.coverage is :complete { side_by_side.has_all_meters(day.number, account.logs) }
  }

  left_out = empty_runs(account.logs)
  var listed = of_account(account)
  prove every day in listed {
    if left_out.has(day.number) { day.coverage is :missing }
  } by {
    wrong_dates.empty_run_has_no_interval(day.number, account.logs)
  }

  listed.retain(day => range.has(day.number) and not left_out.has(day.number))
  listed
}

// Cutting a range in two after any of its days loses no water, and counts none twice.
pub proof fn ranges_share_out(account: Account, whole: DateRange, cut: time.DayNumber) {
  require whole.has(cut)
  claim in_range(account, DateRange { ..whole, until: cut }).sum(day => day.liters)
      + in_range(account, DateRange { ..whole, since: cut + 1 }).sum(day => day.liters)
    == in_range(account, whole).sum(day => day.liters)
}

pub fn of_account(account: Account) -> List<Day> {
  // Each day has the water of all the account's meters, and each day with water is listed once.
  claim every day in result {
    day.liters == account.logs.sum(log => liters_on(day.number, log.intervals))
  }

  claim every i in 0..result.size { result[i].number == result[0].number + i }
  claim every log in account.logs {
    every interval in log.intervals {
      if interval.pulses > 0 {
        result.size > 0 and 0 <= interval.start / 86_400 - result[0].number < result.size
      }
    }
  }

  // A missing day is printed with no liters, so it mustn't have any. A day that was logged and had
  // no water isn't missing, and one that wasn't logged at all isn't shown as 0 liters.
  claim every day in result {
    if day.coverage is :missing { day.liters == 0 }
  }

  claim every day in result {
    (day.coverage is :missing) == every log in account.logs {
      every interval in log.intervals {
        not (has_anything(interval) and interval.start / 86_400 == day.number)
      }
    }
  }

  // A day is only complete if each of its seconds has an interval, but for a few that a clock
  // skipped, and no meter lost time in it.
  claim every day in result {
    if day.coverage is :complete {
      is_filled(day.number, account.logs) and every i in 0..account.logs.size {
        is_unbroken(day.number, account.logs[i].intervals, i > 0)
      }
    }
  }

  // Nor is it complete if it lacks one of the meters that serve side by side.
  claim every day in result {
    if day.coverage is :complete { side_by_side.has_all_meters(day.number, account.logs) }
  }

  roster = Roster(account.logs)
  var intervals = List<Interval>(), found = List<Interruption>()
  for index, log in account.logs {
    invariant every interval in intervals {
      has_anything(interval) and any done in account.logs { done.intervals.has(interval) }
    }

    invariant every day: Int {
      if not has_break_on(day, found) {
        every i in 0..index { is_unbroken(day, account.logs[i].intervals, i > 0) }
      }
    }

    invariant every second: Int {
      if has_skip(found, second) {
        any done in account.logs { is_skipped(second, done.intervals) }
      }
    }

    invariant every done in account.logs[..index] {
      every interval in done.intervals {
        if has_anything(interval) { intervals.has(interval) }
      }
    }

    invariant every day: Int {
      liters_on(day, intervals) == account.logs[..index].sum(done => liters_on(day, done.intervals))
    }

    used = log.intervals.filter(interval => not interval.is_empty())
    found.append(interruptions_of(account.logs, index, roster))
    intervals.append(used)
  }

  listed = days(intervals, found, roster)
  prove every day in listed {
    if day.coverage is :complete { is_filled(day.number, account.logs) }
  } by {
    fills_the_day(day, intervals, found, account.logs)
  }

  listed
}

// What holds of all the meters' intervals in one list also holds of their logs.
proof fn fills_the_day(day: Day, intervals: [Interval], found: [Interruption], logs: [MeterLog]) {
  require is_covered_as_said(day, intervals, found)
  require every interval in intervals {
    any log in logs { log.intervals.has(interval) }
  }

  require every log in logs {
    every interval in log.intervals {
      if has_anything(interval) { intervals.has(interval) }
    }
  }

  require every second: Int {
    if has_skip(found, second) {
      any log in logs { is_skipped(second, log.intervals) }
    }
  }

  claim if day.coverage is :complete { is_filled(day.number, logs) }

  (start, end) = (day.number * 86_400, (day.number + 1) * 86_400)
  own = intervals.filter(interval => interval.start / 86_400 == day.number)
  prove range_list(start, end)
      .count(second => every log in logs { not is_logged(second, log.intervals) })
    <= range_list(start, end).count(second => not is_logged(second, own))
}

// For the account, a replacement's log only starts at its swap. Where meters serve side by side,
// one that starts needn't be replacing another, so it isn't noted as a swap.
fn interruptions_of(logs: [MeterLog], index: Size, roster: Roster) -> List<Interruption> {
  require index < logs.size
  claim every day: Int {
    if not has_break_on(day, result) { is_unbroken(day, logs[index].intervals, index > 0) }
  }

  claim are_skips_of(result, logs[index].intervals)

  found = interruptions.find(logs[index].intervals)
  var arrival = swaps.of_log(logs, index) else return found
  if roster.has_side_by_side() { arrival.cause = :log_starts }
  found.map(each => if each.cause is :log_starts { arrival } else { each })
}

// Whether a clock skipped each second of the day that no meter logged, and those seconds add up to
// less than any interval length that the day was logged with.
spec fn is_filled(day: Int, logs: [MeterLog]) -> Bool {
  (start, end) = (day * 86_400, (day + 1) * 86_400)
  all_skipped = every second in start..end {
    any log in logs {
      is_logged(second, log.intervals) or is_skipped(second, log.intervals)
    }
  }

  unlogged = range_list(start, end)
    .count(second => every log in logs { not is_logged(second, log.intervals) })
  all_skipped and every log in logs {
    every interval in log.intervals {
      if has_anything(interval) and interval.start / 86_400 == day {
        unlogged < interval.minutes * 60
      }
    }
  }
}

// Whether a meter logged through this day with no loss of time, and wasn't fitted during it.
spec fn is_unbroken(day: Int, log: [Interval], is_replacement: Bool) -> Bool {
  opaque
  (start, end) = (day * 86_400, (day + 1) * 86_400)
  begins_inside = if is_replacement and log.size > 0 {
    start < after_setup(log) < end
  } else {
    starts_inside(log, start, end)
  }

  runs_through(log, start, end, 0) and not begins_inside
}

spec fn has_break_on(day: Int, found: [Interruption]) -> Bool {
  has_break(found, day * 86_400, (day + 1) * 86_400)
}

pub spec fn liters_on(day: Int, intervals: [Interval]) -> Int {
  intervals
    .filter(interval => interval.start / 86_400 == day)
    .sum(interval => interval.pulses * interval.liters_per_pulse)
}

spec fn is_covered_as_said(day: Day, intervals: [Interval], found: [Interruption]) -> Bool {
  (start, end) = (day.number * 86_400, (day.number + 1) * 86_400)
  has_interval = any interval in intervals { interval.start / 86_400 == day.number }
  match day.coverage {
    :complete => has_interval
      and is_logged_or_skipped(start, end, intervals, found)
      and lacks_little(
        start,
        end,
        intervals.filter(interval => interval.start / 86_400 == day.number),
      )
      and not has_break_on(day.number, found)
    :partial => has_interval
    :missing => not has_interval and day.liters == 0
  }
}

// Lists every day from the first that has an interval to the last.
fn days(intervals: [Interval], found: [Interruption], roster: Roster) -> List<Day> {
  // A day has the water of the intervals that began on it, and no other.
  claim every day in result { day.liters == liters_on(day.number, intervals) }

  // No day is listed twice, and no interval's day is left out.
  claim every i in 0..result.size { result[i].number == result[0].number + i }
  claim every interval in intervals {
    result.size > 0 and 0 <= interval.start / 86_400 - result[0].number < result.size
  }

  claim every day in result { is_covered_as_said(day, intervals, found) }
  claim every day in result {
    if day.coverage is :complete { not roster.too_few_all_day(day.number) }
  }

  by_day = calendar.by_day(intervals)
  numbers = by_day.keys()
  (some(first), some(last)) = (numbers.min(), numbers.max()) else return []
  var listed = List<Day>()
  for number in first..last + 1 {
    invariant every day in listed { is_covered_as_said(day, intervals, found) }
    invariant listed.size == number - first
    invariant every i in 0..listed.size { listed[i].number == first + i }

    listed.push(summarize(number, by_day.get(number) else [], found, roster))
  }

  listed
}

fn summarize(number: Int, intervals: [Interval], found: [Interruption], roster: Roster) -> Day {
  span = calendar.span_of(number)
  is_complete_together = coverage.is_complete(span, intervals, found)

  // One meter's intervals can hide the hours that another lacks, so a day that looks complete needs
  // each meter from end to end. A day that's partial anyway only misses one that has none of it.
  lacks_meter = if is_complete_together {
    roster.too_few_all_day(number)
  } else {
    not intervals.is_empty() and roster.too_few_present(number)
  }

  Day {
    number,
    liters: intervals.sum(interval => interval.liters()),
    logged_seconds: intervals.sum(interval => interval.seconds()),
    coverage: if intervals.is_empty() {
      :missing
    } else if is_complete_together and not lacks_meter {
      :complete
    } else {
      :partial
    },
    causes: notes.causes_in(span, intervals, found),
    lacks_meter,
  }
}
