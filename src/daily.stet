// Totals an account's use for each day, from its intervals alone. The dial plays no part.
import ./accounts { Account }
import ./clock { seconds_per_day }
import ./interruptions { Cause, Interruption, Span }
import ./timeline { Interval }

pub type Coverage = complete | partial | missing

pub data Day {
  number: Int,  // Days since 1970-01-01.
  liters: Int,
  logged_seconds: Int,  // This can be more than a day if the clock was set back.
  coverage: Coverage,
  causes: List<Cause>,  // What interrupted it.
}

pub fn of_account(account: Account) -> List<Day> {
  // Each day has the water of all the account's meters, and each day with water is listed once.
  claim every day in result {
    day.liters == account.logs.sum(log => liters_on(day.number, log.intervals))
  }

  claim every i in 0..result.size { result[i].number == result[0].number + i }
  claim every log in account.logs {
    every interval in log.intervals {
      if interval.pulses > 0 {
        result.size > 0 and 0 <= interval.start / 86_400 - result[0].number < result.size
      }
    }
  }

  var intervals = List<Interval>(), found = List<Interruption>()
  for index, log in account.logs {
    invariant every done in account.logs[..index] {
      every interval in done.intervals {
        if interval.pulses > 0 { intervals.has(interval) }
      }
    }

    invariant every day: Int {
      liters_on(day, intervals) == account.logs[..index].sum(done => liters_on(day, done.intervals))
    }

    used = log.intervals.filter(interval => not interval.is_empty())
    for each in interruptions.find(log.intervals) {
      // A new meter's log may begin by setting its clock, so the swap is put at its first real
      // interval.
      if index > 0 and each.cause is :log_starts and used.first() is some(first) {
        found.push(interruptions.instant(:meter_swap, first.start))
      } else {
        found.push(each)
      }
    }

    intervals.append(used)
  }

  days(intervals, found)
}

spec fn liters_on(day: Int, intervals: [Interval]) -> Int {
  intervals
    .filter(interval => interval.start / 86_400 == day)
    .sum(interval => interval.pulses * interval.liters_per_pulse)
}

// Lists every day from the first that has an interval to the last.
fn days(intervals: [Interval], found: [Interruption]) -> List<Day> {
  // A day has the water of the intervals that began on it, and no other.
  claim every day in result { day.liters == liters_on(day.number, intervals) }

  // No day is listed twice, and no interval's day is left out.
  claim every i in 0..result.size { result[i].number == result[0].number + i }
  claim every interval in intervals {
    result.size > 0 and 0 <= interval.start / 86_400 - result[0].number < result.size
  }

  by_day = intervals.group_by(interval => interval.start / seconds_per_day)
  numbers = by_day.keys()
  (some(first), some(last)) = (numbers.min(), numbers.max()) else return []
  var listed = List<Day>()
  for number in first..last + 1 {
    invariant listed.size == number - first
    invariant every i in 0..listed.size { listed[i].number == first + i }

    listed.push(summarize(number, by_day.get(number) else [], found))
  }

  listed
}

fn summarize(number: Int, intervals: [Interval], found: [Interruption]) -> Day {
  span = Span { start: number * seconds_per_day, end: (number + 1) * seconds_per_day }
  coverage: Coverage = if intervals.is_empty() {
    :missing
  } else if interruptions.is_complete(span, intervals, found) {
    :complete
  } else {
    :partial
  }

  Day {
    number,
    liters: intervals.sum(interval => interval.liters()),
    logged_seconds: intervals.sum(interval => interval.seconds()),
    coverage,
    causes: interruptions.causes_in(span, intervals, found),
  }
}
