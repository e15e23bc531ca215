// Joins one meter's downloads into a single log that has each entry once.
import ./timeline { Interval, carries_on }

// Two downloads can't both be right about this entry.
pub data Conflict { entry: Size }

// The entries that have been seen so far, by their numbers.
pub type Joiner { pub readonly seen: Map<Int, Interval> = Map() }
  claim every number, interval in @seen { interval.entry == number }

pub fn Joiner.new() -> Joiner { Joiner {} }

pub spec fn Joiner.holds(self, interval: Interval) -> Bool { @seen.get(interval.entry) == interval }

// Downloads may be added in any order, and any number of times.
pub fn Joiner.add(edit self, download: [Interval]) {
  // Nothing is lost, changed or made up.
  claim if succeeds {
    every interval in download { @holds(interval) }
  }

  claim every _, interval in old @seen { @holds(interval) }
  claim every _, interval in @seen { (old self).holds(interval) or download.has(interval) }

  // A download is only refused over an entry that's already known to be different.
  claim if fails {
    any interval in download { @seen.has(interval.entry) and not @holds(interval) }
  }

  for interval in download {
    if @seen.get(interval.entry) is some(known) {
      if known != interval { fail Conflict { entry: interval.entry } }
    } else {
      @seen[interval.entry] = interval
    }
  }
}

// Returns the log in the order that the meter wrote it. Entries that no download has are absent.
pub fn Joiner.finish(self) -> List<Interval> {
  // Every entry that was seen is there exactly once, and there's nothing else.
  claim if succeeds {
    every _, interval in @seen { result.has(interval) }
  }

  claim if succeeds {
    every interval in result { @holds(interval) }
  }

  claim if succeeds {
    every i in 1..result.size { result[i - 1].entry < result[i].entry }
  }

  // It fails just when two entries in a row disagree about the clock.
  claim fails == any number, after in @seen {
    @seen.get(number - 1) is some(before) and not carries_on(before, after)
  }

  var log = @seen.values()
  log.sort_by(interval => interval.entry)

  // Downloads that meet without overlapping have to agree about the clock where they meet.
  for i in 1..log.size {
    if log[i].follows(log[i - 1]) and not log[i].resumes(log[i - 1]) {
      fail Conflict { entry: log[i].entry }
    }
  }

  log
}
