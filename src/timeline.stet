// Works out when each entry's interval began and ended, from its position in a download.
import ./clock { Minutes, Time }
import ./download { Download, Entry, Event, PulseSize, Pulses }

// One entry of a meter's log, with its times.
pub data Interval {
  entry: Size,  // Its number in the log. Times can repeat, so only this identifies it.
  start: Time,
  end: Time,
  minutes: Minutes,  // Its full length, which an event may have cut short.
  pulses: Pulses,
  liters_per_pulse: PulseSize,
  event: Event?,  // What happened at its end.
} where start <= end

pub table Reason       | message: Str {
  outside_interval     | "its time is outside the interval that its position implies"
  power_returned_early | "the power returned before it was lost"
  clock_overflows      | "it ends after the last time that the clock can show"
}

pub data Misplaced { entry: Size, reason: Reason }

pub fn Interval.liters(self) -> Int { @pulses * @liters_per_pulse }

pub fn Interval.seconds(self) -> Int { @end - @start }

// An event that comes just as an interval begins leaves one with no time and no water in it.
pub fn Interval.is_empty(self) -> Bool { @start == @end and @pulses == 0 }

pub spec fn has_anything(interval: Interval) -> Bool {
  interval.start < interval.end or interval.pulses > 0
}

pub fn Interval.next_start(self) -> Time {
  if @event is some(:clock_set(time) | :power_lost(time)) { time } else { @end }
}

pub fn Interval.next_minutes(self) -> Minutes {
  if @event is some(:interval_set(minutes)) { minutes } else { @minutes }
}

// Whether this is the very next entry in the log, with none missing between them.
pub fn Interval.follows(self, previous: Interval) -> Bool { @entry == previous.entry + 1 }

// Whether this begins in the state that `previous` left the meter in.
pub fn Interval.resumes(self, previous: Interval) -> Bool {
  claim result == carries_on(previous, self)

  @start == previous.next_start() and @minutes == previous.next_minutes()
}

// The table of records in FORMAT.md: when the next interval begins, and how long it is.
pub spec fn carries_on(before: Interval, after: Interval) -> Bool {
  match before.event {
    some(:clock_set(to)) => after.start == to and after.minutes == before.minutes
    some(:power_lost(until)) => after.start == until and after.minutes == before.minutes
    some(:interval_set(minutes)) => after.start == before.end and after.minutes == minutes
    some(:dial_read(_)) | none => after.start == before.end and after.minutes == before.minutes
  }
}

pub spec fn is_logged(second: Int, intervals: [Interval]) -> Bool {
  any interval in intervals { interval.start <= second < interval.end }
}

// When each interval that isn't empty began.
pub fn starts_in(log: [Interval]) -> List<Time> {
  log.filter_map(interval => if interval.is_empty() { none } else { interval.start })
}

pub fn place(download: Download) -> List<Interval> {
  // Each entry becomes exactly one interval, with its own number and all of its pulses.
  claim if succeeds {
    result.size == download.entries.size and every i in 0..result.size {
      result[i].entry == download.header.first_entry + i
        and result[i].pulses == download.entries[i].pulses
        and result[i].liters_per_pulse == download.header.meter.liters_per_pulse
    }
  }

  // Each begins where the one before left the clock, ends as FORMAT.md says, and doesn't run past
  // the hour. So it can't be partly in one day or night and partly outside.
  claim if succeeds and result.size > 0 {
    result[0].start == download.header.start and result[0].minutes == download.header.minutes
  }

  claim if succeeds {
    every i in 1..result.size { carries_on(result[i - 1], result[i]) }
  }

  claim if succeeds {
    every i in 0..result.size {
      result[i].event == download.entries[i].record?.event
        and ends_at(download.entries[i], result[i].start, result[i].minutes, result[i].end)
    }
  }

  claim if succeeds {
    every interval in result { is_within_an_hour(interval.start, interval.end) }
  }

  header = download.header
  var intervals = List<Interval>(), start = header.start, minutes = header.minutes
  for index, entry in download.entries {
    number = header.first_entry + index
    end = end_of(entry, start, minutes) catch reason { fail Misplaced { entry: number, reason } }
    interval = Interval {
      entry: number,
      start,
      end,
      minutes,
      pulses: entry.pulses,
      liters_per_pulse: header.meter.liters_per_pulse,
      event: entry.record?.event,
    }

    intervals.push(interval)
    start = interval.next_start()
    minutes = interval.next_minutes()
  }

  intervals
}

spec fn is_within_an_hour(start: Int, end: Int) -> Bool {
  start <= end <= (start / 3600 + 1) * 3600
}

// A bare count ends at the next multiple of the interval length, and a record sooner than that.
spec fn ends_at(entry: Entry, start: Int, minutes: Minutes, end: Int) -> Bool {
  full_end = (start / (minutes * 60) + 1) * (minutes * 60)
  record = entry.record else return end == full_end
  end == record.at
    and start <= end < full_end
    and if record.event is :power_lost(until) { end <= until }
}

fn end_of(entry: Entry, start: Time, minutes: Minutes) -> Time {
  claim if succeeds {
    ends_at(entry, start, minutes, result) and is_within_an_hour(start, result)
  }

  // An entry is only refused if no time fits it.
  claim if fails {
    every end: Time { not ends_at(entry, start, minutes, end) }
  }

  length = minutes * 60
  full_end = start - start % length + length

  // This holds because each of the twelve lengths divides an hour.
  prove is_within_an_hour(start, full_end) by { cases minutes }
  record = entry.record else return Time.of(full_end) else fail Reason.clock_overflows
  if not (start <= record.at < full_end) { fail Reason.outside_interval }
  if record.event is :power_lost(until) and until < record.at { fail Reason.power_returned_early }
  record.at
}
