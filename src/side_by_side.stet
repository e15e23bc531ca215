// Guesses how many meters serve an account at once, since no file says, and finds the days that
// lack one of them. A meter that has several logs on the account counts once.
import ./accounts { MeterLog }
import ./download { Name }
import ./timeline { Interval, has_anything }

spec fn has_water_on(day: Int, log: [Interval]) -> Bool {
  any interval in log { interval.pulses > 0 and interval.start / 86_400 == day }
}

spec fn has_interval_on(day: Int, log: [Interval]) -> Bool {
  any interval in log { has_anything(interval) and interval.start / 86_400 == day }
}

// Whether the log has an interval on this day, had begun by its start and got as far as its end.
spec fn goes_across(day: Int, log: [Interval]) -> Bool {
  has_interval_on(day, log)
    and (any interval in log { has_anything(interval) and interval.start <= day * 86_400 })
    and any interval in log { interval.next_start() >= (day + 1) * 86_400 }
}

spec fn meters_with_water(day: Int, logs: [MeterLog]) -> SpecSet<Name> {
  SpecSet.of(logs.filter(log => has_water_on(day, log.intervals)).map(log => log.meter.serial))
}

spec fn meters_across(day: Int, logs: [MeterLog]) -> SpecSet<Name> {
  SpecSet.of(logs.filter(log => goes_across(day, log.intervals)).map(log => log.meter.serial))
}

// How many meters each logged water on this day and the next two.
spec fn together_from(day: Int, logs: [MeterLog]) -> Int {
  meters_with_water(day, logs)
    .intersection(meters_with_water(day + 1, logs))
    .intersection(meters_with_water(day + 2, logs))
    .size()
}

// Whether as many meters logged across this day as were ever side by side.
pub spec fn has_all_meters(day: Int, logs: [MeterLog]) -> Bool {
  every first: Int {
    together_from(first, logs) < 2 or together_from(first, logs) <= meters_across(day, logs).size()
  }
}
