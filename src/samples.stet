// A week of downloads from three customers, which between them have every kind of interruption.
import ./accounts { File }
import ./clock { Time, seconds_per_day, seconds_per_hour }
import ./download { Meter }
import ./simulator { Simulator }

pub fn files() -> List<File> { brewery() + laundry() + school() }

// A time in January 2027.
fn january(day: Int, hour: Int = 0, minute: Int = 0) -> Time {
  1_798_761_600 + (day - 1) * seconds_per_day + hour * seconds_per_hour + minute * 60
}

// Liters per minute while a customer is open, from 07:00 to 19:00, and at all hours from a leak.
data Demand { open: Size, leak: Size = 0 }

fn run_until(edit meter: Simulator, end: Time, demand: Demand) {
  while meter.now < end {
    hour = meter.now / seconds_per_hour
    percent = if 7 <= hour % 24 < 19 { 60 + hour * 37 % 80 } else { 0 }  // This varies by the hour.
    meter.run(60, demand.leak + demand.open * percent / 100)
  }
}

// Its downloads overlap, its clock goes back an hour, its power fails and its dial rolls over.
fn brewery() -> List<File> {
  demand = Demand { open: 120 }
  model = Meter { serial: "B-1001", liters_per_pulse: 10, dial_digits: 7 }
  var meter = Simulator("BREWERY", model, january(1), 15, dial: 9_900_000)
  meter.read_dial()
  run_until(edit meter, january(2, 6), demand)
  second_start = meter.entry_count()
  run_until(edit meter, january(2, 11), demand)
  meter.set_clock(january(2, 10))
  run_until(edit meter, january(4), demand)
  meter.read_dial()
  first_end = meter.entry_count()
  run_until(edit meter, january(5, 9, 20), demand)
  meter.lose_power(seconds: 130 * 60, liters: 15_000)
  run_until(edit meter, january(8), demand)
  meter.read_dial()
  [
    File { name: "brewery-1.wmp", contents: meter.file(0, first_end) },
    File { name: "brewery-2.wmp", contents: meter.file(second_start, meter.entry_count()) },
  ]
}

// Its meter is swapped, and part of the new one's log is never downloaded.
fn laundry() -> List<File> {
  demand = Demand { open: 60 }
  old_model = Meter { serial: "L-17", liters_per_pulse: 100, dial_digits: 8 }
  var removed = Simulator("LAUNDRY", old_model, january(1), 30, dial: 48_211_350)
  removed.read_dial()
  run_until(edit removed, january(3, 10, 10), demand)
  removed.read_dial()

  new_model = Meter { serial: "L-2040", liters_per_pulse: 1, dial_digits: 9 }
  var fitted = Simulator("LAUNDRY", new_model, january(3, 10, 50), 15, dial: 0)
  fitted.read_dial()
  run_until(edit fitted, january(5, 16), demand)
  first_end = fitted.entry_count()
  run_until(edit fitted, january(7, 8), demand)
  second_start = fitted.entry_count()
  run_until(edit fitted, january(8), demand)
  fitted.read_dial()
  [
    File { name: "laundry-old.wmp", contents: removed.file(0, removed.entry_count()) },
    File { name: "laundry-new-1.wmp", contents: fitted.file(0, first_end) },
    File { name: "laundry-new-2.wmp", contents: fitted.file(second_start, fitted.entry_count()) },
  ]
}

// It springs a leak, loses power for part of one night, and then logs shorter intervals.
fn school() -> List<File> {
  leaking = Demand { open: 20, leak: 4 }
  model = Meter { serial: "S-330", liters_per_pulse: 10, dial_digits: 8 }
  var meter = Simulator("SCHOOL", model, january(1), 15, dial: 2_750_000)
  meter.read_dial()
  run_until(edit meter, january(2, 12), Demand { open: 20 })
  meter.set_clock(january(2, 12, 3))
  run_until(edit meter, january(3, 15), Demand { open: 20 })
  run_until(edit meter, january(5, 2, 5), leaking)
  meter.lose_power(seconds: 40 * 60, liters: 160)
  run_until(edit meter, january(6, 9), leaking)
  meter.set_interval(5)
  run_until(edit meter, january(8), leaking)
  meter.read_dial()
  [File { name: "school.wmp", contents: meter.file(0, meter.entry_count()) }]
}
