// Generates a district: a few accounts, whose meters serve side by side, or are swapped, passed on
// to the next account or brought back, and have different pulse sizes. Beside the files, it keeps a
// record of what really happened.
import random { Rng }
import ./accounts { File }
import ./clock { Minutes, Time }
import ./download { Meter, Name }
import ./helpers { at }
import ./simulator { Simulator }

// Up to a minute of real time while the power was on. It doesn't pass a whole minute on the clock.
pub data Tick { clock: Int, seconds: Int, pulses: Int, entry: Int, minutes: Int }

// An outage or a clock correction, with the times just before and just after it.
pub data Shift { from: Int, to: Int }

// `liters` is all that has passed through the meter, which the dial shows the last digits of.
pub data Reading { clock: Int, liters: Int, entry: Int }

// Time that the files show to be lost at an entry: an outage's length, or how far the clock moved
// forward across the missing entries that begin there.
pub data Loss { entry: Int, seconds: Int }

// The time that one meter spent on one account.
pub data Service {
  account: Name,
  meter: Meter,
  start: Int,
  earlier_seconds: Int,  // The number of its first entry, times its interval length.
  end: Int = 0,
  known: List<Tick> = [],  // Those whose entries were downloaded.
  lost: List<Tick> = [],
  outages: List<Shift> = [],
  corrections: List<Shift> = [],
  losses: List<Loss> = [],
  readings: List<Reading> = [],  // Only those that were downloaded.
}

// The services are in the order that the reports list them.
pub data District { services: List<Service>, files: List<File> }

// Which entries may be missing from the downloads. The files show exactly which time was lost only
// if no record is among them.
pub type Gaps = only_counts | any_entries

// A simulated meter, and what the record needs to know about it.
type Device { simulator: Simulator, meter: Meter, minutes: Minutes, liters: Int }

pub fn generate(seed: u64, gaps: Gaps) -> District {
  var rng = random.new(seed), services = List<Service>(), files = List<File>()
  var removed: Device? = none
  for account in ["MILL", "BAKERY", "ZOO"].first_items(rng.between(1, 3)) {
    var now = at(rng.between(18, 26), 0, -duration(edit rng))
    is_side_by_side = rng.chance(0.15)
    for index in 0..rng.between(1, 3) {
      var device = if index == 0 and rng.chance(0.5) and removed is some(used) {
        copy used
      } else {
        new_device(edit rng, "{rng.below(10)}-{services.size}", now)
      }

      steady_days = if is_side_by_side { rng.between(1, 4) } else { 0 }
      services.push(serve(edit rng, edit device, account, gaps, edit files, steady_days))

      // A replacement is fitted at once or later, and its clock may be behind this one's.
      if not is_side_by_side { now = device.simulator.now }
      now += rng.between(-1, 1) * duration(edit rng)
      removed = device
    }
  }

  // The last meter may go back and forth between its account and the first.
  var traveler = removed else panic("every account has a meter")
  accounts = [copy services[0].account, copy services[services.size - 1].account]
  for trip in 0..if accounts[0] == accounts[1] { 0 } else { rng.below(4) } {
    services.push(serve(edit rng, edit traveler, accounts[trip % 2], gaps, edit files))
  }

  services.sort_by(service => (service.account[..], service.end, service.meter.serial[..]))
  rng.shuffle(edit files)
  District { services, files }
}

// A few seconds, whole hours, or anything up to four hours.
fn duration(edit rng: Rng) -> Size {
  match rng.below(3) {
    0 => rng.below(90)
    1 => rng.below(5) * 3600
    else => rng.below(4 * 3600)
  }
}

fn interval_length(edit rng: Rng) -> Minutes { [1, 4, 15, 30, 60][rng.below(5)] }

// Its dial is close to rolling over, but it never loses the half turn that would hide that.
fn new_device(edit rng: Rng, serial: Name, now: Time) -> Device {
  meter = Meter {
    serial,
    liters_per_pulse: [1, 7, 10, 1000][rng.below(4)],
    dial_digits: rng.between(7, 12),
  }

  (minutes, liters) = (interval_length(edit rng), 10.pow(meter.dial_digits) - rng.below(9000) - 1)
  Device {
    simulator: Simulator("SPARE", meter, now, minutes, dial: liters),
    meter,
    minutes,
    liters,
  }
}

// Runs the meter on an account, and downloads its log. It ends with a reading, so that no water is
// left in an interval that hasn't been logged yet.
fn serve(
  edit rng: Rng,
  edit device: Device,
  account: Name,
  gaps: Gaps,
  edit files: List<File>,
  steady_days: Int = 0,
) -> Service {
  first = device.simulator.entry_count()
  var service = Service {
    account,
    meter: device.meter,
    start: device.simulator.now,
    earlier_seconds: first * device.minutes * 60,
  }

  var records = Set<Int>()
  if rng.chance(0.5) { device.read_dial(edit service) }
  device.flow(edit service, 1 + duration(edit rng) + steady_days * 86_400, 9)
  for _ in 0..rng.below(9) {
    if rng.chance(0.5) {
      records.add(device.simulator.entry_count())
      device.interrupt(edit rng, edit service)
    } else {
      device.flow(
        edit service,
        duration(edit rng) * [1, 1, 6][rng.below(3)],
        [0, 1, 20][rng.below(3)],
      )
    }
  }

  device.read_dial(edit service)
  service.end = device.simulator.now
  end = device.simulator.entry_count()

  // The first and the last entry are always downloaded.
  var missing = Set<Int>()
  for _ in 0..rng.below(3) {
    from = if rng.chance(0.5) and rng.choice(service.readings) is some(reading) {
      reading.entry + 1
    } else {
      rng.between(first, end)
    }

    for entry in max(from, first + 1)..min(from + rng.between(1, 40), end - 1) {
      if gaps is :any_entries or not records.has(entry) { missing.add(entry) }
    }
  }

  service.lost = service.known.filter(tick => missing.has(tick.entry))
  service.known.retain(tick => not missing.has(tick.entry))
  service.readings.retain(reading => not missing.has(reading.entry))
  service.losses.retain(loss => not missing.has(loss.entry))
  for entry in missing {
    if missing.has(entry - 1) { continue }
    var next = entry
    while missing.has(next) { next += 1 }
    seconds = max(device.start_of(next) - device.start_of(entry), 0)
    service.losses.push(Loss { entry, seconds })
  }

  // Downloads may meet, overlap or repeat.
  var from = first, cut = first
  for entry in first..=end {
    if entry == end or missing.has(entry) or rng.below(end - first) < 2 {
      if cut < entry {
        files.push(device.file(account, rng.between(from, cut), entry))
      }

      cut = entry
    }

    if missing.has(entry) { (from, cut) = (entry + 1, entry + 1) }
  }

  if rng.choice(files) is some(again) { files.push(again) }
  service
}

fn Device.flow(edit self, edit service: Service, seconds: Int, liters_per_tick: Size) {
  end = @simulator.now + seconds
  while @simulator.now < end {
    clock = @simulator.now
    size = @meter.liters_per_pulse
    tick = Tick {
      clock,
      seconds: min(60 - clock % 60, end - clock),
      pulses: (@liters + liters_per_tick) / size - @liters / size,
      entry: @simulator.entry_count(),
      minutes: @minutes,
    }

    service.known.push(tick)
    @liters += liters_per_tick
    @simulator.run(tick.seconds, liters_per_tick)
  }
}

fn Device.interrupt(edit self, edit rng: Rng, edit service: Service) {
  from = @simulator.now
  match rng.below(4) {
    0 => {
      liters = rng.below(2) * rng.below(3000)
      @liters += liters
      @simulator.lose_power(duration(edit rng) * [1, 1, 12][rng.below(3)], liters)
      service.outages.push(Shift { from, to: @simulator.now })
      service.losses.push(Loss {
        entry: @simulator.entry_count() - 1,
        seconds: @simulator.now - from,
      })
    }
    1 => {
      @simulator.set_clock(from + [-1, -1, 1][rng.below(3)] * duration(edit rng))
      service.corrections.push(Shift { from, to: @simulator.now })
    }
    2 => {
      @minutes = interval_length(edit rng)
      @simulator.set_interval(@minutes)
    }
    else => @read_dial(edit service)
  }
}

fn Device.read_dial(edit self, edit service: Service) {
  service.readings.push(Reading {
    clock: @simulator.now,
    liters: @liters,
    entry: @simulator.entry_count(),
  })

  @simulator.read_dial()
}

fn Device.download(self, from: Size, to: Size) -> download.Download {
  download.decode(@simulator.file(from, to)) catch _ { panic("the file is valid") }
}

fn Device.start_of(self, entry: Size) -> Time { @download(entry, entry + 1).header.start }

fn Device.file(self, account: Name, from: Size, to: Size) -> File {
  var decoded = @download(from, to)
  decoded.header.account = account
  File { name: "{@meter.serial}-{from}-{to}", contents: download.encode(decoded) }
}
