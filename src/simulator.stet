// A simulated meter that keeps a log as a real one does. It makes the sample files, and tests use
// it to make files whose true water use is known.
import ./clock { Minutes, Time }
import ./download { Download, Entry, Event, Header, Meter, Name, Pulses, Record }

// An entry, and the meter's state when its interval began.
type Logged { entry: Entry, start: Time, minutes: Minutes }

pub type Simulator {
  account: Name,
  meter: Meter,
  pub readonly now: Time,
  minutes: Minutes,
  lifetime_liters: Int,  // The dial shows the last digits of this.
  interval_start: Time,
  interval_pulses: Pulses = 0,
  log: List<Logged> = [],
}

pub fn Simulator.new(
  account: Name,
  meter: Meter,
  now: Time,
  minutes: Minutes,
  dial: Int,
) -> Simulator {
  Simulator { account, meter, now, minutes, lifetime_liters: dial, interval_start: now }
}

pub fn Simulator.entry_count(self) -> Size { @log.size }

// Lets some of the current minute pass, in which this much water flows.
pub fn Simulator.run(edit self, seconds: Size, liters: Size) {
  require 1 <= seconds <= 60 - @now % 60

  pulses_before = @lifetime_liters / @meter.liters_per_pulse
  @lifetime_liters += liters
  @interval_pulses += @lifetime_liters / @meter.liters_per_pulse - pulses_before
  @now += seconds
  if @now % (@minutes * 60) == 0 { @close_interval(none, @now) }
}

pub fn Simulator.set_clock(edit self, to: Time) { @close_interval(:clock_set(to), to) }

// The dial is mechanical, so it still counts the water that flows while the power is off.
pub fn Simulator.lose_power(edit self, seconds: Size, liters: Size) {
  until = @now + seconds
  @close_interval(:power_lost(until), until)
  @lifetime_liters += liters
}

pub fn Simulator.set_interval(edit self, minutes: Minutes) {
  @close_interval(:interval_set(minutes), @now)
  @minutes = minutes
}

pub fn Simulator.read_dial(edit self) {
  @close_interval(:dial_read(@lifetime_liters % @meter.dial_capacity()), @now)
}

fn Simulator.close_interval(edit self, event: Event?, next_start: Time) {
  entry = Entry {
    pulses: @interval_pulses,
    record: event.map(what => Record { at: @now, event: what }),
  }

  @log.push(Logged { entry, start: @interval_start, minutes: @minutes })
  @now = next_start
  @interval_start = next_start
  @interval_pulses = 0
}

// Returns a file that holds the entries from `from` up to, but not including, `to`.
pub fn Simulator.file(self, from: Size, to: Size) -> List<u8> {
  require from < to <= @log.size

  first = @log[from]
  header = Header {
    account: @account,
    meter: @meter,
    first_entry: u32(from),
    start: first.start,
    minutes: first.minutes,
  }

  download.encode(Download { header, entries: @log[from..to].map(logged => logged.entry) })
}
