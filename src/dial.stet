// Compares one meter's intervals with its dial, from each reading to the next.
import ./clock { Time }
import ./download { DialLiters, Meter }
import ./timeline { Interval, has_anything }

// The intervals log[from..to], and the readings that were taken just before and just after them.
pub data Period {
  from: Size,
  to: Size,
  start: Time,
  end: Time,
  opening: DialLiters?,
  closing: DialLiters?,
  logged: Int,
}

pub table Finding | note: Str {
  agrees          | "agrees to within a pulse"
  water_lacked    | "intervals lack water"
  excess          | "intervals exceed the dial"
  ran_backward    | "dial ran backward"
}

pub type Rollovers = Int where it >= 0

// How the dial is taken to have passed zero between two readings.
pub type Turns = rolled_over(times: Rollovers) | back_through_zero

pub data Balance {
  shown: Int,  // How far the dial advanced.
  turns: Turns,
  unlogged: Int,  // Water that the dial shows but the intervals lack.
  excess: Int,    // Water that the intervals have but the dial doesn't show.
  finding: Finding,
}

fn reading(interval: Interval) -> DialLiters? {
  if interval.event is some(:dial_read(liters)) { liters } else { none }
}

spec fn liters_in(intervals: [Interval]) -> Int {
  intervals.sum(interval => interval.pulses * interval.liters_per_pulse)
}

spec fn is_reading(interval: Interval) -> Bool { interval.event is some(:dial_read(_)) }

spec fn shows(interval: Interval, dial: DialLiters?) -> Bool {
  if interval.event is some(:dial_read(liters)) { dial == liters } else { dial is none }
}

// A period runs from one reading to the next, or to an end of the log. It starts when its opening
// reading was taken, even if the entries just after that are missing.
spec fn is_period_of(period: Period, log: [Interval]) -> Bool {
  Period { from, to, .. } = period
  if not (from < to <= log.size) { return false }
  opens = if from == 0 {
    period.opening is none and period.start == log[0].start
  } else {
    is_reading(log[from - 1])
      and shows(log[from - 1], period.opening)
      and period.start == log[from - 1].end
  }

  closes = (to == log.size or is_reading(log[to - 1]))
    and shows(log[to - 1], period.closing)
    and period.end == log[to - 1].end
  opens
    and closes
    and period.logged == liters_in(log[from..to])
    and every i in from..to - 1 { not is_reading(log[i]) }
}

// Cuts the log after each reading. This goes by the log's order, so the clock can't affect it.
pub fn periods(log: [Interval]) -> List<Period> {
  // The periods share out all the water that was logged.
  claim result.sum(period => period.logged) == liters_in(log)
  claim every period in result { is_period_of(period, log) }

  // They follow one another to the end of the log. All that may be left out is a stretch with no
  // time and no water, up to the first reading.
  claim every i in 1..result.size { result[i].from == result[i - 1].to }
  claim if result.last() is some(last) { last.to == log.size }
  claim is_blank_start(log, if result.size == 0 { log.size } else { result[0].from })

  var found = List<Period>(), from: Size = 0, logged = 0
  for index, interval in log {
    invariant from <= index and logged == liters_in(log[from..index])
    invariant found.sum(period => period.logged) + logged == liters_in(log[..index])
    invariant if index == log.size { from == index }
    invariant from == 0 or from == log.size or is_reading(log[from - 1])
    invariant every i in from..index { not is_reading(log[i]) }
    invariant every period in found { is_period_of(period, log) }
    invariant if found.last() is some(last) { last.to == from }
    invariant is_blank_start(log, if found.size == 0 { from } else { found[0].from })

    logged += interval.liters()
    closing = reading(interval)
    if closing is none and index < log.size - 1 { continue }

    // A log that begins with a reading has nothing before it to report.
    if from > 0 or not log[..index + 1].all(each => each.is_empty()) {
      opening = if from == 0 { none } else { reading(log[from - 1]) }
      start = if from == 0 { log[0].start } else { log[from - 1].end }
      found.push(Period { from, to: index + 1, start, end: interval.end, opening, closing, logged })
    }

    from = index + 1
    logged = 0
  }

  found
}

spec fn is_blank_start(log: [Interval], size: Int) -> Bool {
  0 <= size <= log.size and every i in 0..size {
    not has_anything(log[i]) and (i == size - 1 or not is_reading(log[i]))
  }
}

// Whether the period's lost time, at the rate of its logged flow, would turn the dial halfway or
// more. With no logged time to give a rate, any lost time could.
pub fn Period.may_hide_turns(self, meter: Meter, log: [Interval]) -> Bool {
  var logged_seconds = 0, lost_seconds = 0
  for index in @from..@to {
    interval = log[index]
    logged_seconds += interval.seconds()
    if interval.event is some(:power_lost(until)) { lost_seconds += until - interval.end }
    if index > 0 and not interval.follows(log[index - 1]) {
      lost_seconds += max(interval.start - log[index - 1].next_start(), 0)
    }
  }

  half_turn = meter.dial_capacity() / 2
  lost_seconds > 0 and i128(lost_seconds) * @logged >= i128(half_turn) * logged_seconds
}

// Compares the water that was logged between two readings with how far the dial advanced.
pub fn balance(
  meter: Meter,
  opening: DialLiters,
  closing: DialLiters,
  logged: Int,
  may_hide_turns: Bool = false,
) -> Balance {
  require logged >= 0

  // Every liter of difference is reported, on one side only.
  claim result.shown == match result.turns {
    :rolled_over(times) => closing - opening + times * meter.dial_capacity()
    :back_through_zero => closing - opening - meter.dial_capacity()
  }

  claim result.unlogged == max(result.shown - logged, 0)
  claim result.excess == max(logged - result.shown, 0)

  // The dial only shows less than its face does for a step back through zero. That's one of less
  // than a hundredth of a turn, which comes closer to the logged water than any step forward.
  spec step_back = opening + meter.dial_capacity() - closing
  claim (result.shown < closing - opening) == (result.turns is :back_through_zero)
  claim (result.turns is :back_through_zero)
    == (not may_hide_turns and 100 * step_back < meter.dial_capacity() and every turns: Size {
      logged + step_back < (closing - opening + turns * meter.dial_capacity() - logged).abs()
    })

  // Unless turns may be hidden, rollovers don't invent over half a turn of water.
  claim if not may_hide_turns and result.turns is :rolled_over(times) and times > 0 {
    2 * result.unlogged <= meter.dial_capacity()
  }

  claim if not may_hide_turns { 2 * result.excess <= meter.dial_capacity() }

  // If they may, the dial is never a pulse behind the intervals, but would be with one turn less.
  claim if may_hide_turns { result.excess < meter.liters_per_pulse }
  claim if may_hide_turns and result.turns is :rolled_over(times) and times > 0 {
    logged - (result.shown - meter.dial_capacity()) >= meter.liters_per_pulse
  }

  // A difference is only called agreement if it's less than a pulse.
  claim match result.finding {
    :agrees => result.shown >= 0 and result.unlogged + result.excess < meter.liters_per_pulse
    :water_lacked => result.unlogged >= meter.liters_per_pulse
    :excess => result.shown >= 0 and result.excess >= meter.liters_per_pulse
    :ran_backward => result.shown < 0
  }

  capacity = meter.dial_capacity()
  on_face = closing - opening

  // A dial doesn't say how often it passed zero, so that's guessed from the logged water.
  turns: Turns = if may_hide_turns {
    :rolled_over(fewest_rollovers(logged - on_face, capacity, meter.liters_per_pulse))
  } else if is_small_step_back(capacity - on_face, logged, capacity) {
    :back_through_zero
  } else {
    :rolled_over(closest_rollovers(logged - on_face, capacity))
  }

  shown = match turns {
    :rolled_over(times) => on_face + times * capacity
    :back_through_zero => on_face - capacity
  }

  Balance {
    shown,
    turns,
    unlogged: max(shown - logged, 0),
    excess: max(logged - shown, 0),
    finding: finding(shown, logged, meter.liters_per_pulse),
  }
}

// The shortfall is how far the dial's face is behind the logged water. A healthy dial shows about
// what was logged, so this rounds that to the nearest whole turn, and half a turn up.
fn closest_rollovers(shortfall: Int, capacity: Int) -> Rollovers {
  max((shortfall + capacity / 2).floor_div(capacity), 0)
}

// Lost time can put the dial any distance ahead of the intervals, but never behind them. So this
// rounds the shortfall up to whole turns, apart from the part of a pulse that counts as agreement.
fn fewest_rollovers(shortfall: Int, capacity: Int, liters_per_pulse: Int) -> Rollovers {
  max((shortfall - (liters_per_pulse - 1)).ceil_div(capacity), 0)
}

// A step back through zero leaves the same reading as the rest of a turn forward. The two are a
// turn apart, so the step back is closer to the logged water if it's under half a turn from that.
fn is_small_step_back(step: Int, logged: Int, capacity: Int) -> Bool {
  100 * step < capacity and logged + step < capacity / 2
}

// The dial moves between pulses, so a healthy meter can differ by anything less than one.
fn finding(shown: Int, logged: Int, liters_per_pulse: Int) -> Finding {
  if shown < 0 { return :ran_backward }
  if (shown - logged).abs() < liters_per_pulse { return :agrees }
  if shown > logged { :water_lacked } else { :excess }
}
