// Compares one meter's intervals with its dial, from each reading to the next.
import ./download { DialLiters, Meter }
import ./timeline { Interval }

// The intervals log[from..to], and the readings that were taken just before and just after them.
pub data Period { from: Size, to: Size, opening: DialLiters?, closing: DialLiters?, logged: Int }

pub table Finding | note: Str {
  agrees          | "agrees to within a pulse"
  water_lacked    | "intervals lack water"
  excess          | "intervals exceed the dial"
  ran_backward    | "dial ran backward"
}

pub data Balance {
  shown: Int,  // How far the dial advanced.
  rollovers: Int,
  unlogged: Int,  // Water that the dial shows but the intervals lack.
  excess: Int,    // Water that the intervals have but the dial doesn't show.
  finding: Finding,
}

fn reading(interval: Interval) -> DialLiters? {
  if interval.event is some(:dial_read(liters)) { liters } else { none }
}

spec fn liters_in(intervals: [Interval]) -> Int {
  intervals.sum(interval => interval.pulses * interval.liters_per_pulse)
}

// Cuts the log after each reading. This goes by the log's order, so the clock can't affect it.
pub fn periods(log: [Interval]) -> List<Period> {
  // The periods share out all the water that was logged.
  claim result.sum(period => period.logged) == liters_in(log)
  claim every period in result {
    period.from < period.to <= log.size
      and period.logged == liters_in(log[period.from..period.to])
      and period.opening == (if period.from == 0 { none } else { reading(log[period.from - 1]) })
      and period.closing == reading(log[period.to - 1])
  }

  var found = List<Period>(), from: Size = 0, logged = 0
  for index, interval in log {
    invariant from <= index and logged == liters_in(log[from..index])
    invariant found.sum(period => period.logged) + logged == liters_in(log[..index])
    invariant if index == log.size { logged == 0 }

    logged += interval.liters()
    closing = reading(interval)
    if closing is not none or index == log.size - 1 {
      opening = if from == 0 { none } else { reading(log[from - 1]) }
      found.push(Period { from, to: index + 1, opening, closing, logged })
      from = index + 1
      logged = 0
    }
  }

  found
}

// A dial doesn't say how often it rolled over, so this takes the count that comes closest to what
// was logged. A small step back is then reported as one, and not as almost a whole turn of water.
pub fn balance(meter: Meter, opening: DialLiters, closing: DialLiters, logged: Int) -> Balance {
  require logged >= 0

  // Every liter of difference is reported, on one side only.
  claim result.shown == closing - opening + result.rollovers * meter.dial_capacity()
  claim result.unlogged == max(result.shown - logged, 0)
  claim result.excess == max(logged - result.shown, 0)

  // Rollovers never make the dial show less than its face does, or invent over half a turn of
  // water.
  claim result.rollovers >= 0
  claim if result.rollovers > 0 { 2 * result.unlogged <= meter.dial_capacity() }
  claim 2 * result.excess <= meter.dial_capacity()

  capacity = meter.dial_capacity()
  on_face = closing - opening
  rollovers = max((logged - on_face + capacity / 2).floor_div(capacity), 0)
  shown = on_face + rollovers * capacity
  Balance {
    shown,
    rollovers,
    unlogged: max(shown - logged, 0),
    excess: max(logged - shown, 0),
    finding: finding(shown, logged, meter.liters_per_pulse),
  }
}

// The dial moves between pulses, so a healthy meter can differ by anything less than one.
fn finding(shown: Int, logged: Int, liters_per_pulse: Int) -> Finding {
  if shown < 0 { return :ran_backward }
  if (shown - logged).abs() < liters_per_pulse { return :agrees }
  if shown > logged { :water_lacked } else { :excess }
}
