// Adds up intervals by the clock hour in which they began. Hours are counted from 1970-01-01.
import ./clock { seconds_per_hour }
import ./timeline { Interval }

// An hour has more than 3,600 seconds if the clock went back, or if several meters logged it.
pub data Use { liters: Int = 0, seconds: Int = 0 }

pub type Totals { by_hour: Map<Int, Use> }

pub fn Totals.new() -> Totals { Totals { by_hour: Map() } }

pub fn Totals.of(log: [Interval]) -> Totals {
  var totals = Totals()
  totals.add(log)
  totals
}

pub fn Totals.add(edit self, log: [Interval]) {
  for interval in log {
    edit use = @by_hour.get_or_insert(interval.start / seconds_per_hour, Use {})
    use.liters += interval.liters()
    use.seconds += interval.seconds()
  }
}

pub fn Totals.at(self, hour: Int) -> Use { @by_hour.get(hour) else Use {} }
