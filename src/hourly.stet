// Adds up intervals by the clock hour in which they began. Hours are counted from 1970-01-01.
import ./clock { seconds_per_hour }
import ./timeline { Interval }

// An hour has more than 3,600 seconds if the clock went back, or if several meters logged it.
pub data Use { liters: Int = 0, seconds: Int = 0 }

// A Map with an entry for each hour would take about as long to fill as the files take to read.
pub type Totals { by_day: Map<Int, [Use; 24]> }

pub fn Totals.new() -> Totals { Totals { by_day: Map() } }

pub fn Totals.of(log: [Interval]) -> Totals {
  var totals = Totals()
  totals.add(log)
  totals
}

pub fn Totals.add(edit self, log: [Interval]) {
  for interval in log {
    hour = interval.start / seconds_per_hour
    edit use = @by_day.get_or_insert_by(hour / 24, () => [Use {}; 24])[hour % 24]
    use.liters += interval.liters()
    use.seconds += interval.seconds()
  }
}

pub fn Totals.at(self, hour: Int) -> Use {
  day = @by_day.get(hour.floor_div(24)) else return Use {}
  day[hour.floor_mod(24)]
}
