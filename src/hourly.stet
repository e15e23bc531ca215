// Adds up intervals by the clock hour in which they began. Hours are counted from 1970-01-01.
import ./accounts { MeterLog }
import ./clock { seconds_per_hour }
import ./timeline { Interval }

// An hour has more than 3,600 seconds if the clock went back.
pub data Use { liters: Int = 0, seconds: Int = 0 }

// A Map with an entry for each hour would take about as long to fill as the files take to read.
pub type Totals { by_day: Map<Int, [Use; 24]> }

pub spec fn liters_in(hour: Int, log: [Interval]) -> Int {
  log.sum(interval => if interval.start / 3600 == hour { interval.liters() } else { 0 })
}

pub spec fn seconds_in(hour: Int, log: [Interval]) -> Int {
  log.sum(interval => if interval.start / 3600 == hour { interval.end - interval.start } else { 0 })
}

spec fn are_totals_of(totals: Totals, log: [Interval]) -> Bool {
  every hour: Int {
    totals.at(hour).liters == liters_in(hour, log)
      and totals.at(hour).seconds == seconds_in(hour, log)
  }
}

pub spec fn are_totals_of_each(totals: [Totals], logs: [MeterLog]) -> Bool {
  totals.size == logs.size
    and every i in 0..logs.size { are_totals_of(totals[i], logs[i].intervals) }
}

// The totals of each log, in the same order.
pub fn of_logs(logs: [MeterLog]) -> List<Totals> {
  claim are_totals_of_each(result, logs)

  logs.map(log => Totals.of(log.intervals))
}

fn Totals.of(log: [Interval]) -> Totals {
  claim are_totals_of(result, log)

  var totals = Totals { by_day: Map() }
  for interval in log { totals.add_interval(interval) }
  totals
}

fn Totals.add_interval(edit self, interval: Interval) {
  claim every hour: Int {
    before = (old self).at(hour)
    if hour == interval.start / 3600 {
      @at(hour).liters == before.liters + interval.liters()
        and @at(hour).seconds == before.seconds + interval.end - interval.start
    } else {
      @at(hour) == before
    }
  }

  hour = interval.start / seconds_per_hour
  edit use = @by_day.get_or_insert_by(hour / 24, () => [Use {}; 24])[hour % 24]
  use.liters += interval.liters()
  use.seconds += interval.seconds()
}

pub fn Totals.at(self, hour: Int) -> Use {
  day = @by_day.get(hour.floor_div(24)) else return Use {}
  day[hour.floor_mod(24)]
}
