// When each night begins and ends. A night has the number of the day on which it ends.
import ./clock { Time, seconds_per_day, seconds_per_hour }
import ./spans { Span }

pub type Hour = Int where 0 <= it <= 23

// When night is. If `from` is the later hour, a night begins on the evening before its date.
pub data Hours { from: Hour, to: Hour } where from != to

// The night of this day, stated apart from the code that works it out.
pub spec fn night_of(day: Int, hours: Hours) -> (Int, Int) {
  first_day = if hours.from < hours.to { day } else { day - 1 }
  (first_day * 86_400 + hours.from * 3600, day * 86_400 + hours.to * 3600)
}

fn Hours.start_offset(self) -> Int {
  (if @from > @to { @from - 24 } else { @from }) * seconds_per_hour
}

pub fn Hours.window(self, day: Int) -> Span {
  midnight = day * seconds_per_day
  Span { start: midnight + @start_offset(), end: midnight + @to * seconds_per_hour }
}

// The day of the last night that began at or before this time.
pub fn Hours.latest_night(self, time: Time) -> Int {
  (time - @start_offset()).floor_div(seconds_per_day)
}

pub fn Hours.includes(self, time: Time) -> Bool { time < @window(@latest_night(time)).end }

// The days of the first night that ends after the earliest time, and of the last that has begun by
// the latest. If there's no such night, the first is after the last.
pub fn nights_spanned(times: [Time], hours: Hours) -> (Int, Int) {
  claim every day: Int {
    (start, end) = night_of(day, hours)
    (result.0 <= day <= result.1)
      == ((any time in times { time < end }) and any time in times { start <= time })
  }

  (some(earliest), some(latest)) = (times.min(), times.max()) else return (0, -1)
  first = hours.latest_night(earliest) + if hours.includes(earliest) { 0 } else { 1 }
  (first, hours.latest_night(latest))
}
