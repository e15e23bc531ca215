// Times as a meter's clock shows them. There are no time zones: a change to summer time reaches us
// as a clock correction like any other.
import time

pub const seconds_per_hour = 3600
pub const seconds_per_day = 86_400

// Seconds since the clock showed 1970-01-01 00:00:00. Files hold them in 32 bits.
pub type Time = Int where 0 <= it <= 0xFFFF_FFFF

// The length of a full interval. It divides an hour, so no interval straddles an hour or a day.
pub type Minutes = Int where 1 <= it <= 60 and 60 % it == 0

pub fn date_text(day: time.DayNumber) -> Text { "{time.Date.from_day_number(day)}" }

pub fn time_text(at: Time) -> Text {
  "{date_text(at / seconds_per_day)} {duration_text(at % seconds_per_day)}"
}

pub fn duration_text(seconds: Int) -> Text {
  hours = seconds / seconds_per_hour
  "{hours.zero_pad(2)}:{(seconds / 60 % 60).zero_pad(2)}:{(seconds % 60).zero_pad(2)}"
}

expect time_text(0) == "1970-01-01 00:00:00"
expect time_text(0xFFFF_FFFF) == "2106-02-07 06:28:15"
expect duration_text(90_061) == "25:01:01"
