import ./accounts { MeterLog }
import ./clock { Time }
import ./helpers { at, counts, download_of, log_of }

fn log_from(start: Time, serial: Str) -> MeterLog {
  meter = download_of(start, [], serial: serial).header.meter
  MeterLog { meter, intervals: log_of(start, counts(30, 1)) }
}

test "a swap is noted once, on the day when the new log starts, whatever the time" {
  fitted = at(each(1..=72), 0, each(-1, 0, 1))
  account = Account { name: "MILL", logs: [log_from(at(0), "M-1"), log_from(fitted, "M-2")] }
  noted = of_account(account).filter(day => day.causes.has(:meter_swap))
  expect noted.map(day => day.number) == [fitted / 86_400]
}
