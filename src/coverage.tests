import ./helpers { at, counts, log_of, record }

// Whether the time from 01:00 to 04:00 was fully logged.
fn has_window(log: [Interval]) -> Bool {
  is_complete(Span { start: at(1), end: at(4) }, log, interruptions.find(log))
}

test "a log has to reach both ends of the window" {
  expect has_window(log_of(at(1), counts(3, 1)))
  expect not has_window(log_of(at(1, 0, 1), counts(3, 1)))
  expect not has_window(log_of(at(1), counts(2, 1) + record(at(3, 59, 59), :dial_read(0))))
  expect not has_window([])
}

test "a power loss only matters if it's inside the window" {
  before = record(at(0, 30), :power_lost(at(1)))
  expect has_window(log_of(at(0), before + counts(3, 1) + record(at(4), :power_lost(at(5)))))
  expect not has_window(log_of(at(1), record(at(1, 30), :power_lost(at(1, 30))) + counts(3, 1)))
}

test "a clock that's set back loses no time, and one that's set forward has to skip an interval" {
  expect has_window(log_of(at(1), record(at(1, 30), :clock_set(at(1))) + counts(3, 1)))
  expect has_window(log_of(at(1), record(at(1, 30), :clock_set(at(2, 29, 59))) + counts(2, 1)))
  expect not has_window(log_of(at(1), record(at(1, 30), :clock_set(at(2, 30))) + counts(2, 1)))
}

test "a skip only counts where it's in the window and isn't logged on another pass" {
  expect has_window(log_of(at(-9), record(at(-9), :clock_set(at(1, 59))) + counts(3, 1)))
  there_and_back = record(at(1), :clock_set(at(9))) + record(at(9), :clock_set(at(1, 59)))
  expect has_window(log_of(at(1), there_and_back + counts(3, 1)))
}

test "skips are measured against the shortest interval length in the window" {
  (skipped, expected) = each((299, true), (300, false))
  skip = record(at(1), :clock_set(at(1, 0, skipped))) + counts(2, 1)
  expect has_window(log_of(at(1), skip + record(at(3), :interval_set(5)) + counts(12, 1)))
    == expected
}

test "a skip excuses no second that it didn't skip" {
  // The log starts after the window, and is set back to a second after the window began.
  set_back = record(at(5), :clock_set(at(1, 0, 1))) + counts(1, 1)
  expect not has_window(
    log_of(at(5), set_back + record(at(2), :clock_set(at(2, 0, 1))) + counts(2, 1))
  )
}

test "a clock that falls back to 1970 and is put right spoils no earlier window" {
  reset = record(at(9), :clock_set(0)) + counts(2, 1) + record(7200, :clock_set(at(11)))
  expect has_window(log_of(at(1), counts(8, 1) + reset))
}

test "an hour that's lost on its second pass is missing, though its first pass was logged" {
  set_back = counts(3, 1) + record(at(4), :clock_set(at(3)))
  expect not has_window(log_of(at(1), set_back + record(at(3), :power_lost(at(4))) + counts(1, 1)))
  expect not has_window(log_of(at(1), set_back))
  expect not has_window(log_of(at(1), set_back) + log_of(at(4), counts(1, 1), first_entry: 5))
}

test "entries that weren't downloaded are missing, even if the times on both sides meet" {
  hour = each(1..=4)
  before = log_of(at(0), counts(hour, 1))
  expect not has_window(before + log_of(at(hour), counts(5, 1), first_entry: 9))
}

test "missing entries that don't fit in their gap may have been in the window" {
  before = log_of(at(-2), counts(1, 1))
  expect has_window(before + log_of(at(1), counts(5, 1), first_entry: 3))
  expect not has_window(before + log_of(at(1), counts(5, 1), first_entry: 4))

  through = log_of(at(0), counts(4, 1))
  expect has_window(through + log_of(at(6), counts(1, 1), first_entry: 6))
  expect not has_window(through + log_of(at(6), counts(1, 1), first_entry: 7))
}

test "an earlier pass reaches as far back as the entries before the first could" {
  (first_entry, expected) = each((0, true), (5, true), (6, false))
  entries = record(at(9), :clock_set(at(1))) + counts(9, 1)
  expect has_window(log_of(at(9), entries, first_entry: u32(first_entry))) == expected
}
