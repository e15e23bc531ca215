import ./helpers { at, counts, download_of, record }

fn times(start: Time, entries: [Entry]) -> List<(Int, Int)> {
  place(download_of(start, entries, minutes: 15)).map(each => (Int(each.start), Int(each.end)))
}

test "bare counts follow one another, on multiples of the interval length" {
  expect times(at(23, 37), counts(3, 1))
    == [(at(23, 37), at(23, 45)), (at(23, 45), at(24)), (at(24), at(24, 15))]
}

test "after a clock correction, counts go on from the new time" {
  expect times(at(2), record(at(2, 5), :clock_set(at(1, 50))) + counts(2, 1))
    == [(at(2), at(2, 5)), (at(1, 50), at(2)), (at(2), at(2, 15))]
  expect times(at(2), record(at(2), :clock_set(at(3))) + counts(1, 1))
    == [(at(2), at(2)), (at(3), at(3, 15))]
}

test "after a power loss, counts go on from when it ended" {
  expect times(at(2), record(at(2, 5), :power_lost(at(30, 20))) + counts(1, 1))
    == [(at(2), at(2, 5)), (at(30, 20), at(30, 30))]
}

test "a new interval length applies at once" {
  expect times(at(2), record(at(2, 5), :interval_set(60)) + counts(2, 1))
    == [(at(2), at(2, 5)), (at(2, 5), at(3)), (at(3), at(4))]
}

test "a dial reading splits an interval in two" {
  expect times(at(2), record(at(2, 5), :dial_read(0)) + counts(1, 1))
    == [(at(2), at(2, 5)), (at(2, 5), at(2, 15))]
}

test "an entry whose times can't be right is refused" {
  expect times(
    at(2),
    counts(1, 1) + record(each(at(2, 14, 59), at(2, 30)), :dial_read(0)),
  ) fails Misplaced { entry: 1, reason: :outside_interval }
  expect times(at(2), record(at(2, 5), :power_lost(at(2, 4, 59)))) fails Misplaced {
    entry: 0,
    reason: :power_returned_early,
  }

  expect times(0xFFFF_FFFF, counts(1, 1)) fails Misplaced { entry: 0, reason: :clock_overflows }
}
