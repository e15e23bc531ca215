import ./download { Download }
import ./helpers { at, counts, download_of, record }
import ./timeline

fn joined(downloads: [Download]) -> List<Interval> {
  var joiner = Joiner.new()
  for download in downloads { joiner.add(timeline.place(download)) }
  joiner.finish()
}

// The hour from 02:00 passes twice, with the same count both times.
fn repeated_hour() -> List<Interval> {
  timeline.place(download_of(at(1), counts(2, 5) + record(at(3), :clock_set(at(2))) + counts(2, 5)))
}

test "a repeated hour counts twice, and a repeated download once" {
  log = repeated_hour()
  var joiner = Joiner.new()
  for part in [log[3..], log[..4], log[1..2], log[..4]] { joiner.add(part) }
  expect joiner.finish() == log
  expect joiner.finish().sum(interval => interval.pulses) == 20
}

type Position = Int where 0 <= it <= 5

test "any parts of a log join into the entries that they hold" (parts: List<(Position, Position)>) {
  log = repeated_hour()
  var joiner = Joiner.new()
  for (from, to) in parts { joiner.add(log[from..max(from, to)]) }
  expect joiner.finish()
    == log.filter(interval => parts.any(((from, to)) => from <= interval.entry < to))
}

test "overlapping downloads that differ in a count or a time are refused" {
  first = download_of(at(0), counts(3, 5))
  expect joined([first, download_of(at(2), counts(2, 6), first_entry: 2)]) fails Conflict {
    entry: 2,
  }

  expect joined([first, download_of(at(3), counts(2, 5), first_entry: 2)]) fails Conflict {
    entry: 2,
  }
}

test "downloads that meet have to agree about the time and the interval length" {
  first = download_of(at(0), counts(3, 5))
  expect joined([first, download_of(at(3), counts(1, 5), first_entry: 3)]).size == 4
  expect joined([first, download_of(at(2), counts(1, 5), first_entry: 3)]) fails Conflict {
    entry: 3,
  }

  expect joined([
    first,
    download_of(at(3), counts(1, 5), first_entry: 3, minutes: 5),
  ]) fails Conflict { entry: 3 }
}
