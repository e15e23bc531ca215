import ./download { Entry }
import ./helpers { at, counts, first_day, log_of, record }

// The verdicts on an hourly log that starts at midnight, where night is from 01:00 to 04:00.
fn verdicts(entries: [Entry]) -> List<Verdict> {
  judge(log_of(at(0), entries), Hours { from: 1, to: 4 }).map(night => night.verdict)
}

test "one dry interval stops the flow, but only if it's in the night" {
  dry_hour = each(0..5)
  expected: Verdict = if 1 <= dry_hour < 4 { :stopped } else { :continuous }
  expect verdicts(counts(dry_hour, 1) + counts(1, 0) + counts(5, 1)) == [expected]
}

test "a dry moment before a record isn't a stop, but a dry interval that a record splits is" {
  split = counts(2, 1) + record(at(2, 0, 5), :dial_read(0))
  expect verdicts(split + counts(3, 1)) == [Verdict.continuous]
  expect verdicts(split + counts(1, 0) + counts(2, 1)) == [Verdict.stopped]
}

test "an hour that passes twice has to have flow both times" {
  set_back = record(at(3), :clock_set(at(2)))
  expect verdicts(counts(3, 1) + set_back + counts(2, 1)) == [Verdict.continuous]
  expect verdicts(counts(3, 1) + set_back + counts(1, 0) + counts(1, 1)) == [Verdict.stopped]
  expect verdicts(counts(2, 1) + counts(1, 0) + set_back + counts(2, 1)) == [Verdict.stopped]
}

test "a night that loses even a second isn't judged" {
  event: download.Event = :power_lost(at(2, 30, each(0, 1)))
  expect verdicts(counts(2, 1) + record(at(2, 30), event, 1) + counts(3, 1)) == [Verdict.not_judged]
  expect verdicts(counts(3, 1)) == [Verdict.not_judged]
}

test "a skipped second leaves a night judged, and adds nothing to a stop" {
  skip = counts(2, 1) + record(at(2), :clock_set(at(2, 0, 1)))
  expect verdicts(skip + counts(3, 1)) == [Verdict.continuous]
  expect verdicts(skip + counts(1, 0) + counts(2, 1)) == [Verdict.continuous]
  expect verdicts(skip + counts(2, 0) + counts(1, 1)) == [Verdict.stopped]
}

test "a night that's lost altogether is listed, and has no liters" {
  log = log_of(at(0), counts(9, 1) + record(at(9), :power_lost(at(40))) + counts(20, 1))
  expect judge(log, Hours { from: 1, to: 4 }) == [
    Night { day: first_day, verdict: :continuous, liters: 30, causes: [] },
    Night { day: first_day + 1, verdict: :not_judged, liters: none, causes: [:power_loss] },
    Night { day: first_day + 2, verdict: :continuous, liters: 30, causes: [] },
  ]
}

test "a lost night is listed even if no other night has an interval" {
  log = log_of(at(8), counts(1, 1) + record(at(9), :power_lost(at(32))) + counts(1, 1))
  expect judge(log, Hours { from: 1, to: 4 })
    == [Night { day: first_day + 1, verdict: :not_judged, liters: none, causes: [:power_loss] }]
}

test "a night that spans midnight has the date of its morning" {
  expect judge(log_of(at(20), counts(10, 1)), Hours { from: 22, to: 3 })
    == [Night { day: first_day + 1, verdict: :continuous, liters: 50, causes: [] }]
}

test "dry scraps with water between them aren't a stop, though the water flowed after the night" {
  // The night ends with a dry half hour, and has another when the clock is set back into it.
  first_pass = counts(3, 5) + record(at(3, 30), :dial_read(0), 5) + counts(1, 0)
  second_pass = counts(1, 0) + counts(1, 5)
  (pulses, expected) = each((5, Verdict.continuous), (0, Verdict.stopped))
  set_back = record(at(4, 30), :clock_set(at(3, 30)), pulses)
  expect verdicts(first_pass + set_back + second_pass) == [expected]
}
