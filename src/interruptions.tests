import ./helpers { at, counts, log_of, record }

test "missing entries reach a day past their gap at most, even if the clock went back in it" {
  (stopped, resumed) = each((1, 5), (5, 1))
  log = log_of(at(stopped - 1), counts(1, 1)) + log_of(at(resumed), counts(1, 1), first_entry: 100)
  expect find(log)[1]
    == Interruption { cause: :not_downloaded, span: Span { start: at(1 - 24), end: at(5 + 24) } }
}

test "each interruption has its cause and its span" {
  entries = record(at(1, 5), :clock_set(at(1)))
    + record(at(1), :clock_set(at(2)))
    + record(at(2), :power_lost(at(3)))
  log = log_of(at(1), entries) + log_of(at(5), counts(1, 1), first_entry: 5)
  expect find(log).map(each => (each.cause, each.span.start - at(0), each.span.end - at(0))) == [
    (Cause.log_starts, 3600, 3600),
    (Cause.clock_back, 3600, 3900),
    (Cause.clock_forward, 3600, 7200),
    (Cause.power_loss, 7200, 10_800),
    (Cause.not_downloaded, 10_800, 18_000),
    (Cause.log_ends, 21_600, 21_600),
  ]
}

test "only time that the log has can lack a pass" {
  // The clock is in the window for no time, and then for a second, before it goes back for good.
  (seconds, expected) = (each(0, 1), Span { start: at(2), end: at(2, 0, 1) })
  entries = record(at(2, 0, seconds), :clock_set(at(-9))) + counts(2, 1)
  found = find(log_of(at(2), entries, first_entry: 1))
  expect found.filter(each => each.cause is :not_downloaded).map(each => each.span)
    == List.filled(seconds, expected)
}
