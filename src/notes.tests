import ./helpers { at, counts, log_of, record }

test "a correction over the whole window is only noted if that was logged twice or not at all" {
  window = Span { start: at(1), end: at(4) }
  log = log_of(at(1), counts(3, 1) + record(at(4), :clock_set(at(1))) + counts(3, 1))
  found = interruptions.find(log)
  expect causes_in(window, log[..3], found).is_empty()
  expect causes_in(window, log, found) == [Cause.clock_back]
  expect causes_in(window, [], found) == [Cause.clock_back]
}
