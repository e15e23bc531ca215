// The dates that a report is limited to.

// Days since 1970-01-01, with both ends included. An end that's none sets no limit.
pub data DateRange { since: Int? = none, until: Int? = none }

pub fn DateRange.has(self, day: Int) -> Bool {
  claim result == ((@since else day) <= day <= (@until else day))

  if @since is some(since) and day < since { return false }
  if @until is some(until) and day > until { return false }
  true
}

test "a range includes both its ends, and either may be left open" {
  days = [3, 4, 5, 6, 7]
  expect days.filter(day => DateRange { since: 4, until: 6 }.has(day)) == [4, 5, 6]
  expect days.filter(day => DateRange { since: 6 }.has(day)) == [6, 7]
  expect days.filter(day => DateRange { until: 4 }.has(day)) == [3, 4]
  expect days.all(day => DateRange {}.has(day))
}
