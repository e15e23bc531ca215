// Stretches of clock time, and how they lie against one another.

// Clock time from `start` up to `end`. If they're equal, it's an instant.
pub data Span { start: Int, end: Int }

// An instant only overlaps a span that it's strictly inside.
pub fn Span.overlaps(self, other: Span) -> Bool { @start < other.end and other.start < @end }

pub fn Span.contains(self, other: Span) -> Bool { @start <= other.start and other.end <= @end }

pub spec fn is_in_any(second: Int, spans: [Span]) -> Bool {
  any span in spans { span.start <= second < span.end }
}

spec fn count_outside(start: Int, end: Int, spans: [Span]) -> Int {
  range_list(start, end).count(second => not is_in_any(second, spans))
}

// How many of this span's seconds are in none of the others.
pub fn Span.seconds_outside(self, others: [Span]) -> Int {
  require @start <= @end
  claim result == count_outside(@start, @end, others)
  claim (result == 0) == every second in @start..@end { is_in_any(second, others) }

  var reached = @start, outside = 0
  in_order = others.sorted_by(each => each.start)
  for index, other in in_order {
    invariant @start <= reached <= @end and outside == count_outside(@start, reached, others)
    invariant every i in 0..index { min(in_order[i].end, @end) <= reached }

    // The seconds until this span begins are outside, and those from there to its end are inside.
    resumes = other.start.clamp(reached, @end)
    proof count_goes_on(@start, reached, resumes, others)
    proof count_goes_on(@start, resumes, other.end.clamp(resumes, @end), others)
    outside += resumes - reached
    reached = other.end.clamp(resumes, @end)
  }

  proof count_goes_on(@start, reached, @end, others)
  proof none_outside(@start, @end, others)
  outside + @end - reached
}

// A stretch that's outside all the spans adds its length to the count, and one inside adds nothing.
proof fn count_goes_on(start: Int, from: Int, to: Int, spans: [Span]) {
  require start <= from <= to
  decreases to - from

  spec added = count_outside(start, to, spans) - count_outside(start, from, spans)
  claim if (every second in from..to { not is_in_any(second, spans) }) { added == to - from }
  claim if (every second in from..to { is_in_any(second, spans) }) { added == 0 }

  if from < to { count_goes_on(start, from, to - 1, spans) }
}

// The count is 0 just when every second is in a span.
proof fn none_outside(start: Int, end: Int, spans: [Span]) {
  decreases end - start
  claim (count_outside(start, end, spans) == 0)
    == every second in start..end { is_in_any(second, spans) }

  if start < end { none_outside(start, end - 1, spans) }
}
