// Chooses and words the note on a day or a night, which says what interrupted it.
import ./interruptions { Cause, Interruption }
import ./spans { Span }
import ./timeline { Interval }

// What to tell a reader about a window that has these intervals.
pub fn causes_in(window: Span, intervals: [Interval], found: [Interruption]) -> List<Cause> {
  touching = found.filter(each => touches(each, window))
  Cause.all.filter(cause => {
    spans = touching.filter(each => each.cause == cause).map(each => each.span)
    not spans.is_empty()
      and (spans.any(span => not span.contains(window)) or leaves_a_mark(cause, intervals))
  })
}

// A swap at midnight costs neither day any time, but is still noted on the one that begins.
fn touches(each: Interruption, window: Span) -> Bool {
  each.span.overlaps(window) or (each.cause is :meter_swap and each.span.start == window.start)
}

// Whether something that spans a whole window shows in its intervals. A clock that's corrected from
// a wrong year passes over windows that were logged as usual, and isn't mentioned in those.
fn leaves_a_mark(cause: Cause, intervals: [Interval]) -> Bool {
  cause.is_break or intervals.is_empty() or (cause is :clock_back and repeats_time(intervals))
}

fn repeats_time(intervals: [Interval]) -> Bool {
  in_order = intervals.sorted_by(each => (each.start, each.end))
  for i in 1..in_order.size {
    if in_order[i].start < in_order[i - 1].end { return true }
  }

  false
}

// A missing meter interrupts none of the logs that a day has, so it isn't among the causes.
pub fn text(causes: [Cause], lacks_meter: Bool = false) -> Text {
  var phrases = causes.map(cause => phrase(cause))
  if lacks_meter { phrases.push("meter missing") }
  phrases.join("; ")
}

table phrase(cause: Cause) -> Str {
  :log_starts     => "log starts"
  :log_ends       => "log ends"
  :meter_swap     => "meter swap"
  :not_downloaded => "entries not downloaded"
  :power_loss     => "power loss"
  :clock_forward  => "clock set forward"
  :clock_back     => "clock set back"
}
