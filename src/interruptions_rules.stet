// The terms that claims use for a log's interruptions. The first speak of the log alone, and the
// rest tie what `find` returns to those. None of this is built.
part of interruptions

// Whether a correction in the log set the clock forward over this second.
pub spec fn is_skipped(second: Int, log: [Interval]) -> Bool {
  any interval in log {
    interval.event is some(:clock_set(to)) and interval.end <= second < to
  }
}

// Whether the log has this second, but the clock also showed it beyond one of the log's ends.
pub spec fn lacks_a_pass(second: Int, log: [Interval]) -> Bool {
  first = log.first() else return false
  is_after_end = second >= log[log.size - 1].next_start()
  is_before_start = first.start - first.entry * first.minutes * 60 <= second < first.start
  is_logged(second, log) and (is_after_end or is_before_start)
}

// Whether the log neither loses power nor lacks entries from `start` to `end`. Other gaps between
// its entries have to be at least `margin` seconds away.
pub spec fn loses_no_time(log: [Interval], start: Int, end: Int, margin: Int) -> Bool {
  power_stayed_on = every interval in log {
    if interval.event is some(:power_lost(until)) { until <= start or end <= interval.end }
  }

  all_downloaded = every i in 1..log.size {
    if log[i].entry != log[i - 1].entry + 1 {
      (stopped, resumed) = (log[i - 1].next_start(), log[i].start)
      max(stopped, resumed) + margin <= start or end <= min(stopped, resumed) - margin
    }
  }

  power_stayed_on
    and all_downloaded
    and every second in start..end { not lacks_a_pass(second, log) }
}

// Whether the log goes from `start` to `end` without ending or losing time.
pub spec fn runs_through(log: [Interval], start: Int, end: Int, margin: Int) -> Bool {
  ends_inside = log.size > 0 and start < log[log.size - 1].next_start() < end
  not ends_inside and loses_no_time(log, start, end, margin)
}

pub spec fn starts_inside(log: [Interval], start: Int, end: Int) -> Bool {
  log.size > 0 and start < log[0].start < end
}

// Claims use this and not the column `is_break`, so that they don't follow a slip in the table.
pub spec fn breaks_log(cause: Cause) -> Bool { cause is not (:clock_forward | :clock_back) }

pub spec fn has_break(found: [Interruption], start: Int, end: Int) -> Bool {
  any each in found {
    breaks_log(each.cause) and each.span.start < end and start < each.span.end
  }
}

pub spec fn marks_gap(interruption: Interruption, stopped: Int, resumed: Int) -> Bool {
  interruption.cause is :not_downloaded
    and interruption.span.start <= min(stopped, resumed)
    and max(stopped, resumed) <= interruption.span.end
}

pub spec fn is_near_gap(span: Span, stopped: Int, resumed: Int) -> Bool {
  min(stopped, resumed) - 86_400 <= span.start and span.end <= max(stopped, resumed) + 86_400
}

// Whether the log gives a reason for this break.
pub spec fn is_explained(each: Interruption, log: [Interval]) -> Bool {
  Span { start, end } = each.span
  match each.cause {
    :log_starts => log.size > 0 and start == end == log[0].start
    :log_ends => log.size > 0 and start == end == log[log.size - 1].next_start()
    :power_loss => any interval in log {
      interval.event is some(:power_lost(until)) and start == interval.end and end == until
    }
    :not_downloaded => (start < end and every second in start..end { lacks_a_pass(second, log) })
      or any i in 1..log.size {
        log[i].entry != log[i - 1].entry + 1
          and is_near_gap(each.span, log[i - 1].next_start(), log[i].start)
      }
    :meter_swap | :clock_forward | :clock_back => false
  }
}

// Every break in the log has been found, and none is made up.
pub spec fn are_breaks_of(found: [Interruption], log: [Interval]) -> Bool {
  opaque
  has_ends = if log.size > 0 {
    found.has(instant(:log_starts, log[0].start))
      and found.has(instant(:log_ends, log[log.size - 1].next_start()))
  } else {
    true
  }

  has_power_losses = every interval in log {
    if interval.event is some(:power_lost(until)) {
      found.has(Interruption { cause: :power_loss, span: Span { start: interval.end, end: until } })
    }
  }

  has_gaps = every i in 1..log.size {
    if log[i].entry != log[i - 1].entry + 1 {
      any each in found { marks_gap(each, log[i - 1].next_start(), log[i].start) }
    }
  }

  has_passes = every second: Int {
    if lacks_a_pass(second, log) {
      any each in found {
        each.cause is :not_downloaded and each.span.start <= second < each.span.end
      }
    }
  }

  has_no_others = every each in found {
    if breaks_log(each.cause) { is_explained(each, log) }
  }

  has_ends and has_power_losses and has_gaps and has_passes and has_no_others
}

pub proof fn breaks_follow_the_log(found: [Interruption], log: [Interval], start: Int, end: Int) {
  require are_breaks_of(found, log) and start < end
  claim if not has_break(found, start, end) {
    runs_through(log, start, end, 0) and not starts_inside(log, start, end)
  }

  claim if has_break(found, start, end) {
    not runs_through(log, start, end, 86_400) or starts_inside(log, start, end)
  }
}

pub spec fn has_skip(found: [Interruption], second: Int) -> Bool {
  any each in found {
    each.cause is :clock_forward and each.span.start <= second < each.span.end
  }
}

// Every second that the log skips has been found, and no other.
pub spec fn are_skips_of(found: [Interruption], log: [Interval]) -> Bool {
  every second: Int { has_skip(found, second) == is_skipped(second, log) }
}

// Every forward correction in the log has been found, in one piece, and no other.
pub spec fn are_corrections_of(found: [Interruption], log: [Interval]) -> Bool {
  opaque
  has_all = every interval in log {
    if interval.event is some(:clock_set(to)) and interval.end < to {
      found.has(Interruption { cause: :clock_forward, span: Span { start: interval.end, end: to } })
    }
  }

  has_all and every each in found {
    if each.cause is :clock_forward {
      any interval in log {
        interval.event is some(:clock_set(to))
          and each.span == Span { start: interval.end, end: to }
      }
    }
  }
}
