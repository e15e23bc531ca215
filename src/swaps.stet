// Works out when each of an account's logs took over from the one before. No record marks a swap,
// so the new meter's own clock has to say when it was.
import ./accounts { MeterLog }
import ./clock { Time }
import ./interruptions { Interruption }
import ./timeline { Interval, has_anything }

spec fn is_setup(log: [Interval], i: Int) -> Bool {
  log.get(i) is some(interval)
    and interval.entry == log[0].entry + i
    and not has_anything(interval)
    and interval.event is not some(:power_lost(_))
}

pub spec fn after_setup(log: [Interval]) -> Int {
  require log.size > 0

  count = range_list(0, log.size).find_where(i => not is_setup(log, i)) else log.size
  if count == 0 { log[0].start } else { log[count - 1].next_start() }
}

// When this log's meter took over from another, unless it's the account's first.
pub spec fn swap_time(logs: [MeterLog], index: Int) -> Int? {
  if 0 < index < logs.size and logs[index].intervals.size > 0 {
    after_setup(logs[index].intervals)
  } else {
    none
  }
}

// The swap that logs[index] begins with. The account's first log has none.
pub fn of_log(logs: [MeterLog], index: Size) -> Interruption? {
  require index < logs.size
  claim if result is some(swap) {
    swap.cause is :meter_swap
      and swap_time(logs, index) is some(time)
      and swap.span.start == swap.span.end == time
  } else {
    swap_time(logs, index) is none
  }

  log = logs[index].intervals
  if index == 0 or log.is_empty() { return none }
  interruptions.instant(:meter_swap, fitted_at(log))
}

// A new meter's log may begin by setting its clock, so the swap is put after the records that take
// no time. Time does pass in a power loss, and may have in entries that are missing.
fn fitted_at(log: [Interval]) -> Time {
  require not log.is_empty()
  claim result == after_setup(log)

  var at = log[0].start
  for index, interval in log {
    invariant every i in 0..index { is_setup(log, i) }
    invariant at == if index == 0 { log[0].start } else { log[index - 1].next_start() }

    is_after_gap = interval.entry != log[0].entry + index
    if is_after_gap or not interval.is_empty() or interval.event is some(:power_lost(_)) { break }
    at = interval.next_start()
  }

  at
}
