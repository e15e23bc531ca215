// Cuts a meter's log into its stays on an account. While the meter is on another account, its dial
// counts that account's water, so the two sides can't be treated as one log with entries missing.
part of accounts

fn stays_of(
  logs: [MeterLog],
  account: Name,
  meters: Map<Name, List<Source>>,
  files: ProofOnly<List<File>>,
) -> List<MeterLog> {
  proved require are_meters_of(meters, files) and has_each_meter_once(logs)
  proved require every log in logs { is_in_order(log.intervals) }
  claim are_stays_of(result, logs, account, files)

  var stays = List<MeterLog>()
  for index, log in logs {
    invariant are_stays_of(stays, logs[..index], account, files)

    elsewhere = sources_elsewhere(log.meter.serial, account, meters, files)
    stays.append(cut_into_stays(log, elsewhere, proof_only(account), files))
  }

  // A new meter's clock may not have been set when its log begins, so its end is a better guide.
  stays.sort_by(stay => (stay.intervals[stay.intervals.size - 1].end, stay.meter.serial[..]))
  stays
}

fn sources_elsewhere(
  serial: Name,
  account: Name,
  meters: Map<Name, List<Source>>,
  files: ProofOnly<List<File>>,
) -> List<Source> {
  proved require are_meters_of(meters, files)
  claim every entry: Int {
    is_elsewhere(entry, serial, account, files) == is_held(entry, result)
  }

  same_meter = meters.get(serial) else panic("each log's meter has a file")
  same_meter.filter(source => source.header.account != account)
}

fn cut_into_stays(
  log: MeterLog,
  elsewhere: [Source],
  account: ProofOnly<Name>,
  files: ProofOnly<List<File>>,
) -> List<MeterLog> {
  proved require is_in_order(log.intervals)
  proved require every entry: Int {
    is_elsewhere(entry, log.meter.serial, account, files) == is_held(entry, elsewhere)
  }

  claim are_stays_of(result, [log], account, files)

  intervals = log.intervals
  var stays = List<MeterLog>(), from: Size = 0
  for index, interval in intervals {
    invariant from <= index and if index == intervals.size { from == index }
    invariant every stay in stays { is_stay(stay, account, files) and is_part_of(stay, log) }
    invariant every i in 0..from {
      any stay in stays { stay.meter == log.meter and stay.intervals.has(intervals[i]) }
    }

    invariant are_kept_apart(stays, account, files)
    invariant every i in from + 1..min(index + 1, intervals.size) {
      not has_between(elsewhere, intervals[i - 1], intervals[i])
    }

    invariant if 0 < from < intervals.size {
      has_between(elsewhere, intervals[from - 1], intervals[from])
    }

    invariant every stay in stays {
      from > 0
        and stay.meter == log.meter
        and every each in stay.intervals { each.entry <= intervals[from - 1].entry }
    }

    if intervals.get(index + 1) is some(next) and not was_away(interval, next, elsewhere) {
      continue
    }

    stay = MeterLog { meter: log.meter, intervals: intervals[from..index + 1] }
    proof entries_rise(intervals)
    stays.push(stay)
    from = index + 1
  }

  stays
}

fn was_away(before: Interval, after: Interval, elsewhere: [Source]) -> Bool {
  claim result == has_between(elsewhere, before, after)

  if after.follows(before) { return false }
  for source in elsewhere {
    first = max(source.header.first_entry, before.entry + 1)
    if first < after.entry and source.holds(first) {
      prove is_held(first, elsewhere)
      return true
    }
  }

  false
}
