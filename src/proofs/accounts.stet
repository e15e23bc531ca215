// What the helpers of `for_each` claim, and how that adds up to its own claims.
part of accounts

spec fn share_entries(a: File, b: File) -> Bool {
  (some(first), some(second)) = (header_of(a), header_of(b)) else return false
  max(first.first_entry, second.first_entry)
    < min(first.first_entry + entry_count_of(a), second.first_entry + entry_count_of(b))
}

spec fn are_sources_of(sources: [Source], files: [File]) -> Bool {
  (every source in sources { files.has(source.file) }) and every file in files {
    any source in sources { source.file == file }
  }
}

// Whether the log has each entry of its meter's sources exactly once, and nothing else.
spec fn is_joined_from(log: MeterLog, sources: [Source]) -> Bool {
  opaque
  nothing_lost = every source in sources {
    if source.header.meter.serial == log.meter.serial {
      source.header.meter == log.meter
        and every interval in intervals_of(source.file) { log.intervals.has(interval) }
    }
  }

  nothing_added = every interval in log.intervals {
    any source in sources {
      source.header.meter == log.meter and intervals_of(source.file).has(interval)
    }
  }

  is_in_order(log.intervals) and nothing_lost and nothing_added
}

// Whether the source's meter has a log, unless the source has nothing to put in one.
spec fn is_taken_in(source: Source, logs: [MeterLog]) -> Bool {
  is_sound(source.file)
    and (intervals_of(source.file).size == 0
      or any log in logs { log.meter.serial == source.header.meter.serial })
}

spec fn has_each_meter_once(logs: [MeterLog]) -> Bool {
  every j in 0..logs.size {
    every i in 0..j { logs[i].meter.serial != logs[j].meter.serial }
  }
}

proof fn gathers_its_files(
  logs: [MeterLog],
  account: Name,
  same_account: [Source],
  sources: [Source],
  files: [File],
) {
  require are_sources_of(sources, files)
  require identical(same_account, sources.filter(source => source.header.account == account))
  require every source in same_account { is_taken_in(source, logs) }
  require every log in logs { is_joined_from(log, same_account) }
  claim have_just_its_entries(logs, account, files)
  claim every log in logs { is_in_order(log.intervals) }
}

spec fn is_part_of(stay: MeterLog, log: MeterLog) -> Bool {
  opaque
  stay.meter == log.meter and every interval in stay.intervals { log.intervals.has(interval) }
}

spec fn is_shared_out(log: MeterLog, stays: [MeterLog]) -> Bool {
  every interval in log.intervals {
    any stay in stays { stay.meter == log.meter and stay.intervals.has(interval) }
  }
}

spec fn is_stay(stay: MeterLog, account: Name, files: [File]) -> Bool {
  is_in_order(stay.intervals) and spans_no_other_account(stay, account, files)
}

spec fn are_stays_of(stays: [MeterLog], logs: [MeterLog], account: Name, files: [File]) -> Bool {
  (every log in logs { is_shared_out(log, stays) })
    and (every stay in stays {
      is_stay(stay, account, files) and any log in logs { is_part_of(stay, log) }
    })
    and are_kept_apart(stays, account, files)
}

spec fn is_held(entry: Int, sources: [Source]) -> Bool {
  opaque
  any source in sources { source.holds(entry) }
}

spec fn has_between(sources: [Source], before: Interval, after: Interval) -> Bool {
  any entry in before.entry + 1..after.entry { is_held(entry, sources) }
}

proof fn entries_rise(log: [Interval]) {
  require is_in_order(log)
  claim every j in 0..log.size {
    every i in 0..j { log[i].entry < log[j].entry }
  }
}

proof fn keeps_its_entries(account: Account, logs: [MeterLog], files: [File]) {
  require have_just_its_entries(logs, account.name, files)
  require are_stays_of(account.logs, logs, account.name, files)
  claim has_its_entries(account, files)
}

// Whether each meter is listed with the sources of just its own files.
spec fn are_meters_of(meters: Map<Name, List<Source>>, files: [File]) -> Bool {
  opaque
  (every serial, same_meter in meters {
    every source in same_meter {
      source.header.meter.serial == serial and files.has(source.file)
    }
  })
    and every file in files {
      header_of(file) is some(header)
        and meters.get(header.meter.serial) is some(same_meter)
        and any source in same_meter { source.file == file }
    }
}

spec fn all_agree(sources: [Source]) -> Bool {
  every a in sources {
    is_sound(a.file) and every b in sources { not contradict(a.file, b.file) }
  }
}

spec fn is_one_meter(sources: [Source]) -> Bool {
  every source in sources { source.header.meter.serial == sources[0].header.meter.serial }
}

spec fn is_one_account(sources: [Source]) -> Bool {
  every source in sources { source.header.account == sources[0].header.account }
}

// Whether two sources on different accounts are sound, and yet contradict each other.
spec fn clash_across_accounts(a: Source, b: Source) -> Bool {
  a.header.account != b.header.account
    and is_sound(a.file)
    and is_sound(b.file)
    and contradict(a.file, b.file)
}

spec fn is_broken_handover(a: Source, b: Source) -> Bool {
  a.hands_over_to(b)
    and intervals_of(a.file).last() is some(last)
    and intervals_of(b.file).first() is some(first)
    and not carries_on(last, first)
}

// Whether the files differ about an entry, or about the clock between two in a row.
spec fn clash_in_log(a: File, b: File) -> Bool {
  any x in intervals_of(a) {
    any y in intervals_of(b) {
      (x.entry == y.entry and x != y) or (x.entry + 1 == y.entry and not carries_on(x, y))
    }
  }
}

// Across accounts, there are just two ways to contradict.
proof fn ways_to_clash(a: Source, b: Source) {
  require a.header.account != b.header.account, a.header.meter.serial == b.header.meter.serial
  require is_sound(a.file), is_sound(b.file)
  claim contradict(a.file, b.file) == (share_entries(a.file, b.file) or is_broken_handover(a, b))

  shared = max(a.header.first_entry, b.header.first_entry)
  prove if share_entries(a.file, b.file) {
    intervals_of(a.file)[shared - a.header.first_entry].entry
      == intervals_of(b.file)[shared - b.header.first_entry].entry
  }
}
