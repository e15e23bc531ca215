// The terms that the claims on `for_each` use. None of this is built.
part of accounts

// What a file says, by the decoder and the timeline alone.
spec fn header_of(file: File) -> Header? {
  opaque
  if download.decode(file.contents) returns decoded { decoded.header } else { none }
}

spec fn entry_count_of(file: File) -> Int {
  opaque
  if download.decode(file.contents) returns decoded { decoded.entries.size } else { 0 }
}

// Whether the file can be read, and each of its entries has a possible time.
spec fn is_sound(file: File) -> Bool {
  opaque
  download.decode(file.contents) returns decoded and timeline.place(decoded) returns _
}

spec fn intervals_of(file: File) -> [Interval] {
  opaque
  if download.decode(file.contents) returns decoded and timeline.place(decoded) returns intervals {
    intervals
  } else {
    []
  }
}

// Whether the account has each entry of its files exactly once, and nothing else.
spec fn has_its_entries(account: Account, files: [File]) -> Bool {
  opaque
  nothing_twice = are_kept_apart(account.logs, account.name, files)
    and every log in account.logs { is_in_order(log.intervals) }
  have_just_its_entries(account.logs, account.name, files) and nothing_twice
}

spec fn have_just_its_entries(logs: [MeterLog], account: Name, files: [File]) -> Bool {
  opaque
  nothing_lost = every file in files {
    if header_of(file) is some(header) and header.account == account {
      is_sound(file) and every interval in intervals_of(file) {
        any log in logs { log.meter == header.meter and log.intervals.has(interval) }
      }
    }
  }

  nothing_added = every log in logs {
    every interval in log.intervals {
      any file in files {
        header_of(file) is some(header)
          and header.account == account
          and header.meter == log.meter
          and intervals_of(file).has(interval)
      }
    }
  }

  nothing_lost and nothing_added
}

// A meter only has two logs on an account if another account's entry lies between them. So they
// share no entry, and no log is cut without a reason.
spec fn are_kept_apart(logs: [MeterLog], account: Name, files: [File]) -> Bool {
  every j in 0..logs.size {
    every i in 0..j { are_apart(logs[i], logs[j], account, files) }
  }
}

spec fn are_apart(a: MeterLog, b: MeterLog, account: Name, files: [File]) -> Bool {
  a.meter.serial != b.meter.serial
    or is_earlier_stay(a, b, account, files)
    or is_earlier_stay(b, a, account, files)
}

spec fn is_earlier_stay(a: MeterLog, b: MeterLog, account: Name, files: [File]) -> Bool {
  opaque
  any entry: Int {
    is_elsewhere(entry, a.meter.serial, account, files)
      and (every interval in a.intervals { interval.entry < entry })
      and every interval in b.intervals { entry < interval.entry }
  }
}

// Whether a file puts this entry of the meter's log under some other account.
spec fn is_elsewhere(entry: Int, serial: Name, account: Name, files: [File]) -> Bool {
  opaque
  any file in files {
    header_of(file) is some(header)
      and header.meter.serial == serial
      and header.account != account
      and 0 <= entry - header.first_entry < entry_count_of(file)
  }
}

spec fn spans_no_other_account(log: MeterLog, account: Name, files: [File]) -> Bool {
  opaque
  every i in 1..log.intervals.size {
    every entry in log.intervals[i - 1].entry + 1..log.intervals[i].entry {
      not is_elsewhere(entry, log.meter.serial, account, files)
    }
  }
}

spec fn is_in_order(log: [Interval]) -> Bool {
  every i in 1..log.size { log[i - 1].entry < log[i].entry }
}

// Whether every file is sound, and no two contradict each other.
spec fn can_be_trusted(files: [File]) -> Bool {
  every a in files {
    is_sound(a) and every b in files { not contradict(a, b) }
  }
}

// The rule in NOTES.md for when two downloads contradict each other.
spec fn contradict(a: File, b: File) -> Bool {
  opaque
  (some(first), some(second)) = (header_of(a), header_of(b)) else return false
  if first.meter.serial != second.meter.serial { return false }
  if first.account == second.account and first.meter != second.meter { return true }
  any x in intervals_of(a) {
    any y in intervals_of(b) {
      (x.entry == y.entry and (x != y or first.account != second.account))
        or (x.entry + 1 == y.entry and not carries_on(x, y))
    }
  }
}
