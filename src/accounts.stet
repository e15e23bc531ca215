// Sorts files by account and meter, and builds each meter's log from them.
import ./download { Header, Meter, Name }
import ./join { Joiner }
import ./timeline { Interval, carries_on }

part accounts_rules, accounts_stays, proofs/accounts

pub data File { name: Text, contents: List<u8> }

pub data MeterLog { meter: Meter, intervals: List<Interval> }

// An account has several logs if its meter was swapped, or left for another account and came back.
// They're in the order that they end.
pub data Account { name: Name, logs: List<MeterLog> }

// The files can't be trusted. The message names the ones at fault.
pub data Refusal { message: Text }

// A file, and the part of a log that it holds.
type Source { file: read File, header: Header, entry_count: Size }
  claim header_of(@file) == @header and entry_count_of(@file) == @entry_count

fn Source.holds(self, entry: Int) -> Bool { 0 <= entry - @header.first_entry < @entry_count }

fn Source.overlaps(self, other: Source) -> Bool {
  first_shared = max(@header.first_entry, other.header.first_entry)
  @holds(first_shared) and other.holds(first_shared)
}

fn Source.hands_over_to(self, next: Source) -> Bool {
  next.header.first_entry == @header.first_entry + @entry_count
    and next.header.account != @header.account
}

// Visits the accounts in order of name. Intervals take far more memory than their files do, so
// they're only kept for one account at a time.
pub fn for_each(files: [File], visit: fn(Account)) {
  // Each file's account is visited once, with each entry of its files exactly once.
  claim before pass_on(account, _) { has_its_entries(account, files) }
  claim before pass_on(account, _) {
    every pass_on(earlier, _) returned _ { earlier.name != account.name }
  }

  // What a meter logged for another account is never taken for a gap in this one's log, where the
  // dial would show it as this account's water.
  claim before pass_on(account, _) {
    every log in account.logs { spans_no_other_account(log, account.name, files) }
  }

  claim if succeeds {
    every file in files {
      header_of(file) is some(header)
        and any pass_on(account, _) returned _ { account.name == header.account }
    }
  }

  // It fails just when a file is damaged or two contradict each other, as they do if they put one
  // entry under two accounts. Some accounts may have been visited by then.
  claim succeeds == can_be_trusted(files)

  sources = sources_of(files)
  refuse_clashes_across_accounts(sources)
  meters = by_meter(sources)
  accounts = sources.group_by(source => source.header.account)
  for name, same_account in accounts {
    invariant every a in sources {
      _rest.has(a.header.account)
        or (is_sound(a.file) and every b in sources {
          a.header.account != b.header.account or not contradict(a.file, b.file)
        })
    }

    invariant every pass_on(earlier, _) returned _ { not _rest.has(earlier.name) }
    invariant every source in sources {
      _rest.has(source.header.account)
        or any pass_on(account, _) returned _ { account.name == source.header.account }
    }

    prove identical(same_account, sources.filter(source => source.header.account == name))
    logs = logs_of(same_account)
    proof gathers_its_files(logs, name, same_account, sources, files)
    account = Account { name, logs: stays_of(logs, name, meters, proof_only(files)) }
    proof keeps_its_entries(account, logs, files)
    pass_on(account, visit)
  }
}

// A claim can't name the calls of a closure, so they go through here.
fn pass_on(account: Account, visit: fn(Account)) { visit(account) }

fn sources_of(files: [File]) -> List<Source> {
  claim if succeeds { are_sources_of(result, files) }
  claim if fails {
    any file in files { not is_sound(file) }
  }

  var sources = List<Source>()
  for file in files {
    decoded = decode(file)
    sources.push(Source { file, header: decoded.header, entry_count: decoded.entries.size })
  }

  sources.sort_by(source => source.header.account[..])
  sources
}

fn by_meter(sources: [Source]) -> Map<Name, List<Source>> {
  sources.group_by(source => source.header.meter.serial)
}

fn decode(file: File) -> download.Download {
  claim succeeds == (header_of(file) is not none)
  claim if succeeds {
    header_of(file) == result.header and entry_count_of(file) == result.entries.size
  }

  download.decode(file.contents) catch damage {
    fail Refusal { message: "{file.name}: {damage.message}" }
  }
}

fn refuse_clashes_across_accounts(sources: [Source]) {
  claim if fails { not all_agree(sources) }
  claim if succeeds {
    every a in sources {
      every b in sources { not clash_across_accounts(a, b) }
    }
  }

  meters = by_meter(sources)
  for serial, same_meter in meters {
    invariant every a in sources {
      _rest.has(a.header.meter.serial) or every b in sources { not clash_across_accounts(a, b) }
    }

    prove identical(same_meter, sources.filter(source => source.header.meter.serial == serial))
    prove every a in same_meter {
      every b in same_meter {
        if a.header.account != b.header.account and is_sound(a.file) and is_sound(b.file) {
          contradict(a.file, b.file) == (share_entries(a.file, b.file) or is_broken_handover(a, b))
        }
      }
    } by {
      ways_to_clash(a, b)
    }

    refuse_shared_entries(same_meter)
    refuse_broken_handovers(same_meter)
  }
}

// A meter may pass to another account, but an entry under both would be counted twice.
fn refuse_shared_entries(same_meter: [Source]) {
  claim fails == any a in same_meter {
    any b in same_meter {
      a.header.account != b.header.account and share_entries(a.file, b.file)
    }
  }

  for index, source in same_meter {
    for other in same_meter[..index] {
      if source.overlaps(other) and source.header.account != other.header.account {
        fail disagreement([other, source], "which account its entries belong to")
      }
    }
  }
}

// Each account's downloads are joined by themselves, so that can't show a clock that jumps where
// the meter passes from one account to the next.
fn refuse_broken_handovers(same_meter: [Source]) {
  claim if succeeds {
    every a in same_meter {
      every b in same_meter { not is_broken_handover(a, b) }
    }
  }

  claim if fails {
    any a in same_meter {
      not is_sound(a.file) or any b in same_meter { is_broken_handover(a, b) }
    }
  }

  for earlier in same_meter {
    for later in same_meter {
      if earlier.hands_over_to(later)
          and place(earlier.file).last() is some(last)
          and place(later.file).first() is some(first)
          and not first.resumes(last) {
        fail disagreement([earlier, later], "entry {first.entry}")
      }
    }
  }
}

fn logs_of(same_account: [Source]) -> List<MeterLog> {
  proved require is_one_account(same_account)
  claim succeeds == all_agree(same_account)
  claim if succeeds {
    every source in same_account { is_taken_in(source, result) }
  }

  claim if succeeds {
    every log in result { is_joined_from(log, same_account) }
  }

  claim if succeeds { has_each_meter_once(result) }

  var logs = List<MeterLog>()
  meters = by_meter(same_account)
  for serial, same_meter in meters {
    invariant every source in same_account {
      _rest.has(source.header.meter.serial) or is_taken_in(source, logs)
    }

    invariant every log in logs {
      is_joined_from(log, same_account) and not _rest.has(log.meter.serial)
    }

    invariant has_each_meter_once(logs)
    invariant every a in same_account {
      _rest.has(a.header.meter.serial) or every b in same_account { not contradict(a.file, b.file) }
    }

    prove identical(same_meter, same_account.filter(source => source.header.meter.serial == serial))
    log = log_of(same_meter)
    prove log.meter.serial == serial
    prove is_joined_from(log, same_account)
    if not log.intervals.is_empty() { logs.push(log) }
  }

  logs
}

fn log_of(same_meter: [Source]) -> MeterLog {
  proved require is_one_account(same_meter) and is_one_meter(same_meter)
  claim succeeds == all_agree(same_meter)
  claim if succeeds {
    every source in same_meter {
      is_sound(source.file)
        and source.header.meter == result.meter
        and every interval in intervals_of(source.file) { result.intervals.has(interval) }
    }
  }

  claim if succeeds {
    is_in_order(result.intervals) and every interval in result.intervals {
      any source in same_meter { intervals_of(source.file).has(interval) }
    }
  }

  meter = same_meter[0].header.meter
  if same_meter.first_where(source => source.header.meter != meter) is some(other) {
    fail disagreement([same_meter[0], other], "its pulse size or its dial")
  }

  intervals = joined(same_meter) catch join.Conflict { entry } {
    involved = same_meter.filter(source => source.holds(entry) or source.holds(entry - 1))
    fail disagreement(involved, "entry {entry}")
  }

  MeterLog { meter, intervals }
}

fn joined(same_meter: [Source]) -> List<Interval> {
  claim succeeds == every a in same_meter {
    is_sound(a.file) and every b in same_meter { not clash_in_log(a.file, b.file) }
  }

  claim if succeeds {
    every source in same_meter {
      every interval in intervals_of(source.file) { result.has(interval) }
    }
  }

  claim if succeeds {
    is_in_order(result) and every interval in result {
      any source in same_meter { intervals_of(source.file).has(interval) }
    }
  }

  var joiner = Joiner.new()
  for index, source in same_meter {
    invariant every done in same_meter[..index] {
      is_sound(done.file) and every interval in intervals_of(done.file) { joiner.holds(interval) }
    }

    invariant every _, interval in joiner.seen {
      any done in same_meter { intervals_of(done.file).has(interval) }
    }

    joiner.add(place(source.file))
  }

  joiner.finish()
}

fn place(file: File) -> List<Interval> {
  claim succeeds == is_sound(file)
  claim if succeeds { result == intervals_of(file) }

  timeline.place(decode(file)) catch timeline.Misplaced { entry, reason } {
    fail Refusal { message: "{file.name}: entry {entry}: {reason.message}" }
  }
}

fn disagreement(same_meter: [Source], subject: Str) -> Refusal {
  serial = same_meter[0].header.meter.serial
  names = same_meter.map(source => source.file.name).join(", ")
  Refusal { message: "the downloads of meter {serial} disagree about {subject}: {names}" }
}
