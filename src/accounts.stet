// Sorts files by account and meter, and builds each meter's log from them.
import ./download { Header, Meter, Name }
import ./join { Joiner }
import ./timeline { Interval }

pub data File { name: Text, contents: List<u8> }

pub data MeterLog { meter: Meter, intervals: List<Interval> }

// An account has several logs if its meter was swapped. They're in the order that they end.
pub data Account { name: Name, logs: List<MeterLog> }

// The files can't be trusted. The message names the ones at fault.
pub data Refusal { message: Text }

// A file, and the part of a log that it holds.
type Source { file: read File, header: Header, entry_count: Size }

fn Source.holds(self, entry: Int) -> Bool { 0 <= entry - @header.first_entry < @entry_count }

fn Source.overlaps(self, other: Source) -> Bool {
  first_shared = max(@header.first_entry, other.header.first_entry)
  @holds(first_shared) and other.holds(first_shared)
}

fn Source.hands_over_to(self, next: Source) -> Bool {
  next.header.first_entry == @header.first_entry + @entry_count
    and next.header.account != @header.account
}

// Visits the accounts in order of name. Intervals take far more memory than their files do, so
// they're only kept for one account at a time.
pub fn for_each(files: [File], visit: fn(Account)) {
  var sources = List<Source>()
  for file in files {
    decoded = decode(file)
    sources.push(Source { file, header: decoded.header, entry_count: decoded.entries.size })
  }

  sources.sort_by(source => source.header.account[..])
  for _, same_meter in by_meter(sources) {
    refuse_shared_entries(same_meter)
    refuse_broken_handovers(same_meter)
  }

  for name, same_account in sources.group_by(source => source.header.account) {
    visit(Account { name, logs: logs_of(same_account) })
  }
}

fn by_meter(sources: [Source]) -> Map<Name, List<Source>> {
  sources.group_by(source => source.header.meter.serial)
}

fn decode(file: File) -> download.Download {
  download.decode(file.contents) catch damage {
    fail Refusal { message: "{file.name}: {damage.message}" }
  }
}

// A meter may pass to another account, but an entry under both would be counted twice.
fn refuse_shared_entries(same_meter: [Source]) {
  for index, source in same_meter {
    for other in same_meter[..index] {
      if source.overlaps(other) and source.header.account != other.header.account {
        fail disagreement([other, source], "which account its entries belong to")
      }
    }
  }
}

// Each account's downloads are joined by themselves, so that can't show a clock that jumps where
// the meter passes from one account to the next.
fn refuse_broken_handovers(same_meter: [Source]) {
  for earlier in same_meter {
    for later in same_meter {
      if earlier.hands_over_to(later)
          and place(earlier.file).last() is some(last)
          and place(later.file).first() is some(first)
          and not first.resumes(last) {
        fail disagreement([earlier, later], "entry {first.entry}")
      }
    }
  }
}

fn logs_of(same_account: [Source]) -> List<MeterLog> {
  var logs = List<MeterLog>()
  for _, same_meter in by_meter(same_account) {
    log = log_of(same_meter)
    if not log.intervals.is_empty() { logs.push(log) }
  }

  // A new meter's clock may not have been set when its log begins, so its end is a better guide.
  logs.sort_by(log => (log.intervals[log.intervals.size - 1].end, log.meter.serial[..]))
  logs
}

fn log_of(same_meter: [Source]) -> MeterLog {
  meter = same_meter[0].header.meter
  if same_meter.first_where(source => source.header.meter != meter) is some(other) {
    fail disagreement([same_meter[0], other], "its pulse size or its dial")
  }

  var joiner = Joiner.new()
  intervals = {
    for source in same_meter { joiner.add(place(source.file)) }
    joiner.finish()
  } catch join.Conflict { entry } {
    involved = same_meter.filter(source => source.holds(entry) or source.holds(entry - 1))
    fail disagreement(involved, "entry {entry}")
  }

  MeterLog { meter, intervals }
}

fn place(file: File) -> List<Interval> {
  timeline.place(decode(file)) catch timeline.Misplaced { entry, reason } {
    fail Refusal { message: "{file.name}: entry {entry}: {reason.message}" }
  }
}

fn disagreement(same_meter: [Source], subject: Str) -> Refusal {
  serial = same_meter[0].header.meter.serial
  names = same_meter.map(source => source.file.name).join(", ")
  Refusal { message: "the downloads of meter {serial} disagree about {subject}: {names}" }
}
