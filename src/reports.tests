// Runs a simulated meter through a generated history, and compares the reports on its files with a
// plain record of what happened in each minute. That record knows nothing of intervals.
import crc
import random
import ./clock { Minutes }
import ./download { Meter }
import ./helpers { at, counts, download_of, files_of, first_day, number, record, rows }
import ./night_hours { Hour }
import ./simulator { Simulator }

type Length = Int where 1 <= it <= 900
type Rate = Int where 0 <= it <= 3
type Shift = Int where -400 <= it <= 400

type Step =
  | flow(minutes: Length, liters_per_minute: Rate)
  | outage(minutes: Length, liters_per_minute: Rate)
  | shift_clock(minutes: Shift)
  | set_interval(Minutes)
  | read_dial

type Steps = List<Step> where it.size <= 20

// Each download is given by two places in the log, in tenths of its length.
type Tenth = Int where 0 <= it <= 10
type Parts = List<(Tenth, Tenth)> where it.size <= 5

// One minute of real time. `entry` is where its water was logged, if the power was on, and `length`
// is the interval length at the time.
data Minute { clock: Int, liters: Int, entry: Int?, length: Int }

data History {
  files: List<File>,
  known: List<Minute>,
  lost: List<Minute>,
  skipped: Set<Int>,           // The minutes that the clock was set forward over.
  unseen_changes: List<Step>,  // Outages and changes of clock or length that no download has.
  ends_at: Int,
}

const start = at(22)

fn play(steps: Steps, parts: Parts) -> History {
  model = Meter { serial: "M-1", liters_per_pulse: 1, dial_digits: 6 }
  var meter = Simulator("MILL", model, start, 15, dial: 999_000), minutes = List<Minute>()
  var changes = List<(Int, Step)>(), interval_length = 15, skipped = Set<Int>()
  meter.read_dial()
  for step in steps {
    if step is not (:flow(_, _) | :read_dial) { changes.push((meter.entry_count(), step)) }
    match step {
      :flow(length, liters) => for _ in 0..length {
        minutes.push(Minute {
          clock: meter.now,
          liters,
          entry: meter.entry_count(),
          length: interval_length,
        })

        meter.run(60, liters)
      }
      :outage(length, liters) => {
        for i in 0..length {
          minutes.push(Minute {
            clock: meter.now + i * 60,
            liters,
            entry: none,
            length: interval_length,
          })
        }

        meter.lose_power(length * 60, length * liters)
      }
      :shift_clock(shift) => {
        for i in 0..max(shift, 0) { skipped.add(meter.now + i * 60) }
        meter.set_clock(meter.now + shift * 60)
      }
      :set_interval(length) => {
        meter.set_interval(length)
        interval_length = length
      }
      :read_dial => meter.read_dial()
    }
  }

  meter.read_dial()

  // The first and the last reading are always downloaded, so that the dial spans the whole history.
  size = meter.entry_count()
  var ranges: List<(Int, Int)> = [(size - 1, size), (0, 1)]
  for (a, b) in parts { ranges.push((min(a, b) * size / 10, max(a, b) * size / 10)) }
  ranges.retain(((from, to)) => from < to)
  History {
    files: ranges.map(((from, to)) => File { name: "{from}-{to}", contents: meter.file(from, to) }),
    known: minutes.filter(minute => minute.is_in(ranges)),
    lost: minutes.filter(minute => not minute.is_in(ranges)),
    skipped,
    unseen_changes: changes
      .filter(change => not has_entry(ranges, change.0))
      .map(change => change.1),
    ends_at: meter.now,
  }
}

fn Minute.is_in(self, ranges: [(Int, Int)]) -> Bool {
  @entry is some(entry) and has_entry(ranges, entry)
}

fn has_entry(ranges: [(Int, Int)], entry: Int) -> Bool {
  ranges.any(((from, to)) => from <= entry < to)
}

fn column_total(report: Sheet, column: Size) -> Int { rows(report).sum(row => number(row[column])) }

test "each day has the water of its downloaded minutes, once" (steps: Steps, parts: Parts) {
  history = play(steps, parts)
  var expected = Map<Text, (Int, Int)>()
  for day, minutes in history.known.group_by(minute => minute.clock / 86_400) {
    expected[date_text(day)] = (minutes.sum(minute => minute.liters), minutes.size * 60)
  }

  with_data = rows(daily_use(history.files)).filter(row => row[2] != "")
  expect with_data.size == expected.size
  for row in with_data {
    (liters, seconds) = expected.get(row[1]) else panic("{row[1]} has no minutes")
    expect row[2] == "{liters}" and row[3] == duration_text(seconds)
  }

  expect column_total(intervals(history.files), 6) == history.known.sum(minute => minute.liters)
}

test "the dial report has exactly the water that the days lack" (steps: Steps, parts: Parts) {
  history = play(steps, parts)
  report = reconciliation(history.files)
  expect column_total(report, 4) == history.known.sum(minute => minute.liters)
  expect column_total(report, 6) == history.lost.sum(minute => minute.liters)
  expect column_total(report, 7) == 0
}

test "a night is judged by what happened in its minutes" (steps: Steps, from: Hour, to: Hour) {
  if from == to { return }
  history = play(steps, [(0, 10), (3, 6)])
  listed = rows(night_flow(history.files, Hours { from, to }, list_all: true))
  for day in first_day - 7..first_day + 16 {
    end = day * 86_400 + to * 3600
    begin = end - (to - from).floor_mod(24) * 3600
    minutes = history.known.filter(minute => begin <= minute.clock < end)
    logged = Set.of(minutes.map(minute => minute.clock))
    unlogged =
      List.filled_by((end - begin) / 60, i => begin + i * 60).filter(clock => not logged.has(clock))
    is_whole = minutes.map(minute => minute.length).min() is some(shortest)
      and unlogged.size < shortest
      and unlogged.all(clock => history.skipped.has(clock))
      and not history.lost.any(minute => begin <= minute.clock < end)
      and minutes.all(minute => minute.clock < history.ends_at)
      and not (begin < start < end or begin < history.ends_at < end)
    flow = listed.first_where(row => row[2] == date_text(day)).map(row => "{row[3]}")
    is_in_log = history.known.any(minute => minute.clock < end)
      and history.known.any(minute => minute.clock >= begin)
    if not is_in_log {
      expect flow is none
    } else if not is_whole {
      expect flow == "not judged"
    } else if minutes.all(minute => minute.liters > 0) {
      expect flow == "continuous"
    } else if minutes.all(minute => minute.liters == 0) {
      // A skip can leave a dry night too short for a stop, but it's no leak.
      expect flow == if has_full_length(minutes) { "stopped" } else { "not judged" }
    } else if longest_dry_run(minutes) >= 180 {
      expect flow == "stopped"
    } else {
      // Whether a shorter stop shows depends on how it falls across the intervals.
      expect flow == "continuous" or flow == "stopped"
    }
  }
}

test "a night's last minutes aren't excused if the log is set back to its start and ends" {
  history = play([:outage(859, 0), :flow(627, 1), :shift_clock(-346)], [(0, 10)])
  listed = rows(night_flow(history.files, Hours { from: 17, to: 23 }, list_all: true))
  expect listed.map(row => row[2..].join(","))
    == ["2027-01-02,not judged,346,entries not downloaded; clock set back"]
}

test "a night with a minute that passed twice says that the clock was set back" (
  shift: Shift,
  later: Steps,
) {
  // These nights last an hour, so that a correction can go right over one.
  first: List<Step> = [:flow(600, 1), :shift_clock(-shift.abs()), :flow(90, 1)]
  history = play(first + later.first_items(17), [(0, 10)])
  by_hour = history.known.group_by(minute => minute.clock / 3600)
  for hour, minutes in by_hour {
    if Set.of(minutes.map(minute => minute.clock)).size == minutes.size { continue }
    hours = Hours { from: hour % 24, to: (hour + 1) % 24 }
    listed = rows(night_flow(history.files, hours, list_all: true))
    date = date_text((hour + 1) / 24)
    expect listed.any(row => row[2] == date and row[5].contains("clock set back"))
  }
}

// Whether these minutes, from the first, ever add up to the interval length at the time.
fn has_full_length(minutes: [Minute]) -> Bool {
  for index, minute in minutes {
    if index + 1 >= minute.length { return true }
  }

  false
}

fn longest_dry_run(minutes: [Minute]) -> Int {
  var run = 0, longest = 0
  for minute in minutes {
    run = if minute.liters == 0 { run + 1 } else { 0 }
    longest = max(longest, run)
  }

  longest
}

test "a night with a minute that wasn't downloaded isn't judged" (steps: Steps, parts: Parts) {
  history = play(steps, parts)

  // A clock that's set back can undo another change, such as an outage. If neither record was
  // downloaded, the files are the same as if they had been two dial readings.
  unseen = history.unseen_changes
  if unseen.size > 1 and unseen.any(step => step is :shift_clock(shift) and shift < 0) { return }
  for row in rows(night_flow(history.files, Hours { from: 0, to: 5 }, list_all: true)) {
    if history.lost.any(
      minute => minute.clock % 86_400 < 5 * 3600 and date_text(minute.clock / 86_400) == row[2]
    ) {
      expect row[3] == "not judged"
    }
  }
}

type HoursLogged = Int where 1 <= it <= 100

test "a download that has a correction judges just the days and nights that it has every pass of" (
  before: HoursLogged,
  set_back: HoursLogged,
  from: Hour,
  seed: u64,
) {
  // The whole log goes on for two days after its clock has caught up.
  var rng = random.new(seed)
  entries = counts(before, 1)
    + record(at(before), :clock_set(at(before - set_back)))
    + counts(set_back + 48, 1)
  (first, end) = (rng.between(0, before), rng.between(before + 1, entries.size))
  whole = files_of([download_of(at(0), entries)])
  files = files_of([download_of(at(first), entries[first..end], u32(first))])

  // Every hour has a pulse, so a day or a night that lacks a pass has fewer liters.
  all_days = rows(daily_use(whole))
  for day in rows(daily_use(files)) {
    expect (day[4] == "complete")
      == all_days.any(each => each[..3] == day[..3] and each[4] == "complete")
  }

  hours = Hours { from, to: (from + 5) % 24 }
  all_nights = rows(night_flow(whole, hours, list_all: true))
  for night in rows(night_flow(files, hours, list_all: true)) {
    expect (night[3] == "continuous") == all_nights.any(
      each => each[2] == night[2] and each[4] == night[4] and each[3] == "continuous"
    )
  }
}

test "a leak that never stops is one leak that hasn't ended, whatever is missing" (
  steps: Steps,
  parts: Parts,
  from: Hour,
) {
  leaking = steps.map(step => match step {
    :flow(minutes, liters) => Step.flow(minutes, max(liters, 1))
    else => step
  })

  files = play(leaking, parts).files
  hours = Hours { from, to: (from + 2) % 24 }
  judged = rows(night_flow(files, hours, list_all: true)).filter(row => row[3] != "not judged")
  found = rows(leak_ranking(files, Criteria { hours, min_nights: 1, above: 0 }))
  expect found.size == min(judged.size, 1)
  for leak in found {
    expect leak[1] == judged[0][2] and number(leak[3]) == judged.size and leak[8] == ""
  }
}

test "a damaged file with a good checksum is reported on or refused" (position: u16, byte: u8) {
  var files = play(
    [:flow(200, 1), :shift_clock(-30), :outage(20, 1), :set_interval(60), :flow(300, 2)],
    [(0, 10)],
  ).files
  edit contents = files[2].contents
  contents.truncate(contents.size - 4)
  contents[Int(position) % contents.size] = byte
  contents.put_be32(crc.crc32(0, contents))
  {
    total = column_total(intervals(files[2..]), 6)
    expect column_total(reconciliation(files[2..]), 4) == total
    expect rows(daily_use(files[2..])).filter(row => row[2] != "").sum(row => number(row[2]))
      == total
    _ = night_flow(files[2..], Hours { from: 22, to: 5 }, list_all: true)
    _ = leak_ranking(files[2..], Criteria {
      hours: Hours { from: 23, to: 1 },
      min_nights: 1,
      above: 0,
    })
  } catch accounts.Refusal(_) {}
}

// Lets a liter flow in each minute, or part of one, until the clock shows `end`.
fn leak_until(edit meter: Simulator, end: Int) {
  while meter.now < end { meter.run(min(60 - meter.now % 60, end - meter.now), 1) }
}

type SecondOfHour = Int where 0 <= it < 3600

test "a leak is found unless the night's skips add up to an interval length" (
  length: Minutes,
  when: SecondOfHour,
  share: SecondOfHour,
) {
  // Two corrections share the skipped seconds, which are just under or just at the limit.
  skipped = length * 60 - each(1, 0)
  model = Meter { serial: "M-1", liters_per_pulse: 1, dial_digits: 6 }
  var meter = Simulator("MILL", model, at(0), length, dial: 0)
  leak_until(edit meter, at(0, 0, when))
  meter.set_clock(meter.now + share % skipped)
  leak_until(edit meter, at(3, 0, when))
  meter.set_clock(meter.now + skipped - share % skipped)
  leak_until(edit meter, at(24))

  files = [File { name: "all", contents: meter.file(0, meter.entry_count()) }]
  (flow, coverage) = if skipped < length * 60 {
    ("continuous", "complete")
  } else {
    ("not judged", "partial")
  }

  expect rows(night_flow(files, Hours { from: 0, to: 5 }, list_all: true))[0][3] == flow
  expect rows(daily_use(files))[0][3..].join(",")
    == "{duration_text(86_400 - skipped)},{coverage},clock set forward"
}

type HourCount = Int where 0 <= it <= 200
type DialFace = Int where 0 <= it < 1_000_000

test "steady water that wasn't logged is shown in full, or else with a warning, and never as excess" (
  opening: DialFace,
  pulses: download.Pulses,
  logged: HourCount,
  unpowered: HourCount,
  not_downloaded: HourCount,
) {
  (liters_per_hour, lost) = (pulses * 10, unpowered + not_downloaded)
  closing = (opening + (logged + lost) * liters_per_hour) % 1_000_000
  entries = record(at(0), :dial_read(opening))
    + counts(logged, pulses)
    + record(at(logged), :power_lost(at(logged + unpowered)))
  last = record(at(logged + lost), :dial_read(closing))
  downloads = [
    download_of(at(0), entries),
    download_of(at(logged + lost), last, first_entry: u32(entries.size + not_downloaded)),
  ]
  row = rows(reconciliation(files_of(downloads)))[0]

  // No dial can show whole turns of water.
  missing = lost * liters_per_hour
  expect number(row[6]) == missing % 1_000_000 and number(row[7]) == 0
  expect row[8].ends_with("; may have rolled over more")
    == (missing >= 500_000 or (lost > 0 and logged == 0))
}
