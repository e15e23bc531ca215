// Generates meters whose clocks jump by months, and checks which rows the reports have.
import random { Rng }
import ./clock { date_text }
import ./download { Download, Entry }
import ./helpers { at, counts, download_of, files_of, first_day, record, rows }
import ./leaks { Criteria }
import ./night_hours { Hour, Hours }
import ./reports

// What happened to a meter, in hours from the first midnight.
data History {
  serial: Text,
  downloads: List<Download> = [],
  logged: Set<Int> = Set(),
  lost: Set<Int> = Set(),
  jumps: List<(Int, Int)> = [],
}

// Most of its jumps are within a few days of 300, and some are just that.
fn draw_history(edit rng: Rng, serial: Text) -> History {
  var history = History { serial }, next_entry = 0
  var now = [0, 0, 150, 300][rng.below(4)] * 24 + rng.below(2) * rng.below(72)
  for step in 0..rng.between(1, 3) * 2 + 1 {
    (start, hours) = (now, rng.between(1, 30))
    var entries = List<Entry>()
    match if step % 2 == 0 { 0 } else { rng.between(1, 6) } {
      0 => {
        entries = counts(hours, rng.below(2))
        for hour in now..now + hours { history.logged.add(hour) }
        now += hours
      }
      1 | 2 => {
        now += hours * [1, 3, 300][rng.below(3)]
        for hour in start..now { history.lost.add(hour) }
        if rng.chance(0.5) {
          entries = record(at(start), :power_lost(at(now)))
        } else {
          next_entry += now - start
        }
      }
      3 => {
        now -= rng.below(400 * 24)
        entries = record(at(start), :clock_set(at(now)))
      }
      else => {
        now += [299, 300, 300, 301, 302, 650][rng.below(6)] * 24 + rng.below(2) * rng.below(24)
        entries = record(at(start), :clock_set(at(now)))
        if now - start > 300 * 24 { history.jumps.push((start, now)) }
      }
    }

    history.downloads.push(download_of(at(start), entries, u32(next_entry), serial: serial))
    next_entry += entries.size
  }

  history
}

// The hours from `from` up to `to`.
data Window { from: Int, to: Int }

fn Window.has_any(self, hours: Set<Int>) -> Bool {
  List.filled_by(@to - @from, i => @from + i).any(hour => hours.has(hour))
}

fn Window.is_within(self, meters: [History]) -> Bool {
  meters.any(meter => meter.logged.any(hour => hour < @to))
    and meters.any(meter => meter.logged.any(hour => @from <= hour))
}

fn Window.is_only_jumped_by(self, meters: [History]) -> Bool {
  meters.any(meter => meter.jumps.any(((from, to)) => from <= @from and @to <= to))
    and not meters.any(meter => @has_any(meter.logged) or @has_any(meter.lost))
}

fn day_window(day: Int) -> Window { Window { from: day * 24, to: (day + 1) * 24 } }

test "the reports leave out just the rows that a wrong date would add" (
  seed: u64,
  from: Hour,
  to: Hour,
) {
  if from == to { return }
  var rng = random.new(seed)
  meters = List.filled_by(rng.between(1, 3), i => draw_history(edit rng, "M-{i}"))
  logged = meters.flat_map(meter => meter.logged.keys()).sorted()
  (first, last) = (logged[0].floor_div(24), logged[logged.size - 1].floor_div(24))
  days = List.filled_by(last - first + 2, i => first + i)
  stretches = days.split_where(day => not day_window(day).is_only_jumped_by(meters))
  var left_out = Set<Int>()
  for stretch in stretches {
    if stretch.size > 300 { left_out.extend(stretch) }
  }

  var dates = List<Text>(), night_rows = List<Text>()
  for day in days {
    date = date_text(first_day + day)
    if day <= last and not left_out.has(day) { dates.push(date) }

    night = Window { from: day * 24 + to - (to - from).floor_mod(24), to: day * 24 + to }
    spanning = meters.filter(meter => night.is_within([meter]))
    serving = spanning.filter(meter => not night.is_only_jumped_by([meter]))
    for meter in if serving.is_empty() { spanning } else { serving } {
      if night.has_any(meter.logged) or not left_out.has(day) {
        night_rows.push("{date} {meter.serial}")
      }
    }

    if spanning.is_empty() and night.is_within(meters) and not left_out.has(day) {
      night_rows.push("{date} ")
    }
  }

  files = files_of(meters.flat_map(meter => meter.downloads))
  expect rows(reports.daily_use(files)).map(row => row[1]) == dates
  listed = rows(reports.night_flow(files, Hours { from, to }, list_all: true))
  expect listed.map(row => "{row[2]} {row[1]}").sorted() == night_rows
}

test "a moment with a wrong date changes no leak" (seed: u64) {
  var rng = random.new(seed), right = List<Download>(), wrong = List<Download>(), fitted = 12
  for meter in 0..rng.between(2, 3) {
    (serial, days, off_by) = ("M-{meter}", rng.between(1, 9), rng.between(330, 900) * 86_400)
    entries =
      List.filled_by(days, _ => counts(6, 9) + counts(18, rng.below(3))).flat_map(day => day)
    now = at(fitted)
    right.push(download_of(now, entries, serial: serial))

    // Its clock is in the past until it's first set, or is set to the future and put right.
    past = record(now - off_by + 30, :clock_set(now))
    future = record(now, :clock_set(now + off_by)) + record(now + off_by + 60, :clock_set(now))
    wrong.push(match rng.below(3) {
      0 => download_of(now - off_by, past + entries, serial: serial)
      1 => download_of(now, future + entries, serial: serial)
      else => download_of(now, entries, serial: serial)
    })

    fitted += (days + rng.below(2)) * 24
  }

  criteria = Criteria { hours: Hours { from: 0, to: 5 }, min_nights: 2, above: 0 }
  expect rows(reports.leak_ranking(files_of(wrong), criteria))
    == rows(reports.leak_ranking(files_of(right), criteria))
}
