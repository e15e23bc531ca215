import random
import ./accounts { MeterLog }
import ./helpers { account_of, at, counts, first_day, meter_log, record }

// The leaks in nights from day 0 on, each written as L for leaking, c for clear or ? for unknown.
// Each leak is given as its first and last days, its leaking and unknown nights, and when it ended.
fn leaks_in(pattern: Str, min_nights: NightCount) -> List<(Int, Int, Int, Int, Int?)> {
  listed = List.filled_by(pattern.size, day => {
    kind: flows.Kind = match pattern[day] {
      'L' => :leaking
      'c' => :clear
      else => :unknown
    }

    NightFlow { day, flow: 1, kind, is_continuous: false, judged: Set() }
  })

  find(listed, min_nights, [], [])
    .map(leak => (leak.first, leak.last, leak.nights, leak.unknown, leak.ended))
}

test "a clear night ends a leak, which needs enough leaking nights" {
  expect leaks_in("", 1) == []
  expect leaks_in("LLcLLLccL", 3) == [(3, 5, 3, 0, 6)]
  expect leaks_in("LLcLLLccL", 1) == [(0, 1, 2, 0, 2), (3, 5, 3, 0, 6), (8, 8, 1, 0, none)]
}

test "unknown nights neither end a leak nor count toward one" {
  expect leaks_in("???", 1) == []
  expect leaks_in("?L??L?", 3) == []
  expect leaks_in("?L??L?", 2) == [(1, 4, 2, 2, none)]
  expect leaks_in("?L??L?c", 2) == [(1, 4, 2, 2, 6)]
}

fn leaks_of(logs: [MeterLog], hours: Hours = Hours { from: 0, to: 5 }) -> List<Leak> {
  of_account(account_of(logs), Criteria { hours, min_nights: 1, above: 0 }, DateRange {})
}

test "an hour loses the latest leaking night's flow, but no more than was logged in it" {
  // The second night is unknown. It has no power for an hour, and then a dry hour.
  entries = counts(5, 2)
    + counts(19, 9)
    + record(at(24), :power_lost(at(25)))
    + counts(1, 0)
    + counts(22, 9)
    + counts(23, 5)
    + counts(1, 1)
    + record(at(72), :dial_read(900_000))
  expect leaks_of([meter_log(at(0), record(at(0), :dial_read(0)) + entries)]) == [
    Leak {
      first: first_day,
      last: first_day + 2,
      nights: 2,
      continuous: 2,
      unknown: 1,
      flow: 50,
      lost: 24 * 20 + 22 * 20 + 23 * 50 + 10,
      ended: none,
    },
  ]
}

test "an hour that passes twice only loses the flow once" {
  entries = counts(12, 1) + record(at(12), :clock_set(at(11))) + counts(13, 1)
  expect leaks_of([meter_log(at(0), entries)])[0].lost == 240
}

test "a meter whose night isn't judged still shows that water could have been lost" {
  logs = [meter_log(at(0), counts(6, 3)), meter_log(at(4), counts(20, 7), serial: "M-2")]
  expect leaks_of(logs)[0].lost == 24 * 30
}

test "the evening before a leak's first date loses nothing" {
  logs = [meter_log(at(22), counts(5, 1))]
  expect leaks_of(logs, Hours { from: 22, to: 3 })[0].lost == 30
  expect leaks_of(logs, Hours { from: 22, to: 0 })[0].lost == 30
}

// A day's entries from a meter whose night is leaking, dry or partly unpowered.
type Habit = leaking | dry | unpowered

fn Habit.entries(self, day: Int, daytime: Int) -> List<download.Entry> {
  night = match self {
    :leaking => counts(5, 9)
    :dry => counts(5, 0)
    :unpowered => record(at(day * 24), :power_lost(at(day * 24 + 1))) + counts(4, 0)
  }

  night + counts(19, daytime)
}

test "a meter's use after its own dry night is never lost, unless the account was leaking" (
  seed: u64,
) {
  var rng = random.new(seed), thrifty = List<MeterLog>(), lavish = List<MeterLog>()
  meters = List.filled_by(rng.between(1, 3), _ => {
    List.filled_by(rng.between(1, 9), _ => Habit.all[[0, 1, 1, 2][rng.below(4)]])
  })

  for index, habits in meters {
    var little = List<download.Entry>(), much = List<download.Entry>()
    for day, habit in habits {
      is_cleared = habit is :dry and not meters.any(other => other.get(day) == Habit.leaking)
      little.append(habit.entries(day, 1))
      much.append(habit.entries(day, if is_cleared { 50 } else { 1 }))
    }

    thrifty.push(meter_log(at(0), little, serial: "M-{index}"))
    lavish.push(meter_log(at(0), much, serial: "M-{index}"))
  }

  expect leaks_of(lavish) == leaks_of(thrifty)
}

test "a meter that's judged on an unknown night loses nothing that day, even in a later stay" {
  unpowered = counts(24, 1) + record(at(24), :power_lost(at(48))) + counts(24, 1)
  (serial, lost) = each(("M-2", 480), ("M-3", 480 + 120))
  logs = [
    meter_log(at(24), counts(5, 0) + counts(3, 9), serial: "M-2"),
    meter_log(at(36), counts(12, 9), serial: serial),
    meter_log(at(0), unpowered),
  ]
  expect leaks_of(logs).map(leak => leak.lost) == [lost]
}
