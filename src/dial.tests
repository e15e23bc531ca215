import ./helpers { at, counts, log_of, record }

const meter = Meter { serial: "M-1", liters_per_pulse: 10, dial_digits: 6 }

test "a difference of a whole pulse is a finding" {
  expect balance(meter, 100, each(191, 200, 209), logged: 100).finding == :agrees
  expect balance(meter, 100, 210, logged: 100) == Balance {
    shown: 110,
    turns: :rolled_over(0),
    unlogged: 10,
    excess: 0,
    finding: :water_lacked,
  }

  expect balance(meter, 100, 190, logged: 100)
    == Balance { shown: 90, turns: :rolled_over(0), unlogged: 0, excess: 10, finding: :excess }
}

test "a dial may roll over, more than once" {
  expect balance(meter, 999_990, 40, logged: 0) == Balance {
    shown: 50,
    turns: :rolled_over(1),
    unlogged: 50,
    excess: 0,
    finding: :water_lacked,
  }

  expect balance(meter, 0, 40, logged: 2_000_040) == Balance {
    shown: 2_000_040,
    turns: :rolled_over(2),
    unlogged: 0,
    excess: 0,
    finding: :agrees,
  }
}

test "a small step back isn't a rollover, and a large step forward isn't a step back" {
  expect balance(meter, 500, 480, logged: 0) == Balance {
    shown: -20,
    turns: :rolled_over(0),
    unlogged: 0,
    excess: 20,
    finding: :ran_backward,
  }

  expect balance(meter, 0, 900_000, logged: 0).unlogged == 900_000
}

test "where turns may be hidden, the dial rolls over once it's a whole pulse behind" {
  expect balance(meter, 0, 91, logged: 100, may_hide_turns: true)
    == Balance { shown: 91, turns: :rolled_over(0), unlogged: 0, excess: 9, finding: :agrees }
  expect balance(meter, 0, 90, logged: 100, may_hide_turns: true) == Balance {
    shown: 1_000_090,
    turns: :rolled_over(1),
    unlogged: 999_990,
    excess: 0,
    finding: :water_lacked,
  }
}

fn hidden_turns(log: [Interval]) -> List<Bool> {
  periods(log).map(period => period.may_hide_turns(meter, log))
}

test "turns may be hidden from just half a turn on, and only in the period that lost the time" {
  // 250,000 liters flow in an hour. The second period begins with a gap and ends with an outage.
  (outage, expected) = each((3599, false), (3600, true))
  before = record(at(0), :dial_read(0)) + counts(1, 25_000) + record(at(1), :dial_read(0))
  after = counts(1, 25_000)
    + record(at(3), :power_lost(at(3, 0, outage)))
    + record(at(3, 0, outage), :dial_read(0))
  expect hidden_turns(log_of(at(0), before) + log_of(at(2), after, first_entry: 4))
    == [false, expected]
}

test "a clock correction is no lost time, and a gap that the clock went back in takes none away" {
  opening = record(at(5), :dial_read(0))
  expect hidden_turns(
    log_of(at(5), opening + record(at(5), :clock_set(at(900))) + record(at(900), :dial_read(0)))
  ) == [false]

  (lost, expected) = each((0, false), (1, true))
  closing = record(at(0), :power_lost(at(0, 0, lost))) + record(at(0, 0, lost), :dial_read(0))
  expect hidden_turns(log_of(at(5), opening) + log_of(at(0), closing, first_entry: 9)) == [expected]
}

test "the most water and the longest loss that a clock can show don't overflow" {
  var log = log_of(0, counts(2, download.max_pulses) + record(7200, :power_lost(0xFFFF_FFFF)))
  for edit interval in log { interval.liters_per_pulse = 0xFFFF }
  expect hidden_turns(log) == [true]
}

type SmallStep = Int where 1 <= it < 10_000

test "a small step back is shown the same wherever it is on the dial" (
  step: SmallStep,
  opening: SmallStep,
  logged: u16,
) {
  near_zero = balance(meter, opening - 1, (opening - 1 - step).floor_mod(1_000_000), logged)
  elsewhere = balance(meter, 500_000, 500_000 - step, logged)
  expect Balance { ..near_zero, turns: :rolled_over(0) } == elsewhere
  expect near_zero.turns is :rolled_over(0) | :back_through_zero
}

test "a step back through zero has to be small, closest to the logged water, and in no doubt" {
  expect balance(meter, 0, 990_001, logged: 0).shown == -9999
  expect balance(meter, 0, 990_000, logged: 0).shown == 990_000
  expect balance(meter, 3, 999_998, logged: 499_994).shown == -5
  expect balance(meter, 3, 999_998, logged: 499_995).shown == 999_995
  expect balance(meter, 3, 999_998, logged: 0, may_hide_turns: true).shown == 999_995
}
