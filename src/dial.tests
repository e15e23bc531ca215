const meter = Meter { serial: "M-1", liters_per_pulse: 10, dial_digits: 6 }

test "a difference of a whole pulse is a finding" {
  expect balance(meter, 100, each(191, 200, 209), logged: 100).finding == :agrees
  expect balance(meter, 100, 210, logged: 100)
    == Balance { shown: 110, rollovers: 0, unlogged: 10, excess: 0, finding: :water_lacked }
  expect balance(meter, 100, 190, logged: 100)
    == Balance { shown: 90, rollovers: 0, unlogged: 0, excess: 10, finding: :excess }
}

test "a dial may roll over, more than once" {
  expect balance(meter, 999_990, 40, logged: 0)
    == Balance { shown: 50, rollovers: 1, unlogged: 50, excess: 0, finding: :water_lacked }
  expect balance(meter, 0, 40, logged: 2_000_040)
    == Balance { shown: 2_000_040, rollovers: 2, unlogged: 0, excess: 0, finding: :agrees }
}

test "a small step back isn't a rollover, and a large step forward isn't a step back" {
  expect balance(meter, 500, 480, logged: 0)
    == Balance { shown: -20, rollovers: 0, unlogged: 0, excess: 20, finding: :ran_backward }
  expect balance(meter, 0, 900_000, logged: 0).unlogged == 900_000
}
