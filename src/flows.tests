import ./accounts { MeterLog }
import ./download { Entry }
import ./helpers { account_of, at, counts, first_day, meter_log, record }

// Night is from 01:00 to 04:00.
fn nights_of(logs: [MeterLog], above: Int = 0) -> List<NightFlow> {
  of_account(account_of(logs), hourly.of_logs(logs), Hours { from: 1, to: 4 }, above)
}

fn flows_of(logs: [MeterLog], above: Int = 0) -> List<(Kind, Int)> {
  nights_of(logs, above).map(each => (each.kind, each.flow))
}

fn hourly_counts(pulses: [Int]) -> List<Entry> { pulses.flat_map(each => counts(1, each)) }

test "a night's flow is its lowest hour, and has to be more than the limit" {
  logs = [meter_log(at(0), hourly_counts([0, 5, 3, 4, 0]))]
  expect flows_of(logs, above: 29) == [(Kind.leaking, 30)]
  expect flows_of(logs, above: 30) == [(Kind.clear, 30)]
}

test "a night can be leaking though its flow stopped between pulses" {
  entries = record(at(0), :interval_set(30)) + hourly_counts([0, 0, 1, 0, 0, 1, 1, 0])
  expect nights_of([meter_log(at(0), entries)]) == [
    NightFlow {
      day: first_day,
      flow: 10,
      kind: :leaking,
      is_continuous: false,
      judged: Set.of(["M-1"]),
    },
  ]
}

test "meters are added together before the lowest hour is taken" {
  logs = [
    meter_log(at(1), hourly_counts([0, 5, 2])),
    meter_log(at(1), hourly_counts([4, 0, 1]), serial: "M-2"),
  ]
  expect flows_of(logs) == [(Kind.leaking, 30)]
}

test "an hour that lasts longer is scaled down, rounding up" {
  (minute, flow) = each((0, 10), (30, 14), (59, 20))
  set_back = record(at(3), :clock_set(at(2, minute)))
  expect flows_of([meter_log(at(1), hourly_counts([9, 1]) + set_back + hourly_counts([1, 9]))])
    == [(Kind.leaking, flow)]
}

test "an hour that the clock cut short isn't scaled up" {
  skip = record(at(2), :clock_set(at(2, 30)))
  expect flows_of([meter_log(at(1), counts(1, 4) + skip + hourly_counts([2, 4]))])
    == [(Kind.leaking, 20)]
}

expect at_most_an_hour(Int.max_value(), 7200) == 1 << 62

test "a meter whose night isn't judged gives no water, and keeps the night from being clear" {
  unpowered = counts(1, 9) + record(at(2, 30), :power_lost(at(2, 30)), 9) + counts(2, 9)
  (pulses, kind) = each((0, Kind.unknown), (1, Kind.leaking))
  logs = [meter_log(at(1), unpowered), meter_log(at(1), counts(3, pulses), serial: "M-2")]
  expect flows_of(logs) == [(kind, pulses * 10)]
}

test "a night between two meters' logs is unknown" {
  logs = [meter_log(at(0), counts(9, 0)), meter_log(at(48), counts(9, 0), serial: "M-2")]
  expect flows_of(logs) == [(Kind.clear, 0), (Kind.unknown, 0), (Kind.clear, 0)]
}

test "a meter with two stays in a night is one meter, and only gives those that are judged" {
  first_stay = meter_log(at(1), counts(3, 2))
  expect flows_of([first_stay, meter_log(at(1), counts(3, 4))]) == [(Kind.leaking, 30)]
  expect flows_of([first_stay, meter_log(at(1, 30), counts(3, 9))]) == [(Kind.leaking, 20)]
}

test "a night isn't clear if it lacks a meter that's side by side, however many stays it has" {
  (serial, kind) = each(("M-1", Kind.unknown), ("M-3", Kind.clear))
  logs = [
    meter_log(at(0), counts(72, 1), serial: "M-2"),
    meter_log(at(0), counts(72, 1) + counts(9, 0)),
    meter_log(at(72), counts(9, 0), serial: serial),
  ]
  expect flows_of(logs).last() == (kind, 0)
}
