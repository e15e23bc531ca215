import random { Rng }
import ./download
import ./helpers { account_of, at, counts, first_day, meter_log, record }

test "a swap is noted once, on the day when the new log starts, whatever the time" {
  fitted = at(each(1..=72), 0, each(-1, 0, 1))
  account = account_of([meter_log(at(0), counts(30, 1)), meter_log(fitted, counts(30, 1), "M-2")])
  noted = of_account(account).filter(day => day.causes.has(:meter_swap))
  expect noted.map(day => day.number) == [fitted / 86_400]
}

// A meter's stay on the account, in hours from the first midnight, and its days with no water.
data Stay { serial: Text, from: Int, to: Int, dry_days: List<Int> }

fn Stay.is_on(self, day: Int) -> Bool { @from < (day + 1) * 24 and day * 24 < @to }

fn Stay.has_water(self, day: Int) -> Bool { @is_on(day) and not @dry_days.has(day) }

// The log has a reading at each end, which takes no time.
fn Stay.log(self) -> MeterLog {
  entries = record(at(@from), :dial_read(0))
    + List.filled_by(@to - @from, i => download.Entry { pulses: Int(@has_water((@from + i) / 24)) })
    + record(at(@to), :dial_read(0))
  meter_log(at(@from), entries, @serial)
}

// Up to four meters, with one or two stays each, in the order that they end. Half of their times
// are midnights.
fn draw_stays(edit rng: Rng) -> List<Stay> {
  var stays = List<Stay>()
  for meter in 0..rng.between(1, 4) {
    var hours =
      List.filled_by(rng.between(1, 2) * 2, _ => rng.below(12) * 24 + rng.below(2) * rng.below(24))
    hours.sort()
    dry_days = List.filled_by(rng.below(4), _ => rng.below(12))
    for ends in hours.chunks(2) {
      if ends[0] < ends[1] {
        stays.push(Stay { serial: "M-{meter}", from: ends[0], to: ends[1], dry_days })
      }
    }
  }

  stays.sorted_by(stay => stay.to)
}

fn most_side_by_side(stays: [Stay]) -> Int {
  serials = Set.of(stays.map(stay => stay.serial))
  var most = 0
  for first in 0..12 {
    together = serials.count(serial => [first, first + 1, first + 2].all(day => {
      stays.any(stay => stay.serial == serial and stay.has_water(day))
    }))

    most = max(most, together)
  }

  most
}

test "each day's coverage and notes say which meters it has" (seed: u64) {
  var rng = random.new(seed)
  stays = draw_stays(edit rng)
  most = most_side_by_side(stays)
  for day in of_account(account_of(stays.map(stay => stay.log()))) {
    number = day.number - first_day
    present = Set.of(stays.filter(stay => stay.is_on(number)).map(stay => stay.serial)).size
    starting = (if most > 1 { stays[..] } else { stays[..1] })
    starts = starting.any(stay => stay.from / 24 == number and stay.from % 24 > 0)
    swaps = if most > 1 { [] } else { stays[1..].filter(stay => stay.from / 24 == number) }
    ends = stays.any(stay => stay.to / 24 == number and stay.to % 24 > 0)
    lacks_meter = 0 < present < most

    var phrases = List<Text>()
    if starts { phrases.push("log starts") }
    if ends { phrases.push("log ends") }
    if not swaps.is_empty() { phrases.push("meter swap") }
    if lacks_meter { phrases.push("meter missing") }
    expect notes.text(day.causes, day.lacks_meter) == phrases.join("; ")

    is_broken = starts or ends or lacks_meter or swaps.any(stay => stay.from % 24 > 0)
    expected: Coverage = if present == 0 {
      :missing
    } else if is_broken {
      :partial
    } else {
      :complete
    }

    expect day.coverage == expected
  }
}

test "each meter side by side may skip less than its own interval length of a complete day" {
  (minutes, extra) = (each(15, 60), each(-1, 0))
  skip = record(at(80), :clock_set(at(80, minutes, extra)))
  entries = record(at(0), :interval_set(minutes))
    + counts(80 * 60 / minutes, 1)
    + skip
    + counts(40 * 60 / minutes, 1)
  logs = [meter_log(at(0), counts(100, 1)), meter_log(at(0), entries, "M-2")]
  day = of_account(account_of(logs))[3]
  if extra < 0 {
    expect day.coverage is :complete and day.causes == [Cause.clock_forward] and not day.lacks_meter
  } else {
    expect day.coverage is :partial and day.causes == [Cause.clock_forward] and day.lacks_meter
  }
}
