// Gathers an account's leaking nights into leaks, and estimates the water that each has lost.
import ./accounts { Account, MeterLog }
import ./daily { liters_on }
import ./date_range { DateRange }
import ./download { Name }
import ./flows { NightFlow }
import ./hourly { Totals, are_totals_of_each, liters_in }
import ./night_hours { Hours }
import ./timeline { Interval }

pub type NightCount = Int where it >= 1
pub type LitersAnHour = Int where it >= 0

// What counts as a leak: at least `min_nights` nights whose flow is more than `above`.
pub data Criteria { hours: Hours, min_nights: NightCount, above: LitersAnHour }

// `first` and `last` are the days of its first and last leaking nights.
pub data Leak {
  first: Int,
  last: Int,
  nights: Size,      // Its leaking nights.
  continuous: Size,  // Those of them when a meter had continuous flow.
  unknown: Size,     // The unknown nights between `first` and `last`.
  flow: Int,         // That of its last leaking night.
  lost: Int,
  ended: Int?,  // The day of the first clear night after `last`.
}

pub data AccountLeak { account: Name, leak: Leak }

spec fn may_precede(a: AccountLeak, b: AccountLeak) -> Bool {
  if (a.leak.ended is none) != (b.leak.ended is none) { return a.leak.ended is none }
  if a.leak.flow != b.leak.flow { return a.leak.flow > b.leak.flow }
  if a.account != b.account { a.account < b.account } else { a.leak.first <= b.leak.first }
}

// Puts the leaks that haven't ended first, and then the largest flows.
pub fn rank(edit found: List<AccountLeak>) {
  claim is_permutation(found, old found)
  claim every i in 1..found.size { may_precede(found[i - 1], found[i]) }

  found.sort_by(
    each => (each.leak.ended is not none, -each.leak.flow, each.account[..], each.leak.first)
  )
}

spec fn is_consecutive(listed: [NightFlow]) -> Bool {
  every i in 0..listed.size { listed[i].day == listed[0].day + i }
}

spec fn leaking_count(nights: [NightFlow]) -> Int { nights.count(night => night.kind is :leaking) }

// Whether listed[from..to] has no clear night, and reaches one or the end of the list on each side.
spec fn is_stretch(listed: [NightFlow], from: Int, to: Int) -> Bool {
  0 <= from <= to <= listed.size
    and (every i in from..to { listed[i].kind is not :clear })
    and (from == 0 or listed[from - 1].kind is :clear)
    and (to == listed.size or listed[to].kind is :clear)
}

// Whether the leak has all the leaking nights of listed[from..to], and the figures that they call
// for.
spec fn is_leak_in(leak: Leak, listed: [NightFlow], from: Int, to: Int, logs: [MeterLog]) -> Bool {
  if not (0 <= from < to <= listed.size) { return false }
  (first, last) = (leak.first - listed[0].day, leak.last - listed[0].day)
  if not (from <= first <= last < to) { return false }
  own = listed[first..last + 1]
  listed[first].kind is :leaking
    and listed[last].kind is :leaking
    and (every i in from..to {
      if i < first or last < i { listed[i].kind is :unknown }
    })
    and leak.nights == leaking_count(listed[from..to])
    and leak.continuous == own.count(night => night.kind is :leaking and night.is_continuous)
    and leak.unknown == own.count(night => night.kind is :unknown)
    and leak.flow == listed[last].flow
    and leak.lost == estimate(own, logs)
    and leak.ended == listed.get(to)?.day
}

spec fn is_leak_of(leak: Leak, listed: [NightFlow], logs: [MeterLog]) -> Bool {
  any to in 0..listed.size + 1 {
    any from in 0..to {
      is_stretch(listed, from, to) and is_leak_in(leak, listed, from, to, logs)
    }
  }
}

spec fn has_leak_in(leaks: [Leak], listed: [NightFlow], from: Int, to: Int) -> Bool {
  listed.size > 0 and any leak in leaks { from <= leak.first - listed[0].day < to }
}

// Each stretch with enough leaking nights is listed once, and nothing else is.
spec fn are_leaks_of(
  leaks: [Leak],
  listed: [NightFlow],
  min_nights: Int,
  logs: [MeterLog],
) -> Bool {
  none_left_out = every to in 0..listed.size + 1 {
    every from in 0..to {
      if is_stretch(listed, from, to) and leaking_count(listed[from..to]) >= min_nights {
        has_leak_in(leaks, listed, from, to)
      }
    }
  }

  none_left_out
    and (every leak in leaks { leak.nights >= min_nights and is_leak_of(leak, listed, logs) })
    and every i in 1..leaks.size { leaks[i - 1].last < leaks[i].first }
}

// The water that could have leaked in an hour of this night's date.
spec fn suspect_in(hour: Int, night: NightFlow, logs: [MeterLog]) -> Int {
  logs.sum(log => if night.kind is :unknown and night.judged.has(log.meter.serial) {
    0
  } else {
    liters_in(hour, log.intervals)
  })
}

spec fn latest_flow(nights: [NightFlow]) -> Int {
  last = nights.last() else return 0
  if last.kind is :leaking { last.flow } else { latest_flow(nights[..nights.size - 1]) }
}

// What's lost on this night's date, up to the hour `to`.
spec fn lost_until(to: Int, night: NightFlow, flow: Int, logs: [MeterLog]) -> Int {
  range_list(night.day * 24, to).sum(hour => min(flow, suspect_in(hour, night, logs)))
}

// What's lost on the dates of these nights.
spec fn estimate(nights: [NightFlow], logs: [MeterLog]) -> Int {
  last = nights.last() else return 0
  estimate(nights[..nights.size - 1], logs)
    + lost_until((last.day + 1) * 24, last, latest_flow(nights), logs)
}

// The liters that daily.of_account is proved to give these dates.
spec fn daily_total(first: Int, last: Int, logs: [MeterLog]) -> Int {
  range_list(first, last + 1).sum(day => logs.sum(log => liters_on(day, log.intervals)))
}

// Lists the leaks among the account's nights in the range, in order of date.
pub fn of_account(account: Account, criteria: Criteria, range: DateRange) -> List<Leak> {
  claim are_leaks_of(
    result,
    flows.of_account(account, hourly.of_logs(account.logs), criteria.hours, criteria.above)
      .filter(night => range.has(night.day)),
    criteria.min_nights,
    account.logs,
  )

  // Its dates are all in the range, and so is the water that it loses.
  claim every leak in result {
    range.has(leak.first) and range.has(leak.last) and if leak.ended is some(day) { range.has(day) }
  }

  // The harm: a customer is told that a leak lost more water than the meters logged.
  claim every leak in result {
    leak.lost <= daily_total(leak.first, leak.last, account.logs)
  }

  totals = hourly.of_logs(account.logs)

  // The nights are worked out from the whole logs, so that the range's edges spoil none of them,
  // and a meter that's side by side is still missed where the range has none of its water.
  listed = flows.of_account(account, totals, criteria.hours, criteria.above)
    .filter(night => range.has(night.day))
  find(listed, criteria.min_nights, totals, account.logs)
}

fn find(
  listed: [NightFlow],
  min_nights: NightCount,
  totals: [Totals],
  logs: [MeterLog],
) -> List<Leak> {
  proved require is_consecutive(listed) and are_totals_of_each(totals, logs)
  claim are_leaks_of(result, listed, min_nights, logs)
  claim every leak in result { leak.lost <= daily_total(leak.first, leak.last, logs) }

  var leaks = List<Leak>(), from: Size = 0
  for to in 0..listed.size + 1 {
    invariant from <= to and (from == 0 or from > listed.size or listed[from - 1].kind is :clear)
    invariant every leak in leaks { leak.last - listed[0].day < from }
    invariant every end in 0..to {
      every start in 0..end {
        if is_stretch(listed, start, end) and leaking_count(listed[start..end]) >= min_nights {
          has_leak_in(leaks, listed, start, end)
        }
      }
    }

    if to < listed.size and listed[to].kind is not :clear { continue }
    if leak_in(listed, from, to, totals, logs) is some(leak) and leak.nights >= min_nights {
      leaks.push(leak)
    }

    from = to + 1
  }

  leaks
}

// Unknown nights at either end of listed[from..to] aren't part of its leak.
fn leak_in(listed: [NightFlow], from: Size, to: Size, totals: [Totals], logs: [MeterLog]) -> Leak? {
  proved require is_consecutive(listed)
    and is_stretch(listed, from, to)
    and are_totals_of_each(totals, logs)
  claim if result is some(leak) {
    is_leak_in(leak, listed, from, to, logs)
      and leak.lost <= daily_total(leak.first, leak.last, logs)
  } else {
    leaking_count(listed[from..to]) == 0
  }

  first = from + try listed[from..to].find_where(night => night.kind is :leaking)
  last = from + try listed[from..to].find_last_where(night => night.kind is :leaking)
  own = listed[first..last + 1]
  prove leaking_count(listed[from..first]) == 0 and leaking_count(listed[last + 1..to]) == 0
  proof estimate_is_logged(own, logs)
  Leak {
    first: listed[first].day,
    last: listed[last].day,
    nights: own.count(night => night.kind is :leaking),
    continuous: own.count(night => night.kind is :leaking and night.is_continuous),
    unknown: own.count(night => night.kind is :unknown),
    flow: listed[last].flow,
    lost: water_lost(own, totals, logs),
    ended: listed.get(to)?.day,
  }
}

fn water_lost(own: [NightFlow], totals: [Totals], logs: [MeterLog]) -> Int {
  proved require are_totals_of_each(totals, logs)
  claim result == estimate(own, logs)

  var flow = 0, lost = 0
  for index, night in own {
    invariant flow == latest_flow(own[..index]) and lost == estimate(own[..index], logs)

    if night.kind is :leaking { flow = night.flow }
    for hour in night.day * 24..(night.day + 1) * 24 {
      invariant lost == estimate(own[..index], logs) + lost_until(hour, night, flow, logs)

      lost += min(flow, suspect_liters(hour, night, totals, logs))
    }
  }

  lost
}

// A night is only unknown if the meters that are judged show no leak, so their water is ordinary
// use.
fn suspect_liters(hour: Int, night: NightFlow, totals: [Totals], logs: [MeterLog]) -> Int {
  proved require are_totals_of_each(totals, logs)
  claim result == suspect_in(hour, night, logs)

  var liters = 0
  for index, log in logs {
    invariant liters == suspect_in(hour, night, logs[..index])

    if night.kind is :unknown and night.judged.has(log.meter.serial) { continue }
    liters += totals[index].at(hour).liters
  }

  liters
}

// No hour loses more than was logged in it, and a day's hours add up to its liters.
proof fn estimate_is_logged(nights: [NightFlow], logs: [MeterLog]) {
  require is_consecutive(nights)
  claim if nights.size > 0 {
    estimate(nights, logs) <= daily_total(nights[0].day, nights[nights.size - 1].day, logs)
  }

  if nights.last() is some(last) {
    estimate_is_logged(nights[..nights.size - 1], logs)
    loss_is_logged((last.day + 1) * 24, last, latest_flow(nights), logs)
    prove every log in logs {
      liters_between(last.day * 24, (last.day + 1) * 24, log.intervals)
        == liters_on(last.day, log.intervals)
    }
  }
}

spec fn liters_between(from: Int, to: Int, log: [Interval]) -> Int {
  log.sum(interval => if from <= interval.start / 3600 < to { interval.liters() } else { 0 })
}

proof fn loss_is_logged(to: Int, night: NightFlow, flow: Int, logs: [MeterLog]) {
  require night.day * 24 <= to
  decreases to - night.day * 24
  claim lost_until(to, night, flow, logs)
    <= logs.sum(log => liters_between(night.day * 24, to, log.intervals))

  from = night.day * 24
  if from < to {
    loss_is_logged(to - 1, night, flow, logs)
    prove every log in logs {
      liters_between(from, to, log.intervals)
        == liters_between(from, to - 1, log.intervals) + liters_in(to - 1, log.intervals)
    }
  }
}
