// Gathers an account's leaking nights into leaks, and estimates the water that each has lost.
import ./accounts { Account }
import ./download { Name }
import ./flows { NightFlow }
import ./hourly { Totals }
import ./nights { Hours }

pub type NightCount = Int where it >= 1
pub type LitersAnHour = Int where it >= 0

// What counts as a leak: at least `min_nights` nights whose flow is more than `above`.
pub data Criteria { hours: Hours, min_nights: NightCount, above: LitersAnHour }

// `first` and `last` are the days of its first and last leaking nights.
pub data Leak {
  first: Int,
  last: Int,
  nights: Size,      // Its leaking nights.
  continuous: Size,  // Those of them when a meter had continuous flow.
  unknown: Size,     // The unknown nights between `first` and `last`.
  flow: Int,         // That of its last leaking night.
  lost: Int,
  ended: Int?,  // The day of the first clear night after `last`.
}

pub data AccountLeak { account: Name, leak: Leak }

// Puts the leaks that haven't ended first, and then the largest flows.
pub fn rank(edit found: List<AccountLeak>) {
  found.sort_by(
    each => (each.leak.ended is not none, -each.leak.flow, each.account[..], each.leak.first)
  )
}

// Lists the account's leaks in order of date.
pub fn of_account(account: Account, criteria: Criteria) -> List<Leak> {
  var logged = Totals()
  for log in account.logs { logged.add(log.intervals) }
  find(flows.of_account(account, criteria.hours, criteria.above), criteria.min_nights, logged)
}

fn find(listed: [NightFlow], min_nights: NightCount, logged: Totals) -> List<Leak> {
  var leaks = List<Leak>(), from: Size = 0
  for to in 0..listed.size + 1 {
    if to < listed.size and listed[to].kind is not :clear { continue }
    if leak_in(listed[from..to], listed.get(to)?.day, logged) is some(leak)
        and leak.nights >= min_nights {
      leaks.push(leak)
    }

    from = to + 1
  }

  leaks
}

// None of these nights is clear. Unknown ones at either end aren't part of the leak.
fn leak_in(stretch: [NightFlow], ended: Int?, logged: Totals) -> Leak? {
  first = try stretch.find_where(night => night.kind is :leaking)
  last = try stretch.find_last_where(night => night.kind is :leaking)
  own = stretch[first..last + 1]
  Leak {
    first: stretch[first].day,
    last: stretch[last].day,
    nights: own.count(night => night.kind is :leaking),
    continuous: own.count(night => night.kind is :leaking and night.is_continuous),
    unknown: own.count(night => night.kind is :unknown),
    flow: stretch[last].flow,
    lost: water_lost(own, logged),
    ended,
  }
}

fn water_lost(own: [NightFlow], logged: Totals) -> Int {
  var flow = 0, lost = 0
  for night in own {
    if night.kind is :leaking { flow = night.flow }
    for hour in night.day * 24..(night.day + 1) * 24 { lost += min(flow, logged.at(hour).liters) }
  }

  lost
}
