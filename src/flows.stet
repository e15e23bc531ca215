// Works out how much water flowed through an account all night, and whether that shows a leak.
import ./accounts { Account }
import ./clock { seconds_per_hour }
import ./download { Name }
import ./hourly { Totals }
import ./interruptions { Span }
import ./nights { AccountNight, Hours }
import ./side_by_side

pub type Kind = leaking | clear | unknown

pub data NightFlow {
  day: Int,
  flow: Int,  // Liters in its lowest hour.
  kind: Kind,
  is_continuous: Bool,  // Whether any of the account's meters had continuous flow.
}

// One of the account's logs, by the hour.
data Stay { serial: Name, totals: Totals }

// Lists every night from the account's first to its last.
pub fn of_account(account: Account, hours: Hours, above: Int) -> List<NightFlow> {
  stays =
    account.logs.map(log => Stay { serial: log.meter.serial, totals: Totals.of(log.intervals) })
  most = side_by_side.most_meters(account.logs)
  by_day = nights.of_account(account, hours).group_by(row => row.night.day)
  days = by_day.keys()
  (some(first), some(last)) = (days.min(), days.max()) else return []
  var listed = List<NightFlow>()
  for day in first..last + 1 {
    listed.push(summarize(day, by_day.get(day) else [], stays, most, hours, above))
  }

  listed
}

fn summarize(
  day: Int,
  rows: [AccountNight],
  stays: [Stay],
  most_meters: Int,
  hours: Hours,
  above: Int,
) -> NightFlow {
  judged =
    rows.filter_map(row => if row.night.verdict is :not_judged { none } else { row.log_index })
  meters = judged.group_by(index => stays[index].serial).values()
  flow = lowest_hour(hours.window(day), meters, stays)
  kind: Kind = if flow > above {
    :leaking
  } else if judged.size == rows.size and meters.size >= most_meters {
    :clear
  } else {
    :unknown
  }

  NightFlow { day, flow, kind, is_continuous: rows.any(row => row.night.verdict is :continuous) }
}

// Each meter is given as the indexes of its stays. It only has several in one night if its clock
// went back while it was away.
fn lowest_hour(night: Span, meters: [List<Size>], stays: [Stay]) -> Int {
  var flows = List<Int>()
  for hour in night.start / seconds_per_hour..night.end / seconds_per_hour {
    flows.push(meters.sum(meter => meter_flow(hour, meter, stays)))
  }

  flows.min() else panic("a night lasts at least an hour")
}

fn meter_flow(hour: Int, meter: [Size], stays: [Stay]) -> Int {
  at_most_an_hour(
    meter.sum(index => stays[index].totals.at(hour).liters),
    meter.sum(index => stays[index].totals.at(hour).seconds),
  )
}

// Rounding up keeps a lone pulse in an hour that passed twice from looking like no flow.
fn at_most_an_hour(liters: Int, seconds: Int) -> Int {
  if seconds <= seconds_per_hour { return liters }
  liters.mul_div(seconds_per_hour, seconds, :ceiling) else panic("scaling down can't overflow")
}
