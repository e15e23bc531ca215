// Works out how much water flowed through an account all night, and whether that shows a leak.
import ./accounts { Account, MeterLog }
import ./clock { seconds_per_hour }
import ./download { Name }
import ./hourly { Totals, are_totals_of_each, liters_in, seconds_in }
import ./night_hours { Hours, night_of }
import ./night_rows { AccountNight }
import ./nights { has_nothing_missing, is_out_of_service, is_within }
import ./side_by_side { are_enough }
import ./spans { Span }
import ./timeline { Interval }

pub type Kind = leaking | clear | unknown

pub data NightFlow {
  day: Int,
  flow: Int,  // Liters in its lowest hour.
  kind: Kind,
  is_continuous: Bool,  // Whether any of the account's meters had continuous flow.
  judged: Set<Name>,    // The meters that have a stay whose night is judged.
}

// One of the account's logs, by its index, and the meter that it's from.
data Stay { serial: Name, index: Size }

spec fn is_judged(row: AccountNight) -> Bool { row.night.verdict is :continuous | :stopped }

// The logs whose night these rows judge.
spec fn judged_stays(rows: [AccountNight], logs: [MeterLog]) -> [Stay] {
  rows.filter_map(row => if is_judged(row) and row.log_index is some(index) and index < logs.size {
    Stay { serial: logs[index].meter.serial, index }
  } else {
    none
  })
}

spec fn are_rows_of(rows: [AccountNight], logs: [MeterLog]) -> Bool {
  every row in rows {
    if row.log_index is some(index) { index < logs.size } else { not is_judged(row) }
  }
}

spec fn serials_of(stays: [Stay]) -> SpecSet<Name> { SpecSet.of(stays.map(stay => stay.serial)) }

spec fn stays_of(serial: Name, stays: [Stay]) -> [Stay] {
  stays.filter(stay => stay.serial == serial)
}

spec fn log_of(stay: Stay, logs: [MeterLog]) -> [Interval] {
  if stay.index < logs.size { logs[stay.index].intervals } else { [] }
}

spec fn water_in(hour: Int, stays: [Stay], logs: [MeterLog]) -> Int {
  stays.sum(stay => liters_in(hour, log_of(stay, logs)))
}

spec fn scaled(liters: Int, seconds: Int) -> Int {
  claim if liters >= 0 { 0 <= result <= liters }

  if seconds > 3600 { (liters * 3600 + seconds - 1).floor_div(seconds) } else { liters }
}

spec fn meter_flow_in(hour: Int, meter: [Stay], logs: [MeterLog]) -> Int {
  scaled(water_in(hour, meter, logs), meter.sum(stay => seconds_in(hour, log_of(stay, logs))))
}

spec fn flow_in(hour: Int, judged: [Stay], logs: [MeterLog]) -> Int {
  serials_of(judged).keys().sum(serial => meter_flow_in(hour, stays_of(serial, judged), logs))
}

spec fn is_lowest(flow: Int, night: (Int, Int), judged: [Stay], logs: [MeterLog]) -> Bool {
  (first, end) = (night.0 / 3600, night.1 / 3600)
  (every hour in first..end { flow <= flow_in(hour, judged, logs) })
    and any hour in first..end { flow == flow_in(hour, judged, logs) }
}

// Whether a night has the flow and the kind that its rows call for.
spec fn follows_rows(
  night: NightFlow,
  rows: [AccountNight],
  logs: [MeterLog],
  hours: Hours,
  above: Int,
) -> Bool {
  opaque
  judged = judged_stays(rows, logs)
  is_whole = rows.size > 0
    and (every row in rows { is_judged(row) })
    and are_enough(serials_of(judged).size(), logs)
  is_lowest(night.flow, night_of(night.day, hours), judged, logs)
    and (night.kind is :leaking) == (night.flow > above)
    and (night.kind is :clear) == (night.flow <= above and is_whole)
    and (every serial: Name { night.judged.has(serial) == serials_of(judged).has(serial) })
    and night.is_continuous == any row in rows { row.night.verdict is :continuous }
}

spec fn is_in_service(night: (Int, Int), log: [Interval]) -> Bool {
  is_within(night, log) and not is_out_of_service(night, log, 0)
}

// Whether each meter that was in service logged all of this night, and there were enough of them.
spec fn is_fully_logged(night: (Int, Int), logs: [MeterLog]) -> Bool {
  opaque
  whole = logs.filter(log => has_nothing_missing(night, log.intervals, 0))
  (every log in logs {
    if is_in_service(night, log.intervals) { has_nothing_missing(night, log.intervals, 0) }
  })
    and whole.size > 0
    and are_enough(SpecSet.of(whole.map(log => log.meter.serial)).size(), logs)
}

// Whether the logs that are judged had at least this flow in each hour of the night.
spec fn rests_on_judged_water(
  night: NightFlow,
  rows: [AccountNight],
  logs: [MeterLog],
  hours: Hours,
) -> Bool {
  opaque
  (start, end) = night_of(night.day, hours)
  every hour in start / 3600..end / 3600 {
    night.flow <= water_in(hour, judged_stays(rows, logs), logs)
  }
}

// Lists every night from the account's first to its last.
pub fn of_account(account: Account, totals: [Totals], hours: Hours, above: Int) -> List<NightFlow> {
  proved require are_totals_of_each(totals, account.logs)
  claim every i in 0..result.size { result[i].day == result[0].day + i }
  claim every row in night_rows.of_serving_meters(account, hours) {
    result.size > 0 and 0 <= row.night.day - result[0].day < result.size
  }

  claim every night in result {
    rows = night_rows.of_serving_meters(account, hours).filter(row => row.night.day == night.day)
    follows_rows(night, rows, account.logs, hours, above)
  }

  // The harms: missing data ends a leak, or water that isn't judged makes one.
  claim every night in result {
    if night.kind is :clear { is_fully_logged(night_of(night.day, hours), account.logs) }
  }

  claim every night in result {
    rows = night_rows.of_serving_meters(account, hours).filter(row => row.night.day == night.day)
    rests_on_judged_water(night, rows, account.logs, hours)
  }

  most = side_by_side.most_meters(account.logs)
  by_day = night_rows.of_serving_meters(account, hours).group_by(row => row.night.day)
  days = by_day.keys()
  (some(first), some(last)) = (days.min(), days.max()) else return []
  var listed = List<NightFlow>()
  for day in first..last + 1 {
    invariant listed.size == day - first
    invariant every i in 0..listed.size { listed[i].day == first + i }

    rows = by_day.get(day) else []
    night = summarize(day, rows, account.logs, totals, most, hours, above)
    proof clear_lacks_nothing(night, rows, account.logs, hours, above)
    listed.push(night)
  }

  listed
}

// Each log in service has a row, so what's known of judged rows holds of all those logs.
proof fn clear_lacks_nothing(
  night: NightFlow,
  rows: [AccountNight],
  logs: [MeterLog],
  hours: Hours,
  above: Int,
) {
  require follows_rows(night, rows, logs, hours, above)
  require every row in rows {
    row.night.day == night.day and night_rows.is_right_for(logs, row, hours)
  }

  require every i in 0..logs.size {
    if is_in_service(night_of(night.day, hours), logs[i].intervals) {
      any row in rows { row.log_index is some(index) and index == i }
    }
  }

  claim if night.kind is :clear { is_fully_logged(night_of(night.day, hours), logs) }

  span = night_of(night.day, hours)
  prove every row in rows {
    if is_judged(row) {
      row.log_index is some(index)
        and index < logs.size
        and has_nothing_missing(span, logs[index].intervals, 0)
    }
  } by {
    night_rows.judged_lacks_nothing(logs, row, hours)
  }

  whole = SpecSet.of(
    logs.filter(log => has_nothing_missing(span, log.intervals, 0)).map(log => log.meter.serial)
  )
  judged = serials_of(judged_stays(rows, logs))
  prove every stay in judged_stays(rows, logs) {
    stay.index < logs.size
      and stay.serial == logs[stay.index].meter.serial
      and has_nothing_missing(span, logs[stay.index].intervals, 0)
  }

  prove every log in logs {
    if has_nothing_missing(span, log.intervals, 0) { whole.has(log.meter.serial) }
  }

  prove every stay in judged_stays(rows, logs) { whole.has(stay.serial) }
  prove every serial in judged.keys() { whole.has(serial) }
  prove judged.size() <= whole.size()
}

fn summarize(
  day: Int,
  rows: [AccountNight],
  logs: [MeterLog],
  totals: [Totals],
  most_meters: Int,
  hours: Hours,
  above: Int,
) -> NightFlow {
  proved require are_rows_of(rows, logs) and are_totals_of_each(totals, logs)
  proved require every count: Size { (count >= most_meters) == are_enough(count, logs) }
  claim result.day == day
  claim follows_rows(result, rows, logs, hours, above)
  claim rests_on_judged_water(result, rows, logs, hours)

  judged = rows.filter_map(
    row => if row.night.verdict is not :not_judged and row.log_index is some(index) {
      Stay { serial: logs[index].meter.serial, index }
    } else {
      none
    }
  )

  prove (judged.size == rows.size) == every row in rows { is_judged(row) }
  meters = by_meter(judged, proof_only(logs))
  flow = lowest_hour(hours.window(day), meters, totals, proof_only(judged), proof_only(logs))
  kind: Kind = if flow > above {
    :leaking
  } else if not rows.is_empty() and judged.size == rows.size and meters.size >= most_meters {
    :clear
  } else {
    :unknown
  }

  NightFlow {
    day,
    flow,
    kind,
    is_continuous: rows.any(row => row.night.verdict is :continuous),
    judged: Set.of(judged.map(stay => stay.serial)),
  }
}

// A meter only has several logs in one night if its clock went back while it was on another
// account.
fn by_meter(judged: [Stay], logs: ProofOnly<List<MeterLog>>) -> List<List<Stay>> {
  claim result.size == serials_of(judged).size()
  claim are_meters_of(result, judged, logs)
  claim every hour: Int { flow_in(hour, judged, logs) <= water_in(hour, judged, logs) }

  groups = judged.group_by(stay => stay.serial)
  prove every serial, group in groups { identical(group, stays_of(serial, judged)) }
  proof same_serials(groups.keys(), serials_of(judged).keys())
  prove every hour: Int {
    groups.values().sum(meter => meter_flow_in(hour, meter, logs)) == flow_in(hour, judged, logs)
  } by {
    prove identical(groups.values(), groups.keys().map(serial => stays_of(serial, judged)))
    permutation_sum(
      groups.keys(),
      serials_of(judged).keys(),
      serial => meter_flow_in(hour, stays_of(serial, judged), logs),
    )
  }

  prove every hour: Int {
    groups.values().sum(meter => meter_flow_in(hour, meter, logs)) <= water_in(hour, judged, logs)
  } by {
    sum_by_groups(judged, stay => stay.serial, groups, stay => liters_in(hour, log_of(stay, logs)))
    sum_le(
      groups.values(),
      meter => meter_flow_in(hour, meter, logs),
      meter => water_in(hour, meter, logs),
    )
  }

  groups.values()
}

// A Map and a SpecSet with the same keys may list them in different orders.
proof fn same_serials(a: [Name], b: [Name]) {
  require a.all_distinct(serial => serial) and b.all_distinct(serial => serial)
  require every serial: Name { a.has(serial) == b.has(serial) }
  claim is_permutation(a, b)
}

// Whether adding up these groups gives the judged logs' flow in every hour.
spec fn are_meters_of(meters: [List<Stay>], judged: [Stay], logs: [MeterLog]) -> Bool {
  every hour: Int {
    meters.sum(meter => meter_flow_in(hour, meter, logs)) == flow_in(hour, judged, logs)
  }
}

fn lowest_hour(
  night: Span,
  meters: [List<Stay>],
  totals: [Totals],
  judged: ProofOnly<List<Stay>>,
  logs: ProofOnly<List<MeterLog>>,
) -> Int {
  proved require are_totals_of_each(totals, logs) and are_meters_of(meters, judged, logs)
  claim is_lowest(result, (night.start, night.end), judged, logs)

  (first, end) = (night.start / seconds_per_hour, night.end / seconds_per_hour)
  var flows = List<Int>()
  for hour in first..end {
    invariant flows.size == hour - first
    invariant every done in first..hour { flows[done - first] == flow_in(done, judged, logs) }

    flow = meters.sum(meter => meter_flow(hour, meter, totals, logs))
    prove flow == meters.sum(meter => meter_flow_in(hour, meter, logs))
    flows.push(flow)
  }

  flows.min() else panic("a night lasts at least an hour")
}

fn meter_flow(hour: Int, meter: [Stay], totals: [Totals], logs: ProofOnly<List<MeterLog>>) -> Int {
  proved require are_totals_of_each(totals, logs)
  claim result == meter_flow_in(hour, meter, logs)

  at_most_an_hour(
    meter.sum(stay => totals[stay.index].at(hour).liters),
    meter.sum(stay => totals[stay.index].at(hour).seconds),
  )
}

// Rounding up keeps a lone pulse in an hour that passed twice from looking like no flow.
fn at_most_an_hour(liters: Int, seconds: Int) -> Int {
  claim result == scaled(liters, seconds)

  if seconds <= seconds_per_hour { return liters }
  liters.mul_div(seconds_per_hour, seconds, :ceiling) else panic("scaling down can't overflow")
}
