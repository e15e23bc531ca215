// Lists an account's nights, with a row for each meter's night and for each night between meters.
import ./accounts { Account, MeterLog }
import ./date_range { DateRange }
import ./night_hours { Hours, night_of, nights_spanned }
import ./nights {
  Night, has_interval_before, has_interval_from, has_its_service, has_its_water,
  has_nothing_missing, is_fair, is_harmless, is_out_of_service, is_within,
}
import ./swaps { swap_time }
import ./timeline { Interval, starts_in }
import ./wrong_dates { empty_runs }

// A night of an account, and which of the account's logs it's within, if any. A serial number
// wouldn't say that, since a meter has a log for each stay.
pub data AccountNight { log_index: Size?, night: Night }

// Like `is_within`, but the two intervals may be in different logs.
spec fn is_within_account(night: (Int, Int), logs: [MeterLog]) -> Bool {
  (any log in logs { has_interval_before(night.1, log.intervals) })
    and any log in logs { has_interval_from(night.0, log.intervals) }
}

spec fn has_row(index: Int, day: Int, listed: [AccountNight]) -> Bool {
  any each in listed {
    each.night.day == day and each.log_index is some(i) and i == index
  }
}

spec fn lists_nights_of(
  logs: [MeterLog],
  index: Int,
  listed: [AccountNight],
  hours: Hours,
) -> Bool {
  every day: Int {
    if logs.get(index) is some(log) and is_within(night_of(day, hours), log.intervals) {
      has_row(index, day, listed)
    }
  }
}

// Like `is_fair`, but the night that a swap falls in is never judged.
spec fn is_fair_after(swapped_at: Int?, night: Night, hours: Hours, log: [Interval]) -> Bool {
  (start, end) = night_of(night.day, hours)
  if swapped_at is some(time) and start < time < end { return night.verdict is :not_judged }
  is_fair(night, hours, log)
}

// A night has what its own meter's log calls for. It only has no meter if it's within no log.
pub spec fn is_right_for(logs: [MeterLog], each: AccountNight, hours: Hours) -> Bool {
  night = each.night
  if each.log_index is some(index) {
    index < logs.size
      and is_fair_after(swap_time(logs, index), night, hours, logs[index].intervals)
      and has_its_water(night, hours, logs[index].intervals)
      and has_its_service(night, hours, logs[index].intervals)
  } else {
    night.verdict is :not_judged
      and night.liters is none
      and every log in logs { not is_within(night_of(night.day, hours), log.intervals) }
  }
}

// A judged row has a meter, which logged all of that night.
pub proof fn judged_lacks_nothing(logs: [MeterLog], each: AccountNight, hours: Hours) {
  require is_right_for(logs, each, hours)
  claim if each.night.verdict is not :not_judged {
    each.log_index is some(index)
      and index < logs.size
      and has_nothing_missing(night_of(each.night.day, hours), logs[index].intervals, 0)
  }

  if each.log_index is some(index) {
    nights.judged_lacks_nothing(each.night, hours, logs[index].intervals)
  }
}

// The rows to report. Leaks are found from `of_serving_meters`, since a row that's left out here
// may still have lost time on the evening before its date.
pub fn in_range(account: Account, hours: Hours, range: DateRange) -> List<AccountNight> {
  claim every each in result {
    range.has(each.night.day) and of_serving_meters(account, hours).has(each)
  }

  claim every each in of_serving_meters(account, hours) {
    if range.has(each.night.day) and not result.has(each) {
      each.night.liters is none and wrong_dates.is_in_empty_run(each.night.day, account.logs)
    }
  }

  left_out = empty_runs(account.logs)
  of_serving_meters(account, hours).filter(each => {
    night = each.night
    range.has(night.day) and (night.liters is not none or not left_out.has(night.day))
  })
}

// Lists the account's nights in order of date. A meter that's out of service has no row on a night
// when another is in service.
pub fn of_serving_meters(account: Account, hours: Hours) -> List<AccountNight> {
  // No night from the account's earliest interval to its latest is left out, since it would be
  // taken for a quiet one. Nor is any meter's, unless it's out of service.
  claim every day: Int {
    if is_within_account(night_of(day, hours), account.logs) {
      any each in result { each.night.day == day }
    }
  }

  claim every i in 0..account.logs.size {
    every day: Int {
      (night, log) = (night_of(day, hours), account.logs[i].intervals)
      if is_within(night, log) and not is_out_of_service(night, log, 0) { has_row(i, day, result) }
    }
  }

  claim every each in result { is_right_for(account.logs, each, hours) }

  // The harm: a meter with a wrong date casts doubt on a night that another meter logged.
  claim every each in result {
    night = night_of(each.night.day, hours)
    if each.log_index is some(i) and is_out_of_service(night, account.logs[i].intervals, 86_400) {
      every log in account.logs {
        if is_within(night, log.intervals) { is_out_of_service(night, log.intervals, 0) }
      }
    }
  }

  var listed = of_all_meters(account, hours)
  served =
    Set.of(listed.filter(each => not each.night.is_out_of_service).map(each => each.night.day))
  listed.retain(each => not (each.night.is_out_of_service and served.has(each.night.day)))
  listed
}

// Lists the nights of all the account's meters, in service or not, and those between their logs, in
// order of date.
fn of_all_meters(account: Account, hours: Hours) -> List<AccountNight> {
  claim every day: Int {
    if is_within_account(night_of(day, hours), account.logs) {
      any each in result { each.night.day == day }
    }
  }

  claim every i in 0..account.logs.size { lists_nights_of(account.logs, i, result, hours) }
  claim every each in result { is_right_for(account.logs, each, hours) }

  var listed = List<AccountNight>()
  for index in 0..account.logs.size {
    invariant every i in 0..index { lists_nights_of(account.logs, i, listed, hours) }

    listed.append(of_log(account.logs, index, hours))
  }

  metered = Set.of(listed.map(each => each.night.day))
  (first, last) = nights_spanned(account.logs.flat_map(log => starts_in(log.intervals)), hours)
  prove every day: Int {
    if is_within_account(night_of(day, hours), account.logs) { first <= day <= last }
  }

  for day in first..last + 1 {
    invariant every done: Int {
      if first <= done < day or metered.has(done) {
        any each in listed { each.night.day == done }
      }
    }

    if metered.has(day) { continue }
    night = Night { day, verdict: :not_judged, liters: none, causes: [:meter_swap] }
    listed.push(AccountNight { log_index: none, night })
  }

  listed.sort_by(each => each.night.day)
  listed
}

// The night that a swap falls in isn't judged. The log alone may excuse what its clock skipped as
// it was first set, but that's time which passed before the meter was fitted.
fn of_log(logs: [MeterLog], index: Size, hours: Hours) -> List<AccountNight> {
  require index < logs.size
  claim lists_nights_of(logs, index, result, hours)
  claim every each in result { is_right_for(logs, each, hours) }
  claim every each in result { is_harmless(each.night, hours, logs[index].intervals) }

  swap = swaps.of_log(logs, index)
  listed = nights.judge(logs[index].intervals, hours).map(night => {
    has_swap = swap is some(each) and each.span.overlaps(hours.window(night.day))
    AccountNight {
      log_index: index,
      night: if has_swap { Night { ..night, verdict: :not_judged } } else { night },
    }
  })

  prove every day: Int {
    if is_within(night_of(day, hours), logs[index].intervals) {
      listed[day - listed[0].night.day].night.day == day
    }
  }

  listed
}
