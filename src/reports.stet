// The columns and the wording of each report.
import ./accounts { File, MeterLog }
import ./clock { date_text, duration_text, time_text }
import ./daily
import ./date_range { DateRange }
import ./dial { Period }
import ./download { Event }
import ./leaks { AccountLeak, Criteria }
import ./night_hours { Hours }
import ./night_rows
import ./notes
import ./sheet { Sheet }
import ./timeline { Interval }

pub fn intervals(files: [File]) -> Sheet {
  var report = Sheet([
    :left("account"),
    :left("meter"),
    :right("entry"),
    :left("start"),
    :left("end"),
    :right("pulses"),
    :right("liters"),
    :left("note"),
  ])

  accounts.for_each(files, account => {
    for log in account.logs {
      for index, interval in log.intervals {
        report.add_row([
          account.name,
          log.meter.serial,
          "{interval.entry}",
          time_text(interval.start),
          time_text(interval.end),
          "{interval.pulses}",
          "{interval.liters()}",
          interval_note(interval, log.intervals.get(index + 1)),
        ])
      }
    }
  })

  report
}

fn interval_note(interval: Interval, next: Interval?) -> Text {
  var phrases = List<Text>()
  if interval.event is some(event) { phrases.push(event_text(event)) }
  if next is some(later) and not later.follows(interval) {
    phrases.push("entries {interval.entry + 1} to {later.entry - 1} not downloaded")
  }

  phrases.join("; ")
}

fn event_text(event: Event) -> Text {
  match event {
    :clock_set(to) => "clock set to {time_text(to)}"
    :power_lost(until) => "power lost until {time_text(until)}"
    :interval_set(minutes) => "interval set to {minutes} min"
    :dial_read(liters) => "dial read {liters}"
  }
}

pub fn daily_use(files: [File], range: DateRange = DateRange {}) -> Sheet {
  var report = Sheet([
    :left("account"),
    :left("date"),
    :right("liters"),
    :right("logged"),
    :left("coverage"),
    :left("note"),
  ])

  accounts.for_each(files, account => {
    for day in daily.in_range(account, range) {
      report.add_row([
        account.name,
        date_text(day.number),
        if day.coverage is :missing { "" } else { "{day.liters}" },
        duration_text(day.logged_seconds),
        day.coverage.name,
        notes.text(day.causes, day.lacks_meter),
      ])
    }
  })

  report
}

pub fn reconciliation(files: [File]) -> Sheet {
  var report = Sheet([
    :left("account"),
    :left("meter"),
    :left("from"),
    :left("to"),
    :right("logged"),
    :right("dial"),
    :right("unlogged"),
    :right("excess"),
    :left("note"),
  ])

  accounts.for_each(files, account => {
    for log in account.logs {
      for period in dial.periods(log.intervals) {
        cells: List<Text> = [
          account.name,
          log.meter.serial,
          time_text(period.start),
          time_text(period.end),
          "{period.logged}",
        ]
        report.add_row(cells + balance_cells(log, period))
      }
    }
  })

  report
}

fn balance_cells(log: MeterLog, period: Period) -> List<Text> {
  opening = period.opening else return ["", "", "", "no reading before"]
  closing = period.closing else return ["", "", "", "no reading after"]
  may_hide_turns = period.may_hide_turns(log.meter, log.intervals)
  balance = dial.balance(log.meter, opening, closing, period.logged, may_hide_turns)
  var note = "{balance.finding.note}"
  if balance.turns is :rolled_over(times) and times > 0 { note.add("; rollovers: {times}") }
  if may_hide_turns { note.add("; may have rolled over more") }
  ["{balance.shown}", "{balance.unlogged}", "{balance.excess}", note]
}

// A night that couldn't be judged is always listed, so that nobody takes it for a quiet one.
pub fn night_flow(
  files: [File],
  hours: Hours,
  list_all: Bool,
  range: DateRange = DateRange {},
) -> Sheet {
  var report = Sheet([
    :left("account"),
    :left("meter"),
    :left("night"),
    :left("flow"),
    :right("liters"),
    :left("note"),
  ])

  accounts.for_each(files, account => {
    for each in night_rows.in_range(account, hours, range) {
      night = each.night
      if night.verdict is :stopped and not list_all { continue }
      report.add_row([
        account.name,
        if each.log_index is some(index) { account.logs[index].meter.serial } else { "" },
        date_text(night.day),
        night.verdict.text,
        if night.liters is some(liters) { "{liters}" } else { "" },
        notes.text(night.causes),
      ])
    }
  })

  report
}

pub fn leak_ranking(files: [File], criteria: Criteria, range: DateRange = DateRange {}) -> Sheet {
  var report = Sheet([
    :left("account"),
    :left("first"),
    :left("last"),
    :right("nights"),
    :right("continuous"),
    :right("unknown"),
    :right("flow"),
    :right("lost"),
    :left("ended"),
  ])

  var found = List<AccountLeak>()
  accounts.for_each(files, account => {
    for leak in leaks.of_account(account, criteria, range) {
      found.push(AccountLeak { account: account.name, leak })
    }
  })

  leaks.rank(edit found)
  for each in found {
    leak = each.leak
    report.add_row([
      each.account,
      date_text(leak.first),
      date_text(leak.last),
      "{leak.nights}",
      "{leak.continuous}",
      "{leak.unknown}",
      "{leak.flow}",
      "{leak.lost}",
      if leak.ended is some(day) { date_text(day) } else { "" },
    ])
  }

  report
}
