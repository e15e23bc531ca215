// The columns and the wording of each report.
import ./accounts { File }
import ./clock { date_text, duration_text, time_text }
import ./daily
import ./download { Event }
import ./sheet { Sheet }
import ./timeline { Interval }

pub fn intervals(files: [File]) -> Sheet {
  var report = Sheet([
    :left("account"),
    :left("meter"),
    :right("entry"),
    :left("start"),
    :left("end"),
    :right("pulses"),
    :right("liters"),
    :left("note"),
  ])

  accounts.for_each(files, account => {
    for log in account.logs {
      for index, interval in log.intervals {
        report.add_row([
          account.name,
          log.meter.serial,
          "{interval.entry}",
          time_text(interval.start),
          time_text(interval.end),
          "{interval.pulses}",
          "{interval.liters()}",
          interval_note(interval, log.intervals.get(index + 1)),
        ])
      }
    }
  })

  report
}

fn interval_note(interval: Interval, next: Interval?) -> Text {
  var notes = List<Text>()
  if interval.event is some(event) { notes.push(event_text(event)) }
  if next is some(later) and not later.follows(interval) {
    notes.push("entries {interval.entry + 1} to {later.entry - 1} not downloaded")
  }

  notes.join("; ")
}

fn event_text(event: Event) -> Text {
  match event {
    :clock_set(to) => "clock set to {time_text(to)}"
    :power_lost(until) => "power lost until {time_text(until)}"
    :interval_set(minutes) => "interval set to {minutes} min"
    :dial_read(liters) => "dial read {liters}"
  }
}

pub fn daily_use(files: [File]) -> Sheet {
  var report = Sheet([
    :left("account"),
    :left("date"),
    :right("liters"),
    :right("logged"),
    :left("coverage"),
    :left("note"),
  ])

  accounts.for_each(files, account => {
    for day in daily.of_account(account) {
      report.add_row([
        account.name,
        date_text(day.number),
        if day.coverage is :missing { "" } else { "{day.liters}" },
        duration_text(day.logged_seconds),
        day.coverage.name,
        day.causes.map(cause => cause.note).join("; "),
      ])
    }
  })

  report
}
