// Works out the reports on a generated district from the record of what happened there, and
// compares them with the reports on its files.
import ./clock { date_text, time_text }
import ./district { Gaps, Service, Tick }
import ./reports
import ./sheet { Sheet }

fn lines(report: Sheet) -> List<Text> {
  var bytes = List<u8>()
  report.write_csv(piece => bytes.extend(piece))
  (bytes.utf8() else panic("a report is text")).lines()[1..].map(line => "{line}")
}

fn liters_of(ticks: [Tick], service: Service) -> Int {
  ticks.sum(tick => tick.pulses) * service.meter.liters_per_pulse
}

test "every downloaded second is in one interval, on its own account and meter" (seed: u64) {
  generated = district.generate(seed, :any_entries)
  var expected = List<Text>()
  for service in generated.services {
    for ticks in service.known.chunks_by(tick => tick.entry) {
      (start, last) = (ticks[0].clock, ticks[ticks.size - 1])
      times = "{time_text(start)},{time_text(last.clock + last.seconds)}"
      water = "{ticks.sum(tick => tick.pulses)},{liters_of(ticks, service)}"
      expected.push("{service.account},{service.meter.serial},{last.entry},{times},{water}")
    }
  }

  // The record has no ticks for an interval with no time in it, and knows nothing of the notes.
  var listed = List<Text>()
  for line in lines(reports.intervals(generated.files)) {
    cells = line.split(',').list()
    if cells[3] != cells[4] or cells[6] != "0" { listed.push(cells[..7].join(",")) }
  }

  expect listed == expected
}

test "the dial report has a row for each pair of readings, with the true difference" (seed: u64) {
  generated = district.generate(seed, :any_entries)
  expect lines(reports.reconciliation(generated.files)) == generated.services.flat_map(dial_rows)
}

fn dial_rows(service: Service) -> List<Text> {
  var rows = List<Text>()
  name = "{service.account},{service.meter.serial}"
  first = service.readings[0]
  before = service.known.filter(tick => tick.entry <= first.entry)
  if not before.is_empty() {
    times = "{time_text(service.start)},{time_text(first.clock)}"
    rows.push("{name},{times},{liters_of(before, service)},,,,no reading before")
  }

  for i in 1..service.readings.size {
    (opening, closing) = (service.readings[i - 1], service.readings[i])
    logged =
      liters_of(service.known.filter(tick => opening.entry < tick.entry <= closing.entry), service)
    flowed = closing.liters - opening.liters
    var note = if flowed - logged >= service.meter.liters_per_pulse {
      "intervals lack water"
    } else {
      "agrees to within a pulse"
    }

    capacity = 10.pow(service.meter.dial_digits)
    if opening.liters < capacity <= closing.liters { note.add("; rollovers: 1") }
    times = "{time_text(opening.clock)},{time_text(closing.clock)}"
    rows.push(
      "{name},{times},{logged},{flowed},{max(flowed - logged, 0)},{max(logged - flowed, 0)},{note}"
    )
  }

  rows
}
