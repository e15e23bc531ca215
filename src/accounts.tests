import ./download { Download }
import ./helpers { at, counts, download_of, files_of, record }

// The account, serial number and pulses of each log.
fn totals(downloads: [Download]) -> List<Text> {
  var lines = List<Text>()
  for_each(files_of(downloads), account => {
    for log in account.logs {
      lines.push("{account.name} {log.meter.serial} {log.intervals.sum(each => each.pulses)}")
    }
  })

  lines
}

test "each meter has its own log, though their entry numbers are the same" {
  expect totals([
    download_of(at(5), counts(2, 7), serial: "A-new"),
    download_of(at(0), counts(3, 1), serial: "B-old"),
    download_of(at(0), counts(1, 9), serial: "C", account: "BAKERY"),
    download_of(at(2), counts(2, 1), first_entry: 2, serial: "B-old"),
    download_of(at(0), [], serial: "unused"),
  ]) == ["BAKERY C 9", "MILL B-old 4", "MILL A-new 14"]
}

test "a meter can pass to another account, but can't charge both for one entry" {
  first = download_of(at(0), counts(3, 1))
  expect totals([first, download_of(at(3), counts(2, 1), first_entry: 3, account: "NEXT")])
    == ["MILL M-1 3", "NEXT M-1 2"]
  expect totals([
    first,
    download_of(at(2), counts(2, 1), first_entry: 2, account: "NEXT"),
  ]) fails Refusal {
    message: "the downloads of meter M-1 disagree about which account its entries belong to: file0, file1",
  }
}

test "a refusal names the files that are at fault" {
  first = download_of(at(0), counts(3, 1))
  later = download_of(at(9), counts(1, 1), first_entry: 9)
  expect totals([first, later, download_of(at(2), counts(1, 2), first_entry: 2)]) fails Refusal {
    message: "the downloads of meter M-1 disagree about entry 2: file0, file2",
  }

  expect totals([first, later, download_of(at(4), counts(1, 1), first_entry: 3)]) fails Refusal {
    message: "the downloads of meter M-1 disagree about entry 3: file0, file2",
  }

  var rescaled = later
  rescaled.header.meter.liters_per_pulse = 100
  expect totals([first, rescaled]) fails Refusal {
    message: "the downloads of meter M-1 disagree about its pulse size or its dial: file0, file1",
  }

  expect totals([download_of(at(0), record(at(5), :dial_read(0)), first_entry: 7)]) fails Refusal {
    message: "file0: entry 7: its time is outside the interval that its position implies",
  }
}

test "an account keeps the log of every meter that it has had" {
  serials = ["E", "D", "C", "B", "A"]
  var downloads = List<Download>()
  for hour, serial in serials {
    downloads.push(download_of(at(hour), counts(1, hour + 1), serial: serial))
  }

  expect totals(downloads.reversed())
    == ["MILL E 1", "MILL D 2", "MILL C 3", "MILL B 4", "MILL A 5"]
}

test "an entry under two accounts is refused, whatever files come between them" {
  expect totals([
    download_of(at(0), counts(3, 1)),
    download_of(at(9), counts(1, 1), first_entry: 9, account: each("MILL", "MINE", "NEXT")),
    download_of(at(2), counts(1, 1), first_entry: 2, account: "ZOO"),
  ]) fails Refusal {
    message: "the downloads of meter M-1 disagree about which account its entries belong to: file0, file2",
  }
}

test "downloads that disagree about the dial's digits are refused, even if they share no entry" {
  first = download_of(at(0), counts(3, 1))
  var widened = download_of(at(9), counts(each(0, 1), 1), first_entry: 9)
  widened.header.meter.dial_digits = 7
  expect totals([first, first, widened]) fails Refusal {
    message: "the downloads of meter M-1 disagree about its pulse size or its dial: file0, file2",
  }
}

test "a meter may have another pulse size and dial on its next account" {
  var next = download_of(at(3), counts(2, 1), first_entry: 3, account: "NEXT")
  next.header.meter.liters_per_pulse = 100
  next.header.meter.dial_digits = 7
  expect totals([download_of(at(0), counts(3, 1)), next]) == ["MILL M-1 3", "NEXT M-1 2"]
}

test "downloads that meet have to agree about the clock, even on different accounts" {
  first = download_of(at(0), counts(3, 1))
  account = each("EARLIER", "NEXT")
  (hour, minutes) = each((2, 60), (4, 60), (3, 15))
  next = download_of(at(hour), counts(2, 1), first_entry: 3, minutes: minutes, account: account)
  expect totals([first, next]) fails Refusal {
    message: "the downloads of meter M-1 disagree about entry 3: file0, file1",
  }
}
