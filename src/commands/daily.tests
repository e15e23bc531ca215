// Runs `meters daily` on a simulated machine.
import server/scenarios { run_command }
import ../download
import ../helpers { at, counts, download_of, record }
import ../main { day_headings, prints, with_files, with_samples }
import ./customers { hours_to_2052, leaking_days, new_meter }

// One meter

test "daily gives the same columns for files that are repeated and out of order" with scenarios {
  with_samples(_ => {
    files = "laundry-new-1.wmp brewery-2.wmp brewery-1.wmp laundry-old.wmp brewery-1.wmp"
    expect run_command("daily --until 2027-01-03 {files}") == prints("""
      account  date        liters    logged  coverage  note
      BREWERY  2027-01-01   87120  24:00:00  complete
      BREWERY  2027-01-02   90420  25:00:00  complete  clock set back
      BREWERY  2027-01-03   83640  24:00:00  complete
      LAUNDRY  2027-01-01   43400  24:00:00  complete
      LAUNDRY  2027-01-02   41100  24:00:00  complete
      LAUNDRY  2027-01-03   38860  23:20:00  partial   log ends; meter swap
      """)
  })
}

test "daily puts a repeated hour on the day that the clock showed" with scenarios {
  entries = counts(24, 1)
    + record(at(24, 30), :clock_set(at(23, 30)), 100)
    + counts(1, 1000)
    + counts(24, 1)
  with_files([download_of(at(0), entries), download_of(at(0), entries[..26])], () => {
    expect run_command("daily 0 1") == prints("""
      account  date        liters    logged  coverage  note
      MILL     2027-01-01   10240  24:30:00  complete  clock set back
      MILL     2027-01-02    1240  24:30:00  complete  clock set back
      """)
  })
}

test "daily leaves a day with no intervals blank, whatever the dial shows" with scenarios {
  entries = record(at(22), :dial_read(0))
    + counts(1, 1)
    + record(at(23), :power_lost(at(50)))
    + counts(22, 1)
    + record(at(72), :dial_read(90_000))
  with_files([download_of(at(22), entries)], () => {
    expect run_command("daily --csv 0") == prints("""
      {day_headings}
      MILL,2027-01-01,10,01:00:00,partial,log starts; power loss
      MILL,2027-01-02,,00:00:00,missing,power loss
      MILL,2027-01-03,220,22:00:00,partial,power loss
      """)
  })
}

// Swaps

test "daily adds up both meters on the day of a swap, each at its own pulse size" with scenarios {
  // The new meter's clock is wrong until it's fitted.
  var fitted = download_of(0, record(0, :clock_set(at(11))) + counts(37, 1), serial: "M-0")
  fitted.header.meter.liters_per_pulse = 1000
  with_files([download_of(at(-24), counts(34, 1)), fitted], () => {
    expect run_command("daily --csv 0 1") == prints("""
      {day_headings}
      MILL,2026-12-31,240,24:00:00,complete,
      MILL,2027-01-01,13100,23:00:00,partial,log ends; meter swap; clock set forward
      MILL,2027-01-02,24000,24:00:00,complete,
      """)
  })
}

test "the day of a swap is partial, even if the old meter logged all of it" with scenarios {
  // The new meter's clock is an hour behind the old one's.
  fitted = download_of(at(23), counts(25, 1), serial: "M-2")
  with_files([download_of(at(0), counts(24, 1)), fitted], () => {
    expect run_command("daily --csv 0 1") == prints("""
      {day_headings}
      MILL,2027-01-01,250,25:00:00,partial,meter swap
      MILL,2027-01-02,240,24:00:00,complete,
      """)
  })
}

test "a swap is noted on its own day, even if the new meter's first counts are lost"
    with scenarios {
  removed = download_of(at(0), counts(9, 1))
  reading = record(at(10), :dial_read(0))
  fitted = download_of(at(10), reading, serial: "M-2")
  later = download_of(at(30), counts(18, 1), first_entry: 21, serial: "M-2")
  unpowered = download_of(
    at(10),
    reading + record(at(10), :power_lost(at(30))) + counts(18, 1),
    serial: "M-2",
  )
  with_files([removed, fitted, later, unpowered], () => {
    for (files, cause) in [("0 1 2", "entries not downloaded"), ("0 3", "power loss")] {
      expect run_command("daily --csv {files}") == prints("""
        {day_headings}
        MILL,2027-01-01,90,09:00:00,partial,log ends; meter swap; {cause}
        MILL,2027-01-02,180,18:00:00,partial,{cause}
        """)
    }
  })
}

test "a swap at midnight is noted on the day that begins" with scenarios {
  fitted = download_of(at(48), counts(24, 1), serial: "M-2")
  with_files([download_of(at(0), counts(24, 1)), fitted], () => {
    expect run_command("daily --csv 0 1") == prints("""
      {day_headings}
      MILL,2027-01-01,240,24:00:00,complete,
      MILL,2027-01-02,,00:00:00,missing,
      MILL,2027-01-03,240,24:00:00,complete,meter swap
      """)
  })
}

// Meters side by side

test "a day that lacks one of two meters side by side is partial" with scenarios {
  longer = download_of(at(0), counts(120, 20))
  with_files([longer, download_of(at(0), counts(72, 10), serial: "M-2")], () => {
    expect run_command("daily --csv 0 1") == prints("""
      {day_headings}
      MILL,2027-01-01,7200,48:00:00,complete,
      MILL,2027-01-02,7200,48:00:00,complete,
      MILL,2027-01-03,7200,48:00:00,complete,
      MILL,2027-01-04,4800,24:00:00,partial,meter missing
      MILL,2027-01-05,4800,24:00:00,partial,meter missing
      """)
  })
}

test "meters that only share two days of water aren't side by side" with scenarios {
  shorter = download_of(at(0), counts(48, 10) + counts(24, 0), serial: "M-2")
  with_files([download_of(at(0), counts(120, 20)), shorter], () => {
    expect run_command("daily --csv 0 1") == prints("""
      {day_headings}
      MILL,2027-01-01,7200,48:00:00,complete,meter swap
      MILL,2027-01-02,7200,48:00:00,complete,
      MILL,2027-01-03,4800,48:00:00,complete,
      MILL,2027-01-04,4800,24:00:00,complete,
      MILL,2027-01-05,4800,24:00:00,complete,
      """)
  })
}

test "a new meter takes the place of one that was side by side, and its log starts" with scenarios {
  downloads = [
    download_of(at(0), counts(144, 20)),
    download_of(at(0), counts(72, 10), serial: "M-2"),
    download_of(at(102), counts(42, 30), serial: "M-3"),
  ]
  with_files(downloads, () => {
    expect run_command("daily --csv 0 1 2") == prints("""
      {day_headings}
      MILL,2027-01-01,7200,48:00:00,complete,
      MILL,2027-01-02,7200,48:00:00,complete,
      MILL,2027-01-03,7200,48:00:00,complete,
      MILL,2027-01-04,4800,24:00:00,partial,meter missing
      MILL,2027-01-05,10200,42:00:00,partial,log starts
      MILL,2027-01-06,12000,48:00:00,complete,
      """)
  })
}

test "a scrap of a day from the second meter doesn't make that day complete" with scenarios {
  scrap = each(
    record(at(72), :dial_read(0)),
    record(at(72), :dial_read(0), 1),
    record(at(72, 0, 2), :clock_set(at(71, 59, 58))) + counts(1, 0),
  )
  shorter = download_of(at(0), counts(72, 1) + scrap, serial: "M-2")
  with_files([download_of(at(0), counts(96, 1)), shorter], () => {
    last_day = run_command("daily --csv 0 1").stdout.lines()[4].split(',').list()[4..].join(",")
    note = if scrap.size == 1 { "meter missing" } else { "entries not downloaded; clock set back" }
    expect last_day == "partial,{note}"
  })
}

test "the day when a second meter is fitted is partial, whichever log ends first" with scenarios {
  (hours, note) =
    each((62, "clock set forward; meter missing"), (86, "log starts; clock set forward"))
  fitted = download_of(0, record(0, :clock_set(at(10))) + counts(hours, 1), serial: "M-2")
  with_files([download_of(at(0), counts(96, 1)), fitted], () => {
    expect run_command("daily --csv 0 1").stdout.lines()[1]
      == "MILL,2027-01-01,380,38:00:00,partial,{note}"
  })
}

// Wrong dates

test "a year that wasn't downloaded is no wrong date, and keeps its rows" with scenarios {
  before = download_of(at(217 * 24), leaking_days([2]), first_entry: 3077)
  after = download_of(at(633 * 24), leaking_days([2]), first_entry: 13_061)
  with_files([before, after], () => {
    expect run_command("daily --since 2028-02-22 --until 2028-02-23 --csv 0 1") == prints("""
      {day_headings}
      MILL,2028-02-22,,00:00:00,missing,entries not downloaded
      MILL,2028-02-23,,00:00:00,missing,entries not downloaded
      """)
  })
}

test "a day isn't complete if a wrong date hides that a meter side by side lacks hours of it"
    with scenarios {
  jump = each(List<download.Entry>(), record(at(105), :clock_set(at(hours_to_2052 + 105))))
  downloads = [
    download_of(at(0), counts(216, 10)),
    download_of(at(0), counts(105, 10) + jump, serial: "OLD"),
    new_meter(at(158), counts(58, 10)),
  ]
  with_files(downloads, () => {
    note = if jump.is_empty() { "log ends" } else { "clock set forward; meter missing" }
    expect run_command("daily --csv --since 2027-01-04 --until 2027-01-08 0 1 2") == prints("""
      {day_headings}
      MILL,2027-01-04,4800,48:00:00,complete,
      MILL,2027-01-05,3300,33:00:00,partial,{note}
      MILL,2027-01-06,2400,24:00:00,partial,meter missing
      MILL,2027-01-07,3400,34:00:00,partial,clock set forward; meter missing
      MILL,2027-01-08,4800,48:00:00,complete,
      """)
  })
}

// Ranges of dates

test "daily lists only the dates in the range, with a missing one, and adds none" with scenarios {
  with_samples(files => {
    expect run_command("daily --since 2027-01-06 --until 2027-01-31 --csv {files}") == prints("""
      {day_headings}
      BREWERY,2027-01-06,87120,24:00:00,complete,
      BREWERY,2027-01-07,88260,24:00:00,complete,
      LAUNDRY,2027-01-06,,00:00:00,missing,entries not downloaded
      LAUNDRY,2027-01-07,39720,16:00:00,partial,entries not downloaded
      SCHOOL,2027-01-06,20040,24:00:00,complete,
      SCHOOL,2027-01-07,20220,24:00:00,complete,
      """)
    expect run_command("daily --until 2027-01-01 --csv school.wmp")
      == prints("{day_headings}\nSCHOOL,2027-01-01,14280,24:00:00,complete,")
    expect run_command("daily --since 0001-01-01 --until 9999-12-31 {files}")
      == run_command("daily {files}")
    for range in ["--since 2027-01-08", "--until 2026-12-31", "--until 1969-12-31"] {
      expect run_command("daily {range} --csv {files}") == prints(day_headings)
    }
  })
}

test "a clock that's set back over a range's edge leaves each pulse on one side" with scenarios {
  entries = counts(24, 1)
    + record(at(24, 30), :clock_set(at(23, 30)), 100)
    + counts(1, 1000)
    + counts(24, 1)
  with_files([download_of(at(0), entries)], () => {
    expect run_command("daily --csv --until 2027-01-01 0")
      == prints("{day_headings}\nMILL,2027-01-01,10240,24:30:00,complete,clock set back")
    expect run_command("daily --csv --since 2027-01-02 0")
      == prints("{day_headings}\nMILL,2027-01-02,1240,24:30:00,complete,clock set back")
  })
}

test "a range hides no missing meter, and doesn't take one side by side for a swap" with scenarios {
  longer = download_of(at(0), counts(120, 20))
  with_files([longer, download_of(at(0), counts(72, 10), serial: "M-2")], () => {
    expect run_command("daily --csv --since 2027-01-05 0 1")
      == prints("{day_headings}\nMILL,2027-01-05,4800,24:00:00,partial,meter missing")
    expect run_command("daily --csv --until 2027-01-01 0 1")
      == prints("{day_headings}\nMILL,2027-01-01,7200,48:00:00,complete,")
  })
}
