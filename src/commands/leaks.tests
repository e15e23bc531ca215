// Runs `meters leaks` on a simulated machine.
import server/scenarios { run_command }
import ../helpers { at, counts, download_of, record }
import ../main { day_headings, leak_headings, night_headings, prints, with_files, with_samples }
import ./customers { coarse, hours_to_2052, leaking_days, old_meter, working_days }

// Finding and ranking

test "leaks finds the school's leak in the samples, and others at other hours" with scenarios {
  with_samples(files => {
    expect run_command("leaks --csv {files}")
      == prints("{leak_headings}\nSCHOOL,2027-01-04,2027-01-07,3,3,1,240,22880,")
    expect run_command("leaks --from 10 --to 11 --nights 2 --above 4440 {files}") == prints("""
      account  first       last        nights  continuous  unknown  flow    lost  ended
      BREWERY  2027-01-01  2027-01-04       4           4        0  9060  323880  2027-01-06
      LAUNDRY  2027-01-04  2027-01-05       2           2        0  4800   74220  2027-01-07
      """)
    expect run_command("leaks --csv {each("--nights 4", "--above 240")} {files}")
      == prints(leak_headings)
  })
}

test "leaks finds a slow leak that nights takes for a stop" with scenarios {
  entries = List.filled(72, counts(1, 0) + counts(3, 1)).flat_map(hour => hour)
  with_files([coarse(download_of(at(24), entries, minutes: 15))], () => {
    expect run_command("nights --csv 0") == prints("{night_headings}")
    expect run_command("leaks --csv 0")
      == prints("{leak_headings}\nMILL,2027-01-02,2027-01-04,3,0,0,300,21600,")
  })
}

test "leaks that haven't ended come first, then by flow, then by account" with scenarios {
  var dairy = leaking_days([5, 5, 5, 5, 4, 3])
  dairy[50].pulses = 0

  // The bakery's first leak is mended at 19:00 on the third day.
  bakery = leaking_days([9, 9, 8])[..67] + counts(5, 0) + leaking_days([0, 1, 1, 2])
  downloads = [
    coarse(download_of(at(24), leaking_days([2, 2, 2, 2]))),
    coarse(download_of(at(24), dairy, serial: "D-1", account: "DAIRY")),
    coarse(download_of(at(24), bakery, serial: "B-1", account: "BAKERY")),
  ]
  with_files(downloads, () => {
    expect run_command("leaks --csv 0 1 2") == prints("""
      {leak_headings}
      DAIRY,2027-01-05,2027-01-07,3,3,0,300,28800,
      BAKERY,2027-01-06,2027-01-08,3,3,0,200,9600,
      MILL,2027-01-02,2027-01-05,4,4,0,200,19200,
      BAKERY,2027-01-02,2027-01-04,3,3,0,800,58400,2027-01-05
      """)
  })
}

test "an account's leaks with the same flow are in order of date" with scenarios {
  with_files([download_of(at(0), leaking_days([1, 0, 1, 0]))], () => {
    expect run_command("leaks --csv --nights 1 0") == prints("""
      {leak_headings}
      MILL,2027-01-01,2027-01-01,1,1,0,10,240,2027-01-02
      MILL,2027-01-03,2027-01-03,1,1,0,10,240,2027-01-04
      """)
  })
}

// Unknown nights

test "a leak goes on through a meter swap" with scenarios {
  removed = coarse(download_of(at(33 * 24), leaking_days([3, 3, 3])[..51]))
  fitted = coarse(download_of(at(36 * 24 + 12), leaking_days([4, 4, 0])[12..], serial: "M-2"))
  with_files([removed, fitted], () => {
    expect run_command("leaks --csv 0 1")
      == prints("{leak_headings}\nMILL,2027-02-03,2027-02-07,3,3,2,400,28500,2027-02-08")
  })
}

test "a leak doesn't end when the downloads of a meter side by side do" with scenarios {
  downloads = [
    coarse(download_of(at(24), leaking_days([0, 0, 1, 0, 0]))),
    coarse(download_of(at(24), leaking_days([2, 2, 2], open: 1), serial: "M-2")),
  ]
  with_files(downloads, () => {
    expect run_command("leaks --csv 0 1")
      == prints("{leak_headings}\nMILL,2027-01-02,2027-01-04,3,3,0,300,16800,")
  })
}

test "ordinary use isn't called lost on dates before a second meter was added" with scenarios {
  second = download_of(at(151 * 24), working_days(30), serial: "M-2")
  with_files([old_meter((365 + 181) * 24), second], () => {
    expect run_command("leaks --csv 0 1")
      == prints("{leak_headings}\nMILL,2026-02-10,2026-11-10,3,3,271,200,14400,2027-06-01")
  })
}

test "unknown nights that were dry lose nothing, whatever the range" with scenarios {
  (busy, dry) =
    (counts(8, 2) + counts(10, 7) + counts(6, 2), counts(8, 0) + counts(10, 5) + counts(6, 0))
  entries = [busy, dry, dry, busy, dry, busy, dry, dry, dry, dry, dry].flat_map(day => day)
  downloads = [
    coarse(download_of(at(165 * 24), entries, first_entry: 64)),
    coarse(download_of(at(173 * 24), dry + dry + dry, first_entry: 44, serial: "M-2")),
  ]
  with_files(downloads, () => {
    leak = "{leak_headings}\nMILL,2027-06-15,2027-06-20,3,3,3,200,14400,"
    expect run_command("leaks --csv 0 1") == prints("{leak}2027-06-23")
    expect run_command("leaks --until 2027-06-21 --csv 0 1") == prints(leak)
    expect run_command("daily --since 2027-06-22 --until 2027-06-23 --csv 0 1") == prints("""
      {day_headings}
      MILL,2027-06-22,5000,24:00:00,partial,meter missing
      MILL,2027-06-23,10000,48:00:00,complete,
      """)
  })
}

test "an unknown night's date still loses the water of the meter that isn't judged" with scenarios {
  entries = List.filled(5, counts(8, 2) + counts(10, 7) + counts(6, 2)).flat_map(day => day)
  other = List.filled(5, counts(5, 0) + counts(19, 1)).flat_map(day => day)
  downloads = [
    coarse(download_of(at(24), entries[..48], first_entry: 534)),
    coarse(download_of(at(24 + 55), entries[55..], first_entry: 589)),
    coarse(download_of(at(24), other, first_entry: 3, serial: "M-2")),
  ]
  with_files(downloads, () => {
    expect run_command("leaks --csv {each("0 1 2", "0 1")}")
      == prints("{leak_headings}\nMILL,2027-01-02,2027-01-06,4,4,1,200,22600,")
    expect run_command("daily --csv 0") == prints("""
      {day_headings}
      MILL,2027-01-02,9800,24:00:00,complete,
      MILL,2027-01-03,9800,24:00:00,complete,
      """)
  })
}

// Wrong dates

test "a meter that's out of service counts as absent, so it's missed if it's side by side"
    with scenarios {
  // M-2 leaks, and then its clock spends the fourth and fifth nights in 2052.
  (open, ended) = each((0, "2027-01-04"), (20, "2027-01-06"))
  entries = leaking_days([2, 2, 2])
    + record(at(72), :clock_set(at(hours_to_2052)))
    + leaking_days([2, 2])
    + record(at(hours_to_2052 + 48), :clock_set(at(120)))
    + leaking_days([0])
  other = download_of(at(0), leaking_days([0, 0, 0, 0, 0, 0], open))
  with_files([other, download_of(at(0), entries, serial: "M-2")], () => {
    expect run_command("leaks --csv --until 2027-12-31 0 1")
      == prints("{leak_headings}\nMILL,2027-01-01,2027-01-03,3,3,0,20,1440,{ended}")
  })
}

test "a night that's left out after a power loss the evening before still ends no leak"
    with scenarios {
  // M-2 loses power on the fourth evening. At midnight, M-1's clock jumps to 2052.
  dry = counts(96, 0) + record(at(96), :clock_set(at(hours_to_2052))) + counts(24, 0)
  leaking = counts(94, 1)
    + record(at(94), :power_lost(at(96)))
    + record(at(96), :clock_set(at(hours_to_2052)))
    + counts(1, 0)
  with_files([download_of(at(0), dry), download_of(at(0), leaking, serial: "M-2")], () => {
    expect run_command(
      "nights --csv --all --from 22 --to 0 --since 2027-01-05 --until 2051-12-31 0 1"
    ) == prints("{night_headings}\nMILL,M-1,2027-01-05,stopped,0,")
    expect run_command("leaks --csv --from 22 --to 0 --until 2051-12-31 0 1")
      == prints("{leak_headings}\nMILL,2027-01-02,2027-01-04,3,3,0,10,700,")
  })
}

// Ranges of dates

test "leaks only counts the nights in the range" with scenarios {
  with_samples(files => {
    expect run_command("leaks --nights 2 --since 2027-01-05 --csv school.wmp")
      == prints("{leak_headings}\nSCHOOL,2027-01-06,2027-01-07,2,2,0,240,11520,")
    expect run_command("leaks --until 2027-01-06 --csv school.wmp") == prints(leak_headings)

    // The laundry's leak ends a day after the range, so here it ranks first.
    criteria = "--from 10 --to 11 --nights 2 --above 4440"
    expect run_command("leaks {criteria} --since 2027-01-03 --until 2027-01-06 --csv {files}")
      == prints("""
        {leak_headings}
        LAUNDRY,2027-01-04,2027-01-05,2,2,0,4800,74220,
        BREWERY,2027-01-03,2027-01-04,2,2,0,9060,166260,2027-01-06
        """)
  })
}

test "a leak's first night has the evening before the range, which loses nothing" with scenarios {
  with_files([download_of(at(0), leaking_days([2, 5, 9]))], () => {
    expect run_command("leaks --csv --from 22 --nights 1 --since 2027-01-02 --until 2027-01-02 0")
      == prints("{leak_headings}\nMILL,2027-01-02,2027-01-02,1,1,0,20,480,")
  })
}

test "a range that's too short to show meters side by side doesn't end a leak" with scenarios {
  // The leaking meter's downloads stop after the third day.
  downloads = [
    download_of(at(0), leaking_days([0, 0, 0, 0, 0])),
    download_of(at(0), leaking_days([2, 2, 2]), serial: "M-2"),
  ]
  with_files(downloads, () => {
    expect run_command("leaks --csv --nights 2 --since 2027-01-02 0 1")
      == prints("{leak_headings}\nMILL,2027-01-02,2027-01-03,2,2,0,20,960,")
  })
}
