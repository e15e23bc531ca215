// Checks what several reports say of the same files, on a simulated machine.
import server/scenarios { run_command }
import ../download
import ../helpers { at, counts, download_of, record }
import ../main {
  day_headings, dial_headings, leak_headings, night_headings, prints, with_files, with_samples,
}
import ./customers { coarse, new_meter, old_meter, working_days }

// Clocks that are set forward

test "a clock that's set 2 seconds forward each night doesn't hide a leak" with scenarios {
  var entries = List<download.Entry>()
  for day in 0..30 {
    sync = record(at(day * 24 + 2), :clock_set(at(day * 24 + 2, 0, 2)))
    entries.append(counts(8, 20) + sync + counts(88, 20))
  }

  dates = List.filled_by(30, day => "2027-01-{(day + 1).zero_pad(2)}")
  nights = dates.map(date => "MILL,M-1,{date},continuous,4000,clock set forward").join("\n")
  days = dates.map(date => "MILL,{date},19200,23:59:58,complete,clock set forward").join("\n")
  with_files([download_of(at(0), entries, minutes: 15)], () => {
    expect run_command("nights --csv 0") == prints("{night_headings}\n{nights}")
    expect run_command("daily --csv 0") == prints("{day_headings}\n{days}")
  })
}

test "the school's three skipped minutes spoil neither its day nor its night" with scenarios {
  with_samples(_ => {
    expect run_command("daily --csv school.wmp") == prints("""
      {day_headings}
      SCHOOL,2027-01-01,14280,24:00:00,complete,
      SCHOOL,2027-01-02,13440,23:57:00,complete,clock set forward
      SCHOOL,2027-01-03,15840,24:00:00,complete,
      SCHOOL,2027-01-04,19680,24:00:00,complete,
      SCHOOL,2027-01-05,19700,23:20:00,partial,power loss
      SCHOOL,2027-01-06,20040,24:00:00,complete,
      SCHOOL,2027-01-07,20220,24:00:00,complete,
      """)
    expect run_command("nights --from 11 --to 13 --csv school.wmp") == prints("""
      {night_headings}
      SCHOOL,S-330,2027-01-01,continuous,2760,
      SCHOOL,S-330,2027-01-02,continuous,1920,clock set forward
      SCHOOL,S-330,2027-01-03,continuous,2220,
      SCHOOL,S-330,2027-01-04,continuous,2880,
      SCHOOL,S-330,2027-01-05,continuous,3060,
      SCHOOL,S-330,2027-01-06,continuous,3240,
      SCHOOL,S-330,2027-01-07,continuous,2460,
      """)
  })
}

test "a replacement's unset clock makes no leak, and no empty rows" with scenarios {
  with_files([old_meter(365 * 24 + 12), new_meter(at(12), working_days(9)[12..])], () => {
    expect run_command("leaks --csv 0 1") == prints(leak_headings)
    expect run_command("daily --csv --until 2026-01-01 0 1") == prints("""
      {day_headings}
      MILL,2000-01-01,0,00:00:30,partial,meter swap; clock set forward
      MILL,2026-01-01,2000,24:00:00,complete,
      """)
    expect run_command("nights --csv 0 1") == prints("""
      {night_headings}
      MILL,NEW,2000-01-01,not judged,0,clock set forward
      MILL,OLD,2026-02-10,continuous,1000,
      MILL,OLD,2026-06-10,continuous,1000,
      MILL,OLD,2026-11-10,continuous,1000,
      """)
  })
}

// Time that passes twice

test "a whole day or night that passes twice says that the clock was set back" with scenarios {
  entries = counts(48, 1) + record(at(48), :clock_set(at(24))) + counts(24, 1)
  with_files([download_of(at(0), entries)], () => {
    expect run_command("daily --csv 0") == prints("""
      {day_headings}
      MILL,2027-01-01,240,24:00:00,complete,
      MILL,2027-01-02,480,48:00:00,complete,clock set back
      """)
    expect run_command("nights --csv 0") == prints("""
      {night_headings}
      MILL,M-1,2027-01-01,continuous,50,
      MILL,M-1,2027-01-02,continuous,100,clock set back
      """)
  })
}

test "a log that starts in an hour that passes twice lacks some of the first pass" with scenarios {
  entries = record(at(0, 40), :clock_set(at(0)), 1) + counts(24, 1)
  with_files([download_of(at(0, 30), entries)], () => {
    expect run_command("daily --csv 0") == prints("""
      {day_headings}
      MILL,2027-01-01,250,24:10:00,partial,log starts; clock set back
      """)
    expect run_command("nights --csv 0") == prints("""
      {night_headings}
      MILL,M-1,2027-01-01,not judged,60,log starts; clock set back
      """)
  })
}

test "a day and a night that passed twice aren't judged on their second pass alone" with scenarios {
  entries = working_days(4)[..81] + record(at(81), :clock_set(at(33))) + counts(87, 10)
  with_files([download_of(at(72), entries[72..], first_entry: 72)], () => {
    expect run_command("daily --csv 0") == prints("""
      {day_headings}
      MILL,2027-01-02,1500,15:00:00,partial,entries not downloaded; clock set back
      MILL,2027-01-03,2400,24:00:00,partial,entries not downloaded
      MILL,2027-01-04,2600,33:00:00,complete,clock set back
      MILL,2027-01-05,2400,24:00:00,complete,
      """)
    expect run_command("nights --csv 0") == prints("""
      {night_headings}
      MILL,M-1,2027-01-03,not judged,500,entries not downloaded
      MILL,M-1,2027-01-05,continuous,500,
      """)
  })
}

test "a log that ends before a night's second pass doesn't judge it, but its dial agrees"
    with scenarios {
  entries = record(at(0), :dial_read(0))
    + counts(81, 10)
    + record(at(81), :clock_set(at(33)))
    + counts(3, 10)
    + record(at(36), :dial_read(8400))
  with_files([download_of(at(0), entries)], () => {
    expect run_command("daily --csv --since 2027-01-03 --until 2027-01-03 0")
      == prints("{day_headings}\nMILL,2027-01-03,2400,24:00:00,partial,entries not downloaded")
    expect run_command("nights --csv 0") == prints("""
      {night_headings}
      MILL,M-1,2027-01-01,continuous,500,
      MILL,M-1,2027-01-02,continuous,500,
      MILL,M-1,2027-01-03,not judged,500,entries not downloaded
      MILL,M-1,2027-01-04,not judged,500,entries not downloaded
      """)
    expect run_command("dial --csv 0").stdout.ends_with(",8400,8400,0,0,agrees to within a pulse\n")
  })
}

// Meters that are lent to another account

test "a meter that comes back to an account doesn't bring the other account's water"
    with scenarios {
  // M-1 spends the second day at ZOO, while MILL has another meter.
  before = record(at(0), :dial_read(0)) + counts(24, 1) + record(at(24), :dial_read(240))
  after = record(at(48), :dial_read(24_240)) + counts(24, 1) + record(at(72), :dial_read(24_480))
  downloads = [
    download_of(at(0), before),
    download_of(at(24), counts(24, 100), first_entry: 26, account: "ZOO"),
    download_of(at(48), after, first_entry: 50),
    download_of(at(24), counts(24, 2), serial: "M-2"),
  ]
  with_files(downloads, () => {
    expect run_command("dial --csv 0 1 2 3") == prints("""
      {dial_headings}
      MILL,M-1,2027-01-01 00:00:00,2027-01-02 00:00:00,240,240,0,0,agrees to within a pulse
      MILL,M-2,2027-01-02 00:00:00,2027-01-03 00:00:00,480,,,,no reading before
      MILL,M-1,2027-01-03 00:00:00,2027-01-04 00:00:00,240,240,0,0,agrees to within a pulse
      ZOO,M-1,2027-01-02 00:00:00,2027-01-03 00:00:00,24000,,,,no reading before
      """)
    expect run_command("nights --csv 0 1 2 3") == prints("""
      {night_headings}
      MILL,M-1,2027-01-01,continuous,50,
      MILL,M-2,2027-01-02,continuous,100,
      MILL,M-1,2027-01-03,continuous,50,
      ZOO,M-1,2027-01-02,continuous,5000,
      """)
    expect run_command("daily --csv 0 1 2 3").stdout.contains("2027-01-02,480,24:00:00,complete,")
  })
}

test "a meter that's lent and comes back leaves a night with no meter, and no water"
    with scenarios {
  away = counts(8, 5) + counts(6, 0) + counts(18, 5)
  downloads = [
    coarse(download_of(at(11 * 24), counts(16, 1), first_entry: 26_892)),
    coarse(download_of(at(11 * 24 + 16), away, first_entry: 26_908, account: "ZOO")),
    coarse(download_of(at(13 * 24), counts(24, 2), first_entry: 26_940)),
  ]
  with_files(downloads, () => {
    expect run_command("nights --all 0 1 2") == prints("""
      account  meter  night       flow        liters  note
      MILL     M-1    2027-01-12  continuous     500
      MILL            2027-01-13  not judged          meter swap
      MILL     M-1    2027-01-14  continuous    1000
      ZOO      M-1    2027-01-13  stopped          0
      """)
    expect run_command("dial 0 1 2") == prints("""
      account  meter  from                 to                   logged  dial  unlogged  excess  note
      MILL     M-1    2027-01-12 00:00:00  2027-01-12 16:00:00    1600                          no reading before
      MILL     M-1    2027-01-14 00:00:00  2027-01-15 00:00:00    4800                          no reading before
      ZOO      M-1    2027-01-12 16:00:00  2027-01-14 00:00:00   13000                          no reading before
      """)
  })
}
