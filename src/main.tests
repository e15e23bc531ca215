// These tests run the real main on a simulated machine. They cover the command line, refusals and
// `sample`. Each report's tests are in commands/, and use the helpers here.
import server/scenarios { CommandResult, read_file, run_command, start_command, write_file }
import ./commands/customers { coarse, new_meter, old_meter, working_days }
import ./download { Download }
import ./helpers { at, counts, download_of, record }

pub const interval_headings = "account,meter,entry,start,end,pulses,liters,note"
pub const day_headings = "account,date,liters,logged,coverage,note"
pub const dial_headings = "account,meter,from,to,logged,dial,unlogged,excess,note"
pub const night_headings = "account,meter,night,flow,liters,note"
pub const leak_headings = "account,first,last,nights,continuous,unknown,flow,lost,ended"

// Saves the downloads as the files 0, 1 and so on, and then runs the scene.
pub fn with_files(downloads: [Download], scene: fn()) {
  scenarios.run(main, autostart: false, () => {
    for index, each in downloads { write_file("{index}", download.encode(each)) }
    scene()
  })
}

// Writes the samples, and runs the scene with their names.
pub fn with_samples(scene: fn(Str)) {
  with_files([], () => {
    expect run_command("sample .").exit_code == 0
    scene(samples.files().map(file => file.name).join(" "))
  })
}

pub fn prints(lines: Str) -> CommandResult { CommandResult { stdout: "{lines}\n" } }

test "a run that's refused prints no figures" with scenarios {
  good = download_of(at(0), counts(1, 1), serial: "G", account: "A")
  with_files([good, download_of(at(0), counts(1, 1)), download_of(at(0), counts(1, 2))], () => {
    write_file("notes", "hello")
    expect run_command("intervals 0 notes")
      == CommandResult { exit_code: 1, stderr: "meters: notes: it isn't a meter profile\n" }
    expect run_command("intervals 0 1 2") == CommandResult {
      exit_code: 1,
      stderr: "meters: the downloads of meter M-1 disagree about entry 0: 1, 2\n",
    }

    expect run_command("intervals 0 x")
      == CommandResult { exit_code: 2, stderr: "meters: \"x\": no such file or folder\n" }
    expect run_command("intervals").exit_code == 2
  })
}

test "no report prints an early account's figures before it refuses a later one" with scenarios {
  command = each("intervals", "daily", "dial", "nights --all", "leaks --nights 1")
  good = download_of(at(0), counts(9, 1), serial: "G", account: "A")
  misplaced = download_of(at(0), record(at(5), :dial_read(0)))
  with_files([good, misplaced], () => {
    expect run_command("{command} 0 1") == CommandResult {
      exit_code: 1,
      stderr: "meters: 1: entry 0: its time is outside the interval that its position implies\n",
    }
  })
}

test "a reader that goes away ends the tool with 141" with scenarios {
  with_files([download_of(at(0), counts(1, 1))], () => {
    process = start_command("intervals 0")
    process.close_output()
    expect process.wait_for_exit(1m) == 141
  })
}

test "sample writes files that can be read, and can be run again" with scenarios {
  with_files([], () => {
    for _ in 0..2 {
      expect run_command("sample out") == prints(samples.files().map(file => file.name).join("\n"))
    }

    expect run_command("intervals out/school.wmp").stdout.contains("interval set to 5 min")
  })
}

test "sample doesn't replace a file" with scenarios {
  with_files([], () => {
    write_file("school.wmp", "a real download")
    expect run_command("sample .").exit_code == 2
    expect read_file("school.wmp") == "a real download"
  })
}

test "a log that starts in an hour that passes twice lacks some of the first pass" with scenarios {
  entries = record(at(0, 40), :clock_set(at(0)), 1) + counts(24, 1)
  with_files([download_of(at(0, 30), entries)], () => {
    expect run_command("daily --csv 0") == prints("""
      {day_headings}
      MILL,2027-01-01,250,24:10:00,partial,log starts; clock set back
      """)
    expect run_command("nights --csv 0") == prints("""
      {night_headings}
      MILL,M-1,2027-01-01,not judged,60,log starts; clock set back
      """)
  })
}

test "a meter that comes back to an account doesn't bring the other account's water"
    with scenarios {
  // M-1 spends the second day at ZOO, while MILL has another meter.
  before = record(at(0), :dial_read(0)) + counts(24, 1) + record(at(24), :dial_read(240))
  after = record(at(48), :dial_read(24_240)) + counts(24, 1) + record(at(72), :dial_read(24_480))
  downloads = [
    download_of(at(0), before),
    download_of(at(24), counts(24, 100), first_entry: 26, account: "ZOO"),
    download_of(at(48), after, first_entry: 50),
    download_of(at(24), counts(24, 2), serial: "M-2"),
  ]
  with_files(downloads, () => {
    expect run_command("dial --csv 0 1 2 3") == prints("""
      {dial_headings}
      MILL,M-1,2027-01-01 00:00:00,2027-01-02 00:00:00,240,240,0,0,agrees to within a pulse
      MILL,M-2,2027-01-02 00:00:00,2027-01-03 00:00:00,480,,,,no reading before
      MILL,M-1,2027-01-03 00:00:00,2027-01-04 00:00:00,240,240,0,0,agrees to within a pulse
      ZOO,M-1,2027-01-02 00:00:00,2027-01-03 00:00:00,24000,,,,no reading before
      """)
    expect run_command("nights --csv 0 1 2 3") == prints("""
      {night_headings}
      MILL,M-1,2027-01-01,continuous,50,
      MILL,M-2,2027-01-02,continuous,100,
      MILL,M-1,2027-01-03,continuous,50,
      ZOO,M-1,2027-01-02,continuous,5000,
      """)
    expect run_command("daily --csv 0 1 2 3").stdout.contains("2027-01-02,480,24:00:00,complete,")
  })
}

test "a whole day or night that passes twice says that the clock was set back" with scenarios {
  entries = counts(48, 1) + record(at(48), :clock_set(at(24))) + counts(24, 1)
  with_files([download_of(at(0), entries)], () => {
    expect run_command("daily --csv 0") == prints("""
      {day_headings}
      MILL,2027-01-01,240,24:00:00,complete,
      MILL,2027-01-02,480,48:00:00,complete,clock set back
      """)
    expect run_command("nights --csv 0") == prints("""
      {night_headings}
      MILL,M-1,2027-01-01,continuous,50,
      MILL,M-1,2027-01-02,continuous,100,clock set back
      """)
  })
}

test "a clock that's set 2 seconds forward each night doesn't hide a leak" with scenarios {
  var entries = List<download.Entry>()
  for day in 0..30 {
    sync = record(at(day * 24 + 2), :clock_set(at(day * 24 + 2, 0, 2)))
    entries.append(counts(8, 20) + sync + counts(88, 20))
  }

  dates = List.filled_by(30, day => "2027-01-{(day + 1).zero_pad(2)}")
  nights = dates.map(date => "MILL,M-1,{date},continuous,4000,clock set forward").join("\n")
  days = dates.map(date => "MILL,{date},19200,23:59:58,complete,clock set forward").join("\n")
  with_files([download_of(at(0), entries, minutes: 15)], () => {
    expect run_command("nights --csv 0") == prints("{night_headings}\n{nights}")
    expect run_command("daily --csv 0") == prints("{day_headings}\n{days}")
  })
}

test "the school's three skipped minutes spoil neither its day nor its night" with scenarios {
  with_samples(_ => {
    expect run_command("daily --csv school.wmp") == prints("""
      {day_headings}
      SCHOOL,2027-01-01,14280,24:00:00,complete,
      SCHOOL,2027-01-02,13440,23:57:00,complete,clock set forward
      SCHOOL,2027-01-03,15840,24:00:00,complete,
      SCHOOL,2027-01-04,19680,24:00:00,complete,
      SCHOOL,2027-01-05,19700,23:20:00,partial,power loss
      SCHOOL,2027-01-06,20040,24:00:00,complete,
      SCHOOL,2027-01-07,20220,24:00:00,complete,
      """)
    expect run_command("nights --from 11 --to 13 --csv school.wmp") == prints("""
      {night_headings}
      SCHOOL,S-330,2027-01-01,continuous,2760,
      SCHOOL,S-330,2027-01-02,continuous,1920,clock set forward
      SCHOOL,S-330,2027-01-03,continuous,2220,
      SCHOOL,S-330,2027-01-04,continuous,2880,
      SCHOOL,S-330,2027-01-05,continuous,3060,
      SCHOOL,S-330,2027-01-06,continuous,3240,
      SCHOOL,S-330,2027-01-07,continuous,2460,
      """)
  })
}

test "a download whose entry numbers would wrap is refused, and isn't counted twice"
    with scenarios {
  downloads = [
    download_of(at(0), counts(4, 1), first_entry: 4_294_967_294),
    download_of(at(2), counts(2, 1)),
    download_of(at(0), counts(2, 1), first_entry: 4_294_967_294),
  ]
  with_files(downloads, () => {
    expect run_command("{each("intervals", "daily", "dial", "nights", "leaks")} 0 1")
      == CommandResult {
        exit_code: 1,
        stderr: "meters: 0: it has an entry numbered above 4,294,967,295\n",
      }

    expect run_command("daily --csv 2") == prints("""
      {day_headings}
      MILL,2027-01-01,20,02:00:00,partial,log ends
      """)
  })
}

test "leaks refuses a wrong command line, and names the option" with scenarios {
  (option, value) = each(
    ("--nights", "0"),
    ("--nights", "1.5"),
    ("--above", "-1"),
    ("--above", "much"),
    ("--from", "5"),
    ("--to", "24"),
    ("--all", ""),
  )
  with_files([download_of(at(0), counts(9, 1))], () => {
    refused = run_command("leaks {option} {value} 0")
    expect refused.exit_code == 2 and refused.stdout == "" and refused.stderr.contains(option)
  })
}

test "a date in another form, or one that doesn't exist, is a wrong command line" with scenarios {
  command = each("daily", "nights", "leaks")
  with_files([download_of(at(0), counts(9, 1))], () => {
    for date in [
      "2027-02-29", "2027-13-01", "2027-01-00", "2027-1-5", "27-01-05", "20270105", "2027/01/05",
      "05-01-2027", "2027-01", "2027-01-05T00:00:00Z", "+027-01-05", "12027-01-05", "20823", "",
    ] {
      for option in ["--since", "--until"] {
        refused = run_command("{command} {option}={date} 0")
        expect refused.exit_code == 2 and refused.stdout == "" and refused.stderr.contains(option)
      }
    }

    backward = run_command("{command} --since 2027-01-05 --until 2027-01-04 0")
    expect backward.exit_code == 2 and backward.stdout == ""
    expect backward.stderr.contains("--since is later than --until")
    expect run_command("{command} --since 2028-02-29 --until 2028-02-29 0").exit_code == 0
  })
}

test "intervals and dial take no range" with scenarios {
  (command, option) = (each("intervals", "dial"), each("--since", "--until"))
  with_files([download_of(at(0), counts(9, 1))], () => {
    refused = run_command("{command} {option} 2027-01-01 0")
    expect refused.exit_code == 2 and refused.stdout == "" and refused.stderr.contains(option)
  })
}

test "files that contradict each other outside the range are still refused" with scenarios {
  with_files([download_of(at(0), counts(72, 1)), download_of(at(0), counts(1, 2))], () => {
    expect run_command("{each("daily", "nights", "leaks")} --since 2027-01-03 0 1")
      == CommandResult {
        exit_code: 1,
        stderr: "meters: the downloads of meter M-1 disagree about entry 0: 0, 1\n",
      }
  })
}

test "a replacement's unset clock makes no leak, and no empty rows" with scenarios {
  with_files([old_meter(365 * 24 + 12), new_meter(at(12), working_days(9)[12..])], () => {
    expect run_command("leaks --csv 0 1") == prints(leak_headings)
    expect run_command("daily --csv --until 2026-01-01 0 1") == prints("""
      {day_headings}
      MILL,2000-01-01,0,00:00:30,partial,meter swap; clock set forward
      MILL,2026-01-01,2000,24:00:00,complete,
      """)
    expect run_command("nights --csv 0 1") == prints("""
      {night_headings}
      MILL,NEW,2000-01-01,not judged,0,clock set forward
      MILL,OLD,2026-02-10,continuous,1000,
      MILL,OLD,2026-06-10,continuous,1000,
      MILL,OLD,2026-11-10,continuous,1000,
      """)
  })
}

test "a day and a night that passed twice aren't judged on their second pass alone" with scenarios {
  entries = working_days(4)[..81] + record(at(81), :clock_set(at(33))) + counts(87, 10)
  with_files([download_of(at(72), entries[72..], first_entry: 72)], () => {
    expect run_command("daily --csv 0") == prints("""
      {day_headings}
      MILL,2027-01-02,1500,15:00:00,partial,entries not downloaded; clock set back
      MILL,2027-01-03,2400,24:00:00,partial,entries not downloaded
      MILL,2027-01-04,2600,33:00:00,complete,clock set back
      MILL,2027-01-05,2400,24:00:00,complete,
      """)
    expect run_command("nights --csv 0") == prints("""
      {night_headings}
      MILL,M-1,2027-01-03,not judged,500,entries not downloaded
      MILL,M-1,2027-01-05,continuous,500,
      """)
  })
}

test "a log that ends before a night's second pass doesn't judge it, but its dial agrees"
    with scenarios {
  entries = record(at(0), :dial_read(0))
    + counts(81, 10)
    + record(at(81), :clock_set(at(33)))
    + counts(3, 10)
    + record(at(36), :dial_read(8400))
  with_files([download_of(at(0), entries)], () => {
    expect run_command("daily --csv --since 2027-01-03 --until 2027-01-03 0")
      == prints("{day_headings}\nMILL,2027-01-03,2400,24:00:00,partial,entries not downloaded")
    expect run_command("nights --csv 0") == prints("""
      {night_headings}
      MILL,M-1,2027-01-01,continuous,500,
      MILL,M-1,2027-01-02,continuous,500,
      MILL,M-1,2027-01-03,not judged,500,entries not downloaded
      MILL,M-1,2027-01-04,not judged,500,entries not downloaded
      """)
    expect run_command("dial --csv 0").stdout.ends_with(",8400,8400,0,0,agrees to within a pulse\n")
  })
}

test "a meter that's lent and comes back leaves a night with no meter, and no water"
    with scenarios {
  away = counts(8, 5) + counts(6, 0) + counts(18, 5)
  downloads = [
    coarse(download_of(at(11 * 24), counts(16, 1), first_entry: 26_892)),
    coarse(download_of(at(11 * 24 + 16), away, first_entry: 26_908, account: "ZOO")),
    coarse(download_of(at(13 * 24), counts(24, 2), first_entry: 26_940)),
  ]
  with_files(downloads, () => {
    expect run_command("nights --all 0 1 2") == prints("""
      account  meter  night       flow        liters  note
      MILL     M-1    2027-01-12  continuous     500
      MILL            2027-01-13  not judged          meter swap
      MILL     M-1    2027-01-14  continuous    1000
      ZOO      M-1    2027-01-13  stopped          0
      """)
    expect run_command("dial 0 1 2") == prints("""
      account  meter  from                 to                   logged  dial  unlogged  excess  note
      MILL     M-1    2027-01-12 00:00:00  2027-01-12 16:00:00    1600                          no reading before
      MILL     M-1    2027-01-14 00:00:00  2027-01-15 00:00:00    4800                          no reading before
      ZOO      M-1    2027-01-12 16:00:00  2027-01-14 00:00:00   13000                          no reading before
      """)
  })
}

test "a changed count is refused, whether another download or the checksum shows it"
    with scenarios {
  good = coarse(download_of(at(24), counts(1, 1) + counts(1, 2) + counts(1, 3), 564, minutes: 15))
  other = coarse(download_of(at(24, 30), counts(1, 9) + counts(1, 4), 566, minutes: 15))
  var damaged = download.encode(good)
  damaged[49] = 5  // This is the low byte of the first count.
  with_files([good, other], () => {
    write_file("damaged", damaged)
    for (command, exit_code, reason) in [
      ("daily 0 1", 1, "disagree"),
      ("leaks 0 damaged", 1, "checksum"),
      ("nights 0 absent.wmp", 2, "absent.wmp"),
    ] {
      refused = run_command(command)
      expect refused.exit_code == exit_code and refused.stdout == ""
      expect refused.stderr.contains(reason)
    }
  })
}
