// These tests run the real main on a simulated machine. They cover the command line, refusals and
// `sample`. Each report's tests are in commands/, and use the helpers here.
import server/scenarios { CommandResult, read_file, run_command, start_command, write_file }
import ./commands/customers { coarse }
import ./download { Download }
import ./helpers { at, counts, download_of, record }

pub const interval_headings = "account,meter,entry,start,end,pulses,liters,note"
pub const day_headings = "account,date,liters,logged,coverage,note"
pub const dial_headings = "account,meter,from,to,logged,dial,unlogged,excess,note"
pub const night_headings = "account,meter,night,flow,liters,note"
pub const leak_headings = "account,first,last,nights,continuous,unknown,flow,lost,ended"

// Saves the downloads as the files 0, 1 and so on, and then runs the scene.
pub fn with_files(downloads: [Download], scene: fn()) {
  scenarios.run(main, autostart: false, () => {
    for index, each in downloads { write_file("{index}", download.encode(each)) }
    scene()
  })
}

// Writes the samples, and runs the scene with their names.
pub fn with_samples(scene: fn(Str)) {
  with_files([], () => {
    expect run_command("sample .").exit_code == 0
    scene(samples.files().map(file => file.name).join(" "))
  })
}

pub fn prints(lines: Str) -> CommandResult { CommandResult { stdout: "{lines}\n" } }

// The command line

test "leaks refuses a wrong command line, and names the option" with scenarios {
  (option, value) = each(
    ("--nights", "0"),
    ("--nights", "1.5"),
    ("--above", "-1"),
    ("--above", "much"),
    ("--from", "5"),
    ("--to", "24"),
    ("--all", ""),
  )
  with_files([download_of(at(0), counts(9, 1))], () => {
    refused = run_command("leaks {option} {value} 0")
    expect refused.exit_code == 2 and refused.stdout == "" and refused.stderr.contains(option)
  })
}

test "a date in another form, or one that doesn't exist, is a wrong command line" with scenarios {
  command = each("daily", "nights", "leaks")
  with_files([download_of(at(0), counts(9, 1))], () => {
    for date in [
      "2027-02-29", "2027-13-01", "2027-01-00", "2027-1-5", "27-01-05", "20270105", "2027/01/05",
      "05-01-2027", "2027-01", "2027-01-05T00:00:00Z", "+027-01-05", "12027-01-05", "20823", "",
    ] {
      for option in ["--since", "--until"] {
        refused = run_command("{command} {option}={date} 0")
        expect refused.exit_code == 2 and refused.stdout == "" and refused.stderr.contains(option)
      }
    }

    backward = run_command("{command} --since 2027-01-05 --until 2027-01-04 0")
    expect backward.exit_code == 2 and backward.stdout == ""
    expect backward.stderr.contains("--since is later than --until")
    expect run_command("{command} --since 2028-02-29 --until 2028-02-29 0").exit_code == 0
  })
}

test "intervals and dial take no range" with scenarios {
  (command, option) = (each("intervals", "dial"), each("--since", "--until"))
  with_files([download_of(at(0), counts(9, 1))], () => {
    refused = run_command("{command} {option} 2027-01-01 0")
    expect refused.exit_code == 2 and refused.stdout == "" and refused.stderr.contains(option)
  })
}

// Refusals

test "a run that's refused prints no figures" with scenarios {
  good = download_of(at(0), counts(1, 1), serial: "G", account: "A")
  with_files([good, download_of(at(0), counts(1, 1)), download_of(at(0), counts(1, 2))], () => {
    write_file("notes", "hello")
    expect run_command("intervals 0 notes")
      == CommandResult { exit_code: 1, stderr: "meters: notes: it isn't a meter profile\n" }
    expect run_command("intervals 0 1 2") == CommandResult {
      exit_code: 1,
      stderr: "meters: the downloads of meter M-1 disagree about entry 0: 1, 2\n",
    }

    expect run_command("intervals 0 x")
      == CommandResult { exit_code: 2, stderr: "meters: \"x\": no such file or folder\n" }
    expect run_command("intervals").exit_code == 2
  })
}

test "no report prints an early account's figures before it refuses a later one" with scenarios {
  command = each("intervals", "daily", "dial", "nights --all", "leaks --nights 1")
  good = download_of(at(0), counts(9, 1), serial: "G", account: "A")
  misplaced = download_of(at(0), record(at(5), :dial_read(0)))
  with_files([good, misplaced], () => {
    expect run_command("{command} 0 1") == CommandResult {
      exit_code: 1,
      stderr: "meters: 1: entry 0: its time is outside the interval that its position implies\n",
    }
  })
}

test "a changed count is refused, whether another download or the checksum shows it"
    with scenarios {
  good = coarse(download_of(at(24), counts(1, 1) + counts(1, 2) + counts(1, 3), 564, minutes: 15))
  other = coarse(download_of(at(24, 30), counts(1, 9) + counts(1, 4), 566, minutes: 15))
  var damaged = download.encode(good)
  damaged[49] = 5  // This is the low byte of the first count.
  with_files([good, other], () => {
    write_file("damaged", damaged)
    for (command, exit_code, reason) in [
      ("daily 0 1", 1, "disagree"),
      ("leaks 0 damaged", 1, "checksum"),
      ("nights 0 absent.wmp", 2, "absent.wmp"),
    ] {
      refused = run_command(command)
      expect refused.exit_code == exit_code and refused.stdout == ""
      expect refused.stderr.contains(reason)
    }
  })
}

test "a download whose entry numbers would wrap is refused, and isn't counted twice"
    with scenarios {
  downloads = [
    download_of(at(0), counts(4, 1), first_entry: 4_294_967_294),
    download_of(at(2), counts(2, 1)),
    download_of(at(0), counts(2, 1), first_entry: 4_294_967_294),
  ]
  with_files(downloads, () => {
    expect run_command("{each("intervals", "daily", "dial", "nights", "leaks")} 0 1")
      == CommandResult {
        exit_code: 1,
        stderr: "meters: 0: it has an entry numbered above 4,294,967,295\n",
      }

    expect run_command("daily --csv 2") == prints("""
      {day_headings}
      MILL,2027-01-01,20,02:00:00,partial,log ends
      """)
  })
}

test "files that contradict each other outside the range are still refused" with scenarios {
  with_files([download_of(at(0), counts(72, 1)), download_of(at(0), counts(1, 2))], () => {
    expect run_command("{each("daily", "nights", "leaks")} --since 2027-01-03 0 1")
      == CommandResult {
        exit_code: 1,
        stderr: "meters: the downloads of meter M-1 disagree about entry 0: 0, 1\n",
      }
  })
}

// Writing output and files

test "a reader that goes away ends the tool with 141" with scenarios {
  with_files([download_of(at(0), counts(1, 1))], () => {
    process = start_command("intervals 0")
    process.close_output()
    expect process.wait_for_exit(1m) == 141
  })
}

test "sample writes files that can be read, and can be run again" with scenarios {
  with_files([], () => {
    for _ in 0..2 {
      expect run_command("sample out") == prints(samples.files().map(file => file.name).join("\n"))
    }

    expect run_command("intervals out/school.wmp").stdout.contains("interval set to 5 min")
  })
}

test "sample doesn't replace a file" with scenarios {
  with_files([], () => {
    write_file("school.wmp", "a real download")
    expect run_command("sample .").exit_code == 2
    expect read_file("school.wmp") == "a real download"
  })
}
