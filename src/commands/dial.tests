// Runs `meters dial` on a simulated machine.
import server/scenarios { run_command }
import ../helpers { at, counts, download_of, record }
import ../main { dial_headings, prints, with_files, with_samples }

// Periods

test "dial reports each period by itself, so a lack and an excess don't cancel" with scenarios {
  entries = counts(1, 3)
    + record(at(1, 30), :dial_read(999_900), 1)
    + counts(1, 5)
    + record(at(2), :power_lost(at(4)))
    + record(at(4), :dial_read(150))
    + counts(1, 30)
    + record(at(5), :dial_read(250))
    + counts(1, 2)
  with_files([download_of(at(0), entries)], () => {
    expect run_command("dial --csv 0") == prints("""
      {dial_headings}
      MILL,M-1,2027-01-01 00:00:00,2027-01-01 01:30:00,40,,,,no reading before
      MILL,M-1,2027-01-01 01:30:00,2027-01-01 04:00:00,50,250,200,0,intervals lack water; rollovers: 1
      MILL,M-1,2027-01-01 04:00:00,2027-01-01 05:00:00,300,100,0,200,intervals exceed the dial
      MILL,M-1,2027-01-01 05:00:00,2027-01-01 06:00:00,20,,,,no reading after
      """)
  })
}

test "dial compares across entries that weren't downloaded, but not across a swap" with scenarios {
  before = download_of(at(0), record(at(0), :dial_read(100)) + counts(1, 3))
  after = download_of(at(5), counts(1, 2) + record(at(6), :dial_read(600)), first_entry: 6)
  entries = record(at(7), :dial_read(0)) + counts(1, 1) + record(at(8), :dial_read(14))
  with_files([before, after, download_of(at(7), entries, serial: "M-2")], () => {
    expect run_command("dial --csv 0 1 2") == prints("""
      {dial_headings}
      MILL,M-1,2027-01-01 00:00:00,2027-01-01 06:00:00,50,500,450,0,intervals lack water
      MILL,M-2,2027-01-01 07:00:00,2027-01-01 08:00:00,10,14,4,0,agrees to within a pulse
      """)
  })
}

test "dial has a row for whatever was logged before the first reading" with scenarios {
  // Each log has an empty interval before its first reading. Only the last has nothing else.
  water = counts(1, 3) + record(at(1), :dial_read(500))
  time_alone = record(at(0), :interval_set(30)) + record(at(0, 10), :dial_read(500))
  water_alone = record(at(0), :interval_set(30)) + record(at(0), :dial_read(500), 2)
  neither = record(at(0), :interval_set(30)) + record(at(0), :dial_read(500))
  downloads = [
    download_of(at(0), water, serial: "M-1", account: "A"),
    download_of(at(0), time_alone, serial: "M-2", account: "B"),
    download_of(at(0), water_alone, serial: "M-3", account: "C"),
    download_of(at(0), neither, serial: "M-4", account: "D"),
  ]
  with_files(downloads, () => {
    expect run_command("dial --csv 0 1 2 3") == prints("""
      {dial_headings}
      A,M-1,2027-01-01 00:00:00,2027-01-01 01:00:00,30,,,,no reading before
      B,M-2,2027-01-01 00:00:00,2027-01-01 00:10:00,0,,,,no reading before
      C,M-3,2027-01-01 00:00:00,2027-01-01 00:00:00,20,,,,no reading before
      """)
  })
}

test "a dial period starts at its reading, even if the entries after that are missing"
    with scenarios {
  before = download_of(at(0), record(at(0), :dial_read(100)))
  after = download_of(at(5), counts(1, 2) + record(at(6), :dial_read(600)), first_entry: 6)
  with_files([before, after], () => {
    expect run_command("dial --csv 0 1") == prints("""
      {dial_headings}
      MILL,M-1,2027-01-01 00:00:00,2027-01-01 06:00:00,20,500,480,0,intervals lack water
      """)
    expect run_command("dial 0 1") == prints("""
      account  meter  from                 to                   logged  dial  unlogged  excess  note
      MILL     M-1    2027-01-01 00:00:00  2027-01-01 06:00:00      20   500       480       0  intervals lack water
      """)
  })
}

// Turns of the dial

test "the samples' short losses leave their dials in no doubt" with scenarios {
  with_samples(files => {
    expect run_command("dial --csv {files}") == prints("""
      {dial_headings}
      BREWERY,B-1001,2027-01-01 00:00:00,2027-01-04 00:00:00,261180,261180,0,0,agrees to within a pulse; rollovers: 1
      BREWERY,B-1001,2027-01-04 00:00:00,2027-01-08 00:00:00,328690,343690,15000,0,intervals lack water
      LAUNDRY,L-17,2027-01-01 00:00:00,2027-01-03 10:10:00,95600,95620,20,0,agrees to within a pulse
      LAUNDRY,L-2040,2027-01-03 10:50:00,2027-01-08 00:00:00,141940,200260,58320,0,intervals lack water
      SCHOOL,S-330,2027-01-01 00:00:00,2027-01-08 00:00:00,123200,123360,160,0,intervals lack water
      """)
  })
}

test "a dial that turns most of the way in a week that wasn't downloaded shows unlogged water"
    with scenarios {
  before = download_of(at(0), record(at(0), :dial_read(900_000)) + counts(24, 360))
  entries = counts(24, 360) + record(at(9 * 24), :dial_read(677_600))
  with_files([before, download_of(at(8 * 24), entries, first_entry: 1 + 8 * 24)], () => {
    expect run_command("dial --csv 0 1") == prints("""
      {dial_headings}
      MILL,M-1,2027-01-01 00:00:00,2027-01-10 00:00:00,172800,777600,604800,0,intervals lack water; rollovers: 1; may have rolled over more
      """)
    expect run_command("daily --csv 0 1").stdout
        .lines()[1..]
        .map(row => row.split(',').list()[2])
        .join(" ")
      == "86400        86400"
  })
}

test "a little backflow through zero isn't a turn of unlogged water" with scenarios {
  entries = record(at(0), :dial_read(3)) + counts(24, 0) + record(at(24), :dial_read(99_999_998))
  var fitted = download_of(at(0), entries)
  fitted.header.meter.dial_digits = 8
  with_files([fitted], () => {
    expect run_command("dial --csv 0") == prints("""
      {dial_headings}
      MILL,M-1,2027-01-01 00:00:00,2027-01-02 00:00:00,0,-5,0,5,dial ran backward
      """)
  })
}
