// Runs `meters nights` on a simulated machine.
import server/scenarios { run_command }
import ../helpers { at, counts, download_of, record }
import ../main { night_headings, prints, with_files, with_samples }

// One meter

test "nights lists continuous flow and what it couldn't judge, and the rest on request"
    with scenarios {
  entries = counts(24, 1)
    + counts(1, 0)
    + counts(25, 1)
    + record(at(50), :power_lost(at(51)))
    + counts(9, 1)
  with_files([download_of(at(0), entries)], () => {
    expect run_command("nights 0") == prints("""
      account  meter  night       flow        liters  note
      MILL     M-1    2027-01-01  continuous      50
      MILL     M-1    2027-01-03  not judged      40  power loss
      """)
    expect run_command("nights --csv --all --from 23 --to 2 0") == prints("""
      {night_headings}
      MILL,M-1,2027-01-01,not judged,20,log starts
      MILL,M-1,2027-01-02,stopped,20,
      MILL,M-1,2027-01-03,continuous,30,
      """)
    expect run_command("nights --from 5 0").exit_code == 2
    expect run_command("nights --to 24 0").exit_code == 2
  })
}

test "2 seconds that weren't downloaded still spoil a night" with scenarios {
  before = download_of(at(0), counts(50, 20), first_entry: 772)
  after = download_of(at(50, 0, 2), counts(22, 20), first_entry: 823)
  with_files([before, after], () => {
    expect run_command("nights --csv 0 1") == prints("""
      {night_headings}
      MILL,M-1,2027-01-01,continuous,1000,
      MILL,M-1,2027-01-02,continuous,1000,
      MILL,M-1,2027-01-03,not judged,1000,entries not downloaded
      """)
  })
}

test "a night with no water isn't continuous, though a skip leaves it too short for a stop"
    with scenarios {
  entries = counts(2, 0) + record(at(2), :clock_set(at(2, 0, 2))) + counts(3, 0)
  with_files([download_of(at(0), entries)], () => {
    expect run_command("nights --csv --from 2 --to 3 0") == prints("""
      {night_headings}
      MILL,M-1,2027-01-01,not judged,0,clock set forward
      """)
  })
}

// Swaps

test "a night in which the meter is swapped isn't judged" with scenarios {
  with_files(
    [download_of(at(0), counts(2, 1)), download_of(at(2), counts(9, 1), serial: "M-2")],
    () => {
      expect run_command("nights --csv 0 1") == prints("""
        {night_headings}
        MILL,M-1,2027-01-01,not judged,20,log ends
        MILL,M-2,2027-01-01,not judged,30,log starts
        """)
    },
  )
}

test "a night between two meters' logs is listed as not judged" with scenarios {
  // The old meter is removed on the first evening, and the new one is fitted on the third morning.
  removed = download_of(at(0), counts(20, 0))
  fitted = download_of(at(58), counts(24, 1), serial: "M-2")
  with_files([removed, fitted], () => {
    expect run_command("nights --csv 0 1") == prints("""
      {night_headings}
      MILL,,2027-01-02,not judged,,meter swap
      MILL,,2027-01-03,not judged,,meter swap
      MILL,M-2,2027-01-04,continuous,50,
      """)
  })
}

test "a night isn't judged if a new meter's clock is first set to just after it began"
    with scenarios {
  fitted = download_of(0, record(0, :clock_set(at(24, 10))) + counts(24, 1), serial: "M-2")
  with_files([download_of(at(0), counts(24, 1)), fitted], () => {
    expect run_command("nights --csv 0 1") == prints("""
      {night_headings}
      MILL,M-1,2027-01-01,continuous,50,
      MILL,M-2,2027-01-02,not judged,50,clock set forward
      """)
  })
}

// Ranges of dates

test "a night that's dated in the range is taken whole, with the evening before" with scenarios {
  with_samples(files => {
    range = "--since 2027-01-06 --until 2027-01-06"
    expect run_command("nights --all --from 23 --to 4 --csv {range} {files}") == prints("""
      {night_headings}
      BREWERY,B-1001,2027-01-06,stopped,0,
      LAUNDRY,L-2040,2027-01-06,not judged,,entries not downloaded
      SCHOOL,S-330,2027-01-06,continuous,1200,
      """)
    expect run_command("nights --from 23 --to 0 --csv {range} school.wmp")
      == prints("{night_headings}\nSCHOOL,S-330,2027-01-06,continuous,240,")
    expect run_command("nights --csv --until 2027-01-03 {files}") == prints(night_headings)
  })
}

test "a night between two meters' logs is listed, though the range has no interval" with scenarios {
  fitted = download_of(at(82), counts(24, 1), serial: "M-2")
  with_files([download_of(at(0), counts(20, 0)), fitted], () => {
    expect run_command("nights --csv --since 2027-01-02 --until 2027-01-02 0 1")
      == prints("{night_headings}\nMILL,,2027-01-02,not judged,,meter swap")
  })
}
