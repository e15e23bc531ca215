// Runs `meters intervals` on a simulated machine.
import server/scenarios { run_command }
import ../helpers { at, counts, download_of, record }
import ../main { interval_headings, prints, with_files }
import ./customers { coarse }

test "intervals lists each entry once, with its times and what happened" with scenarios {
  entries = counts(1, 7)
    + record(at(1, 10), :clock_set(at(0, 50)), 2)
    + record(at(0, 55), :power_lost(at(3)), 1)
    + record(at(3), :interval_set(15))
    + record(at(3, 5), :dial_read(1234), 3)
  later = download_of(at(4), counts(1, 4), first_entry: 9, minutes: 15)
  with_files([download_of(at(0), entries), download_of(at(0), entries[..2]), later], () => {
    expect run_command("intervals --csv 2 1 0 0") == prints("""
      {interval_headings}
      MILL,M-1,0,2027-01-01 00:00:00,2027-01-01 01:00:00,7,70,
      MILL,M-1,1,2027-01-01 01:00:00,2027-01-01 01:10:00,2,20,clock set to 2027-01-01 00:50:00
      MILL,M-1,2,2027-01-01 00:50:00,2027-01-01 00:55:00,1,10,power lost until 2027-01-01 03:00:00
      MILL,M-1,3,2027-01-01 03:00:00,2027-01-01 03:00:00,0,0,interval set to 15 min
      MILL,M-1,4,2027-01-01 03:00:00,2027-01-01 03:05:00,3,30,dial read 1234; entries 5 to 8 not downloaded
      MILL,M-1,9,2027-01-01 04:00:00,2027-01-01 04:15:00,4,40,
      """)
    expect run_command("intervals 2") == prints("""
      account  meter  entry  start                end                  pulses  liters  note
      MILL     M-1        9  2027-01-01 04:00:00  2027-01-01 04:15:00       4      40
      """)
  })
}

test "intervals begins with a short count, joins an overlap and notes a gap" with scenarios {
  downloads = [
    coarse(download_of(at(58, 8), counts(1, 1) + counts(1, 2) + counts(1, 3), 2114, minutes: 15)),
    coarse(download_of(at(58, 30), counts(1, 3) + counts(1, 4), 2116, minutes: 15)),
    coarse(download_of(at(59, 30), counts(1, 7), 2120, minutes: 15)),
  ]
  with_files(downloads, () => {
    expect run_command("intervals --csv 2 1 0") == prints("""
      {interval_headings}
      MILL,M-1,2114,2027-01-03 10:08:00,2027-01-03 10:15:00,1,100,
      MILL,M-1,2115,2027-01-03 10:15:00,2027-01-03 10:30:00,2,200,
      MILL,M-1,2116,2027-01-03 10:30:00,2027-01-03 10:45:00,3,300,
      MILL,M-1,2117,2027-01-03 10:45:00,2027-01-03 11:00:00,4,400,entries 2118 to 2119 not downloaded
      MILL,M-1,2120,2027-01-03 11:30:00,2027-01-03 11:45:00,7,700,
      """)
  })
}
