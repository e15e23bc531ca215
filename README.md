# meters

Rebuilds interval water use from the binary files that are downloaded from water meters. It works
out each interval's time through clock corrections, power losses and meter swaps, joins overlapping
downloads, totals each day, reconciles that with the dial, and points out nights when the flow never
stopped. [FORMAT.md](FORMAT.md) gives the file layout, and [NOTES.md](NOTES.md) the finer rules.

## Running it

    stet build && cp tmp/main tmp/meters && PATH="$PWD/tmp:$PATH"

    meters sample tmp/samples                # write a week of files from three customers
    meters intervals tmp/samples/school.wmp  # every interval, with its times
    meters daily tmp/samples/*.wmp           # liters for each account and day
    meters dial tmp/samples/*.wmp            # the intervals against the dial
    meters nights tmp/samples/*.wmp          # nights of continuous flow
    meters nights --from 23 --to 4 --all --csv tmp/samples/*.wmp

Give the files in any order, from any number of accounts. Every report takes `--csv`. Some of what
`daily` prints:

    account  date        liters    logged  coverage  note
    BREWERY  2027-01-02   90420  25:00:00  complete  clock set back
    BREWERY  2027-01-05   68470  21:50:00  partial   power loss
    LAUNDRY  2027-01-03   38860  23:20:00  partial   log ends; meter swap
    LAUNDRY  2027-01-06          00:00:00  missing   entries not downloaded

`dial` has a row from each reading to the next, in liters. `unlogged` is water that the dial shows
but the intervals lack, and `excess` is the reverse. Neither is ever added to a day. `nights` lists
the nights that are `continuous`, and those that are `not judged` because part of them is missing.
`--all` adds those when the flow `stopped`.

It exits with 1, and prints no report, if a file is damaged or downloads contradict each other. It
exits with 2 for a wrong command line, or if it can't read or write.

A year of 15-minute counts from 1,000 meters takes about 3 seconds and 150 MB for `daily`. Memory
follows the longest history: ten years of one-minute counts from one meter take about 1 GB.

## What's proved
- Each entry of an accepted download becomes one interval, with all its pulses. It begins where the
  entry before left the clock, and doesn't run past midnight.
- A meter's joined log has every entry of its downloads exactly once, and nothing else.
- A day's liters are those of the intervals that began on it, from all the account's meters, with
  nothing from the dial. Every day with water is listed once.
- The dial's periods add up to all the water that was logged. `unlogged` and `excess` are exactly
  the difference from the dial's advance, given the number of rollovers that's assumed.
- A night is only judged if every second of it has an interval, no logged power loss falls in it,
  and it's outside the time between downloads that have entries missing between them. It's never
  called continuous if one of its full intervals has no pulse.
- No command changes or removes an existing file.

## What's only tested
- Reading the file format, refusing damaged files, and accepting good ones.
- Where in the day an interval ends, and where each kind of record leaves the clock.
- Sorting files by account and meter, passing one step's results to the next, and printing them.
- A day's `coverage`, the notes, that a night of unbroken flow is in fact pointed out, and allowing
  for a clock that was set back in entries that weren't downloaded.

The main tests run a simulated meter through generated histories, and compare the reports with a
plain record of each minute. A script writes ten years of files with no help from the program, and
checks every report on them. No file from a real meter has been tried.
