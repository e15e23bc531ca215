# meters

`meters` is a command for a water authority that downloads binary files from its large customers'
meters. Those files mostly hold bare pulse counts. The command works out when each was logged,
through clock corrections, power losses and meter swaps, and counts every pulse once, even where
downloads overlap. It then totals each day's water, checks that against the meter's dial, points out
nights when the flow never stopped, and ranks the leaks.

This page describes [the reports](#the-reports) and [their limits](#limits), and then
[what's proved](#whats-proved), [what's only tested](#whats-only-tested) and [the code](#the-code).
[FORMAT.md](FORMAT.md) gives the file layout, and [NOTES.md](NOTES.md) has the finer rules.

## A first run
Build the command, and have it write a week of sample files from three customers:

    stet build && cp tmp/main tmp/meters && PATH="$PWD/tmp:$PATH"
    meters sample tmp/samples

Then join the brewery's two overlapping downloads, and total its days:

    $ meters daily tmp/samples/brewery-*.wmp
    account  date        liters    logged  coverage  note
    BREWERY  2027-01-01   87120  24:00:00  complete
    BREWERY  2027-01-02   90420  25:00:00  complete  clock set back
    BREWERY  2027-01-03   83640  24:00:00  complete
    BREWERY  2027-01-04   84840  24:00:00  complete
    BREWERY  2027-01-05   68470  21:50:00  partial   power loss
    BREWERY  2027-01-06   87120  24:00:00  complete
    BREWERY  2027-01-07   88260  24:00:00  complete

Its clock was set back an hour on January 2, so that day has 25 hours of water. Its power failed on
January 5, so that day only has the water that was logged.

## The reports
Give a report its files in any order, from any number of accounts. Add `--csv` to get CSV in place
of aligned columns. The command exits with 1, and prints no report, if a file is damaged or
downloads contradict each other. It exits with 2 for a wrong command line, or if it can't read or
write.

A *log* is one meter's entries from one stay on an account. So an account gets a new log when its
meter is swapped, or comes back from another account.

### `daily` totals each day
Water stays on the day that the meter's clock showed, even if that clock is corrected later. A day
is `complete` if every second of it has an interval and no time was lost. It's `missing`, with blank
liters, if it has no interval, and otherwise it's `partial`. A clock that's set forward by less than
an interval in all, as in a nightly sync, spoils neither a day nor a night.

The water of all an account's meters is added up. Meters that each logged water on the same three
days in a row are *side by side*, and a day is then only `complete` if that many meters cover it.
One that lacks a meter is `partial`, with the note `meter missing`.

### `intervals` lists every interval
To see what lies behind a figure, run `meters intervals tmp/samples/school.wmp`. It lists each entry
once, with its start, its end, its water and anything that the meter recorded then.

### `dial` checks the intervals against the dial

    $ meters dial tmp/samples/brewery-*.wmp
    account  meter   from                 to                   logged    dial  unlogged  excess  note
    BREWERY  B-1001  2027-01-01 00:00:00  2027-01-04 00:00:00  261180  261180         0       0  agrees to within a pulse; rollovers: 1
    BREWERY  B-1001  2027-01-04 00:00:00  2027-01-08 00:00:00  328690  343690     15000       0  intervals lack water

There's a row for each period from one reading to the next, in liters. `unlogged` is water that the
dial shows but the intervals lack, such as what flowed in the brewery's power loss, and `excess` is
the reverse. Neither is ever added to a day. If so much time was lost that the dial could have
turned halfway, the note ends with `may have rolled over more`. A small step back, even through
zero, is noted `dial ran backward`.

### `nights` lists the nights when the flow never stopped

    $ meters nights tmp/samples/school.wmp
    account  meter  night       flow        liters  note
    SCHOOL   S-330  2027-01-04  continuous    1200
    SCHOOL   S-330  2027-01-05  not judged    1040  power loss
    SCHOOL   S-330  2027-01-06  continuous    1200
    SCHOOL   S-330  2027-01-07  continuous    1200

It lists each meter's nights that are `continuous`, and those that are `not judged` because some or
all of the night is missing. `--all` adds those when the flow `stopped`.

Night is from midnight to 05:00 by the meter's clock, unless you give other hours, as in
`--from 23 --to 4`. A night has the date on which it ends.

### `leaks` ranks the leaks

    $ meters leaks tmp/samples/*.wmp
    account  first       last        nights  continuous  unknown  flow   lost  ended
    SCHOOL   2027-01-04  2027-01-07       3           3        1   240  22880

There's a row for each leak. Those that haven't ended come first, and then the largest flows.

A night's flow is the liters in its lowest clock hour, from all the account's meters whose night is
judged. The night is *leaking* if that's more than `--above` (0 by default). Otherwise it's *clear*,
or *unknown* if a meter's night is missing or isn't judged. A leak is at least `--nights` leaking
nights (3 by default) with no clear night between them, so it goes on through a power loss, entries
that weren't downloaded and a swap. `--from` and `--to` set the night's hours, as for `nights`.

| Column | What it shows |
|-|-|
| `first`, `last` | The dates of its first and last leaking nights |
| `nights` | How many leaking nights it has |
| `continuous` | On how many of those `nights` calls one of the account's meters `continuous` |
| `unknown` | How many unknown nights lie between `first` and `last` |
| `flow` | Liters an hour on its last leaking night |
| `lost` | An estimate in liters. Each hour of its dates loses the latest leaking night's flow, or what was logged in that hour if that's less. If a date's night is unknown, meters whose own night is judged lose nothing on it |
| `ended` | The date of the first clear night after `last`, if there is one |

### A range of dates
For one billing period, give `daily`, `nights` or `leaks` a `--since`, an `--until` or both. Dates
are written YYYY-MM-DD, and both ends are included:

    $ meters daily --since 2027-01-05 --until 2027-01-07 tmp/samples/school.wmp
    account  date        liters    logged  coverage  note
    SCHOOL   2027-01-05   19700  23:20:00  partial   power loss
    SCHOOL   2027-01-06   20040  24:00:00  complete
    SCHOOL   2027-01-07   20220  24:00:00  complete

    $ meters leaks --nights 2 --since 2027-01-05 --until 2027-01-07 tmp/samples/school.wmp
    account  first       last        nights  continuous  unknown  flow   lost  ended
    SCHOOL   2027-01-06  2027-01-07       2           2        0   240  11520

`daily` and `nights` print just their usual rows for those dates, or the headings alone if there are
none. So a night that begins the evening before `--since` is taken whole. `leaks` only looks at
those nights, for `--nights`, for every column and for the ranking. So `ended` is blank if the clear
night comes after `--until`. Every file is still checked, and a fault outside the range refuses the
run.

### Wrong dates
A forward correction of more than 300 days is a *jump*. It's taken for a wrong date, as when a new
meter logs a few seconds of 2000 before its clock is set. That meter is *out of service* on the
nights that it jumps right over, unless it logged or lost time in them. If another meter is in
service, the first has no row, and counts as absent. `daily` and `nights` also leave out the empty
rows of more than 300 dates in a row inside the jump.

## Limits
### Files and missing entries
- The layout is this project's own. It needs a meter that numbers its entries, and downloads that
  say where in the log they begin.
- Entry numbers that restart, even by wrapping between two files, are only refused if they collide.
  Otherwise the log is put in the wrong order, and `dial` compares the wrong readings. Give the
  files from after a restart a run of their own.
- Missing entries are all taken for counts. So records among them, such as nightly syncs, can widen
  the gap into a fully logged day, which is then `partial`.

### Power losses
- A power loss counts on every date that it spans. So one while a replacement was on the shelf, or
  one that ends with the clock in a wrong year, makes fully logged days `partial`.
- A power loss that ends a log adds no rows for the dates that follow.

### Clocks that are set back
- A clock that was set back in entries that weren't downloaded is only allowed for up to a day, and
  only if the entries are too many for their gap. If it went back further, or the power also failed
  there, a night that passed twice can be `continuous`, and its day `complete`, on the one pass that
  was downloaded.
- With two meters on an account, one's backward correction can note `clock set back` on days that
  only passed once.
- A pass beyond either end of a log is a guess. After a clock is set back, logged time counts as
  `entries not downloaded` if it's later than where the log's clock ends. So does time before the
  log's start, as far back as the first entry's number times its interval length.
  - That takes the earlier entries for counts of the same length. If they were longer, or the power
    failed or the clock was corrected among them, a first pass can be missed. A log from entry 0 has
    none.
  - The pass may never have happened on this account, as when a used meter is fitted with a fast
    clock, or one is removed just after it's set back. Its days are still `partial`.
  - A log that ends with its clock reset to an earlier year has no `complete` day or judged night
    after that year, until a download shows the clock put right.

### Clocks with a wrong date
A wrong date is a guess from the size of a forward correction.

- A correction of 300 days or less keeps its meter in service. So does a clock that starts in the
  future and logs there before it's set back, and a jump in a power loss or in entries that weren't
  downloaded. Those nights are `not judged`, so they're never clear, and leaking nights that are
  months apart can make one leak.
- Time that really passed in a longer correction, as when a clock stood still for a year, isn't
  shown as missing.
- What a meter logs with a wrong date stays on that date, and the meter is absent from the true one.
  Unless it's side by side, another meter can then make the night clear and end its leak.

### Swaps and loans
- A swap has no record, and only shows as a new serial number. Each meter's own clock dates it. If
  the old one logs until 05:00 and the new one's clock starts at 04:00, that night has two rows, and
  only the old meter's is judged.
- Days between two meters' logs are `missing` with no note, though such nights say `meter swap`.
- A removed meter that logs on, dry, can make days `complete` with 0 liters.
- A loan to another account, with none of that account's files from the time away in the run, looks
  like entries that weren't downloaded. `dial` then shows that water as `unlogged`.

### Meters side by side
Which meters are side by side is a guess from the files in the run.

- A meter isn't missed unless it shares three days in a row of water with the others. So a short
  download, a meter that's seldom used or one with no file at all leaves days `complete`.
- Meters are only counted. Any other that logs the day, even a dry spare, stands in for a missing
  one. And a power loss in any of them makes the day `partial`.
- The count holds for the whole run. Days before a second meter was added, or after it was removed
  for good, say `meter missing`, unless you leave its files out. So do the days around a swap, if a
  wrong clock makes the two logs overlap on three days.
- `--since` and `--until` don't change the count. So a meter whose downloads stopped before the
  range is still missed in it, and so is one that was added after it.

### The dial
- A dial that's reset can look like a rollover, with the rest of its turn as `unlogged` water.
- A reading that's taken as a meter is handed over serves only the account whose file has it.
- Hidden turns of the dial are a guess from the period's own logged flow.
  - With `may have rolled over more`, `unlogged` can be short by whole turns. A dial that really is
    behind the intervals, or ran backward, is shown as up to a turn of `unlogged` water.
  - Without it, a turn can still be missed, and shown as `excess`, if water flowed faster in the
    lost time than in the logged time, or the clock was set back in it.
- A step back through zero is a guess from its size.
  - One of a hundredth of a turn or more is taken for a step forward, with the rest of the turn as
    `unlogged` water. So is a smaller one in a period that `may have rolled over more`.
  - A dial that really went forward by over 99% of a turn, with under half of that logged and no
    such note, is shown as having run backward.

### Nights
- The night's hours are whole hours on each meter's clock, and the same for the whole run. A
  customer who uses water all night looks like a leak.
- A stop has to last a full interval length. If a reading or a skip leaves 59 dry minutes of an
  hourly interval, the night is still `continuous`. A leak of less than a pulse per interval looks
  like a stop.

### Leaks
A leak is a guess from the night's lowest hour.

- A customer's own use all night counts as a leak, and as lost water.
- A leak of less than a pulse an hour is missed, since some hours have no pulse.
- An hour that a forward correction cut short isn't scaled up. So a skip of most of an hour, with
  hourly counts, can lower a night's flow or end a leak.
- A leak's `flow` and its rank drop if its larger meter isn't judged on its last night.
- Nights before a second meter was added side by side are never clear. Leaking nights that are
  months apart can then make one leak, though the dry dates between them add nothing to `lost`.
- If a meter that was side by side is removed for good, no later night is clear, so a leak never
  shows as ended. Leave that meter's files out of the run to see the end.
- A meter whose downloads stop is only missed if it's side by side. Otherwise the account's other
  meters can make a night clear without it, and so can a dry spare in its place.
- `lost` has nothing for time that wasn't logged, even if the dial shows that water flowed.
- `lost` isn't shared out between ranges that follow one another, as `daily`'s liters are. A range
  with fewer than `--nights` of a leak's leaking nights doesn't list it, and dates between a range's
  edge and its nearest leaking night lose nothing.

### Speed and memory
- A year of 15-minute counts from 1,000 meters takes about 4 seconds and 150 MB for `daily`. `leaks`
  takes from 1.1 to 1.5 times as long as `nights` on the same files.
- Memory follows the longest history. Ten years of one-minute counts from one meter take about 1 GB.
- A range of dates saves little time, since every file is still read.
- Meters that log with an unset clock, and then sync every hour, make a run several times slower.

## What's proved
The proofs start from what the decoder reads in each file, and stop at the figures, before those are
put in rows and printed. They use two more terms:

- *Lost time* is a power loss, the time between downloads that have entries missing between them, or
  logged time that lacks a pass by the guess above. `dial` only counts the first two.
- A day or a night is *covered* if every second of it has an interval. The clock may have skipped
  forward over some, if together they're less than its shortest interval length.

**The proofs take each meter's clock at its word,** apart from the guess at a wrong date above.

- **Intervals.** Each entry of an accepted download becomes one interval, with all its pulses. It
  begins and ends as FORMAT.md says, and doesn't run past the hour.
- **Accounts.** Each account gets every entry of its files exactly once, under the right meter, and
  nothing else, whatever the order of the files. A meter starts a new log just when it comes back
  from another account that's in the run.
- **Refusals.** A run is refused just when the decoder rejects a file, a file's times don't fit, or
  two files contradict each other as NOTES.md defines it. So no entry is charged to two accounts. No
  file is accepted with a wrong checksum, a reading that its dial couldn't show, or an entry
  numbered above 4,294,967,295. That good files are accepted is only tested.
- **Days.** A day's liters are those of the intervals that began on it, from all the account's
  meters, with nothing from the dial. Every day with water is listed once. A day is `missing` just
  when it has no interval. It's only `complete` if the account's meters cover it between them, it
  has no lost time, and no log starts or ends in it. A replacement's log starts after any clock
  setting that's made before it has logged a second or a pulse.
- **Meters side by side.** Say that two or more meters each logged water on the same three days in a
  row. Then a day of that account is only `complete` if as many meters each cover it, with a log
  that reaches both its ends. They needn't be the same meters.
- **The dial.** Its periods run from each reading to the next, and add up to all the water that was
  logged. Given two readings and the water between them, `unlogged` and `excess` are exactly the
  difference from the dial's advance, which is only called agreement if it's less than a pulse. The
  advance includes a guess at the rollovers, or at a step back through zero. That follows the rules
  in NOTES.md, but can be wrong.
- **Nights.** No night from an account's earliest interval to its latest is left out, except for a
  wrong date, and one between two meters' logs is never judged. Each meter's night has the liters of
  the intervals that began in it.
  - It's only judged if that meter covers it with no lost time, and wasn't swapped in during it, and
    its log doesn't start or end in it.
  - If all that holds, it is judged, unless entries are missing within a day of it, or it has
    neither a pulse nor a stop.
  - A judged night is `stopped` just when a full interval length of it passed with no pulse.
    Otherwise it's `continuous`, and has a pulse.
- **Wrong dates.** A meter only loses its row for a night if it's out of service. It does lose it if
  another meter is in service, unless its entries are missing within a day of that night. No other
  day or night is left out unless it has blank liters, and is among more than 300 dates in a row
  that are inside a jump, with no interval or lost time. That all of those are left out is only
  tested.
- **A night's flow.** It's the lowest hour of the meters that are judged, scaled and added up as
  NOTES.md says, and never more than those meters logged in any hour of the night. Each night is
  leaking, clear or unknown just as its flow and its rows in `nights --all` call for. It's only
  clear if every meter in service covers it with no lost time. There has to be at least one, and at
  least as many as are side by side.
- **Leaks.** Every leak that fits the description above is listed once, with those dates and
  figures, and nothing else is. Only a clear night ends a leak, so if the nights between them are
  unknown, leaking nights that are months apart make one leak. `lost` is never more than the days'
  liters from `first` to `last`, but can be all of them. Ranking loses no leak, and puts those that
  haven't ended first, and then goes by flow, account and first date.
- **A range of dates.** `daily` keeps just those of its days that are in the range, and so does
  `nights` with its nights. Cutting a range in two shares out its liters, with none lost or counted
  twice. `leaks` looks at just the nights in the range, and `first`, `last` and `ended` are inside
  it. Each day and night is judged as it is with no range, so files from other dates can still
  change it.
- **Files.** No command changes or removes an existing file.

## What's only tested
Only tests check that:

- Each field of a file is read rightly, other kinds of damage are refused, and a whole download's
  times are accepted. A refusal for one entry's time is proved right.
- Each account is handed to the steps above, and each period's readings and water are handed to the
  comparison with the dial.
- The figures are put in rows and printed, and the right nights are shown. A run that's refused
  prints no report, and names the files at fault.
- `--since` and `--until` are read rightly.
- `daily` runs from an account's first day with an interval to its last, and no further.
- A log has just one row for each of its nights, and none for other nights. `leaks` relies on both.
- Accounts, nights and meters are in order. The meters' order decides which is the replacement.
- A period's lost time is added up rightly, which decides how its rollovers are counted.
- A day with nothing lost is in fact called `complete`, and the `logged` times and the notes are
  right. Those include `meter missing` and `may have rolled over more`.
- A clock that was set back in entries that weren't downloaded is allowed for. That can't always be
  noticed, and nor can every rollover of a dial: see the limits above.

The main tests run simulated meters through generated histories, and compare the reports with a
plain record of what happened. One kind has a single meter, whole minutes and any gaps. The other
has several accounts, swaps, meters side by side, meters that change accounts and come back,
different pulse sizes and events at any second. It checks liters and the dial whatever is missing,
but coverage, notes, nights and leaks only where no record is among the missing entries. A third has
clocks that jump by months, and checks which rows are listed. A script writes ten years of files
with no help from the program, and checks every report on them. No file from a real meter has been
tried.

## The code
Check a change with `stet prove --thorough`, and then `stet test --thorough --scripts`.

| Job | Modules in src/ |
|-|-|
| Reading the command line and printing | `main`, `date_range`, `reports`, `sheet` |
| Turning files into each account's logs | `download`, `timeline`, `join`, `accounts` |
| Working with times, days and nights | `clock`, `spans`, `calendar`, `night_hours` |
| Finding what happened to the meters | `interruptions`, `swaps`, `side_by_side`, `wrong_dates` |
| Saying what a day or a night lacks | `coverage`, `notes` |
| Totaling days and checking the dial | `daily`, `dial` |
| Judging one log's nights, and listing an account's | `nights`, `night_rows` |
| Finding leaks | `hourly`, `flows`, `leaks` |
| Writing samples | `samples`, `simulator` |

A module's tests are beside it, and src/commands/ has those that run each report from its command
line. The scripts in test/ run the built program. Spec functions and the tests' models repeat the
code's rules on purpose, so that one slip can't change both.
