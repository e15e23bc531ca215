# Reviews

## 2027-01-07, at 5377a2d
Three bugs. Each was seen in the built program, with exit code 0, on files written from FORMAT.md.
Below, meters have hourly counts, 10 liters a pulse and one file each.

### What I tried
- 1,500 random runs with up to three meters, every kind of record, overlaps and gaps. Liters matched
  my own count in `daily`, `dial` and `intervals`. Shuffling and repeating the files changed nothing
  in `daily` or `nights`, a range kept just its own rows, and no leak lost more than its days' water.
- Odd and impossible dates, the options' limits, 1970 and 2106, summer time, and nights across
  midnight. Files that were empty, cut short, doubled, piped or linked. `sample` over other files
  and a dangling link. Nothing was wrong.
- Ten years of one-minute counts (2 s), 1,000 accounts (5 s), ten years with a clock correction in
  every 15-minute interval (6 s), and 43,800 files from one meter (10 s).
- Swaps with wrong clocks, meters side by side, and most of README.md's limits.

### Bugs, worst first
**1. A replacement meter's unset clock makes a leak of 556,400 liters in the year before it came.**
- Input: OLD logs from 2026-01-01 to 2027-01-01 12:00, with 20 pulses an hour from 08:00 to 18:00
  and none otherwise. On just three dates (2026-02-10, 06-10 and 11-10) it has 20 in every hour.
  NEW, on the same account, starts at 2000-01-01 00:00:00. At 00:00:30, with no pulse, its clock is
  set to 2027-01-01 12:00. It then logs the same daytime use until 2027-01-10. Run `leaks` on both.
- Right: no leak. The three nights are months apart, and the account's only meter logged each night
  between them in full, with no water. If NEW's clock is set at 00:00:00, no leak is listed.
- Seen: the row below, which calls nearly all the customer's use for nine months lost.

      account  first       last        nights  continuous  unknown  flow    lost  ended
      A        2026-02-10  2026-11-10       3           3      271   200  556400  2027-01-02

  With `--since 2026-01-01 --until 2026-12-31` it's the same, but not ended. `nights --all` has a
  `not judged` row for NEW beside OLD's on those nights. So the answer follows the letter of NOTES.md,
  but no owner would want it, and README.md's limits don't mention it. The same leak appears in a new
  meter's year if the meter before it once had its clock at 2052 for a minute.

**2. A day that lacks 14 hours of one of two meters side by side is `complete`.**
- Input: every count is 10 pulses. MAIN logs from 2027-01-01 to 01-10, and OLD beside it until 01-05
  09:00. NEW starts at 2000-01-01 00:00:00, is set at 00:00:30 to 2027-01-07 14:00, and logs until
  01-10. Run `daily --since 2027-01-04` on all three. The row is the same with no range.
- Right: 2027-01-07 is `partial`, as it is if the clock is set at 00:00:00. Only MAIN logged until
  14:00. NOTES.md has rule 7, and says that a day is partial "if it would be `complete` only by
  counting a log that began after the day did, or never got as far as its end".
- Seen: `A  2027-01-07  3400  34:00:00  complete  clock set forward`. A full day has 4,800 liters.
- The other end of a log does it too. Leave NEW out, and end OLD's log with a correction from 01-05
  09:00 to 2052-01-05 09:00. Then 01-05 is `complete`, with 3,300 liters and `33:00:00`.

**3. Water from after `--until` changes the report, and can make a leak that isn't there.**
- Input: M1 logs as OLD does in bug 1, but until 2027-07-01. M2 is added beside it, and logs daytime
  use from 2027-06-01 to 07-01. Run `leaks --until 2026-12-31` on both.
- Right: no leak, as without M2's file. The ticket for ranges says "The report is then worked out
  from what was logged on those dates. Water from before or after them doesn't affect it."
- Seen: bug 1's leak of 556,400 liters, not ended. With a real leak from 2027-01-05 to 01-08 in
  place of the three dates, a report on January leaves `ended` blank where it should be 01-09, and
  `daily` calls January's days `partial`, `meter missing`.
- This is deliberate, and is the open question in NOTES.md. But the cost given there is only the
  note `meter missing`, and not a false leak. With no range the false leak is listed too.

### For the owner to decide
These follow the written rules, but could hurt a user.
- **A power loss on the shelf.** A replacement's log begins with a power loss from 2025-12-01 until
  it's fitted on 2027-01-01. The old meter's fully logged days of 2026 become `partial`, `power loss`.
- **Power that returns with a wrong clock.** It returns on 2027-01-03 with the year 2028, and the
  clock is put right at once. The next eight weeks are fully logged, but are all `partial`. A steady
  leak of 59 nights is listed with 3 nights, 0 unknown and 3,600 liters.
- **A dial that's reset** from 600,000 to 0 shows 399,760 liters `unlogged`, with `rollovers: 1`.
- **A dial that turns in an outage after a dry night.** Four digits, 5,000 at first, five dry hours,
  then 7,000 liters in a power loss: `dial ran backward`, with 3,000 `excess` and no warning.
- **Entry numbers that restart** aren't refused. Eight fully logged days are `partial`, their leak
  isn't listed, and `dial` shows a false `excess` of 9,600 liters.
- **A loan** whose files aren't in the run shows the other account's water as this one's `unlogged`.
- **A second meter with only two days downloaded** isn't missed. Later days are `complete` without
  it, and with `--nights 2` its leak shows as ended.
- **A swap with a clock that's two days slow** makes the meters side by side. The one `complete` day
  of eleven is then the one that has two days' water.
- **A skip of 59 minutes** with hourly counts ends a leak on a night that's `continuous`.
- **A clock set back four days in entries that weren't downloaded** leaves three of those days
  `complete`, with half their water.
- **A leak of four nights across two billing periods,** two in each, is in neither period's report.
- **Days between two meters' logs** are `missing` with no note, though such nights say `meter swap`.
