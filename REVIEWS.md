# Reviews

## 2027-01-07, at 5377a2d
Three bugs. Each was seen in the built program, with exit code 0, on files written from FORMAT.md.
Below, meters have hourly counts, 10 liters a pulse and one file each.

### What I tried
- 1,500 random runs with up to three meters, every kind of record, overlaps and gaps. Liters matched
  my own count in `daily`, `dial` and `intervals`. Shuffling and repeating the files changed nothing
  in `daily` or `nights`, a range kept just its own rows, and no leak lost more than its days' water.
- Odd and impossible dates, the options' limits, 1970 and 2106, summer time, and nights across
  midnight. Files that were empty, cut short, doubled, piped or linked. `sample` over other files
  and a dangling link. Nothing was wrong.
- Ten years of one-minute counts (2 s), 1,000 accounts (5 s), ten years with a clock correction in
  every 15-minute interval (6 s), and 43,800 files from one meter (10 s).
- Swaps with wrong clocks, meters side by side, and most of README.md's limits.

### Bugs, worst first
**1. A replacement meter's unset clock makes a leak of 556,400 liters in the year before it came.**
- Input: OLD logs from 2026-01-01 to 2027-01-01 12:00, with 20 pulses an hour from 08:00 to 18:00
  and none otherwise. On just three dates (2026-02-10, 06-10 and 11-10) it has 20 in every hour.
  NEW, on the same account, starts at 2000-01-01 00:00:00. At 00:00:30, with no pulse, its clock is
  set to 2027-01-01 12:00. It then logs the same daytime use until 2027-01-10. Run `leaks` on both.
- Right: no leak. The three nights are months apart, and the account's only meter logged each night
  between them in full, with no water. If NEW's clock is set at 00:00:00, no leak is listed.
- Seen: the row below, which calls nearly all the customer's use for nine months lost.

      account  first       last        nights  continuous  unknown  flow    lost  ended
      A        2026-02-10  2026-11-10       3           3      271   200  556400  2027-01-02

  With `--since 2026-01-01 --until 2026-12-31` it's the same, but not ended. `nights --all` has a
  `not judged` row for NEW beside OLD's on those nights. So the answer follows the letter of NOTES.md,
  but no owner would want it, and README.md's limits don't mention it. The same leak appears in a new
  meter's year if the meter before it once had its clock at 2052 for a minute.

**2. A day that lacks 14 hours of one of two meters side by side is `complete`.**
- Input: every count is 10 pulses. MAIN logs from 2027-01-01 to 01-10, and OLD beside it until 01-05
  09:00. NEW starts at 2000-01-01 00:00:00, is set at 00:00:30 to 2027-01-07 14:00, and logs until
  01-10. Run `daily --since 2027-01-04` on all three. The row is the same with no range.
- Right: 2027-01-07 is `partial`, as it is if the clock is set at 00:00:00. Only MAIN logged until
  14:00. NOTES.md has rule 7, and says that a day is partial "if it would be `complete` only by
  counting a log that began after the day did, or never got as far as its end".
- Seen: `A  2027-01-07  3400  34:00:00  complete  clock set forward`. A full day has 4,800 liters.
- The other end of a log does it too. Leave NEW out, and end OLD's log with a correction from 01-05
  09:00 to 2052-01-05 09:00. Then 01-05 is `complete`, with 3,300 liters and `33:00:00`.

**3. Water from after `--until` changes the report, and can make a leak that isn't there.**
- Input: M1 logs as OLD does in bug 1, but until 2027-07-01. M2 is added beside it, and logs daytime
  use from 2027-06-01 to 07-01. Run `leaks --until 2026-12-31` on both.
- Right: no leak, as without M2's file. The ticket for ranges says "The report is then worked out
  from what was logged on those dates. Water from before or after them doesn't affect it."
- Seen: bug 1's leak of 556,400 liters, not ended. With a real leak from 2027-01-05 to 01-08 in
  place of the three dates, a report on January leaves `ended` blank where it should be 01-09, and
  `daily` calls January's days `partial`, `meter missing`.
- This is deliberate, and is the open question in NOTES.md. But the cost given there is only the
  note `meter missing`, and not a false leak. With no range the false leak is listed too.

### For the owner to decide
These follow the written rules, but could hurt a user.
- **A power loss on the shelf.** A replacement's log begins with a power loss from 2025-12-01 until
  it's fitted on 2027-01-01. The old meter's fully logged days of 2026 become `partial`, `power loss`.
- **Power that returns with a wrong clock.** It returns on 2027-01-03 with the year 2028, and the
  clock is put right at once. The next eight weeks are fully logged, but are all `partial`. A steady
  leak of 59 nights is listed with 3 nights, 0 unknown and 3,600 liters.
- **A dial that's reset** from 600,000 to 0 shows 399,760 liters `unlogged`, with `rollovers: 1`.
- **A dial that turns in an outage after a dry night.** Four digits, 5,000 at first, five dry hours,
  then 7,000 liters in a power loss: `dial ran backward`, with 3,000 `excess` and no warning.
- **Entry numbers that restart** aren't refused. Eight fully logged days are `partial`, their leak
  isn't listed, and `dial` shows a false `excess` of 9,600 liters.
- **A loan** whose files aren't in the run shows the other account's water as this one's `unlogged`.
- **A second meter with only two days downloaded** isn't missed. Later days are `complete` without
  it, and with `--nights 2` its leak shows as ended.
- **A swap with a clock that's two days slow** makes the meters side by side. The one `complete` day
  of eleven is then the one that has two days' water.
- **A skip of 59 minutes** with hourly counts ends a leak on a night that's `continuous`.
- **A clock set back four days in entries that weren't downloaded** leaves three of those days
  `complete`, with half their water.
- **A leak of four nights across two billing periods,** two in each, is in neither period's report.
- **Days between two meters' logs** are `missing` with no note, though such nights say `meter swap`.

## 2027-01-07, second review, at 95a21c6
Three more bugs. Each was seen in the built program, with exit code 0, on files written from
FORMAT.md. The code hasn't changed since the review above, so its three still stand. Below, meters
have hourly counts, 10 liters a pulse and an 8-digit dial.

### What I tried
- 1,500 random one-meter histories, with every kind of record, gaps, and the largest counts, pulse
  sizes and entry numbers. `dial`'s rollovers and warnings matched my own model in 2,604 periods,
  and so did `logged` in `daily`. Every day or night that lacked something had a note. A file from
  each, with changed bytes and a good checksum, caused no panic.
- With no range, all five reports on those histories were the same as at d6b91ff, before ranges.
  `daily`, `nights` and `leaks` were about as fast, on a year from 1,000 meters.
- File names that aren't UTF-8 or have control characters, odd paths and numbers, a closed output,
  and `sample` cut short or run eight times at once. No file was harmed, though seven of the eight
  exited with 2 and `it already exists`.
- `intervals` on a year from 1,000 meters (25 s, 2.2 GB), and ten years from 100 meters on one
  account (8 s, 2.1 GB).
- Dials near zero, corrections near either end of a log, handovers, and removed meters that log on.

### Bugs, worst first
**1. A dial that steps back 5 liters through zero shows 99,999,995 liters `unlogged`.**
- Input: a new meter's dial reads 3 at 2027-01-01 00:00. It logs 24 counts of 0, with no lost time,
  and then reads 99,999,998, as after a little backflow when it's fitted. Run `dial`.
- Right: `dial` -5, `unlogged` 0, `excess` 5 and `dial ran backward`, as for readings of 503 and
  498. NOTES.md takes the turns that bring the dial "closest to the logged water", and "if that
  leaves it behind its last reading, it's reported as having run backward".
- Seen: `logged` 0, `dial` 99999995, `unlogged` 99999995 and `intervals lack water`, with no
  warning. If the meter then logs 2,400 liters and reads 2,398, that period agrees, with
  `rollovers: 1`, so nothing takes the false water back. README.md's limits only allow for this
  where the note says `may have rolled over more`.
- A test has 0 to 900,000 on six digits as a step forward, so where the line falls is the owner's
  choice. But no owner would want this end of it.

**2. A night that passed twice is `continuous`, and its day `complete`, on one pass alone.**
- Input: a meter's clock is two days fast. From 2027-01-01 it logs 20 pulses an hour from 08:00 to
  18:00, and none otherwise. At 01-04 09:00 it's set back to 01-02 09:00, and then logs 10 in every
  hour until 01-06. File `a` has entries 0 to 71, and `b` the rest, from 01-04 00:00. So `b` has the
  correction, with nine counts before it. Run `daily` and `nights --all` on `b` alone.
- Right: 01-03 is `partial`, and its night `not judged`. NOTES.md says "An hour that passes twice
  has to be logged both times, or its day is partial and its night isn't judged", and SPEC.md that a
  night with missing intervals is never judged to show continuous flow.
- Seen: the rows below, with no note. With `a` as well, that day has 4,400 liters in `48:00:00`, and
  that night is `stopped`. 01-04 is rightly `complete` either way.

      A  2027-01-03  2400  24:00:00  complete
      A  M  2027-01-03  continuous  500

- A log's end does it too. With 10 in every hour, the same correction, and a download that ends at
  01-02 12:00, 01-03 is `complete`, and the nights of 01-03 and 01-04 are `continuous`. A later
  download with dry second passes turns both nights to `stopped`.
- README.md's limit is for a correction that wasn't downloaded, and this one was. Its "What's
  proved" has such a night judged, so the claim disagrees with NOTES.md too. A new meter that's
  fitted with a fast clock has no first pass, and the cure should allow for that.

**3. With two meters, days that passed once are all noted `clock set back`.**
- Input: M1 and M2 are on one account, with 10 pulses in every hour from 2027-01-01 to 03-01. M2's
  log starts at 2028-01-01 00:00:00, and its first entry sets the clock at once to 2027-01-01.
  Run `daily` on both.
- Right: no such note, as with either file alone, and as in `nights`. NOTES.md only notes a
  correction that jumps over a logged day if "some of that time was logged twice". Each meter logged
  each hour once.
- Seen: all 59 days read `4800  48:00:00  complete  clock set back`, like a day that really passed
  twice. The liters are right.

### For the owner to decide
These follow the written rules, but could hurt a user.
- **A removed meter that logs on, dry, until it's downloaded.** OLD is swapped on 01-05 and read on
  01-14, and NEW's download ends on 01-10. The four days from 01-10 are `complete` with 0 liters, a
  leak that never stopped has `ended` 01-10, and `meter swap` is noted on 01-01 and not on 01-05.
- **A minute's power loss can sink a leak in the ranking.** Two meters side by side leak 1,000 and
  10 liters an hour. If the larger loses power on the last night, `flow` is 10 with 0 `unknown`, and
  the leak ranks below one of 50.
- **A reading at a handover only serves the old account.** If it's that account's last entry, the
  new one's first period has `no reading before`. 4,800 liters that flowed in a power loss there
  are in no report, though both files are in the run.
- **A nightly sync widens a gap.** With February not downloaded, its 28 records are taken for hours.
  The fully logged 01-31 is then `partial`, and its night `not judged`.
- **A log that ends with a long power loss,** from 01-04 to 01-20, and then a reading, has no rows
  for those dates. With `--since 2027-01-05`, `nights` prints the headings alone, as if all's quiet.
- **Unset clocks make a run slow.** A year from 1,000 meters that sync hourly takes 14 s for one
  month of `daily`. If each also logged 30 seconds in 2000, it takes 145 s (13 s with nightly syncs).
