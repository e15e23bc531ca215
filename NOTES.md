# Notes

## Open questions about the spec
None.

## Rules that must always hold
1. Every pulse is counted exactly once, even when downloads overlap or the clock moves backward.
2. Water is put on the day when the meter's clock says that it flowed.
3. Water that the dial shows but the intervals lack is reported separately, and never spread across
   days. Whatever the dial shows, no day's liters change.
4. A night with missing intervals is never judged to show continuous flow. One in which power was
   lost or entries weren't downloaded is never judged, however short the gap.
5. A night when the flow stopped is never judged to show continuous flow.
6. A damaged file, or downloads that contradict each other, never turn into figures.
7. A day that lacks one of the meters serving side by side is never `complete`.
8. A leak never loses more water than `daily` shows for its dates, whatever the dial shows.
9. Missing data never ends a leak.
10. Water from a meter's night that isn't judged never makes a night leaking.
11. Ranges of dates that follow one another share out `daily`'s liters, with none lost or counted
    twice.
12. A wrong date changes no day's liters, and no row with liters is left out for one.

## Other rules
README.md gives the limits of these rules, and where they make exceptions to those above.

- Files have the layout in FORMAT.md. Overlaps are found by entry numbers, since times repeat when
  the clock moves backward.
- Entry numbers are taken never to restart. The files from after a restart need a run of their own.
- A clock correction doesn't move earlier intervals. They stay on the day that the clock showed.
- A day is `complete` if every second has an interval and no time was lost in it, `missing` if it
  has no interval, and otherwise `partial`. A missing day has blank liters, not 0.
- Seconds with no interval don't count against a day or a night if downloaded forward corrections
  skipped them all, and together they're less than the shortest interval length that it was logged
  with. They add nothing to `logged` or to a stop, and the note `clock set forward` stays.
- An hour that passes twice has to be logged both times, or its day is partial and its night isn't
  judged. A power loss has the same effect, even one of 0 seconds. But one of 0 seconds at the very
  instant that a night or a day begins falls between that and the time before, and spoils neither.
- Time that a log has intervals for lacks a pass if it's later than where the log's clock ends. It
  also does if it's earlier than where the log starts, by no more than the first entry's number
  times its interval length. Days and nights count that as lost time, noted `entries not
  downloaded`, and `dial` doesn't.
- A correction that jumps right over a day or a night is only noted there if nothing was logged in
  it, or if it set the clock back and some of that time was logged twice.
- Entries that weren't downloaded count as lost time. If they're too many for their gap, the clock
  may have gone back, so the lost time reaches as far as they could, up to a day on each side. No
  other change of the clock is assumed there.
- A swap is a new meter on the same account, with its own log and its own dial. Each meter's own
  clock says when it was.
- A meter may leave an account and come back, and each stay is a log of its own, as after a swap.
  Unless the run has one of the other account's files from the time away, that time is taken for
  entries that weren't downloaded.
- An account's meters are taken to have served in the order that their logs end. A swap is noted on
  the day when the new log starts, by the clock as it's set before any time has passed.
- Meters that each logged water on the same three days in a row are side by side. A day with
  intervals from fewer meters than the most that the account has side by side in the run is
  `partial`, and its note ends with `meter missing`. A meter counts once, however many stays it has.
- A spare that logs no water counts as a meter that's present, since the files can't tell it from a
  replacement with no flow. So it can hide a missing meter from rules 7 and 9.
- A day is only `complete` if as many meters as are side by side each cover it, in one stay, with
  the allowance for that meter's own small skips. A log that began after the day did, or never got
  as far as its end, doesn't count. A day that fails only this is `partial`, with `meter missing`.
- On an account with meters side by side, `daily` says `log starts` in place of `meter swap`, once a
  day at most, and not for a start at midnight.
- Nights are judged for each meter, from its earliest interval to its latest. A night that a swap
  falls in, by that meter's clock, isn't judged, however little of it the setting of that clock
  skipped. Nor is one between two meters' logs, which is listed with no meter. An account's nights
  are listed in order of date.
- A forward correction of more than 300 days is a jump, and is taken for a wrong date. On a night
  that it goes right over, the meter is out of service, unless it logged or lost time then. If
  another meter is in service, the first has no row, and counts as absent. Each stay of a meter is
  in or out of service by itself.
- Where more than 300 dates in a row each lie wholly inside a jump, with no interval or lost time
  from any of the account's meters, `daily` and `nights` leave out their rows that have blank
  liters. `leaks` still goes by those rows. For a jump, the instant when a log starts or ends isn't
  lost time.
- Night is from midnight to 05:00 by the meter's clock, unless the user gives other hours. A night
  has the date on which it ends.
- The flow has stopped if intervals in a row have no pulse for one full interval length. A shorter
  stop doesn't count. If the clock leaves a night and is set back into it, only the night's own
  seconds count toward a stop, and a pulse in between ends it.
- A night with no pulse that a skip leaves too short for a stop is `not judged`.
- A night's flow is its lowest clock hour, with the account's judged meters added together, or 0 if
  none is judged. If a meter's intervals in an hour last more than an hour, its liters are scaled
  down to one hour, rounding up. They're never scaled up. A meter with several stays in a night is
  one meter, and gives the intervals of those stays that are judged.
- A night is leaking if its flow is more than `--above`. Otherwise it's clear if all its rows in
  `nights --all` are judged, and have as many meters as the most that are side by side. Otherwise
  it's unknown.
- No time passes in a forward correction, so what it skips isn't missing data under rule 9. If the
  night is still judged, an hour that was cut short can make it clear, and so end a leak.
- A meter that's missing, but not side by side, doesn't keep a night from being clear, since the
  files can't tell it from one that was removed. So if a leaking meter's downloads stop while a dry
  spare's go on, the leak ends.
- A leak is all the leaking nights with no clear night between them, if there are at least
  `--nights`. Unknown nights neither end it nor count toward that number.
- A leak loses, in each clock hour of its dates, the flow of the latest leaking night dated on or
  before that day, or the liters that all the account's meters logged in that hour if those are
  fewer. So an hour with no intervals loses nothing, and one that passes twice loses the flow once.
- On a date whose night is unknown, a leak takes no water from a meter whose night is judged. That
  goes for all the meter's stays, if any of them is judged.
- A `--nights` or `--above` of more than 9,223,372,036,854,775,807 is a wrong command line.
- `daily`, `nights` and `leaks` take a range of dates, from `--since` to `--until`, with both ends
  included. Either may be left out. A date that isn't written YYYY-MM-DD or doesn't exist is a wrong
  command line, and so is a `--since` that's later than `--until`.
- With a range, `daily` and `nights` print just those of their rows that are dated in it. So its
  edges add no row or note, and spoil no day or night. If there are none, they print the headings.
- A night that's dated in the range is taken whole. That includes the evening before, and a pulse
  that ends a stop while the clock is out of the night, whatever date the clock then shows.
- `leaks` only looks at the nights in the range, for `--nights`, for every column and for the
  ranking. So `ended` is blank if the clear night comes after `--until`.
- Meters are side by side for the whole run, whatever the range. That decides `meter missing`,
  whether a night can be clear, and whether a new log is noted as `log starts` or `meter swap`. So a
  range from before a second meter was added, or after it was removed, still says `meter missing`,
  unless that meter's files are left out of the run.
- A damaged file or a contradiction refuses the run, even if it's outside the range.
- A dial is only compared with its own meter. Water that flows between one meter's last reading and
  the next meter's first is unknown. Water before the first reading or after the last gets a row
  with no comparison.
- A dial is taken to have rolled over as often as brings it closest to the logged water. If that
  leaves it behind its last reading, it's reported as having run backward.
- A dial has stepped back through zero if that step is less than a hundredth of a turn, and closer
  to the logged water than any step forward. It has then run backward, with no rollover noted.
  That's never so in a period that `may have rolled over more`.
- A period's lost time is the length of its power losses, plus how far the clock moved forward
  across each run of entries that weren't downloaded. If that would turn the dial halfway or more at
  the period's logged liters per logged second, or if it has lost time and no logged time, the dial
  is instead taken to have rolled over the fewest times that don't leave it a pulse or more behind
  the intervals. The note then ends with `may have rolled over more`.
- A difference of less than one pulse is shown, and called agreement.
- Downloads of one meter contradict each other if they differ about an entry, about the clock where
  they meet, or, within an account, about the pulse size or the dial's digits. They also do if they
  put one entry under two accounts. The clock in a download with no entries isn't compared.
- `sample` keeps a file that already has the right contents, and fails on one that has others.
