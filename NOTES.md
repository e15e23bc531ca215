# Notes

## Open questions about the spec
None.

## Rules that must always hold
1. Every pulse is counted exactly once, even when downloads overlap or the clock moves backward.
2. Water is put on the day when the meter's clock says that it flowed.
3. Water that the dial shows but the intervals lack is reported separately, and never spread across
   days. Whatever the dial shows, no day's liters change.
4. A night with missing intervals is never judged to show continuous flow. One in which power was
   lost or entries weren't downloaded is never judged, however short the gap.
5. A night when the flow stopped is never judged to show continuous flow.
6. A damaged file, or downloads that contradict each other, never turn into figures.
7. A day that lacks one of the meters serving side by side is never `complete`.
8. A leak never loses more water than `daily` shows for its dates, whatever the dial shows.
9. Missing data never ends a leak.
10. Water from a meter's night that isn't judged never makes a night leaking.
11. Ranges of dates that follow one another share out `daily`'s liters, with none lost or counted
    twice.
12. A wrong date changes no day's liters, and no row with liters is left out for one.

## Other rules
README.md gives the main rules and their limits, including the exceptions to those above.

### Files
- Overlaps are found by entry numbers, since times repeat when the clock moves backward.
- Downloads of one meter contradict each other if they differ about an entry, about the clock where
  they meet, or, within an account, about the pulse size or the dial's digits. They also do if they
  put one entry under two accounts. The clock in a download with no entries isn't compared.
- `sample` keeps a file that already has the right contents, and fails on one that has others.

### Lost time and clock corrections
- A small skip is only excused if its correction was downloaded. Its seconds add nothing to `logged`
  or to a stop, and the note `clock set forward` stays. They aren't missing data under rule 9.
- An hour that passes twice has to be logged both times, or its day is partial and its night isn't
  judged. A power loss has the same effect, even one of 0 seconds. But one of 0 seconds at the very
  instant that a night or a day begins falls between that and the time before, and spoils neither.
- If missing entries are too many for their gap, the lost time reaches as far as they could, up to a
  day on each side. No other change of the clock is assumed there.
- A correction that goes right over a day or a night is only noted there if nothing was logged in
  it, or if it set the clock back and some of that time was logged twice.
- Inside a jump, each stay of a meter is in or out of service by itself. The instant when a log
  starts or ends isn't lost time there, and `leaks` still goes by the empty rows that are left out.

### Several meters
- An account's meters are taken to have served in the order that their logs end. A swap is when the
  new log starts, by the clock as it's set before any time has passed. It's noted on that day. The
  new meter's night isn't judged if the swap falls in it, however little of it the clock skipped.
- An account needs as many meters as the most that it has side by side in the run. A meter counts
  once, however many stays it has. A dry spare counts too, so it can hide a missing meter from rules
  7 and 9.
  - A day that would otherwise be `complete` needs that many to each cover it in one stay, allowing
    for their own small skips, with a log that reaches both its ends. Any other day with intervals
    needs an interval from that many. If there are fewer, its note ends with `meter missing`.
  - A night that isn't leaking is clear just when all its rows in `nights --all` are judged, and
    have that many meters.
- On an account with meters side by side, `daily` says `log starts` in place of `meter swap`, once a
  day at most, and not for a start at midnight.

### Nights and leaks
- Each log's nights run from its earliest interval to its latest, and a night between two logs is
  listed with no meter. An account's nights are in order of date.
- The flow has stopped if intervals in a row have no pulse for one full interval length. If the
  clock leaves a night and is set back into it, only the night's own seconds count toward a stop. A
  pulse in between ends it, even on a date outside the range.
- A night with no pulse that a skip leaves too short for a stop is `not judged`.
- For a night's flow, a meter with several stays is one meter, and gives the intervals of those that
  are judged. If its intervals in a clock hour last more than an hour, its liters are scaled down to
  one hour, rounding up. The flow is 0 if no meter is judged.
- In each clock hour, a leak loses the flow of the latest leaking night dated on or before that day,
  or what all the account's meters logged if that's less. An hour that passes twice loses it once.
  On an unknown night's date, all a meter's stays are left out if any of them is judged.
- A `--nights` or `--above` of more than 9,223,372,036,854,775,807 is a wrong command line.

### The dial
- A dial is only compared with its own log. Water that flows between one log's last reading and the
  next log's first is unknown. Water before the first reading or after the last gets a row with no
  comparison.
- A dial's turns in a period are counted by the first of these that applies:
  1. It `may have rolled over more` if the period's lost time would turn it halfway or more, at the
     period's logged liters per logged second, or if there's lost time and no logged time. It then
     rolled over the fewest times that don't leave it a pulse or more behind the intervals. That
     lost time is the length of the power losses, plus how far the clock moved forward across each
     run of entries that weren't downloaded.
  2. It stepped back through zero, with no rollover noted, if that step is less than a hundredth of
     a turn, and closer to the logged water than any step forward.
  3. It rolled over as often as brings it closest to the logged water.
- A dial that's then behind its last reading has run backward. Otherwise, a difference of less than
  one pulse is shown, and called agreement.
