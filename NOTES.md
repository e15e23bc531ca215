# Notes

## Open questions about the spec
- **What do the real files look like?** The spec gives no layout, so this project defines one. It
  assumes that a meter numbers the entries of its log, and that a download says where in the log it
  begins. Overlaps are found by those numbers, since times repeat when the clock moves backward.
- **How does a meter swap show?** The spec lists no record for it. Here each file names an account
  and a meter, and a swap is a new meter on the same account, with its own log and its own dial.
- **When is night?** Midnight to 05:00 by the meter's clock, unless the user gives other hours.
- **Does a clock that's set forward leave intervals missing?** No water is lost, but part of the
  night has no interval. The safer reading is taken: that night isn't judged, however small the jump.

## Rules that must always hold
1. Every pulse is counted exactly once, even when downloads overlap or the clock moves backward.
2. Water is put on the day when the meter's clock says that it flowed.
3. Water that the dial shows but the intervals lack is reported separately, and never spread across
   days.
4. A night with missing intervals is never judged to show continuous flow.
5. A night when the flow stopped is never judged to show continuous flow.
6. A damaged file, or downloads that contradict each other, never turn into figures.
