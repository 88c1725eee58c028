# Notes

## Open questions
None.

## Rules that must always hold
Rules 1 to 6 hold for each gauge in each lane.

1. A crossing is rejected if its detected axle count differs from its truck's declared count, if it
   reached the gauge's stated range, or if it never reaches 1 microstrain. It then has no effect on the
   answer, and doesn't make its truck a tested one.
2. I never get a prediction from a single crossing, even if I list the same recording twice.
3. A prediction for a load heavier than those tested is labeled an extrapolation, whatever its strain.
   The load includes any overload. A truck whose crossings were all rejected wasn't tested.
4. There's no whole-millimeter position, in either direction, where the trailer strains the recovered
   line more than the reported peak, and the reported position gives that peak. Both include any overload.
5. The recovered line is the smoothed least-squares fit, so good recordings give back the bridge's
   real line, whatever the truck's speed or direction.
6. I never get a prediction or a line that misses an accepted crossing by over 50%, at the smoothing
   that's in use.
7. A lane passes only if, at every gauge, there's a result, no position takes the strain past either
   limit, no misfit is over 10%, and no accepted crossing recorded a strain past a limit, however light
   the trailer. With an overload, it's the trailer's raised strains that have to stay within the limits.
8. A crossing is never fitted, or counted as tested, outside its own lane.

## Other rules
These are the ones that neither SPEC.md nor README.md gives.

### Input
- A bridge is 0.5 to 2,000 m long, a declared axle load is over 0 and at most 5,000 kN, and a spacing or
  the smoothing is over 0 and at most 100 m. Lengths have at most 3 decimal places, and loads 6.
- A reading, or an end of `gauge_range_ue`, is within 1e12 of zero, and the low end is below the high one.
  A gauge's low limit is from -1,000,000 to -1, and its high limit from 1 to 1,000,000.
- Zeros at the end don't count as decimal places, so `--overload 7.50` is 7.5.
- Unknown JSON fields are errors, and so is a `gauge_range_ue`, `gauges` or `lane` of null.
- Recordings have to be inside the survey's folder. Extra CSV columns are ignored, but no two may have
  the same name. With `gauges`, an unlisted `strain_ue` is extra.
- A file that's missing or malformed, or whose time doesn't increase, stops the command. It isn't just
  rejected. But a recording with no rows is rejected for having no axles, whatever its header.
- Every recording is read for every gauge, so a bad cell stops the command whichever gauge and lane
  were chosen. The message is about the first listed file with a fault, and its first listed gauge with one.
- Names of gauges and lanes are compared exactly, so `North` and `north` are two lanes. A gauge's column
  can't be the empty name. If `--gauge` and `--lane` are both wrong, the message is about `--gauge`.
- `line` refuses even `--overload 0`.

### Rejecting a crossing
- Axles are counted at the detectors, since they overlap in a gauge's signal. An axle is a pulse that
  rises and then falls by over a fifth of its channel's range. The pulses also give the truck's speed
  and direction.
- Each gauge screens the crossings by its own column, so one can reject what another accepts. The reason
  given is the first of these that applies:
  1. Either detector doesn't find the declared number of axles.
  2. The gauge is clipped. The one `gauge_range_ue` applies to every gauge.
  3. No forward motion with constant acceleration puts the declared axles within 0.3 m of their pulses,
     as when the truck stopped, or its spacings or `length_m` are far off.
  4. Rows are missing: between two of them the truck went over a twentieth of the bridge's length, and
     over three times as far as usual, which is the median. Each distance is at the speed that it had then.
     A gap that reaches past the first or last pulse counts in full, but the truck never goes backward.
  5. The RMS strain under the truck is no more than twice the empty bridge's, as with a dead gauge.
  6. The recorded peak is under 1 microstrain in magnitude.
  7. It repeats an accepted crossing, even one in another lane.
- Two crossings are repeats if the strain readings under the truck in either one appear in the other, row
  for row, apart from a constant. They also are if, lined up by time, either one predicts the other's steps
  from reading to reading, over at least 30 readings: the strain's, at any gain, to within half of its
  noise, or a detector's to within a twentieth of its noise. Hum isn't noise. Matching pulse times alone
  don't make a repeat, since real drives at one speed have them too.

### Fitting the line
- The gauge's zero is a straight line between its means over up to 2 s before and after the crossing.
- A recorded strain is compared to nine decimal places, so that 1.4 on a zero of 0.4 is exactly 1.
- Each meter of a crossing counts equally in the fit, whatever the speed or sampling rate.
- The line is zero at both detectors. Its nodes are about 0.1 m apart, but there are always from 200 to
  2,000 intervals.
- Having too few crossings is refused before a misfit over 50% is. The message says "this lane has" if
  the crossings name their lanes, even if there's only one, and otherwise "this survey has".
- A misfit is held to its limits before rounding. The message names the crossing with the greatest
  misfit, or the first listed of a tie.

### Reporting
- A weight that equals a tested one isn't heavier. After tests with 150 kN, a declared 125 kN is within
  the tested weights at `--overload 20`, and an extrapolation at 20.1.
- If positions tie exactly for the peak, the first is reported, and A to B comes before B to A. In
  `check`, the high limit wins a tie of shares, and then positions tie in that way.
- An overload raises the strains before any rounding.
- A strain that's exactly at a limit is within it, whether it's predicted or recorded. A share that's
  printed as 100.0% can pass or fail. `check` prints a strain that rounds to zero as 0.0, never -0.0.
- A gauge with a result gets the warning of a recorded strain whatever the verdict, and one with no result
  doesn't. That strain changes no share. The first listed crossing wins a tie, and then the high limit.
- `line` prints rejections and the misfit's warning to standard error, as `predict` does with rejections
  when there's no result.
