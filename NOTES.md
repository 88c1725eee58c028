# Notes

## Open questions
None about the spec. REVIEWS.md has gaps that are left for the owner to decide.

## Rules that must always hold
Rules 1 to 7 and 13 hold for each gauge in each lane.

1. A crossing whose detected axle count differs from its truck's declared count is rejected, and has
   no effect on the answer.
2. I never get a prediction from a single crossing, even if I list the same recording twice.
3. A prediction for a load heavier than those tested is labeled an extrapolation, whatever its strain.
   The load includes any overload. A truck whose crossings were all rejected wasn't tested.
4. There's no whole-millimeter position, in either direction, where the trailer strains the recovered
   line more than the reported peak, and the reported position gives that peak. Both include any overload.
5. The recovered line is the smoothed least-squares fit, so good recordings give back the bridge's
   real line, whatever the truck's speed or direction.
6. A crossing that reached the gauge's stated range has no effect on the answer, and doesn't make its
   truck a tested one.
7. I never get a prediction or a line that misses an accepted crossing by over 50%, at the smoothing
   that's in use.
8. A lane passes only if every gauge has a result there, and no position takes any gauge past either
   limit. With an overload, it's the raised strains that have to stay within them.
9. A crossing is never fitted, or counted as tested, outside its own lane.
10. A survey with no gauges or lanes gets the same answers from `predict` and `line` as one that lists
    just that gauge.
11. `--overload 0` gives the same answers as no `--overload`.
12. A lane never passes if a gauge there has a misfit over 10%, or an accepted crossing there recorded a
    strain past that gauge's limits, however light the trailer.
13. A crossing that never reaches 1 microstrain has no effect on the answer, and doesn't make its truck
    a tested one.

## Other rules
The owner has decided these:
- **Axles come from a detector at each end.** They overlap in the main gauge's signal, so they can't be
  counted there reliably. The detectors also give the truck's speed and direction.
- **Heavier means in gross weight or on one axle:** a greater gross weight than every tested truck, or an
  axle heavier than every tested axle. An equal weight isn't heavier.
- **Disagreement is the widest gap between the crossings' own lines,** in strain, as the trailer passes.
- **Matching pulse times alone don't make a repeat,** since real drives at one speed have them too.
  README.md says which copies can pass. They're a known limit, and not bugs.
- **A gap of over a twentieth of the bridge rejects a crossing.** A smaller one can still hide a narrow
  peak.
- **Whole millimeters are fine enough for the peak.** A position in between can give more. We've seen
  0.13% with the default smoothing, and 4.6% on a 0.7 m bridge with `--smoothing 0.001`.
- **The default smoothing stays, and only `predict` warns of a rounded peak.** README.md has a table of
  what it takes off.
- **The 50% limit doesn't cover the lighter fit,** in that warning or in `check`'s "at worst".
- **A lighter fit that can't be solved is left out of "at worst",** so the lane can still pass.
- **An overload raises the trailer's strains, whatever their sign, before any rounding.** Positions don't
  move, and nor does anything about the test trucks. The 5,000 kN limit is on the declared loads.
- **An overload counts toward EXTRAPOLATION.** After tests with 150 kN, a declared 125 kN is within the
  tested weights at `--overload 20`, and an extrapolation at 20.1.
- **Each gauge screens the crossings by its own column,** so one can reject what another accepts. A
  repeat is rejected even if its original is in another lane.

And the rest are:
- An axle is a pulse that rises and then falls by over a fifth of its channel's range. Both detectors
  have to find the declared count.
- A crossing is also rejected for any of these. The reason given is a wrong axle count, or else the
  first that applies:
  - any strain in its file, even on the empty bridge, is at or beyond an end of `gauge_range_ue`
  - no forward motion with constant acceleration puts the declared axles within 0.3 m of their pulses,
    as when the truck stopped, or its spacings or `length_m` are far off. A length that's 8% off can
    pass, and a truck with one axle is always taken to be steady.
  - rows are missing: between two of them the truck went over a twentieth of the bridge's length, and
    over three times as far as usual, which is the median. Each distance is at the speed that it had then.
    A gap that reaches past the first or last pulse counts in full, but the truck never goes backward.
  - its RMS strain under the truck is no more than twice the empty bridge's, as with a dead gauge
  - its recorded peak is under 1 microstrain in magnitude
  - it repeats an accepted crossing: the strain readings under the truck in either one appear in the
    other, row for row, apart from a constant. Or, lined up by time, either one predicts the other's
    steps from reading to reading, over at least 30 readings: the strain's, at any gain, to within half
    of its noise, or a detector's to within a twentieth of its noise. Hum isn't noise.
- A file that's missing or malformed, or whose time doesn't increase, stops the command. It isn't just
  rejected. But a recording with no rows is rejected for having no axles, whatever its header.
- Unknown JSON fields are errors, and so is a `gauge_range_ue`, `gauges` or `lane` of null. Extra CSV
  columns are ignored, but no two may have the same name. With `gauges`, an unlisted `strain_ue` is extra.
- Every recording is read for every gauge, so a bad cell stops the command whichever gauge and lane
  were chosen. The message is about the first listed file with a fault, and its first listed gauge with one.
- Names of gauges and lanes are compared exactly, so `North` and `north` are two lanes. A gauge's column
  can't be the empty name. If `--gauge` and `--lane` are both wrong, the message is about `--gauge`.
- Too few crossings are refused with "this lane has" if the crossings name their lanes, even if there's
  only one, and otherwise with "this survey has".
- Recordings have to be inside the survey's folder.
- The gauge's zero is a straight line between its means over up to 2 s before and after the crossing.
- A recorded strain is one under the truck, with that zero taken off. It's compared to nine decimal places,
  so that 1.4 on a zero of 0.4 is exactly 1.
- Each meter of a crossing counts equally in the fit, whatever the speed or sampling rate.
- The line is zero at both detectors. Its nodes are about 0.1 m apart, but there are always from 200 to
  2,000 intervals.
- A misfit over 50%, before rounding, refuses that gauge in that lane. The message names the crossing
  with the greatest misfit, or the first listed of a tie. Having too few crossings is refused first.
- `line` needs two accepted crossings too. It prints rejections and the misfit's warning to standard
  error, as `predict` does with rejections when there's no result.
- If positions tie exactly for the peak, the first is reported, and A to B comes before B to A. In
  `check`, the high limit wins a tie of shares, and then positions tie in that way.
- A strain that's exactly at a limit is within it. Verdicts come before rounding, so a share that's
  printed as 100.0% can pass or fail. `check` prints a strain that rounds to zero as 0.0, never -0.0.
- The warning of a recorded strain gives the one with the greatest share of its limit. The first listed
  crossing wins a tie, and then the high limit. A gauge with no result doesn't get it.
- A gauge with no result has no label, so it never makes its lane an extrapolation.
- `line` refuses even `--overload 0`. As with other numbers, zeros at the end don't count as decimal
  places, so `--overload 7.50` is 7.5.
- Ranges: a bridge is 0.5 to 2,000 m long, an axle load is over 0 and at most 5,000 kN, a spacing or the
  smoothing is over 0 and at most 100 m, and a reading is within 1e12 of zero. Lengths have at most 3
  decimal places, and loads 6.
