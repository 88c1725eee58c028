# Reviews

## 2027-01-07, of commit 3235fc6
Three bugs, and some gaps for the owner to decide. The program wasn't changed.

### Bugs, worst first
**1. Two thinned copies of one recording give a prediction.** In a copy of `example`, make these, and
list just the two of them, both as `tipper`:

    awk 'NR == 1 || NR % 2 == 0' run1.csv > half.csv
    awk 'NR == 1 || NR % 3 == 2' run1.csv > third.csv

- Right: no result, and exit code 1. It's one drive, and SPEC.md and rule 2 allow no prediction from that.
  README.md called thinned copies caught, and both files have noise in all three channels.
- Seen: `predict` exits with 0, and gives 325.0 microstrain with a disagreement of 0.8%, and no warning.
- It does that too for `half.csv`, `run1.csv`, `third.csv`, in that order. With `run1.csv` first, it refuses.
- On simulated recordings, every 2nd row beside every 5th passed too, as did every 4th beside every 5th.

**2. A recalibrated copy gives a prediction if the gauge is read less often than rows are logged.** This
makes `run1.csv` into such a recording, with switches for detectors. List both files as `tipper`:

    awk -F, -v OFS=, 'NR > 1 { $3 = $3 > 40; $4 = $4 > 40; if (NR % 4 == 2) held = $2; $2 = held } 1' run1.csv > a.csv
    awk -F, -v OFS=, 'NR > 1 { $2 *= 1.02 } 1' a.csv > b.csv

- Right: no result, as above. README.md called a recalibrated copy caught if the gauge shows noise in 30
  readings under the truck, and this has about 70.
- Seen: exit code 0, and 328.3 microstrain with a disagreement of 2.0%, and no warning. Without the held
  readings, `b.csv` is rejected.
- On simulated recordings with switches, a held recording's copy with one row deleted passed too. So did a
  recalibrated copy from a logger that writes 0 for any strain within 1.5 of zero.

**3. A survey with many gauges takes minutes, even to predict for one.** The input was a 40 m span with
96 gauges, and 24 crossings in two lanes at 2 m/s and 500 rows a second: 386,000 rows, or 214 MB.

- Right: seconds. Python turns every cell of those files into a number in 5 s, and with just one gauge
  listed, `predict` gives the same peak from them in 1.5 s.
- Seen: `predict --gauge g0 --lane n` takes 102 s, and `check` 140 s, with up to 2.3 GB of memory.
- With half the crossings, `predict` takes 1.7 s for 16 gauges, 20 s for 64, and 77 s for 128.

### For the owner to decide
README.md or NOTES.md names each of these gaps, so they aren't counted as bugs. Unless it says otherwise,
each used two crossings by the tipper of a simulated 18 m span, and the example's trailer.

1. **Should a lane pass for a truck that was recorded over the limit?** Take the last gauge in README.md's
   table, a high limit of 178, and the tipper itself as the trailer. Its crossings recorded 184.6 and 182.3.
   `check` says `PASS`, at 145.0 microstrain and at worst 99.2%, with no warning. `predict` does warn.
2. **Should a lane pass when it has the misfit's warning?** A dead gauge whose zero wandered at random
   passed in 5 surveys of 100. One that warmed up by 5 microstrain in each recording passed in all 100, at
   about 1% of its limit. Each had the warning, but also `PASS` and exit code 0.
3. **Should `check` need `gauge_range_ue`?** Without it, readings clipped at 100 turned a `FAIL` at 104.7%
   into a `PASS` at 93.3%, with no warning. So did zeroing clipped files when the range was given.
4. **Should a tiny response be refused?** Files in strain, and not microstrain, turn that `FAIL` into a
   `PASS` at "0.0 to 0.0 microstrain", with no warning.
5. **Should a short stop be caught?** On a 60 m span, a van at about 3 m/s stopped for 2 s in each of two
   crossings from A. Both were accepted, and a true 495 passed a limit of 490 with no warning. On 200 m,
   stopping for a tenth of the time took 5% off the peak.
6. **Should nodes be closer on a long bridge?** On 1,000 m, a gauge that feels just 4 m of it gave 101.3 for
   a true 108.0. It passed a limit of 105, and neither `check` nor `predict` warned.
7. **Should the same drive pass twice in the ways that README.md allows?** With switches for detectors, a
   copy that's rounded to whole microstrain or averaged over three rows gives a `PASS` from one drive. So
   does a quiet gauge's copy with one row deleted. A second logger's record gives a prediction too.

### Tried, with nothing found
- **Files:** byte-order marks, line endings, quotes, extra and repeated columns, odd numbers, repeated JSON
  names, files that are cut short or doubled, links, a piped trailer, a full disk and odd overloads.
- **1,617 random surveys** of 0.5 to 120 m, with two gauges and two lanes, gave no panic. In 3,241 rows of
  `check`, the strains, shares and positions agreed with `predict`, and with a separate slide along `line`'s
  output, with and without an overload.
- **300 pairs of real drives** at one speed were never taken for repeats.
- **Size:** 300 crossings, or 2.3 million rows of one gauge, take under 4 s.
- **Other named gaps:** a length that's 8% short took 1% off the peak. One weak crossing among good ones, heavy
  smoothing, and 2.7 m of missing rows at the peak never gave a false `PASS`. I found no input whose lighter
  fit can't be solved, and didn't try positions between millimeters.
