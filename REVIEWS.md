# Reviews
Each review is as it was written. Of the bugs, only 6 is still open: 3 and 5 are fixed, and the owner has
accepted 1, 2 and 4 as limits, which README.md lists. Of the questions for the owner, 1, 2, 4 and 7 are settled.

## 2027-01-07, of commit 3235fc6
Three bugs, and some gaps for the owner to decide. The program wasn't changed.

### Bugs, worst first
**1. Two thinned copies of one recording give a prediction.** In a copy of `example`, make these, and
list just the two of them, both as `tipper`:

    awk 'NR == 1 || NR % 2 == 0' run1.csv > half.csv
    awk 'NR == 1 || NR % 3 == 2' run1.csv > third.csv

- Right: no result, and exit code 1. It's one drive, and SPEC.md and rule 2 allow no prediction from that.
  README.md called thinned copies caught, and both files have noise in all three channels.
- Seen: `predict` exits with 0, and gives 325.0 microstrain with a disagreement of 0.8%, and no warning.
- It does that too for `half.csv`, `run1.csv`, `third.csv`, in that order. With `run1.csv` first, it refuses.
- On simulated recordings, every 2nd row beside every 5th passed too, as did every 4th beside every 5th.

**2. A recalibrated copy gives a prediction if the gauge is read less often than rows are logged.** This
makes `run1.csv` into such a recording, with switches for detectors. List both files as `tipper`:

    awk -F, -v OFS=, 'NR > 1 { $3 = $3 > 40; $4 = $4 > 40; if (NR % 4 == 2) held = $2; $2 = held } 1' run1.csv > a.csv
    awk -F, -v OFS=, 'NR > 1 { $2 *= 1.02 } 1' a.csv > b.csv

- Right: no result, as above. README.md called a recalibrated copy caught if the gauge shows noise in 30
  readings under the truck, and this has about 70.
- Seen: exit code 0, and 328.3 microstrain with a disagreement of 2.0%, and no warning. Without the held
  readings, `b.csv` is rejected.
- On simulated recordings with switches, a held recording's copy with one row deleted passed too. So did a
  recalibrated copy from a logger that writes 0 for any strain within 1.5 of zero.

**3. A survey with many gauges takes minutes, even to predict for one.** The input was a 40 m span with
96 gauges, and 24 crossings in two lanes at 2 m/s and 500 rows a second: 386,000 rows, or 214 MB.

- Right: seconds. Python turns every cell of those files into a number in 5 s, and with just one gauge
  listed, `predict` gives the same peak from them in 1.5 s.
- Seen: `predict --gauge g0 --lane n` takes 102 s, and `check` 140 s, with up to 2.3 GB of memory.
- With half the crossings, `predict` takes 1.7 s for 16 gauges, 20 s for 64, and 77 s for 128.

### For the owner to decide
README.md or NOTES.md names each of these gaps, so they aren't counted as bugs. Unless it says otherwise,
each used two crossings by the tipper of a simulated 18 m span, and the example's trailer.

1. **Should a lane pass for a truck that was recorded over the limit?** Take the last gauge in README.md's
   table, a high limit of 178, and the tipper itself as the trailer. Its crossings recorded 184.6 and 182.3.
   `check` says `PASS`, at 145.0 microstrain and at worst 99.2%, with no warning. `predict` does warn.
2. **Should a lane pass when it has the misfit's warning?** A dead gauge whose zero wandered at random
   passed in 5 surveys of 100. One that warmed up by 5 microstrain in each recording passed in all 100, at
   about 1% of its limit. Each had the warning, but also `PASS` and exit code 0.
3. **Should `check` need `gauge_range_ue`?** Without it, readings clipped at 100 turned a `FAIL` at 104.7%
   into a `PASS` at 93.3%, with no warning. So did zeroing clipped files when the range was given.
4. **Should a tiny response be refused?** Files in strain, and not microstrain, turn that `FAIL` into a
   `PASS` at "0.0 to 0.0 microstrain", with no warning.
5. **Should a short stop be caught?** On a 60 m span, a van at about 3 m/s stopped for 2 s in each of two
   crossings from A. Both were accepted, and a true 495 passed a limit of 490 with no warning. On 200 m,
   stopping for a tenth of the time took 5% off the peak.
6. **Should nodes be closer on a long bridge?** On 1,000 m, a gauge that feels just 4 m of it gave 101.3 for
   a true 108.0. It passed a limit of 105, and neither `check` nor `predict` warned.
7. **Should the same drive pass twice in the ways that README.md allows?** With switches for detectors, a
   copy that's rounded to whole microstrain or averaged over three rows gives a `PASS` from one drive. So
   does a quiet gauge's copy with one row deleted. A second logger's record gives a prediction too.

### Tried, with nothing found
- **Files:** byte-order marks, line endings, quotes, extra and repeated columns, odd numbers, repeated JSON
  names, files that are cut short or doubled, links, a piped trailer, a full disk and odd overloads.
- **1,617 random surveys** of 0.5 to 120 m, with two gauges and two lanes, gave no panic. In 3,241 rows of
  `check`, the strains, shares and positions agreed with `predict`, and with a separate slide along `line`'s
  output, with and without an overload.
- **300 pairs of real drives** at one speed were never taken for repeats.
- **Size:** 300 crossings, or 2.3 million rows of one gauge, take under 4 s.
- **Other named gaps:** a length that's 8% short took 1% off the peak. One weak crossing among good ones, heavy
  smoothing, and 2.7 m of missing rows at the peak never gave a false `PASS`. I found no input whose lighter
  fit can't be solved, and didn't try positions between millimeters.

## 2027-01-07, a second review, of commit 7f3a30f
This looked where the one above didn't: at how trucks are driven, slow loggers, the fit's arithmetic and
long bridges. Three more bugs, and four gaps. The program wasn't changed, so those above are still open.

### Bugs, worst first
**4. A recording and its averaged copy give a prediction and a `PASS`.** This averages every column over
each three rows, as an export at a lower rate does. In a copy of `example`, list just `run1.csv` and
`mean.csv`, both as `tipper`:

    awk -F, -v OFS=, 'NR == 1 { print; next } { for (i = 1; i <= 4; i++) s[i] += $i / 3 }
      NR % 3 == 1 { print s[1], s[2], s[3], s[4]; delete s }' run1.csv > mean.csv

- Right: no result, since it's one drive (SPEC.md and rule 2). README.md lets a filtered copy pass only if
  the detectors show no noise, and they show it in both files. Unlike in bug 1, the original is listed.
- Seen: in either order, `predict` gives 325.6 microstrain with a disagreement of 0.1%. With limits of
  -150 and 400, `check` says `PASS`, with no warning, and exits with 0.
- Means of four rows passed too, as did a moving average over three. Means of two were caught.

**5. Missing rows are measured wrongly when the truck speeds up.** This turns `run1.csv` into a drive from
rest, at about 1 m/s². List either cut file beside `run2.csv`, both as `tipper`:

    awk -F, -v OFS=, 'NR > 1 { $1 = 4 * sqrt($1) } 1' run1.csv > fast.csv
    sed 280,293d fast.csv > late.csv
    sed 45,50d fast.csv > early.csv

- Right: NOTES.md rejects a gap in which the truck went over a twentieth of the bridge, here 0.9 m. The
  rows are 0.08 m apart, so `late.csv` lacks 1.2 m and is rejected, and `early.csv` lacks 0.56 m and is
  accepted. The same cuts of `run1.csv` get those answers.
- Seen: the opposite. `late.csv` is accepted. `early.csv` is rejected, as "nothing was recorded while the
  truck went 1.0 m", which leaves no result. Uncut, `fast.csv` is accepted, with a misfit of 1.5%.
- I found no case in which the accepted gap moved the peak much.

**6. `check` takes minutes for a long trailer on a long bridge.** The input was a 1,000 m bridge with 16
gauges, two lanes of 8 crossings at 10 m/s and 100 rows a second, and 32 axles that are 1.5 m apart.

- Right: seconds. Unlike in bug 3, the files are small, at 16 MB. With one axle, `check` takes 9 s, and
  Python gets one gauge's peak, 2249.0, from `line`'s output in 2 ms.
- Seen: 134 s, or 33 s with the example's trailer.
- With 24 axles and two lanes of 6 crossings, 300 m with 16 gauges takes 19 s, and 2,000 m with 8 takes 63 s.

### For the owner to decide
Each follows the rules in NOTES.md, but gave a false `PASS`, with no warning from `check` or `predict`. Each
used two simulated crossings, one each way. The long trailer is 16 axles of 120 kN, 1.5 m apart.

8. **Should a logger that's too slow for the bridge be refused?** A gap of over a twentieth of the bridge is
   allowed if all the rows are that far apart. The van crossed a 2 m culvert at about 40 km/h, at 25 rows a
   second, with switches for detectors. The example's trailer truly gives 72.0, and passed a limit of 68.4
   in 19 surveys of 200, once at 59.5. At 72 km/h and 50 rows a second, it passed in 12.
9. **Should README.md ask for a steady speed?** It only says not to stop. The gauge was in the middle one of
   three simple 20 m spans, and the van went smoothly from about 18 km/h at each end to 22 in the middle.
   The long trailer passed a limit of 470 at 444.8, for a true 482.4. With the tipper, and 18 to 20 km/h,
   it passed at 462.7.
10. **Should a wrong `length_m` be caught sooner?** It can cost more than the 1% found above. With detectors
    18 m apart and a length of 16, as if the span were given, the van's crossings are accepted. The long
    trailer passed a limit of 410 at 387.1, for a true 432.0. With the tipper and 16.6, it passed at 402.7.
11. **Should one stray reading move the gauge's zero?** On 18 m, the gauge rested at -200, and each of the
    tipper's recordings began 0.15 s before the truck, with one reading of 0. The example's trailer passed a
    limit of 320 at 307.1, for a true 324.0. Beginning 0.35 s before the truck, the loss was 2%.

### Tried, with nothing found
- **The fit:** in 24 random surveys with changing speeds, `line` was within 0.12% of its peak of a separate
  dense solution that was given the true positions. Reordering the crossings, swapping the detectors, negating
  or offsetting the strain, and Unix or millisecond times changed it only as they should.
- **Coarse input:** 1,500 surveys of 1 to 10 m at 20 to 100 rows a second gave no panic. Among 600 real
  drives at matching speeds, with coarse readings, none was taken for a repeat.
- **Files and names:** unnamed columns, `strain_ue` beside another gauge, Latin-1, a stray quote, a pipe for a
  recording, `line`'s output as input, `..` and links in the survey's path, and a lane named to forge a verdict.
- **Fast loggers:** 40 crossings at 1 m/s and 5,000 rows a second, or 5.8 million rows, take 22 s.
