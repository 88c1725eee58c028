# Bridge Influence Line Recovery

`influence` recovers a bridge's response to a single axle from test truck crossings, and predicts the
strain under a long heavy trailer. It converts time to position, untangles the overlapping axles by
smoothed least squares, and slides the trailer along the resulting line in both directions. With a gauge on
each girder, it also [checks the trailer against their limits](#checking-a-trailer-lane-by-lane), lane by lane.

    stet build -o tmp/influence
    tmp/influence predict example example/trailer.json

The example is a simulated 18 m span. It prints:

    EXTRAPOLATION: the gross weight and an axle load are above any tested

    Peak strain     326.0 microstrain
    Position        driving A to B, front axle 27.050 m past end A
    Disagreement    10.6 microstrain (3.2% of the peak), between run2.csv and run1.csv
    Trailer         1010 kN gross, heaviest axle 120 kN
    Tested up to    255 kN gross, heaviest axle 95 kN
    Influence line  peak 0.5908 microstrain/kN, 9.00 m from A (smoothing 0.18 m)

    Crossing  Direction   Gross      Speed  Recorded peak  Misfit
    run1.csv  A to B     255 kN  28.7 km/h          128.9    1.6%
    run2.csv  B to A     255 kN  34.8 km/h          129.9    1.6%
    run3.csv  A to B     125 kN  33.3 km/h           63.0    2.4%

    run4.csv is rejected: 2 axles declared, but 3 detected at A and 3 at B

- **The first line** says whether the trailer is heavier than the tested trucks, in gross weight or on
  one axle, counting any overload. Neither answer says that the bridge can carry it.
- **Peak strain** is the one of greatest magnitude, with the gauge's sign. It's static and assumes a
  linear bridge, so add your own allowances.
- **Disagreement** is the widest gap, anywhere in the trailer's passage, between the strains given by
  two crossings' own lines. It can't show an error that all the crossings share.
- **Misfit** is the share of a recording (by RMS) that the line doesn't explain. Over 10% adds a warning.

If any accepted crossing's misfit is over 50%, as with a dead gauge, there's no result.
The recordings can't always settle which crossing is at fault, so none is dropped:

    influence: no result: the line misses dead.csv by 1404.0%. Check that crossing, the smoothing and the declared loads.

**With a lesser fault, `predict` only warns,** and the peak can still be far too low. Beside one good crossing,
a gauge that read half of the strain gave 97.0 for a true 127.2, with a misfit of 49%. A fault that all
the crossings share may not show in the misfit at all.

To get the influence line itself, as CSV in microstrain per kN:

    tmp/influence line example --smoothing 0.3

`--smoothing` is a length in meters, and works with every command. It defaults to 1% of the bridge's
length, up to 0.2 m. More of it calms a noisy line, but rounds off a sharp peak, and so tends to
understate the strain. How much depends on the line's shape. On clean simulated recordings, the
default takes this much off the peak under an 11-axle trailer:

| Gauge | Peak lost | Warning |
|-|-:|-|
| Middle of an 18 m span | 0% | no |
| 1 m into a 10 m span | 0.9% | no |
| Middle of one of two continuous 2 m spans | 3.5% | yes |
| Shear, 1 m into a 10 m span | 4.2% | yes |
| Middle of an 18 m span, where a wheel within 0.3 m adds up to 50% | 4.4% | yes |
| The same, where a wheel within 0.15 m adds up to 100% | 11.4% | yes |

A single axle can lose more: over a third in the last case. So `predict` fits the line again with a
quarter of the smoothing, and warns if the peak grows by over 2%. That second figure can still be low,
or high if the recordings are noisy. A narrow spike can be missed with no warning, even if it's a
few of the line's nodes wide.

The exit code is 0 for a result (even an extrapolation), 1 if the crossings can't support one, 2 for
bad input, and 3 if the output was lost. `check` exits with 0 if some lane passes, and 4 if none does.

## Checking a trailer, lane by lane
    tmp/influence check example/two_lanes example/trailer.json

This [survey](example/two_lanes/survey.json) is a simulated 18 m span with two gauges and two lanes. It prints:

    Lane north: FAIL, EXTRAPOLATION
      west: 0.0 to 328.0 microstrain, 105.8% of limit (at worst 106.8%), driving A to B, front axle 26.960 m past end A
      east: 0.0 to 163.8 microstrain, 52.8% of limit (at worst 53.4%), driving A to B, front axle 26.930 m past end A

    Lane south: PASS, EXTRAPOLATION
      west: 0.0 to 196.2 microstrain, 63.3% of limit (at worst 63.9%), driving A to B, front axle 26.360 m past end A
      east: 0.0 to 278.0 microstrain, 89.7% of limit (at worst 90.4%), driving A to B, front axle 26.360 m past end A

**PASS covers only static strain at these gauges.** It says nothing about impact, other traffic or any
part of the bridge that has no gauge, so put your allowances in the limits.

- **The strains** are the least and greatest in either direction, counting the empty bridge.
- **The share** is the greater of the least over the low limit and the greatest over the high limit, so
  the smaller strain can govern. The position is the one that gives it.
- **At worst** is the greatest share from that line, from each crossing's own line, and from the fit with
  a quarter of the smoothing.
- Under each gauge come any warning of its misfit, any warning of a recorded strain that's past a limit, and
  its rejected crossings.

A lane's verdict is the first of these that applies, before rounding:

| Verdict | When |
|-|-|
| `FAIL` | A share is over 100%. |
| `UNKNOWN` | A gauge has no result, and its row says why. |
| `MARGINAL` | An "at worst" is over 100%, a misfit is over 10%, or an accepted crossing recorded a strain past a limit. |
| `PASS` | Otherwise. |

`EXTRAPOLATION` follows if `predict` gives that label for any gauge in the lane. It doesn't change the
verdict or the exit code.

Each gauge in each lane has its own line, misfits, tested weights and need for two crossings. So a gauge
that's too far from a lane to feel its trucks keeps that lane from passing. To look at one pair, give
`predict` or `line` each of `--gauge` and `--lane` for which the survey has several:

    tmp/influence predict example/two_lanes example/trailer.json --gauge east --lane south

### When the recordings don't support a pass
These three rules come before rounding. They can't catch every faulty gauge, wrong unit or sharp peak.

**A misfit over 10% at any gauge** keeps its lane from passing, as when a dead gauge only warms up. But a
fault that looks like a bridge's response has a small misfit. A gauge that reads half of the strain in every
crossing can still pass.

**A crossing whose recorded peak is under 1 microstrain** in magnitude is rejected by every command, as when
its file is in strain. But a wrong unit or gain that still reaches 1 goes unnoticed if all the crossings share it.

**A recorded strain that's past either limit** keeps its lane from passing, however light the trailer. That
goes for accepted crossings, and one that's exactly at a limit is within it. An overload doesn't raise it, and
it changes no share. Whatever the verdict, a gauge with a result names the one with the greatest share:

> WARNING: a.csv recorded 88.0 microstrain, which is past the limit.

But if the test trucks stayed within the limits, smoothing can still hide a sharp peak that takes the trailer
past them. On an 18 m span with a narrow spike, a trailer whose true peak was 200 passed a limit of 195.

A recorded strain is one under the truck, with the gauge's zero taken off, as in `predict`'s table.

## Allowing for an overload
If the trailer may be over its declared weight, give `predict` or `check` an allowance. It's a percentage
from 0 to 100, with at most one decimal place:

    tmp/influence check example/two_lanes example/trailer.json --overload 11

Each axle is then taken to carry 11% more, and the south lane no longer passes:

    With 11% overload

    Lane north: FAIL, EXTRAPOLATION
      west: 0.0 to 364.1 microstrain, 117.4% of limit (at worst 118.6%), driving A to B, front axle 26.960 m past end A
      east: 0.0 to 181.8 microstrain, 58.6% of limit (at worst 59.2%), driving A to B, front axle 26.930 m past end A

    Lane south: MARGINAL, EXTRAPOLATION
      west: 0.0 to 217.8 microstrain, 70.2% of limit (at worst 70.9%), driving A to B, front axle 26.360 m past end A
      east: 0.0 to 308.6 microstrain, 99.6% of limit (at worst 100.3%), driving A to B, front axle 26.360 m past end A

The trailer's strains are 1.11 times as great, whatever their sign, and positions don't move. In
`predict`, that raises the peak, the disagreement and the figure in the smoothing warning. Its `Trailer` row
gives the declared weights, and then `plus 11% overload`.

**The overload counts toward `EXTRAPOLATION`,** so it can add that label to a trailer whose declared
weights were tested.

## Input
Put an axle detector at each end of the bridge, A and B, so that the bridge carries no load before
the first axle reaches one or after the last axle passes the other. Any sensor will do whose signal
rises as an axle passes. Drive each truck over alone, in either direction, without stopping.

A survey is a folder with a [survey.json](example/survey.json), which gives the distance between the
detectors (`length_m`), the trucks, and each crossing's file and truck. A truck or a
[trailer](example/trailer.json) is its axle loads in kN and the spacings between them in meters, from
front to rear. Include the tractor's axles in the trailer.

A recording is a CSV file of one crossing, with no gaps, and a moment of empty bridge before and after.
Time is in seconds, strain in microstrain, and the detectors in any unit:

    time_s,strain_ue,detector_a,detector_b
    0.0000,0.5,2,0
    0.0100,-0.3,-1,-1

State the gauge's range in survey.json too. **Without it, clipping goes unnoticed,** and gives a low
peak with no warning.

    "gauge_range_ue": [-500, 500],

That's the low end and then the high end, each within 1e12 of zero. A crossing is rejected if any strain
in its file is at or beyond either end, even while the bridge is empty. Readings are compared as they
stand, before the gauge's zero is taken off, so don't zero or rescale a file unless the range moves too.

For `check`, list the gauges in survey.json. Every recording then needs their columns in place of
`strain_ue`:

    "gauges": [{"column": "west", "limits_ue": [-150, 400]}, {"column": "east", "limits_ue": [-150, 400]}],

The limits are the strains that the trailer may add: from -1,000,000 to -1, and from 1 to 1,000,000. Each
gauge screens the crossings by its own column, and `gauge_range_ue` applies to them all. Without `gauges`,
the one gauge is `strain_ue`.

Give every crossing a lane, as in `"lane": "north"`, or else none. **Without lanes, all the crossings are
averaged** into one called `main`, which understates the worse lane.

[NOTES.md](NOTES.md) has the ranges, and every reason for which a crossing is rejected.

## What's proved, and what's tested
**The proofs are about the recovered line. That it matches the real bridge is only tested.** In them, a
position is any whole millimeter, in either direction. One in between can give more strain, and NOTES.md
says how much.

Proved, for each gauge in each lane:
- **Axle counts.** A crossing is rejected for its count exactly when either detector's count differs from
  the declared one.
- **Clipping.** If its count is right, it's rejected for clipping exactly when a strain in its file is at or
  beyond an end of the gauge's stated range.
- **Faint crossings.** Every accepted crossing has a recorded strain of at least 1 microstrain in magnitude.
- **Which crossings count.** Every crossing counts unless it's unusable or repeats an earlier accepted one.
  A miscounted, clipped or faint crossing never changes which others count, wherever it's listed.
- **Lanes.** A lane's line is fitted to its own accepted crossings, once each, and to nothing else. Only
  their trucks count as tested there.
- **Two crossings.** There's no result without two accepted crossings in the lane. A recording and an exact
  copy are never both accepted, even in different lanes. That still holds if the copy has rows cut off its
  ends, or a constant added to its strains. [Some other copies can pass](#copies-that-can-pass).
- **The label.** `predict` begins with EXTRAPOLATION exactly when the trailer's gross weight is above every
  tested truck's, or one of its axles is heavier than every tested axle. `check` marks a lane exactly when
  that holds for a gauge with a result.
- **The peak.** Its position gives that strain, and no position gives a greater magnitude. A strain is the
  sum of each axle's load times the line under it, as [src/statics.stet](src/statics.stet) defines it.
- **The least and greatest strains** in `check` are each reached at some position, and none goes beyond them.
- **The disagreement.** Two crossings' own lines differ by that much at some position, and no two differ by
  more. Each of those lines is fitted to its crossing alone.
- **The verdict.** A lane passes only if every gauge has a result there, and no position takes any gauge's
  line past either limit. Nor does it pass if an accepted crossing there has a misfit over 10%, or a recorded
  strain past a limit. All four verdicts follow the table, where "over 100%" means that some position is
  past a limit. But working out the misfit, the recorded strains and the lighter fit is only tested. If that
  fit can't be solved, it's left out, and the lane can still pass.
- **An overload.** The rules above hold for the raised weights and strains. The disagreement is the declared
  loads' one, raised, and the position of `predict`'s peak doesn't move.

Checked on every run: the input's ranges, that every strain is finite as the trailer slides, and the 50% limit
on the misfit. It's proved that no result skips that limit, and that a lane within it isn't refused for its misfit.

Only tested:
- **Reading the input,** and handing the proved code the right columns, lanes, range, limits and overload.
- **Judging a recording:** finding its axles, converting time to position, taking off the gauge's zero, and
  noticing unsteady driving, missing rows or a dead gauge. So is accepting a good recording, and not taking it
  for a repeat or calling it faint.
- **The fit:** its arithmetic and smoothing, the misfit, and that good crossings give a result at all.
- **The output,** apart from `predict`'s label: the printed figures and verdicts, `check`'s shares and
  positions, the warnings, the rejections and the exit code.
- **Simpler uses:** that a survey with no gauges or lanes is treated as having one of each, and that an overload
  of 0 is the same as none.
- **Speed:** that the time grows no faster than the number of gauges.

### Copies that can pass
**List each drive just once,** since an edited copy can be taken for a second crossing. Tests show that one
is caught beside its original if it's trimmed, recalibrated, detrended, finely rounded, thinned, interpolated,
lightly retouched or declared as another truck. Most of those are known by the recording's noise, which has to
show in at least 30 readings under the truck. It's a limit of that method that these can pass:
- a second logger's record of the same drive
- a copy whose strain was filtered or coarsely rounded, if the detectors show no noise
- a copy whose rows were averaged, as in an export at a lower rate, even if the detectors show noise
- two copies that were thinned differently, as to every second row and every third
- an edited copy, if the detectors show no noise and the gauge holds each reading for several rows, or reads
  exactly 0 on the empty bridge

### Accuracy
There's no general bound on the error. Four simulated surveys from 3 m to 2 km long, each with a gauge
at the middle of a span, and with noise, drift, vibration and changing speed, give peaks within 2.5% of
the truth. The six gauges in the table above, with and without noise, are either that close or get the
warning. It hasn't been tried on a real bridge.
