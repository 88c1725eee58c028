# Bridge Influence Line Recovery

`influence` is a command for a route assessor who has to decide whether a long, heavy trailer may cross a
bridge. You drive trucks of known weight over the bridge and record its strain gauges. From those recordings,
the command predicts the strain under the trailer, and gives each lane a verdict against your limits.

It does that by way of the **influence line**, which is the strain that a gauge reads for one unit of load at
each spot along the bridge. A vehicle's strain is the sum of each axle's load times the line under that axle.
A test truck has several axles on the bridge at once, so the command converts time to position, and untangles
them by smoothed least squares. It then slides the trailer along the line in both directions.

**Read [the limits](#limits) before you rely on a `PASS`.** The program hasn't been tried on a real bridge.

## From recordings to a verdict
Build the program, and run the examples from this folder. They're of a simulated 18 m span.

    stet build -o tmp/influence

### 1. Record the crossings
Put an axle detector at each end of the bridge, A and B, so that the bridge carries no load before the first
axle reaches one or after the last axle passes the other. Any sensor will do whose signal rises as an axle
passes. Drive a truck over each lane at least twice, in either direction. **Drive it alone and at a steady
speed, without stopping.**

Save each crossing as a CSV file, with no gaps, and with a moment of empty bridge before and after. It has the
time in seconds, a column for each gauge in microstrain, and the two detectors in any unit:

    $ cat example/two_lanes/north1.csv | head -3
    time_s,west,east,detector_a,detector_b
    0.0000,-34.2,-34.2,1,-2
    0.0167,-36.3,-36.3,-0,0

### 2. Describe the survey and the trailer
A survey is a folder that holds the recordings and a file called survey.json:

    $ cat example/two_lanes/survey.json
    {
      "length_m": 18,
      "gauge_range_ue": [-500, 500],
      "gauges": [
        {"column": "west", "limits_ue": [-150, 310]},
        {"column": "east", "limits_ue": [-150, 310]}
      ],
      "trucks": {
        "tipper": {"axle_loads_kn": [65, 95, 95], "axle_spacings_m": [3.8, 1.35]}
      },
      "crossings": [
        {"file": "north1.csv", "truck": "tipper", "lane": "north"},
        {"file": "north2.csv", "truck": "tipper", "lane": "north"},
        {"file": "south1.csv", "truck": "tipper", "lane": "south"},
        {"file": "south2.csv", "truck": "tipper", "lane": "south"}
      ]
    }

- `length_m` is the distance between the two detectors.
- `gauge_range_ue` is the lowest and the highest strain that the gauges can read. It's optional, but clipping
  goes unnoticed without it. A crossing is rejected if any strain in its file is at or beyond either end, even
  while the bridge is empty.
- `gauges` gives each gauge's column, and the least and greatest strains that the trailer may add there. Only
  `check` needs it. If you leave it out, there's one gauge, whose column is `strain_ue`.
- `trucks` gives each truck's axle loads in kN and the spacings between its axles in meters, from front to rear.
- `crossings` gives each recording's file, truck and lane. Name a lane for every crossing, or else for none,
  which puts them all in one lane called `main`. List each drive just once.

The trailer is described in the same way as a truck. Include the tractor's axles.

    $ cat example/trailer.json
    {
      "axle_loads_kn": [70, 110, 110, 120, 120, 120, 120, 120, 120],
      "axle_spacings_m": [3.6, 1.4, 9, 1.5, 1.5, 1.5, 1.5, 1.5]
    }

### 3. Check the trailer
    $ tmp/influence check example/two_lanes example/trailer.json
    Lane north: FAIL, EXTRAPOLATION
      west: 0.0 to 328.0 microstrain, 105.8% of limit (at worst 106.8%), driving A to B, front axle 26.960 m past end A
      east: 0.0 to 163.8 microstrain, 52.8% of limit (at worst 53.4%), driving A to B, front axle 26.930 m past end A

    Lane south: PASS, EXTRAPOLATION
      west: 0.0 to 196.2 microstrain, 63.3% of limit (at worst 63.9%), driving A to B, front axle 26.360 m past end A
      east: 0.0 to 278.0 microstrain, 89.7% of limit (at worst 90.4%), driving A to B, front axle 26.360 m past end A

Here the trailer would overstrain the west gauge in the north lane, but stays within the limits in the south
lane. A lane's verdict is the first of these that applies, before any rounding:

| Verdict | When it's given |
|-|-|
| `FAIL` | A gauge's share of its limit is over 100%. |
| `UNKNOWN` | A gauge has no result, and its row says why. |
| `MARGINAL` | An "at worst" is over 100%, a misfit is over 10%, or an accepted crossing recorded a strain past a limit. |
| `PASS` | None of those applies. |

Each gauge in each lane has its own line, its own accepted crossings and its own row, which reads as follows.
- **The two strains** are the least and greatest in either direction, counting the empty bridge.
- **The share** is the greater of the least strain over the low limit and the greatest over the high limit, so
  the smaller strain can govern. The position is the one that gives that share.
- **At worst** is the greatest share from the lane's line, from each crossing's own line, and from a lighter
  fit, which has a quarter of the smoothing.

`EXTRAPOLATION` means that the trailer is heavier than every truck that some gauge with a result accepted in
that lane, either in gross weight or on one axle. It doesn't change the verdict or the exit code.

Under a gauge's row come any of these, in this order:
- **A warning of a misfit over 10%.** The misfit is the share of a recording (by RMS) that the line doesn't
  explain. A dead gauge that only warms up can give this warning.
- **A warning of a recorded strain that's past a limit,** however light the trailer is. A recorded strain is
  one under a test truck, with the gauge's zero taken off. The warning names the one with the greatest share.
- **The crossings that were rejected,** each with its reason. A crossing is rejected if its axle count isn't the
  declared one, it's clipped, the truck was unsteady, rows are missing, the gauge is dead, the strain never
  reaches 1 microstrain, or it repeats another crossing. [NOTES.md](NOTES.md) has the exact rules, and
  the ranges of the input.

A gauge has no result in a lane if it has fewer than two accepted crossings there, or if any of their misfits
is over 50%. The recordings can't always settle which crossing is at fault, so none is dropped to get a result.

The exit code is 0 if some lane passes, and 4 if none does. For every command, it's 2 for bad input, and 3 if
the output was lost.

## Allowing for an overload
If the trailer may be over its declared weight, give `check` or `predict` an allowance. It's a percentage from
0 to 100, with at most one decimal place. With 11% more on each axle, the south lane no longer passes:

    $ tmp/influence check example/two_lanes example/trailer.json --overload 11
    With 11% overload

    Lane north: FAIL, EXTRAPOLATION
      west: 0.0 to 364.1 microstrain, 117.4% of limit (at worst 118.6%), driving A to B, front axle 26.960 m past end A
      east: 0.0 to 181.8 microstrain, 58.6% of limit (at worst 59.2%), driving A to B, front axle 26.930 m past end A

    Lane south: MARGINAL, EXTRAPOLATION
      west: 0.0 to 217.8 microstrain, 70.2% of limit (at worst 70.9%), driving A to B, front axle 26.360 m past end A
      east: 0.0 to 308.6 microstrain, 99.6% of limit (at worst 100.3%), driving A to B, front axle 26.360 m past end A

The trailer's strains are 1.11 times as great, whatever their sign. Positions don't move, and nothing about the
test trucks changes. The overload counts toward `EXTRAPOLATION`, so it can add that label to a trailer whose
declared weights were tested. In `predict`, it raises the peak, the disagreement and the figure in the smoothing
warning, and it's shown after the trailer's declared weights.

## Looking at one gauge
`predict` reports on one gauge in one lane, and needs no limits:

    $ tmp/influence predict example example/trailer.json
    EXTRAPOLATION: the gross weight and an axle load are above any tested

    Peak strain     326.0 microstrain
    Position        driving A to B, front axle 27.050 m past end A
    Disagreement    10.6 microstrain (3.2% of the peak), between run2.csv and run1.csv
    Trailer         1010 kN gross, heaviest axle 120 kN
    Tested up to    255 kN gross, heaviest axle 95 kN
    Influence line  peak 0.5908 microstrain/kN, 9.00 m from A (smoothing 0.18 m)

    Crossing  Direction   Gross      Speed  Recorded peak  Misfit
    run1.csv  A to B     255 kN  28.7 km/h          128.9    1.6%
    run2.csv  B to A     255 kN  34.8 km/h          129.9    1.6%
    run3.csv  A to B     125 kN  33.3 km/h           63.0    2.4%

    run4.csv is rejected: 2 axles declared, but 3 detected at A and 3 at B

- **The first line** says whether the trailer is heavier than the tested trucks.
- **The peak strain** is the one of greatest magnitude, with the gauge's sign.
- **The disagreement** is the widest gap, anywhere in the trailer's passage, between the strains that two
  crossings' own lines give.
- **A warning** follows the first line if a misfit is over 10%, or if the lighter fit raises the peak by over 2%.

If the survey has several gauges or lanes, choose one of each:

    $ tmp/influence predict example/two_lanes example/trailer.json --gauge east --lane south

`line` takes the same two options, and prints the influence line itself, as CSV in microstrain per kN:

    $ tmp/influence line example --smoothing 0.3 | head -4
    position_m,strain_ue_per_kn
    0.0000,0.000000
    0.0900,0.005628
    0.1800,0.011281

Both commands exit with 0 for a result, even an extrapolation, and with 1 if the crossings can't support one.

`--smoothing` is a length in meters, and works with every command. It defaults to 1% of the bridge's length, up
to 0.2 m. More of it calms a noisy line, but [rounds off a sharp peak](#sharp-peaks).

## Limits
### What a result covers
- **A `PASS` covers only the static strain at these gauges,** on a bridge that's taken to be linear. It says
  nothing about impact, other traffic or any part of the bridge that has no gauge, so put your allowances in the
  limits. The same goes for `predict`'s peak, and its first line never says that the bridge can carry the trailer.
- **There's no general bound on the error,** and the program hasn't been tried on a real bridge.
- **The trailer is tried at whole millimeters.** A position in between can give more strain. We've seen 0.13%
  more with the default smoothing, and 4.6% on a 0.7 m bridge with `--smoothing 0.001`.

### How the survey was made
Each of these can give a false `PASS`, with no warning.
- **The speed was uneven, or the truck stopped briefly.** A gentle surge in the middle of the bridge took 8% off
  the peak. A truck with one axle is always taken to be steady.
- **`length_m` isn't the distance between the detectors.** Giving a span of 16 m for detectors that were 18 m
  apart took 10% off the peak, and the crossings were still accepted.
- **The logger is too slow for a short bridge.** At 25 rows a second on a 2 m culvert, the peak was up to 17% low.
- **A few rows are missing.** A gap of up to a twentieth of the bridge is accepted, and can hide a narrow peak.
- **A short lead-in has one stray reading,** which moves the gauge's zero. With only 0.15 s of empty bridge
  before the truck, one took 5% off the peak.
- **The gauge clipped, and `gauge_range_ue` wasn't stated.** Readings are compared with the range as they stand,
  so don't zero or rescale a file unless the range moves too.
- **The lanes weren't named.** All the crossings are then averaged, which understates the worse lane.

### Faulty gauges
- **A fault that all the crossings share can go unnoticed.** The disagreement can't show it, and the misfit is
  small if the fault looks like a bridge's response. So a gauge that always reads half of the strain can pass, as
  can files in a wrong unit that still reach 1 microstrain.
- **With a misfit of up to 50%, `predict` only warns,** and its peak can be far too low. Beside one good crossing,
  a gauge that read half of the strain gave 97.0 for a true 127.2, with a misfit of 49%.

### Sharp peaks
Smoothing rounds off a sharp peak, and so tends to understate the strain. How much depends on the line's shape.
On clean simulated recordings, the default takes this much off the peak under an 11-axle trailer:

| Gauge | Peak lost | Does `predict` warn? |
|-|-:|-|
| Middle of an 18 m span | 0% | no |
| 1 m into a 10 m span | 0.9% | no |
| Middle of one of two continuous 2 m spans | 3.5% | yes |
| Shear, 1 m into a 10 m span | 4.2% | yes |
| Middle of an 18 m span, where a wheel within 0.3 m adds up to 50% | 4.4% | yes |
| The same, where a wheel within 0.15 m adds up to 100% | 11.4% | yes |

- **A single axle can lose more.** It loses over a third in the last case.
- **The lighter fit can still be low,** or high if the recordings are noisy. The 50% limit on the misfit doesn't
  cover it. If it can't be solved, it's left out, and the lane can still pass.
- **A narrow spike can be missed with no warning,** even if it's a few of the line's nodes wide. `check` gives no
  warning of a rounded peak at all. On an 18 m span with a spike, where the test trucks stayed within the limits,
  a trailer whose true peak was 200 passed a limit of 195.
- **A local peak can fall between the nodes of a very long bridge,** which can also give a false `PASS`. On
  1,000 m, a gauge that feels just 4 m of the bridge gave 101.3 for a true 108.0, with no warning.

### Copies that can pass
An edited copy of a recording can be taken for a second crossing. Most copies are known by the recording's noise,
which has to show in at least 30 readings under the truck. These can pass:
- a second logger's record of the same drive
- a copy whose strain was filtered or coarsely rounded, if the detectors show no noise
- a copy whose rows were averaged, as in an export at a lower rate, even if the detectors show noise
- two copies that were thinned differently, as to every second row and every third
- an edited copy, if the detectors show no noise and the gauge holds each reading for several rows, or reads
  exactly 0 on the empty bridge

### Sound lanes that don't pass
- **Noise alone can make a sound lane `MARGINAL`.** A far gauge with a tenth of the near one's strain, and noise
  of 1 microstrain, did so in all of 100 simulated surveys.
- **A gauge that's too far from a lane to feel its trucks** keeps that lane from passing.

### Time and memory
`check` can take minutes for a long trailer on a long bridge. Its memory grows with the number of gauges, and is
about 1 GB for 96 of them.

## What's proved, and what's only tested
**The proofs are about the recovered line. That it matches the real bridge is only tested.** In them, a position
is any whole millimeter, in either direction. `stet prove` checks the proofs, and `stet test --scripts` runs the
tests.

These are proved, for each gauge in each lane:
- **Axle counts.** A crossing is rejected for its count exactly when either detector's count differs from
  the declared one.
- **Clipping.** If its count is right, it's rejected for clipping exactly when a strain in its file is at or
  beyond an end of the gauge's stated range.
- **Faint crossings.** Every accepted crossing has a recorded strain of at least 1 microstrain in magnitude.
- **Which crossings count.** Every crossing counts unless it has a flaw of its own, or repeats an earlier
  accepted one. A miscounted, clipped or faint crossing never changes which others count, wherever it's listed.
- **Lanes.** A lane's line is fitted to its own accepted crossings, once each, and to nothing else. Only
  their trucks count as tested there.
- **Two crossings.** There's no result without two accepted crossings in the lane. A recording and an exact
  copy are never both accepted, even in different lanes. That still holds if the copy has rows cut off its
  ends, or a constant added to its strains. [Some other copies can pass](#copies-that-can-pass).
- **The label.** `predict` begins with EXTRAPOLATION exactly when the trailer's gross weight is above every
  tested truck's, or one of its axles is heavier than every tested axle. `check` marks a lane exactly when
  that holds for a gauge with a result.
- **The peak.** Its position gives that strain, and no position gives a greater magnitude. A strain is the
  sum of each axle's load times the line under it, as [src/statics.stet](src/statics.stet) defines it.
- **The least and greatest strains** in `check` are each reached at some position, and none goes beyond them.
- **The disagreement.** Two crossings' own lines differ by that much at some position, and no two differ by
  more. Each of those lines is fitted to its crossing alone.
- **The verdict.** A lane passes only if every gauge has a result there, and no position takes any gauge's
  line past either limit. Nor does it pass if an accepted crossing there has a misfit over 10%, or a recorded
  strain past a limit. All four verdicts follow the table, where "over 100%" means that some position is
  past a limit. But working out the misfit, the recorded strains and the lighter fit is only tested.
- **An overload.** The rules above hold for the raised weights and strains. The disagreement is the declared
  loads' one, raised, and the position of `predict`'s peak doesn't move.

Every run checks the input's ranges, that every strain is finite as the trailer slides, and the 50% limit on the
misfit. It's proved that no result skips that limit, and that a lane within it isn't refused for its misfit.

The rest is only tested:
- **The input.** Tests cover reading it, and handing the proved code the right columns, lanes, range, limits and
  overload. They show that a survey with no gauges or lanes is treated as having one of each, and that an overload
  of 0 is the same as none.
- **Judging a recording.** Tests cover finding its axles, converting time to position, taking off the gauge's
  zero, and noticing unsteady driving, missing rows or a dead gauge. They also show that a good recording is
  accepted, and isn't taken for a repeat or called faint.
- **Edited copies.** Within [the limits above](#copies-that-can-pass), a copy is caught beside its original if
  it's trimmed, recalibrated, detrended, finely rounded, thinned, interpolated, lightly retouched or declared as
  another truck.
- **The fit.** Tests cover its arithmetic and smoothing, the misfit, and that good crossings give a result at all.
- **Accuracy.** Four simulated surveys from 3 m to 2 km long, each with a gauge at the middle of a span, and with
  noise, drift, vibration and changing speed, give peaks within 2.5% of the truth. The six gauges in the table of
  sharp peaks, with and without noise, are either that close or get the warning.
- **The output,** apart from `predict`'s label. Tests cover the printed figures and verdicts, `check`'s shares
  and positions, the warnings, the rejections, the exit code and the examples on this page.
- **Speed.** The time grows no faster than the number of gauges.
