#!/usr/bin/env python3
"""Measures what smoothing takes off a sharp peak, and checks that it doesn't go unmentioned."""
import json
import os
import re
import subprocess

from simulator import (
    TIPPER, VAN, off_center, shear, simple_span, spiked, strain, two_spans,
    write_clean_recording, write_recording, write_survey,
)

LOW_LOADER = {"axle_loads_kn": [70, 110, 110] + [120] * 8, "axle_spacings_m": [3.6, 1.4, 6] + [1.5] * 7}
ONE_AXLE = {"axle_loads_kn": [120], "axle_spacings_m": []}
DRIVES = [
    ("tipper", TIPPER, 7, False), ("tipper", TIPPER, 8, True),
    ("van", VAN, 9, False), ("tipper", TIPPER, 10, True),
]


def true_peak(line, length, trailer):
    """Each line's corners are on this grid. The nudge puts an axle just past a shear gauge."""
    passage = length + sum(trailer["axle_spacings_m"])
    return max(
        abs(strain(line, length, trailer, step / 20 + nudge, from_b))
        for step in range(int(passage * 20))
        for nudge in (-1e-9, 1e-9)
        for from_b in (False, True)
    )


def predict(survey, trailer, *options):
    """Returns the peak's magnitude, and whether the report warns that it may be understated."""
    with open("trailer.json", "w") as out:
        json.dump(trailer, out)
    command = [os.environ["PROGRAM"], "predict", survey, "trailer.json", *options]
    report = subprocess.run(command, check=True, stdout=subprocess.PIPE, text=True).stdout
    assert "rejected" not in report, report
    return abs(float(re.search(r"Peak strain +(\S+)", report)[1])), "may understate" in report


def check(name, line, length, loss):
    """`loss` is README.md's figure: the percent that the default takes off the low loader's peak."""
    for record in (write_clean_recording, write_recording):
        write_survey(name, line, length, DRIVES, 500, record)
        for trailer in (LOW_LOADER, ONE_AXLE):
            truth = true_peak(line, length, trailer)
            peak, warns = predict(name, trailer)
            error = 100 * (peak / truth - 1)
            print(f"{name}, {record.__name__}: {error:+.1f}% of {truth:.1f}, warns: {warns}")
            assert -2.5 < error < 2.5 or (error < 0 and warns)
            assert loss > 2.5 or not warns
            if record is write_clean_recording and trailer is LOW_LOADER:
                assert abs(error + loss) < 0.2


check("midspan", simple_span(18), 18, loss=0)
check("off_center", off_center(10, 1), 10, loss=0.9)
check("two_short_spans", two_spans(4), 4, loss=3.5)
check("shear", shear(10, 1), 10, loss=4.2)
check("spike", spiked(18, 0.3, 0.3), 18, loss=4.4)
check("narrow_spike", spiked(18, 0.15, 0.6), 18, loss=11.4)
