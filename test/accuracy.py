#!/usr/bin/env python3
"""Compares the built program's predictions with the truth, from a culvert up to the longest bridge."""
import json
import os
import re
import subprocess

from simulator import TIPPER, VAN, simple_span, strain, two_spans, write_survey


def check(name, shape, length, crossing_count, rate, trailer_axles):
    line = shape(length)
    trucks = [("tipper", TIPPER), ("tipper", TIPPER), ("van", VAN)]
    drives = [(*trucks[n % 3], 7 + n % 5, n % 2 == 1) for n in range(crossing_count)]
    write_survey(name, line, length, drives, rate)
    trailer = {
        "axle_loads_kn": [70, 110, 110] + [120] * trailer_axles,
        "axle_spacings_m": [3.6, 1.4, 6] + [1.5] * (trailer_axles - 1),
    }
    with open(f"{name}/trailer.json", "w") as out:
        json.dump(trailer, out)

    command = [os.environ["PROGRAM"], "predict", name, f"{name}/trailer.json"]
    report = subprocess.run(command, check=True, stdout=subprocess.PIPE, text=True).stdout
    assert report.startswith("EXTRAPOLATION") and "rejected" not in report, report
    peak = float(re.search(r"Peak strain +(\S+)", report)[1])
    travel, end = re.search(r"front axle (\S+) m past end (.)", report).groups()

    passage = length + sum(trailer["axle_spacings_m"])
    true_peak = max(
        strain(line, length, trailer, step / 20, from_b)
        for step in range(int(passage * 20))
        for from_b in (False, True)
    )
    at_position = strain(line, length, trailer, float(travel), end == "B")
    print(f"{name}: predicted {peak}, true {true_peak:.1f}, true at that position {at_position:.1f}")
    assert abs(peak / true_peak - 1) < 0.025, report
    assert at_position > 0.98 * true_peak, report


check("culvert", simple_span, 3, crossing_count=4, rate=500, trailer_axles=8)
check("country", simple_span, 18, crossing_count=2, rate=100, trailer_axles=8)
check("continuous", two_spans, 50, crossing_count=20, rate=1000, trailer_axles=20)
check("longest", simple_span, 2000, crossing_count=4, rate=100, trailer_axles=8)
