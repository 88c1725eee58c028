#!/usr/bin/env python3
"""Checks the printed peak and its position against the line that the program itself prints."""
import json
import os
import re
import subprocess

from simulator import (
    TIPPER, VAN, axle_spots, shear, simple_span, strain, two_spans, write_clean_recording, write_survey,
)

TRAILER = {"axle_loads_kn": [70, 110, 140, 120], "axle_spacings_m": [3.607, 1.403, 1.511]}


def run(*arguments):
    command = [os.environ["PROGRAM"], *arguments]
    return subprocess.run(command, check=True, capture_output=True, text=True).stdout


def check(name, true_line, length):
    drives = [("tipper", TIPPER, 7, False), ("van", VAN, 8, True)]
    write_survey(name, true_line, length, drives, 1000, write_clean_recording)
    report = run("predict", name, "trailer.json")
    peak = float(re.search(r"Peak strain +(\S+)", report)[1])
    travel, end = re.search(r"front axle (\S+) m past end (.)", report).groups()
    heights = [float(row.split(",")[1]) for row in run("line", name).split()[1:]]
    step = length / (len(heights) - 1)

    def line(x):
        if not 0 < x < length:
            return 0
        node = min(int(x / step), len(heights) - 2)
        return heights[node] + (heights[node + 1] - heights[node]) * (x / step - node)

    # The real maximum has an axle over a node, which needn't be at a whole millimeter.
    offsets = [-spot for spot in axle_spots(TRAILER, length, 0, False)]
    greatest = max(
        abs(strain(line, length, TRAILER, node * step + offset, from_b))
        for node in range(len(heights))
        for offset in offsets
        for from_b in (False, True)
    )
    at_position = strain(line, length, TRAILER, float(travel), end == "B")
    print(f"{name}: printed {peak}, greatest {greatest:.3f}, at that position {at_position:.3f}")

    # The peak is printed to 0.1, and the line to 0.000001.
    assert abs(at_position - peak) <= 0.051, report
    assert abs(greatest - abs(peak)) <= 0.051 + 0.0005 * greatest, report


with open("trailer.json", "w") as out:
    json.dump(TRAILER, out)

check("shortest", simple_span(0.507), 0.507)
check("shear", shear(3.011, 0.4), 3.011)
check("hogging", lambda x: -two_spans(4.13)(x), 4.13)
check("country", simple_span(18.057), 18.057)
