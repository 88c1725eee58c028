#!/usr/bin/env python3
"""Checks the printed peak and its position against the line that the program itself prints."""
from program import predict, run
from simulator import (
    TIPPER, VAN, axle_spots, clean_rows, shear, simple_span, strain, true_peak, two_spans, write_survey,
)

TRAILER = {"axle_loads_kn": [70, 110, 140, 120], "axle_spacings_m": [3.607, 1.403, 1.511]}


def printed_line(survey, length):
    """Returns the line, and the spots of its nodes."""
    heights = [float(row.split(",")[1]) for row in run("line", survey).stdout.split()[1:]]
    step = length / (len(heights) - 1)

    def line(x):
        if not 0 < x < length:
            return 0
        node = min(int(x / step), len(heights) - 2)
        return heights[node] + (heights[node + 1] - heights[node]) * (x / step - node)

    return line, [node * step for node in range(len(heights))]


def check(name, true_line, length):
    drives = [("tipper", TIPPER, 7, False), ("van", VAN, 8, True)]
    write_survey(name, true_line, length, drives, 1000, clean_rows)
    peak, travel, from_b, report = predict(name, TRAILER)
    line, nodes = printed_line(name, length)

    # The real maximum has an axle over a node, which needn't be at a whole millimeter.
    offsets = [-spot for spot in axle_spots(TRAILER, length, 0, False)]
    greatest = abs(true_peak(line, length, TRAILER, [node + offset for node in nodes for offset in offsets]))
    at_position = strain(line, length, TRAILER, travel, from_b)
    print(f"{name}: printed {peak}, greatest {greatest:.3f}, at that position {at_position:.3f}")

    # The peak is printed to 0.1, and the line to 0.000001.
    assert abs(at_position - peak) <= 0.051, report
    assert abs(greatest - abs(peak)) <= 0.051 + 0.0005 * greatest, report


check("shortest", simple_span(0.507), 0.507)
check("shear", shear(3.011, 0.4), 3.011)
check("hogging", lambda x: -two_spans(4.13)(x), 4.13)
check("country", simple_span(18.057), 18.057)
