#!/usr/bin/env python3
"""Compares the built program's predictions with the truth, from a culvert up to the longest bridge."""
from program import predict
from simulator import TIPPER, VAN, low_loader, simple_span, strain, true_peak, two_spans, write_survey


def check(name, shape, length, crossing_count, rate, trailer_axles):
    line = shape(length)
    trucks = [("tipper", TIPPER), ("tipper", TIPPER), ("van", VAN)]
    drives = [(*trucks[n % 3], 7 + n % 5, n % 2 == 1) for n in range(crossing_count)]
    write_survey(name, line, length, drives, rate)
    trailer = low_loader(trailer_axles)
    peak, travel, from_b, report = predict(name, trailer)

    truth = true_peak(line, length, trailer)
    at_position = strain(line, length, trailer, travel, from_b)
    print(f"{name}: predicted {peak}, true {truth:.1f}, true at that position {at_position:.1f}")
    assert report.startswith("EXTRAPOLATION"), report
    assert abs(peak / truth - 1) < 0.025, report
    assert at_position > 0.98 * truth, report


check("culvert", simple_span, 3, crossing_count=4, rate=500, trailer_axles=8)
check("country", simple_span, 18, crossing_count=2, rate=100, trailer_axles=8)
check("continuous", two_spans, 50, crossing_count=20, rate=1000, trailer_axles=20)
check("longest", simple_span, 2000, crossing_count=4, rate=100, trailer_axles=8)
