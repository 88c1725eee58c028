#!/usr/bin/env python3
"""Measures what smoothing takes off a sharp peak, and checks that it doesn't go unmentioned."""
from program import predict, read_gauge, run
from simulator import (
    TIPPER, VAN, clean_rows, low_loader, noisy_rows, off_center, shear, simple_span, spiked, true_peak,
    two_spans, write_girders, write_survey,
)

LOW_LOADER = low_loader(8)
ONE_AXLE = {"axle_loads_kn": [120], "axle_spacings_m": []}
DRIVES = [
    ("tipper", TIPPER, 7, False), ("tipper", TIPPER, 8, True),
    ("van", VAN, 9, False), ("tipper", TIPPER, 10, True),
]


def check(name, line, length, loss):
    """`loss` is README.md's figure: the percent that the default takes off the low loader's peak."""
    for record in (clean_rows, noisy_rows):
        write_survey(name, line, length, DRIVES, 500, record)
        for trailer in (LOW_LOADER, ONE_AXLE):
            truth = abs(true_peak(line, length, trailer))
            prediction = predict(name, trailer)
            error = 100 * (abs(prediction.peak) / truth - 1)
            warns = "may understate" in prediction.report
            print(f"{name}, {record.__name__}: {error:+.1f}% of {truth:.1f}, warns: {warns}")
            assert -2.5 < error < 2.5 or (error < 0 and warns)
            assert loss > 2.5 or not warns
            if record is clean_rows and trailer is LOW_LOADER:
                assert abs(error + loss) < 0.2


def check_recorded_spike():
    """No fitted line shows what the tipper recorded, so only the recording keeps it from passing."""
    lanes = {"north": {"west": spiked(18, 0.15, 0.6)}}
    write_girders("recorded", lanes, {"west": [-150, 181]}, 18, DRIVES[:2], 500)
    report = run("check", "recorded", trailer=TIPPER, exit_code=4).stdout
    print(report)
    heading, row, *warnings = report.splitlines()
    assert heading == "Lane north: MARGINAL" and read_gauge(row).at_worst < 100, report
    assert len(warnings) == 1 and warnings[0].endswith("microstrain, which is past the limit."), report


check("midspan", simple_span(18), 18, loss=0)
check("off_center", off_center(10, 1), 10, loss=0.9)
check("two_short_spans", two_spans(4), 4, loss=3.5)
check("shear", shear(10, 1), 10, loss=4.2)
check("spike", spiked(18, 0.3, 0.3), 18, loss=4.4)
check("narrow_spike", spiked(18, 0.15, 0.6), 18, loss=11.4)
check_recorded_spike()
