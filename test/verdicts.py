#!/usr/bin/env python3
"""Compares the built program's check of each gauge in each lane with the truth."""
from program import read_gauge, run
from simulator import TIPPER, VAN, simple_span, strain, true_envelope, two_spans, write_girders

TRAILER = {"axle_loads_kn": [70, 110, 110] + [120] * 6, "axle_spacings_m": [3.6, 1.4, 9] + [1.5] * 5}
DRIVES = [("tipper", TIPPER, 7, False), ("tipper", TIPPER, 8, True), ("van", VAN, 9, False)]


def scaled(line, gain):
    return lambda x: gain * line(x)


def check_gauge(row, gauge, line, length, low, high):
    name, least, greatest, share, at_worst, travel, from_b = read_gauge(row)
    travels = (step / 10 for step in range(int(10 * (length + sum(TRAILER["axle_spacings_m"])))))
    true_least, true_greatest = true_envelope(line, length, TRAILER, travels)
    tolerance = 0.025 * max(true_greatest, -true_least)
    assert name == gauge, row
    assert abs(least - true_least) < tolerance and abs(greatest - true_greatest) < tolerance, row

    # The strains are printed to 0.1, and the shares to 0.1%.
    governing, limit = (least, low) if least / low > greatest / high else (greatest, high)
    assert abs(share - 100 * governing / limit) <= 0.051 + 5 / abs(limit) and at_worst >= share, row
    assert abs(strain(line, length, TRAILER, travel, from_b) - governing) < tolerance, row


def check(name, length, lanes, limits, verdicts, rate=100, overload=0):
    write_girders(name, lanes, limits, length, DRIVES, rate)
    options = ["--overload", overload] if overload else []
    result = run("check", name, *options, trailer=TRAILER, exit_code=0 if "PASS" in verdicts else 4)
    print(result.stdout)
    assert result.stderr == "", result

    blocks = [block.splitlines() for block in result.stdout.split("\n\n")]
    if overload:
        assert blocks.pop(0) == [f"With {overload}% overload"]
    assert len(blocks) == len(lanes)
    for (heading, *rows), lane, verdict in zip(blocks, lanes, verdicts):
        assert heading == f"Lane {lane}: {verdict}, EXTRAPOLATION" and len(rows) == len(limits)
        for row, gauge in zip(rows, limits):
            check_gauge(row, gauge, scaled(lanes[lane][gauge], 1 + overload / 100), length, *limits[gauge])


def two_girders(line, south_gain):
    return {
        "north": {"west": line, "east": scaled(line, -0.6)},
        "south": {"west": scaled(line, south_gain), "east": scaled(line, -0.8)},
    }


# The west gauge's true peak is 324 in the north lane. Averaged with the south, it would be 300.
check("country", 18, two_girders(simple_span(18), 0.85),
      {"west": [-150, 310], "east": [-300, 150]}, ["FAIL", "PASS"])

# A fifth more takes the south lane's 275 to 330.
check("overloaded", 18, two_girders(simple_span(18), 0.85),
      {"west": [-150, 310], "east": [-400, 150]}, ["FAIL", "FAIL"], overload=20)

# The second span lifts the first by up to 105 in the north, which is far less than the first sags.
check("continuous", 50, two_girders(two_spans(50), 0.85),
      {"west": [-80, 900], "east": [-900, 900]}, ["FAIL", "FAIL"], rate=1000)

# The true peak is about 600.
check("longest", 2000, two_girders(simple_span(2000), 0.85),
      {"west": [-1000000, 560], "east": [-1000000, 1000000]}, ["FAIL", "PASS"], rate=50)

check("longest_overloaded", 2000, two_girders(simple_span(2000), 0.85),
      {"west": [-1000000, 1120], "east": [-1000000, 1000000]}, ["FAIL", "PASS"], rate=50, overload=100)
