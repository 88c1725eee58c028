#!/usr/bin/env python3
"""Compares the built program's check of each gauge in each lane with the truth."""
import json
import os
import re
import subprocess

from simulator import TIPPER, VAN, simple_span, spiked, strain, two_spans, write_girders

TRAILER = {"axle_loads_kn": [70, 110, 110] + [120] * 6, "axle_spacings_m": [3.6, 1.4, 9] + [1.5] * 5}
DRIVES = [("tipper", TIPPER, 7, False), ("tipper", TIPPER, 8, True), ("van", VAN, 9, False)]
ROW = re.compile(
    r"  (\w+): (\S+) to (\S+) microstrain, (\S+)% of limit \(at worst (\S+)%\),"
    r" driving . to ., front axle (\S+) m past end (.)"
)


def scaled(line, gain):
    return lambda x: gain * line(x)


def true_envelope(line, length):
    passage = length + sum(TRAILER["axle_spacings_m"])
    strains = [
        strain(line, length, TRAILER, step / 10, from_b)
        for step in range(int(passage * 10))
        for from_b in (False, True)
    ]
    return min(strains), max(strains)


def check_gauge(row, gauge, line, length, low, high):
    name, *numbers, end = ROW.fullmatch(row).groups()
    least, greatest, share, at_worst, travel = map(float, numbers)
    true_least, true_greatest = true_envelope(line, length)
    tolerance = 0.025 * max(true_greatest, -true_least)
    assert name == gauge, row
    assert abs(least - true_least) < tolerance and abs(greatest - true_greatest) < tolerance, row

    # The strains are printed to 0.1, and the shares to 0.1%.
    governing, limit = (least, low) if least / low > greatest / high else (greatest, high)
    assert abs(share - 100 * governing / limit) <= 0.051 + 5 / abs(limit) and at_worst >= share, row
    assert abs(strain(line, length, TRAILER, travel, end == "B") - governing) < tolerance, row


def check(name, length, lanes, limits, verdicts, rate=100, overload=0):
    write_girders(name, lanes, limits, length, DRIVES, rate)
    command = [os.environ["PROGRAM"], "check", name, "trailer.json"]
    if overload:
        command += ["--overload", str(overload)]
    result = subprocess.run(command, capture_output=True, text=True)
    print(result.stdout)
    assert result.returncode == (0 if "PASS" in verdicts else 4) and result.stderr == "", result

    blocks = [block.splitlines() for block in result.stdout.split("\n\n")]
    if overload:
        assert blocks.pop(0) == [f"With {overload}% overload"]
    assert len(blocks) == len(lanes)
    for (heading, *rows), lane, verdict in zip(blocks, lanes, verdicts):
        assert heading == f"Lane {lane}: {verdict}, EXTRAPOLATION" and len(rows) == len(limits)
        for row, gauge in zip(rows, limits):
            check_gauge(row, gauge, scaled(lanes[lane][gauge], 1 + overload / 100), length, *limits[gauge])


def two_girders(line, south_gain):
    return {
        "north": {"west": line, "east": scaled(line, -0.6)},
        "south": {"west": scaled(line, south_gain), "east": scaled(line, -0.8)},
    }


with open("trailer.json", "w") as out:
    json.dump(TRAILER, out)

# The west gauge's true peak is 324 in the north lane. Averaged with the south, it would be 300.
check("country", 18, two_girders(simple_span(18), 0.85),
      {"west": [-150, 310], "east": [-300, 150]}, ["FAIL", "PASS"])

# A fifth more takes the south lane's 275 to 330.
check("overloaded", 18, two_girders(simple_span(18), 0.85),
      {"west": [-150, 310], "east": [-400, 150]}, ["FAIL", "FAIL"], overload=20)

# The second span lifts the first by up to 105 in the north, which is far less than the first sags.
check("continuous", 50, two_girders(two_spans(50), 0.85),
      {"west": [-80, 900], "east": [-900, 900]}, ["FAIL", "FAIL"], rate=1000)

# The true peak is about 600.
check("longest", 2000, two_girders(simple_span(2000), 0.85),
      {"west": [-1000000, 560], "east": [-1000000, 1000000]}, ["FAIL", "PASS"], rate=50)

check("longest_overloaded", 2000, two_girders(simple_span(2000), 0.85),
      {"west": [-1000000, 1120], "east": [-1000000, 1000000]}, ["FAIL", "PASS"], rate=50, overload=100)

# The default smoothing rounds off a narrow spike, so no fitted line shows what the tipper recorded.
write_girders("spike", {"north": {"west": spiked(18, 0.15, 0.6)}}, {"west": [-150, 181]}, 18, DRIVES[:2], 500)
with open("tipper.json", "w") as out:
    json.dump(TIPPER, out)
spike = subprocess.run([os.environ["PROGRAM"], "check", "spike", "tipper.json"], capture_output=True, text=True)
print(spike.stdout)
heading, row, *warnings = spike.stdout.splitlines()
assert spike.returncode == 4 and heading == "Lane north: MARGINAL" and float(ROW.fullmatch(row)[5]) < 100, spike
assert len(warnings) == 1 and warnings[0].endswith("microstrain, which is past the limit."), spike
