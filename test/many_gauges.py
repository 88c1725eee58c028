#!/usr/bin/env python3
"""Checks that the time grows no faster than the number of gauges, up to 70 MB of recordings."""
import functools
import json
import os

from program import run
from simulator import TIPPER, simple_span, write_survey

FEW, MANY = 16, 96


def write_copy(count):
    """Copies the survey "one" with this many gauges. The first reads what its one gauge did."""
    @functools.cache
    def cells(strain):
        return ",".join(f"{float(strain) * (1 - gauge / 200):.1f}" for gauge in range(count))

    os.makedirs(str(count), exist_ok=True)
    columns = [f"g{gauge}" for gauge in range(count)]
    with open("one/survey.json") as source:
        plan = json.load(source)
    for crossing in plan["crossings"]:
        with open(f"one/{crossing['file']}") as source, open(f"{count}/{crossing['file']}", "w") as out:
            out.write(next(source).replace("strain_ue", ",".join(columns)))
            for row in source:
                time, strain, detectors = row.split(",", 2)
                out.write(f"{time},{cells(strain)},{detectors}")
    plan["gauges"] = [{"column": column, "limits_ue": [-100, 400]} for column in columns]
    with open(f"{count}/survey.json", "w") as out:
        json.dump(plan, out)


def check(command, *options, **settings):
    """Allows twice the time for each gauge, since the machine may be busy."""
    few, many = (run(command, count, *options, **settings) for count in (FEW, MANY))
    print(f"{command}: {few.cpu_seconds:.2f} s for {FEW} gauges, and {many.cpu_seconds:.2f} s for {MANY}")
    assert many.cpu_seconds < 2 * MANY / FEW * few.cpu_seconds + 0.2
    return many


write_survey("one", simple_span(40), 40, [("tipper", TIPPER, 2, n % 2 == 1) for n in range(12)], 500)
write_copy(FEW)
write_copy(MANY)

assert check("predict", "--gauge", "g0", trailer=TIPPER).stdout == run("predict", "one", trailer=TIPPER).stdout
check("line", "--gauge", f"g{FEW - 1}")
assert len(check("check", trailer=TIPPER).stdout.splitlines()) == 1 + MANY

# A bad cell is found as quickly, even in the last gauge of a file's last row.
for count in (FEW, MANY):
    with open(f"{count}/run1.csv", "a") as out:
        out.write("1000," + "0," * (count - 1) + "oops,0,0\n")
assert f"g{MANY - 1}: must be a number" in check("line", "--gauge", "g0", exit_code=2).stderr
