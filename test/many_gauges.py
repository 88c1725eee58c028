#!/usr/bin/env python3
"""Checks that the time grows no faster than the number of gauges, up to 70 MB of recordings."""
import functools
import json
import os
import resource
import subprocess

from simulator import TIPPER, simple_span, write_survey

FEW, MANY = 16, 96


def write_copy(count):
    """Copies the survey "one" with this many gauges. The first reads what its one gauge did."""
    @functools.cache
    def cells(strain):
        return ",".join(f"{float(strain) * (1 - gauge / 200):.1f}" for gauge in range(count))

    os.makedirs(str(count), exist_ok=True)
    columns = [f"g{gauge}" for gauge in range(count)]
    with open("one/survey.json") as source:
        plan = json.load(source)
    for crossing in plan["crossings"]:
        with open(f"one/{crossing['file']}") as source, open(f"{count}/{crossing['file']}", "w") as out:
            out.write(next(source).replace("strain_ue", ",".join(columns)))
            for row in source:
                time, strain, detectors = row.split(",", 2)
                out.write(f"{time},{cells(strain)},{detectors}")
    plan["gauges"] = [{"column": column, "limits_ue": [-100, 400]} for column in columns]
    with open(f"{count}/survey.json", "w") as out:
        json.dump(plan, out)


def run(command, survey, *arguments):
    """Returns the result, and the seconds of CPU time that it took."""
    before = resource.getrusage(resource.RUSAGE_CHILDREN).ru_utime
    result = subprocess.run(
        [os.environ["PROGRAM"], command, str(survey), *arguments], capture_output=True, text=True
    )
    return result, resource.getrusage(resource.RUSAGE_CHILDREN).ru_utime - before


def check(exit_code, command, *arguments):
    """Allows twice the time for each gauge, since the machine may be busy."""
    (few, few_seconds), (many, many_seconds) = (run(command, count, *arguments) for count in (FEW, MANY))
    print(f"{command}: {few_seconds:.2f} s for {FEW} gauges, and {many_seconds:.2f} s for {MANY}")
    assert few.returncode == many.returncode == exit_code, (few, many)
    assert many_seconds < 2 * MANY / FEW * few_seconds + 0.2
    return many


with open("trailer.json", "w") as out:
    json.dump(TIPPER, out)
write_survey("one", simple_span(40), 40, [("tipper", TIPPER, 2, n % 2 == 1) for n in range(12)], 500)
write_copy(FEW)
write_copy(MANY)

assert check(0, "predict", "trailer.json", "--gauge", "g0").stdout == run("predict", "one", "trailer.json")[0].stdout
check(0, "line", "--gauge", f"g{FEW - 1}")
assert len(check(0, "check", "trailer.json").stdout.splitlines()) == 1 + MANY

# A bad cell is found as quickly, even in the last gauge of a file's last row.
for count in (FEW, MANY):
    with open(f"{count}/run1.csv", "a") as out:
        out.write("1000," + "0," * (count - 1) + "oops,0,0\n")
assert f"g{MANY - 1}: must be a number" in check(2, "line", "--gauge", "g0").stderr
