#!/usr/bin/env python3
"""Tries the built program's options, streams and exit codes on the example surveys."""
import json
import os
import shutil
from pathlib import Path

from program import run

EXAMPLE = Path(__file__).parent.parent / "example"
TRAILER = EXAMPLE / "trailer.json"

assert "usage" in run("--help").stdout
assert "no such file or folder" in run("line", "missing", exit_code=2).stderr

chosen = run("predict", EXAMPLE / "two_lanes", TRAILER, "--gauge", "east", "--lane", "south")
assert "Peak strain     278.0" in chosen.stdout

line = run("line", EXAMPLE)
assert "18.0000,0.000000" in line.stdout and "run4.csv is rejected" in line.stderr

if os.access("/dev/full", os.W_OK):
    with open("/dev/full", "w") as full:
        run("line", EXAMPLE, stdout=full, exit_code=3)
        run("check", EXAMPLE / "two_lanes", TRAILER, stdout=full, exit_code=3)


def predict_with_copies(second, third):
    """Replaces two of the three good recordings, so that there's no result. Returns the messages."""
    for name, rows in (("run2.csv", second), ("run3.csv", third)):
        Path("copied", name).write_text("".join(",".join(row) + "\n" for row in [HEADER, *rows]))
    result = run("predict", "copied", TRAILER, exit_code=1)
    assert result.stdout == "" and "this survey has 1" in result.stderr, result
    return result.stderr


shutil.copytree(EXAMPLE, "copied")
HEADER, *ROWS = (row.split(",") for row in (EXAMPLE / "run1.csv").read_text().splitlines())
predict_with_copies(ROWS, ROWS)

# The third is now declared as the first's truck, so that it gets as far as the search for repeats.
plan = json.loads((EXAMPLE / "survey.json").read_text())
plan["crossings"][2]["truck"] = "tipper"
Path("copied/survey.json").write_text(json.dumps(plan))
thinned_and_zeroed = [(time, f"{float(strain) - 5:g}", a, b) for time, strain, a, b in ROWS[1::2]]
recalibrated_and_rounded = [(time, f"{1.02 * float(strain):.0f}", a, b) for time, strain, a, b in ROWS[1:]]
messages = predict_with_copies(thinned_and_zeroed, recalibrated_and_rounded)
assert "run2.csv is rejected: it records the same drive as run1.csv" in messages, messages
assert "run3.csv is rejected: it records the same drive as run1.csv" in messages, messages
