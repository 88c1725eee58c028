"""Runs the built program, whose path is in $PROGRAM, and reads its reports."""
import json
import os
import re
import resource
import subprocess
from typing import NamedTuple

POSITION = r"driving . to ., front axle (\S+) m past end (.)"


class Result(NamedTuple):
    stdout: str
    stderr: str
    cpu_seconds: float


def children_cpu_seconds():
    return resource.getrusage(resource.RUSAGE_CHILDREN).ru_utime


def run(*arguments, trailer=None, exit_code=0, stdout=subprocess.PIPE):
    """Checks the exit code. A trailer is written to a file, which becomes the last argument."""
    if trailer:
        with open("trailer.json", "w") as out:
            json.dump(trailer, out)
        arguments += ("trailer.json",)
    before = children_cpu_seconds()
    ended = subprocess.run(
        [os.environ["PROGRAM"], *map(str, arguments)], stdout=stdout, stderr=subprocess.PIPE, text=True
    )
    assert ended.returncode == exit_code, ended
    return Result(ended.stdout, ended.stderr, children_cpu_seconds() - before)


class Prediction(NamedTuple):
    peak: float
    travel: float
    from_b: bool
    report: str


def predict(survey, trailer):
    """Checks that no crossing is rejected."""
    report = run("predict", survey, trailer=trailer).stdout
    assert "rejected" not in report, report
    peak = re.search(r"Peak strain +(\S+)", report)[1]
    travel, end = re.search(POSITION, report).groups()
    return Prediction(float(peak), float(travel), end == "B", report)


class GaugeRow(NamedTuple):
    name: str
    least: float
    greatest: float
    share: float
    at_worst: float
    travel: float
    from_b: bool


def read_gauge(row):
    """Reads the row that `check` prints for a gauge with a result."""
    pattern = r"  (\w+): (\S+) to (\S+) microstrain, (\S+)% of limit \(at worst (\S+)%\), " + POSITION
    name, *numbers, end = re.fullmatch(pattern, row).groups()
    return GaugeRow(name, *map(float, numbers), end == "B")
