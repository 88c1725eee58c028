#!/usr/bin/env python3
"""Checks that the time grows no faster than the number of gauges, up to 70 MB of recordings."""
import functools

from program import run
from simulator import TIPPER, noisy_rows, simple_span, write_girders, write_survey

FEW, MANY = 16, 96
LENGTH, RATE = 40, 500
LINE = simple_span(LENGTH)
DRIVES = [("tipper", TIPPER, 2, n % 2 == 1) for n in range(12)]


def write_gauges(count):
    """Simulating every gauge would take minutes, so each reads the first's strain at its own gain."""
    @functools.cache
    def cells(strain):
        return [f"{float(strain) * (1 - gauge / 200):.1f}" for gauge in range(count)]

    def rows(*crossing):
        return ((time, *cells(strain), a, b) for time, strain, a, b in noisy_rows(*crossing))

    limits = {f"g{gauge}": [-100, 400] for gauge in range(count)}
    write_girders(str(count), {None: {"g0": LINE}}, limits, LENGTH, DRIVES, RATE, rows)


def check(command, *options, **settings):
    """Allows twice the time for each gauge, since the machine may be busy."""
    few, many = (run(command, count, *options, **settings) for count in (FEW, MANY))
    print(f"{command}: {few.cpu_seconds:.2f} s for {FEW} gauges, and {many.cpu_seconds:.2f} s for {MANY}")
    assert many.cpu_seconds < 2 * MANY / FEW * few.cpu_seconds + 0.2
    return many


write_survey("one", LINE, LENGTH, DRIVES, RATE)
write_gauges(FEW)
write_gauges(MANY)

assert check("predict", "--gauge", "g0", trailer=TIPPER).stdout == run("predict", "one", trailer=TIPPER).stdout
check("line", "--gauge", f"g{FEW - 1}")
assert len(check("check", trailer=TIPPER).stdout.splitlines()) == 1 + MANY

# A bad cell is found as quickly, even in the last gauge of a file's last row.
for count in (FEW, MANY):
    with open(f"{count}/run1.csv", "a") as out:
        out.write("1000," + "0," * (count - 1) + "oops,0,0\n")
assert f"g{MANY - 1}: must be a number" in check("line", "--gauge", "g0", exit_code=2).stderr
