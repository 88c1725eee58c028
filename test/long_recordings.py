#!/usr/bin/env python3
"""Checks that a long recording takes no longer because its readings stay level."""
from program import run
from simulator import TIPPER, clean_rows, simple_span, write_survey

LENGTH = 500
DRIVES = [("tipper", TIPPER, 8, False), ("tipper", TIPPER, 4, False)]


def cpu_seconds(name, line):
    """Each survey has 190,000 rows."""
    write_survey(name, line, LENGTH, DRIVES, 1000, clean_rows)
    result = run("line", name)
    assert "rejected" not in result.stderr, result.stderr
    return result.cpu_seconds


USUAL = cpu_seconds("never_level", simple_span(LENGTH))


def check(name, line):
    seconds = cpu_seconds(name, line)
    assert seconds < 4 * USUAL + 0.2, f"{name} took {seconds:.2f} s, where {USUAL:.2f} s is usual"


def span(middle):
    return lambda x: 0.6 * max(0, 1 - abs(x - middle) / 20)


check("last_span", span(480))
check("middle_span", span(250))
check("first_span", span(20))
check("level_after_a_blip", lambda x: (abs(x - 5) < 0.1) * 0.01 + span(480)(x))
check("level_around_a_step", lambda x: (250 < x < 490) * 0.6)
check("level_between_steps", lambda x: round(3 * max(0, 1 - abs(x - 350) / 150)) / 5)
