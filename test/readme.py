#!/usr/bin/env python3
"""Runs each command that README.md shows after a $, and compares any output that's shown with it."""
import re
import shlex
import shutil
import textwrap
from pathlib import Path

from program import run

PROJECT = Path(__file__).parent.parent
EXAMPLES = re.findall(r"^    \$ (.*)\n((?:\n*    .*\n)*)", (PROJECT / "README.md").read_text(), re.MULTILINE)


def output_of(command, shown):
    name, *arguments = shlex.split(command)
    if name == "cat":
        return Path(*arguments).read_text()
    assert name == "tmp/influence", command
    no_lane_passes = arguments[0] == "check" and "PASS" not in shown
    return run(*arguments, exit_code=4 if no_lane_passes else 0).stdout


shutil.copytree(PROJECT / "example", "example")
for example, shown in EXAMPLES:
    command, _, most_lines = example.partition(" | head -")
    lines = output_of(command, shown).splitlines()[:int(most_lines) if most_lines else None]
    assert not shown or lines == textwrap.dedent(shown).splitlines(), (example, lines)

# Reformatting the page mustn't leave its reports unchecked.
assert sum(command.startswith("tmp/influence") and shown != "" for command, shown in EXAMPLES) == 4
