#!/usr/bin/env python3
"""A full musical with one dresser in each wing gets a good plan, in time, and always the same."""
import os
import re
import subprocess
from pathlib import Path

CHART = (Path(__file__).parent.parent / "examples" / "musical.txt").read_text()


def plan(packs):
    before = os.times().children_user
    command = [os.environ["PROGRAM"], "--packs", str(packs)]
    run = subprocess.run(command, input=CHART, capture_output=True, text=True)
    assert os.times().children_user - before < 10
    assert (run.returncode, run.stderr) == (1, ""), run.stderr
    return run.stdout


def unmiked(text):
    return int(re.match(r"!!!  (\d+) SPEAKING", text)[1])


text = plan(12)
assert unmiked(text) <= 12
assert f"\n\nWith enough dressers, {unmiked(text) - 10} more could be covered.\n" in text
assert plan(12) == text

# Fewer packs keep the crew busier. A search that was ten times as long did no better than this.
assert unmiked(plan(8)) <= 31
