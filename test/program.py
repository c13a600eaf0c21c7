"""Runs the built program, and splits up what it prints. This knows none of the rules of a plan."""
import os
import re
import subprocess
from collections import namedtuple
from pathlib import Path

MUSICAL = (Path(__file__).parent.parent / "examples" / "musical.txt").read_text()

# A wing with no swaps has the heading ["None."], and no rows.
SwapList = namedtuple("SwapList", "heading rows")


def run(chart, *options):
    """Returns the exit code and the output, for a chart that the program has to accept."""
    command = [os.environ["PROGRAM"], *options]
    done = subprocess.run(command, input=chart, capture_output=True, text=True)
    assert done.stderr == "", done.stderr
    return done.returncode, done.stdout


def split_report(report):
    """Returns the text above the swap lists, then the left wing's list and the right's."""
    top, left, right = re.split(r"STAGE \w+ SWAPS\n", report)
    return top, split_cells(left), split_cells(right)


def split_cells(section):
    heading, *rows = [re.split(r"  +", line.strip()) for line in section.strip().splitlines()]
    return SwapList(heading, rows)
