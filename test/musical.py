#!/usr/bin/env python3
"""A full musical with one dresser in each wing gets a good plan, in time, and always the same."""
import os
import re

from program import MUSICAL, run


def plan(packs):
    before = os.times().children_user
    code, report = run(MUSICAL, "--packs", str(packs))
    assert os.times().children_user - before < 10
    assert code == 1
    return report


def unmiked(text):
    return int(re.match(r"!!!  (\d+) SPEAKING", text)[1])


text = plan(12)
assert unmiked(text) <= 12
assert f"\n\nWith enough dressers, {unmiked(text) - 10} more could be covered.\n" in text
assert plan(12) == text

# Fewer packs keep the crew busier. A search that was ten times as long did no better than this.
assert unmiked(plan(8)) <= 31
