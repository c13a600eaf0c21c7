#!/usr/bin/env python3
"""Cuts each dresser's copy out of the full report, and compares it with what --for prints."""
import random
import re

from program import MUSICAL, run, split_report
from shows import random_show, write_chart

COLUMNS = ["Start", "Done", "Scene", "Pack", "Job", "With", "First due on"]
RIGHT_ALIGNED = {"Start", "Done", "Pack"}


def read_jobs(swap_list):
    return [dict(zip(swap_list.heading, row)) for row in swap_list.rows]


def partner(job, far_jobs):
    if carry := re.fullmatch(r"Off (.*), CARRY \w+ for (.*)", job["Job"]):
        far_end = r"FROM \w+ \(off {}\), onto {}".format(*carry.groups())
    elif fetch := re.fullmatch(r"FROM \w+ \(off (.*)\), onto (.*)", job["Job"]):
        far_end = r"Off {}, CARRY \w+ for {}".format(*fetch.groups())
    else:
        return ""

    same_time = [far for far in far_jobs if far["Start"] == job["Start"]]
    [name] = [far["Who"] for far in same_time if re.fullmatch(far_end, far["Job"])]
    return name


def write_table(jobs):
    rows = [dict(zip(COLUMNS, COLUMNS)), *jobs]

    def cell(row, column):
        pad = str.rjust if column in RIGHT_ALIGNED else str.ljust
        return pad(row[column], max(len(other[column]) for other in rows))

    return "".join("  ".join(cell(row, c) for c in COLUMNS).rstrip() + "\n" for row in rows)


def check_copies(chart):
    """Returns the jobs on all of the copies."""
    code, report = run(chart)
    top, left, right = split_report(report)
    left, right = read_jobs(left), read_jobs(right)
    warning = re.split(r"\d+ of \d+ packs? in use", top)[0] if code == 1 else ""
    handed_out = []
    for wing, near, far in [("left", left, right), ("right", right, left)]:
        for name in re.search(f"{wing} crew: (.*)", chart)[1].split(", "):
            if name == "none":
                continue
            jobs = [{**job, "With": partner(job, far)} for job in near if job["Who"] == name]
            table = write_table(jobs) if jobs else "None.\n"
            copy = f"{warning}Jobs for {name}, stage {wing}\n{table}"
            assert run(chart, "--for", name.upper()) == (code, copy), (chart, copy)
            handed_out += jobs
    assert len(handed_out) == len(left) + len(right), chart
    return handed_out


def random_chart(seed, change, cross, left, right):
    rng = random.Random(seed)
    show = random_show(rng, 10, 7, 2 + seed % 7, change, cross)
    crew = {"L": ["Sam", "Mary Jo", "Jo"][:left], "R": ["Raj", "Pat"][:right]}
    return write_chart(rng, show._replace(crew=crew))


# Either part of a swap may take no time.
for change, cross in [(90, 50), (0, 120), (150, 0), (0, 0)]:
    jobs = []
    for seed, crew in enumerate([(3, 2), (1, 1), (2, 1), (0, 2)] * 4):
        jobs += check_copies(random_chart(seed, change, cross, *crew))
    assert 20 < sum(job["With"] != "" for job in jobs) < len(jobs) - 20

assert len(check_copies(MUSICAL)) > 30
