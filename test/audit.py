#!/usr/bin/env python3
"""Follows the printed plan as a crew would, on random shows up to the size of a large musical.

Times are exact fractions here, so this also checks how the program reads and rounds the bars.
"""
import math
import os
import random
import re
import subprocess
from collections import namedtuple
from fractions import Fraction

Bar = namedtuple("Bar", "enters exits entry exit speaks")
Swap = namedtuple("Swap", "starts ends pack giver taker off_in on_in")
CHANGE, CROSS, WIDTH = 90, 50, 14


def random_show(rng, actors, scenes, packs):
    lengths = [rng.randint(100, 600) for _ in range(scenes)]
    times = [Fraction(0)]
    for length in lengths:
        for _ in range(WIDTH):
            times.append(times[-1] + Fraction(length, WIDTH))

    lines = [f"packs: {packs}", f"change: {CHANGE}s", f"cross: {CROSS}s"]
    lines.append("|" + "".join(f"S{n} {s}s".ljust(WIDTH) + "|" for n, s in enumerate(lengths)))
    cast = {f"A{n}": [] for n in range(actors)}
    for name, bars in cast.items():
        row, side = "", None
        while True:
            first = len(row) + rng.randint(1, 35)
            letter, stroke = rng.choice(["", "", "L", "R"]), rng.choice("==-")
            drawing = letter + stroke * rng.randint(1, 16) + rng.choice("LR")
            end = first + len(drawing)
            if end > scenes * WIDTH:
                break
            bars.append(Bar(times[first], times[end], letter or side, drawing[-1], stroke == "="))
            row, side = row.ljust(first) + drawing, drawing[-1]
        cells = [row[n * WIDTH:][:WIDTH].ljust(WIDTH) for n in range(scenes)]
        lines.append("|".join([name, *cells, ""]))
    return "\n".join(lines), cast


def seconds(time):
    return sum(int(part) * 60**n for n, part in enumerate(reversed(time.split(":"))))


def read_swaps(section, wing):
    swaps = []
    for line in section.strip().splitlines()[1:]:
        starts, ends, _, pack, job, _ = re.split(r"  +", line.strip())
        giver, taker = re.findall(r"A\d+", job)
        off_in = (re.findall(r"FROM (.)", job) or [wing])[0]
        on_in = (re.findall(r"CARRY (.)", job) or [wing])[0]
        swaps.append(Swap(seconds(starts), seconds(ends), pack, giver, taker, off_in, on_in))
    assert swaps == sorted(swaps, key=lambda swap: swap.starts)
    return set(swaps)


def check_swap(swap, cast):
    giver, taker = cast[swap.giver], cast[swap.taker]
    assert all(bar.exits <= swap.starts or swap.ends <= bar.enters for bar in giver + taker), swap
    assert swap.ends - swap.starts >= CHANGE + CROSS * (swap.off_in != swap.on_in), swap
    last = [bar for bar in giver if bar.exits <= swap.starts][-1]
    coming = [bar for bar in taker if bar.enters >= swap.ends][0]
    assert last.exit == swap.off_in, swap
    assert swap.ends + CROSS * (coming.entry != swap.on_in) <= coming.enters, swap


def audit(seed, actors, scenes, packs):
    chart, cast = random_show(random.Random(seed), actors, scenes, packs)
    run = subprocess.run([os.environ["PROGRAM"]], input=chart, capture_output=True, text=True)
    assert run.stderr == "", run.stderr
    top, left, right = re.split(r"STAGE \w+ SWAPS\n", run.stdout)
    left, right = read_swaps(left, "L"), read_swaps(right, "R")
    assert left & right == {swap for swap in left | right if swap.off_in != swap.on_in}

    wearers = {pack: (name, 0) for pack, name in re.findall(r"Pack (\d+) onto (\w+)", top)}
    assert len(wearers) <= packs
    worn = {name: [] for name in cast}
    for swap in sorted(left | right):
        check_swap(swap, cast)
        assert all(name != swap.taker for name, _ in wearers.values()), swap
        name, since = wearers[swap.pack]
        assert name == swap.giver and since <= swap.starts, swap
        worn[name].append((since, swap.starts))
        wearers[swap.pack] = (swap.taker, swap.ends)
    for name, since in wearers.values():
        worn[name].append((since, math.inf))

    unmiked = [
        (name, math.floor(bar.enters), math.ceil(bar.exits))
        for name, bars in cast.items()
        for bar in bars
        if bar.speaks and not any(on <= bar.enters and bar.exits <= off for on, off in worn[name])
    ]
    listed = re.findall(r"!!!  (A\d+) +(\S+) to (\S+)", top)
    assert sorted(unmiked) == sorted((name, seconds(a), seconds(b)) for name, a, b in listed)
    assert run.returncode == (1 if unmiked else 0)
    return len(left | right)


assert sum(audit(seed, actors=12, scenes=12, packs=seed % 13) for seed in range(100)) > 500
assert audit(0, actors=60, scenes=30, packs=20) > 200
