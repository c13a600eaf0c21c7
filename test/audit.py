#!/usr/bin/env python3
"""Follows the printed plan as a crew would, on random shows up to the size of a large musical."""
import math
import os
import random
import re
import subprocess
from collections import namedtuple

from shows import random_show, write_chart

Swap = namedtuple("Swap", "starts ends pack giver taker off_in on_in")


class Turn(namedtuple("Turn", "pack actor fitting removal")):
    """One actor's time with one pack. Its first turn has no fitting, and its last no removal."""

    @property
    def since(self):
        return self.fitting.ends if self.fitting else -math.inf

    @property
    def until(self):
        return self.removal.starts if self.removal else math.inf

    def covers(self, actor, bar):
        return self.actor == actor and self.since <= bar.enters and bar.exits <= self.until


def seconds(time):
    return sum(int(part) * 60**n for n, part in enumerate(reversed(time.split(":"))))


def read_swaps(section, wing):
    swaps = []
    for line in section.strip().splitlines()[1:]:
        starts, ends, _, pack, job, _ = re.split(r"  +", line.strip())
        giver, taker = re.findall(r"A\d+", job)
        off_in = (re.findall(r"FROM (.)", job) or [wing])[0]
        on_in = (re.findall(r"CARRY (.)", job) or [wing])[0]
        swaps.append(Swap(seconds(starts), seconds(ends), pack, giver, taker, off_in, on_in))
    assert swaps == sorted(swaps, key=lambda swap: swap.starts)
    return set(swaps)


def check_swap(show, swap):
    giver, taker = show.cast[swap.giver], show.cast[swap.taker]
    assert all(bar.exits <= swap.starts or swap.ends <= bar.enters for bar in giver + taker), swap
    assert swap.ends - swap.starts >= show.change + show.cross * (swap.off_in != swap.on_in), swap
    last = [bar for bar in giver if bar.exits <= swap.starts][-1]
    coming = [bar for bar in taker if bar.enters >= swap.ends][0]
    assert last.exit == swap.off_in, swap
    assert coming.entry in (None, swap.on_in), swap
    assert swap.ends + show.cross * (coming.entry != swap.on_in) <= coming.enters, swap


def follow_packs(show, first_fittings, swaps):
    wearers = re.findall(r"Pack (\d+) onto (\w+)", first_fittings)
    current = {pack: Turn(pack, actor, None, None) for pack, actor in wearers}
    assert len(current) == len(wearers) <= show.packs
    turns = []
    for swap in sorted(swaps):
        check_swap(show, swap)
        turn = current[swap.pack]
        assert turn.actor == swap.giver and turn.since <= swap.starts, swap
        turns.append(turn._replace(removal=swap))
        current[swap.pack] = Turn(swap.pack, swap.taker, swap, None)
    return sorted(turns + list(current.values()), key=lambda turn: turn.since)


# Something that an actor has to do, and the wings where it begins and ends.
Duty = namedtuple("Duty", "starts ends from_wing to_wing is_change")


def follow_actor(show, actor, turns):
    """The actor has one pack at a time, speaks with each, and can get to and from every change."""
    bars, change = show.cast[actor], show.change
    for last, turn in zip(turns, turns[1:]):
        assert last.until + change <= turn.since - change, turn

    duties = [Duty(bar.enters, bar.exits, bar.entry, bar.exit, False) for bar in bars]
    for turn in turns:
        assert any(bar.speaks and turn.covers(actor, bar) for bar in bars), turn
        if swap := turn.fitting:
            duties.append(Duty(turn.since - change, turn.since, swap.on_in, swap.on_in, True))
        if swap := turn.removal:
            duties.append(Duty(turn.until, turn.until + change, swap.off_in, swap.off_in, True))

    duties.sort(key=lambda duty: (duty.starts, duty.ends))
    for last, duty in zip(duties, duties[1:]):
        crosses = (last.is_change or duty.is_change) and last.to_wing != duty.from_wing
        assert last.ends + show.cross * crosses <= duty.starts, (actor, last, duty)


def audit(seed, actors, scenes, packs, change=90, cross=50):
    rng = random.Random(seed)
    show = random_show(rng, actors, scenes, packs, change, cross)
    chart = write_chart(rng, show)
    run = subprocess.run([os.environ["PROGRAM"]], input=chart, capture_output=True, text=True)
    try:
        return check_plan(show, run)
    except Exception:
        print(chart)
        raise


def check_plan(show, run):
    assert run.stderr == "", run.stderr
    top, left, right = re.split(r"STAGE \w+ SWAPS\n", run.stdout)
    left, right = read_swaps(left, "L"), read_swaps(right, "R")
    swaps = left | right
    assert left & right == {swap for swap in swaps if swap.off_in != swap.on_in}

    turns = follow_packs(show, top, swaps)
    unmiked = []
    for actor, bars in show.cast.items():
        own = [turn for turn in turns if turn.actor == actor]
        follow_actor(show, actor, own)
        for bar in bars:
            if bar.speaks and not any(turn.covers(actor, bar) for turn in own):
                unmiked.append((actor, bar))

    listed = re.findall(r"!!!  (A\d+) +(\S+) to (\S+)", top)
    expected = [(actor, math.floor(bar.enters), math.ceil(bar.exits)) for actor, bar in unmiked]
    assert sorted(expected) == sorted((name, seconds(a), seconds(b)) for name, a, b in listed)
    assert run.returncode == (1 if unmiked else 0)
    return len(swaps)


assert sum(audit(seed, actors=12, scenes=12, packs=seed % 13) for seed in range(100)) > 500
assert audit(0, actors=60, scenes=30, packs=20) > 200

# Either job may take no time, and a crossing may outlast an appearance.
for change, cross in [(0, 0), (0, 120), (150, 0), (30, 240)]:
    assert sum(audit(seed, 12, 12, 1 + seed % 10, change, cross) for seed in range(30)) > 150
    assert audit(1, 40, 24, 15, change, cross) > 100
