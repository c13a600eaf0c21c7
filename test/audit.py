#!/usr/bin/env python3
"""Follows the printed plan as a crew would, on random shows up to the size of a large musical."""
import math
import random
import re
from collections import namedtuple

from pack_chart import check_chart
from program import run, split_report
from shows import narrow_heading, random_show, scene_at, stopwatch, wide_heading, write_chart

Swap = namedtuple("Swap", "starts ends pack giver taker off_in on_in")
Plan = namedtuple("Plan", "top swaps unmiked")
SWAP_HEADING = ["Start", "Done", "Scene", "Pack", "Job", "First due on"]
WARNING_ROW = r"!!!  (A\d+) +(\S+) to (\S+) +enters in (\S+)"
SUMMARY = r"(\d+) of (\d+) packs? in use, with (\d+) swaps?\. .* takes (\S+) and a crossing (\S+)\."


class Turn(namedtuple("Turn", "pack actor fitting removal")):
    """One actor's time with one pack. Its first turn has no fitting, and its last no removal."""

    @property
    def since(self):
        return self.fitting.ends if self.fitting else -math.inf

    @property
    def until(self):
        return self.removal.starts if self.removal else math.inf

    def covers(self, actor, bar):
        return self.actor == actor and self.since <= bar.enters and bar.exits <= self.until


def seconds(time):
    return sum(int(part) * 60**n for n, part in enumerate(reversed(time.split(":"))))


def read_swaps(show, swap_list, wing):
    heading, rows = swap_list
    if show.crew and rows:
        assert heading.pop(4) == "Who"
    dressers = [row.pop(4) for row in rows] if show.crew else None
    assert heading == (SWAP_HEADING if rows else ["None."])
    swaps = []
    for starts, ends, scene, pack, job, first_due in rows:
        swap = Swap(seconds(starts), seconds(ends), pack, *read_job(job, wing))
        assert scene == scene_at(show, swap.starts).name, swap
        assert first_due == first_due_on(show, swap), swap
        swaps.append(swap)
    assert swaps == sorted(swaps, key=lambda swap: swap.starts)
    assert len(set(swaps)) == len(swaps)
    assert not show.crew or dressers == share_out(show.crew[wing], swaps)
    return set(swaps)


def share_out(names, jobs):
    """Who does each job, going down the list, or None if there's one that nobody is free for."""
    given = []
    for job in jobs:
        busy = {name for name, had in given if had.starts < job.ends and job.starts < had.ends}
        free = [name for name in names if name not in busy]
        if not free:
            return None
        given.append((free[0], job))
    return [name for name, _ in given]


def fits_crew(show, swaps):
    return not show.crew or all(
        share_out(names, sorted(s for s in swaps if wing in (s.off_in, s.on_in))) is not None
        for wing, names in show.crew.items()
    )


def read_job(job, wing):
    """Returns the giver, the taker, and the wings where the pack comes off and goes on."""
    giver, taker = re.findall(r"A\d+", job)
    far = {"L": "RIGHT", "R": "LEFT"}[wing]
    wings = {
        f"Off {giver}, onto {taker}": (wing, wing),
        f"Off {giver}, CARRY {far} for {taker}": (wing, far[0]),
        f"FROM {far} (off {giver}), onto {taker}": (far[0], wing),
    }
    return giver, taker, *wings[job]


def first_due_on(show, swap):
    entrances = [
        (actor, math.floor(bar.enters))
        for actor in (swap.taker, swap.giver)
        for bar in show.cast[actor]
        if bar.exits > swap.starts
    ]
    actor, time = min(entrances, key=lambda entrance: entrance[1])
    return f"{actor} at {stopwatch(time)}"


def check_swap(show, swap):
    giver, taker = show.cast[swap.giver], show.cast[swap.taker]
    assert all(bar.exits <= swap.starts or swap.ends <= bar.enters for bar in giver + taker), swap
    assert swap.ends - swap.starts >= show.change + show.cross * (swap.off_in != swap.on_in), swap
    last = [bar for bar in giver if bar.exits <= swap.starts][-1]
    coming = [bar for bar in taker if bar.enters >= swap.ends][0]
    assert last.exit == swap.off_in, swap
    assert coming.entry in (None, swap.on_in), swap
    assert swap.ends + show.cross * (coming.entry != swap.on_in) <= coming.enters, swap


def follow_packs(show, first_fittings, swaps):
    wearers = re.findall(r"Pack (\d+) onto (\w+)", first_fittings)
    current = {pack: Turn(pack, actor, None, None) for pack, actor in wearers}
    assert len(current) == len(wearers) <= show.packs
    turns = []
    for swap in sorted(swaps):
        check_swap(show, swap)
        turn = current[swap.pack]
        assert turn.actor == swap.giver and turn.since <= swap.starts, swap
        turns.append(turn._replace(removal=swap))
        current[swap.pack] = Turn(swap.pack, swap.taker, swap, None)
    return sorted(turns + list(current.values()), key=lambda turn: turn.since)


# Something that an actor has to do, and the wings where it begins and ends.
Duty = namedtuple("Duty", "starts ends from_wing to_wing is_change")


def follow_actor(show, actor, turns):
    """The actor has one pack at a time, speaks with each, and can get to and from every change."""
    bars, change = show.cast[actor], show.change
    for last, turn in zip(turns, turns[1:]):
        assert last.until + change <= turn.since - change, turn

    duties = [Duty(bar.enters, bar.exits, bar.entry, bar.exit, False) for bar in bars]
    for turn in turns:
        assert any(bar.speaks and turn.covers(actor, bar) for bar in bars), turn
        if swap := turn.fitting:
            duties.append(Duty(turn.since - change, turn.since, swap.on_in, swap.on_in, True))
        if swap := turn.removal:
            duties.append(Duty(turn.until, turn.until + change, swap.off_in, swap.off_in, True))

    duties.sort(key=lambda duty: (duty.starts, duty.ends))
    for last, duty in zip(duties, duties[1:]):
        crosses = (last.is_change or duty.is_change) and last.to_wing != duty.from_wing
        assert last.ends + show.cross * crosses <= duty.starts, (actor, last, duty)


def earliest_start(show, swap, swaps):
    """When both are offstage, and the taker can be in the wing by the time that the pack is."""
    carry = show.cross * (swap.off_in != swap.on_in)
    bars = show.cast[swap.giver] + show.cast[swap.taker]
    both_off = max(bar.exits for bar in bars if bar.exits <= swap.starts)
    leaves = [(bar.exits, bar.exit) for bar in show.cast[swap.taker] if bar.exits <= swap.starts]
    if not leaves:
        return math.ceil(both_off)

    time, wing = leaves[-1]
    for other in swaps:
        if other.giver == swap.taker and time <= other.starts <= swap.ends:
            time, wing = other.starts + show.change, other.off_in
    return math.ceil(max(both_off, time + show.cross * (wing != swap.on_in) - carry))


def check_wait(show, swap, swaps):
    """A swap starts as soon as its actors are ready, or else as soon as it has its dressers."""
    ready, others = earliest_start(show, swap, swaps), swaps - {swap}
    for starts in sorted({ready} | {other.ends for other in others if other.ends > ready}):
        moved = swap._replace(starts=starts, ends=starts + swap.ends - swap.starts)
        if fits_crew(show, others | {moved}):
            break
    assert swap.starts == starts, swap


def check_warning(show, top, unmiked):
    """The plan begins with the appearances that have no microphone, in order of entrance."""
    title, *lines = top.split("\n\n")[0].splitlines()
    if not unmiked:
        assert (title, lines) == ("Every speaking appearance has a microphone.", [])
        return

    have = "APPEARANCE HAS" if len(unmiked) == 1 else "APPEARANCES HAVE"
    assert title == f"!!!  {len(unmiked)} SPEAKING {have} NO MICROPHONE"
    listed = []
    for line in lines[1:]:
        actor, enters, exits, scene = re.fullmatch(WARNING_ROW, line).groups()
        listed.append((seconds(enters), seconds(exits), actor, scene))
    assert listed == sorted(listed, key=lambda row: row[0])
    assert sorted(listed) == sorted(
        (math.floor(bar.enters), math.ceil(bar.exits), actor, scene_at(show, bar.enters).name)
        for actor, bar in unmiked
    )


def check_summary(show, top, turns, swaps):
    counts = len({turn.pack for turn in turns}), show.packs, len(swaps)
    times = stopwatch(show.change), stopwatch(show.cross)
    assert re.findall(SUMMARY, top) == [(*map(str, counts), *times)]


def audit(seed, actors, scenes, packs, change=90, cross=50, crew=None, heading=wide_heading):
    rng = random.Random(seed)
    show = random_show(rng, actors, scenes, packs, change, cross, heading)
    if crew:
        left, right = crew
        show = show._replace(crew={"L": ["Sam", "Jo", "Kit"][:left], "R": ["Raj", "Pat"][:right]})
    chart = write_chart(rng, show)
    try:
        plan = check_plan(show, chart)
        if crew:
            ideal = check_plan(show._replace(crew=None), re.sub(r".* crew: .*\n", "", chart))
            check_against_ideal(show, plan, ideal)
        return len(plan.swaps)
    except Exception:
        print(chart)
        raise


def check_against_ideal(show, plan, ideal):
    """The ideal is the plan without the crew lines."""
    lost = len(plan.unmiked) - len(ideal.unmiked)
    said = re.findall(r"!!!.*\n\nWith enough dressers, (.*) more could be covered\.\n\n", plan.top)
    assert said == ([str(lost)] if lost > 0 else [])
    if fits_crew(show, ideal.swaps):
        assert plan == ideal


def check_plan(show, chart):
    code, report = run(chart)
    top, left, right = split_report(report)
    left, right = read_swaps(show, left, "L"), read_swaps(show, right, "R")
    swaps = left | right
    assert left & right == {swap for swap in swaps if swap.off_in != swap.on_in}

    turns = follow_packs(show, top, swaps)
    for swap in swaps:
        check_wait(show, swap, swaps)

    unmiked = []
    for actor, bars in show.cast.items():
        own = [turn for turn in turns if turn.actor == actor]
        follow_actor(show, actor, own)
        for bar in bars:
            if bar.speaks and not any(turn.covers(actor, bar) for turn in own):
                unmiked.append((actor, bar))

    check_warning(show, top, unmiked)
    check_summary(show, top, turns, swaps)
    check_chart(show, top, turns, unmiked)
    assert code == (1 if unmiked else 0)
    return Plan(top, swaps, unmiked)


assert sum(audit(seed, actors=12, scenes=12, packs=seed % 13) for seed in range(100)) > 500
assert audit(0, actors=60, scenes=30, packs=20) > 200
assert sum(audit(seed, 12, 20, packs=5, heading=narrow_heading) for seed in range(5)) > 25

# Either job may take no time, and a crossing may outlast an appearance.
for change, cross in [(0, 0), (0, 120), (150, 0), (30, 240)]:
    assert sum(audit(seed, 12, 12, 1 + seed % 10, change, cross) for seed in range(30)) > 150
    assert audit(1, 40, 24, 15, change, cross) > 100

for change, cross in [(90, 50), (0, 120), (150, 0), (30, 240)]:
    for crew in [(1, 1), (2, 1), (3, 2), (0, 2)]:
        assert sum(audit(seed, 12, 8, 2 + seed, change, cross, crew) for seed in range(6)) > 10
    assert audit(1, 26, 18, 10, change, cross, crew=(2, 1)) > 40
assert audit(0, 12, 8, 4, change=0, cross=0, crew=(0, 0)) == 0
