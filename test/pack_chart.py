"""Checks each mark of the chart by microphone against the swap lists, for audit.py."""
import math
import re

from shows import stopwatch


def check_chart(show, top, turns, unmiked):
    rows = expected_rows(show, turns, unmiked)
    printed = [part.splitlines() for part in top.split("\n\n") if "|" in part]
    assert len(printed) == len(show.blocks)
    for block, lines in zip(show.blocks, printed):
        assert len({line.index("|") for line in lines}) == 1, "the rows don't line up"
        (_, *headings, _), (_, *times, _), *body = [line.split("|") for line in lines]
        assert headings == [scene.heading for scene in block]
        assert times == [start_time(scene) for scene in block]

        found = read_rows(body)
        for key, row in rows.items():
            cells = ["".join(row[scene.columns]) for scene in block]
            if "".join(cells).strip():
                assert found.pop(key, None) == cells, (key, cells)
        assert not found, found


def start_time(scene):
    """A time that's wider than its scene is left blank."""
    time, width = stopwatch(scene.starts), len(scene.heading)
    return (time if len(time) <= width else "").ljust(width)


def read_rows(body):
    """Returns the cells by group and actor. Only a group's first row has its name."""
    rows, group = {}, None
    for label, *cells, _ in body:
        named, actor = re.fullmatch(r"(NO MIC|Pack \d+)? +(A\d+) +", label).groups()
        group = named or group
        assert (group, actor) not in rows
        rows[group, actor] = cells
    return rows


def expected_rows(show, turns, unmiked):
    """A column shows its bar, or else any part of a swap, or else any part of a turn."""
    columns = [(math.floor(a), math.ceil(b)) for a, b in zip(show.times, show.times[1:])]
    rows = {}

    def draw(group, actor, column, marks):
        row = rows.setdefault((group, actor), [" "] * len(columns))
        row[column:column + len(marks)] = marks

    def shade(turn, since, until, mark):
        for column, (starts, ends) in enumerate(columns):
            if since < ends and starts < until:
                draw(f"Pack {turn.pack}", turn.actor, column, mark)

    for turn in turns:
        shade(turn, turn.since, turn.until, ".")
    for turn in turns:
        for swap in filter(None, [turn.fitting, turn.removal]):
            shade(turn, swap.starts, swap.ends, "*")
    for turn in turns:
        for bar in show.cast[turn.actor]:
            if turn.covers(turn.actor, bar):
                draw(f"Pack {turn.pack}", turn.actor, bar.column, bar.drawing)
    for actor, bar in unmiked:
        draw("NO MIC", actor, bar.column, bar.drawing.replace("=", "!"))
    return rows
