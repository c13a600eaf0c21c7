"""Makes random shows and their charts, for any script that needs them.

Times are exact fractions here, so the audit also checks how the program reads and rounds the bars.
"""
from collections import namedtuple
from fractions import Fraction
from string import ascii_uppercase

# `times` has the start of each column, and then the end of the show.
# `crew`, if there is one, has each wing's dressers by its letter.
Show = namedtuple("Show", "packs change cross blocks times cast crew", defaults=[None])
Scene = namedtuple("Scene", "name heading starts ends columns")
Bar = namedtuple("Bar", "enters exits entry exit speaks column drawing")


def wide_heading(rng, number):
    """Returns a scene's name, its length and its heading."""
    name, length = f"S{number}", rng.randint(100, 600)
    return name, length, f"{name} {length}s".ljust(rng.randint(7, 21))


def narrow_heading(rng, number):
    """Such a scene is often too narrow for its start time. There are names for 26."""
    name, minutes = ascii_uppercase[number], rng.randint(2, 9)
    return name, minutes * 60, f"{name} {minutes}m".ljust(rng.randint(4, 8))


def random_show(rng, actors, scenes, packs, change, cross, random_heading=wide_heading):
    blocks, times = [], [Fraction(0)]
    for number in range(scenes):
        if not blocks or rng.random() < 0.25:
            blocks.append([])
        name, length, heading = random_heading(rng, number)
        starts, first, width = times[-1], len(times) - 1, len(heading)
        columns = slice(first, first + width)
        blocks[-1].append(Scene(name, heading, starts, starts + length, columns))
        times += [starts + Fraction(length * (n + 1), width) for n in range(width)]

    edges = {scene.columns.start for block in blocks for scene in block}
    cast = {f"A{number}": random_bars(rng, times, edges) for number in range(actors)}
    return Show(packs, change, cross, blocks, times, cast)


def random_bars(rng, times, edges):
    bars, end, side = [], 0, None
    while True:
        # A bar needs no space before it at the edge of a scene.
        first = end if end in edges and rng.random() < 0.3 else end + rng.randint(1, 35)
        letter, strokes = rng.choice(["", "", "L", "R"]), rng.choice(["=", "=-", "-"])
        drawing = letter + "".join(rng.choices(strokes, k=rng.randint(1, 16))) + rng.choice("LR")
        end = first + len(drawing)
        if end >= len(times):
            return bars
        entry, side = letter or side, drawing[-1]
        bars.append(Bar(times[first], times[end], entry, side, "=" in drawing, first, drawing))


def write_chart(rng, show):
    """Each block has its rows in a new order, and all but the first leave out some blank ones."""
    lines = [f"packs: {show.packs}", f"change: {show.change}s", f"cross: {show.cross}s"]
    if show.crew:
        lines.append(f"left crew: {', '.join(show.crew['L']) or 'none'}")
        lines.append(f"right crew: {', '.join(show.crew['R']) or 'none'}")
    for block in show.blocks:
        lines.append("|".join(["", *(scene.heading for scene in block), ""]))
        for name in rng.sample(list(show.cast), len(show.cast)):
            row = ""
            for bar in show.cast[name]:
                row = row.ljust(bar.column) + bar.drawing
            cells = [row.ljust(len(show.times))[scene.columns] for scene in block]
            if "".join(cells).strip() or rng.random() < 0.3 or block is show.blocks[0]:
                lines.append("|".join([name, *cells, ""]))
    return "\n".join(lines)


def scene_at(show, time):
    scenes = [scene for block in show.blocks for scene in block]
    return [scene for scene in scenes if scene.starts <= time][-1]


def stopwatch(time):
    hours, minutes, seconds = time // 3600, time // 60 % 60, int(time % 60)
    return f"{hours}:{minutes:02}:{seconds:02}" if hours else f"{minutes}:{seconds:02}"
