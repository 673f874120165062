#!/usr/bin/env python3
# Runs the built program, $PROGRAM, with --water on maps that are large enough to be planned in many
# batches and rounds, on several cores. Trying every point would take far longer than the limit.
import collections
import math
import os
import random
import subprocess

import make_survey

Home = collections.namedtuple("Home", "id x y people")


def run(options, text, cores="4"):
    output = subprocess.run(
        [os.environ["PROGRAM"], *options.split()], env={**os.environ, "STET_CORES": cores},
        input=text, stdout=subprocess.PIPE, text=True, check=True, timeout=30,
    ).stdout
    return [line.split(",") for line in output.splitlines()[1:]]


def millimeters(meters):
    return int(meters.replace(".", ""))


def square(a, b):
    return (a.x - b.x) ** 2 + (a.y - b.y) ** 2


def longest_walk(homes, place):
    farthest = max(square(home, place) for home in homes)
    return farthest and math.isqrt(farthest - 1) + 1


# The grid changes only a point's position and longest walk, and never takes it beyond the walk.
def check_grid(plan, rows, walk, spacing):
    assert len(rows) == len(plan)
    for (before, homes), row in zip(plan, rows):
        x, y = ((2 * millimeters(at) + spacing) // (2 * spacing) * spacing for at in before[3:5])
        longest = longest_walk(homes, Home("", x, y, 0))
        if before[0] and longest <= walk:
            assert row[:3] + row[5:7] == before[:3] + before[5:7]
            assert [millimeters(row[k]) for k in (3, 4, 7)] == [x, y, longest]
        else:
            assert row == before


# Returns each stop's row and homes, once it has checked the rules that must always hold.
def checked_plan(options, lines, walk, capacity):
    options += f" --water --walk {walk} --capacity {capacity}"
    text = "id,x,y,people\n" + "".join(lines)
    stops, table = run(options, text), run(options + " --csv", text, cores="3")
    assert run(options, "id,x,y,people\n" + "".join(reversed(lines)), cores="1") == stops
    given = sorted(line.strip().split(",") for line in lines)
    assert [(row[0], row[5]) for row in table] == [(row[0], row[3]) for row in given]
    users = collections.defaultdict(list)
    for name, x, y, _, _, people, point in table:
        if people != "0":
            users[point or (name,)].append(Home(name, millimeters(x), millimeters(y), int(people)))
    plan = [(row, users.pop(row[0] or (row[2],))) for row in stops]
    assert not users
    for (_, _, name, x, y, shelters, people, longest), homes in plan:
        site = next(home for home in homes if home.id == name)
        assert (site.x, site.y) == (millimeters(x), millimeters(y))
        assert (int(shelters), int(people)) == (len(homes), sum(home.people for home in homes))
        assert len(homes) == 1 or int(people) <= capacity
        assert millimeters(longest) == longest_walk(homes, site) <= 1000 * walk
    check_grid(plan, run(options + " --grid 50", text), 1000 * walk, 50_000)
    return plan


# A regional survey. With the largest radius, it's one settlement.
random.seed(1)
_, *rows = make_survey.rows(100_000)
lines = [f"{row.rpartition(',')[0]},{random.randrange(12)}\n" for row in rows]
checked_plan("-r 30", lines, 500, 250)
checked_plan("-r 10", lines, 1_000_000_000, 30)
checked_plan("-r 1000000000", lines, 500, 1_000_000_000)
checked_plan("-r 30", [line.replace(",", "!,", 1) for line in lines], 20, 1)

# A crowd in one place has a point for each shelter, with room for one more. The points all tie, so
# the strays take them in order, and the last stray finds them all full.
count = 150_000
crowd = [f"a{i:06},900,900,5\n" for i in range(count)]
strays = [f"b{i:06},{i % 400 * 50},{i // 400 * -50},4\n" for i in range(count + 1)]
plan = checked_plan("-r 30", crowd + strays, 1_000_000_000, 9)
assert [[home.id for home in homes] for _, homes in plan] == [
    *([f"a{i:06}", f"b{i:06}"] for i in range(count)), [f"b{count}"]
]

# Strays beyond the end of a slanting road take its points from the nearest.
road = [f"a{i:06},{-7 * i},{-7 * i},5\n" for i in range(count)]
strays = [f"b{i:06},{1000 + i % 400 * 50},{1000 + i // 400 * 50},4\n" for i in range(count)]
plan = checked_plan("-r 30", road + strays, 1_000_000_000, 9)
assert all(homes[0].id[1:] == homes[1].id[1:] for _, homes in plan)
