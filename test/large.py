#!/usr/bin/env python3
# Runs the built program, $PROGRAM, on large maps whose answers are known from how they're laid out.
# Comparing every pair of a crowd would take far longer than the time limit.
import math
import os
import random
import subprocess

import make_survey


def run(rows, *options):
    text = "id,x,y\n" + "".join(f"{name},{x:.3f},{y:.3f}\n" for name, x, y in rows)
    return subprocess.run(
        [os.environ["PROGRAM"], *options],
        input=text, stdout=subprocess.PIPE, text=True, check=True, timeout=30,
    ).stdout


def expect_counts(points, radius, expected, min_shelters=4):
    rows = [(i, x, y) for i, (x, y) in enumerate(points)]
    found = run(rows, "-r", str(radius), "-m", str(min_shelters)).partition("\n")[0]
    assert found == expected, f"expected {expected!r}, but got {found!r}"


# A thousand square camps, far apart. Each has cores 10 m apart, an edge and a stray.
random.seed(1)
rows, expected = [], []
for camp in range(1000):
    left, bottom = (camp % 40 - 20) * 1_000_003, (camp // 40 - 12) * 2_000_003
    layout = [(10 * (i % 32), 10 * (i // 32), f"{camp + 1},core") for i in range(1024)]
    layout += [(-15, 0, f"{camp + 1},edge"), (325.001, 0, ",isolated")]
    for i, (x, y, place) in enumerate(layout):
        rows.append((f"camp-{camp:03}-{i:04}", left + x, bottom + y))
        expected.append(f"{rows[-1][0]},{left + x:.3f},{bottom + y:.3f},{place}")
random.shuffle(rows)
assert run(rows, "--radius", "15", "--csv").splitlines()[1:] == expected

# Crowds in neighboring cells that just miss each other: two spots, two slanting rows, and a ring
# around a spot.
count = 300_000
two = "600,000 shelters: 2 settlements, 0 isolated"
expect_counts([(0, 0), (30.001, 0)] * count, 30, two)
row = [(i / 50, -i / 50) for i in range(count)]
expect_counts(row + [(x + 7071.1, y + 7071.1) for x, y in row], 10_000, two)
angles = [2 * math.pi * i / count for i in range(count)]
ring = [(r * math.cos(a), r * math.sin(a)) for a in angles for r in (1, 10_001.01)]
expect_counts(ring, 10_000, two)

# With a minimum this high, the ring's cells aren't crowded enough to qualify all at once.
expect_counts(ring, 10_000, two, min_shelters=60_000)

# A row of 99,999 edges, which reach a crowd of cores but not the larger crowd behind it.
edges = [(-9000 - i / 1000, 0) for i in range(99_999)]
crowds = [(0, 0), (9000, 0), (9000, 0)] * 100_000
expect_counts(edges + crowds, 10_000, "399,999 shelters: 1 settlement, 0 isolated", 200_000)

# Mostly empty land.
strays = [(i % 600 * 1_500_000, i // 600 * -1_500_000) for i in range(count)]
expect_counts(strays, 0.001, "300,000 shelters: 0 settlements, 300,000 isolated")

# The rest of the checks are on one regional survey.
header, *lines = make_survey.rows(200_000)
with open("survey.csv", "w") as file:
    file.writelines([header, *lines])


def command(options):
    return [os.environ["PROGRAM"], *options.split()]


def on_cores(count):
    return {**os.environ, "STET_CORES": count}


def piped_output(options):
    return subprocess.check_output(command(options), input=header + "".join(sorted(lines)), text=True)


# It gives the same output from a file, on any number of cores, as through a pipe in another order.
def check_file(options):
    expected = piped_output(options)
    for cores in "1", "3", "8":
        found = subprocess.check_output(command(f"{options} survey.csv"), env=on_cores(cores), text=True)
        assert found == expected, f"{options} on {cores} cores"


# Cut inside its last row, it gets one warning however it's read, and the same map.
def check_cut_short(options):
    expected = piped_output(options)
    text = (header + "".join(lines)).encode()[:-2]
    with open("cut.csv", "wb") as file:
        file.write(text)
    with open("cut.csv", "rb") as file:
        for operand, source in ("cut.csv", {}), ("", {"stdin": file}), ("", {"input": text}):
            cut = subprocess.run(command(f"{options} {operand}"), capture_output=True, check=True, **source)
            assert cut.stdout.decode() == expected
            assert cut.stderr.count(b"\n") == 1 and b"cut short" in cut.stderr
    whole = subprocess.run(command(f"{options} survey.csv"), capture_output=True, check=True)
    assert whole.stderr == b""


# It gives the same output if the ids aren't numbered, and if every row is left to the CSV library.
def check_quoted_ids(options):
    with open("quoted.csv", "w") as file:
        file.writelines([header, *('"' + line.replace(",", '!",', 1) for line in lines)])
    found = subprocess.check_output(command(f"{options} quoted.csv"), text=True)
    assert found.replace("!", "") == piped_output(options)


def with_row(row, cores):
    blank = [line[:-1] + ",\n" for line in lines]
    with open("odd.csv", "w", encoding="utf-8") as file:
        file.writelines(["id,x,y,kind,people\n", *blank[:123_456], row, *blank[123_456:]])
    result = subprocess.run(
        command("-r 30 --water --household 5 odd.csv"), env=on_cores(cores), capture_output=True, text=True,
    )
    return result.returncode, result.stderr.splitlines()


# One row in the middle is enough for a warning or a refusal, and one count of people is enough to
# do without a warning.
def check_one_odd_row(cores):
    assert with_row("SH-00000000,0,1,hut,4\n", cores) == (0, [])
    code, (zero, household) = with_row("SH-00000000,0,0,hut,\n", cores)
    assert code == 0 and "0,0" in zero and "--household" in household
    code, (repeat,) = with_row("SH-00000001\u00a0,0,1,hut,4\n", cores)
    assert code == 1 and repeat.endswith("more than one shelter has the id SH-00000001")


for options in "-r 30", "-r 30 --csv", "-r 10", "-r 100 -m 20":
    check_file(options)
check_cut_short("-r 100 -m 20")
check_quoted_ids("-r 100 -m 20")
for cores in "1", "3", "8":
    check_one_odd_row(cores)
