# python3 test/make_survey.py ROWS > survey.csv
#
# Makes up a regional survey over 600 by 1,000 km, in no order: 70% of the shelters in camps, 25% in
# villages and 5% strays. README.md's times are for 20,000,000 rows.
import math
import random
import sys


def anywhere(rng):
    return rng.uniform(200_000, 800_000), rng.uniform(1_000_000, 2_000_000)


# Rough rows, about 7 m apart and at any angle.
def camp(rng, size):
    left, bottom = anywhere(rng)
    angle = rng.uniform(0, math.pi)
    cos, sin = math.cos(angle), math.sin(angle)
    width = int(math.sqrt(size) * rng.uniform(0.7, 1.4))
    for i in range(size):
        a, b = 7 * (i % width) + rng.gauss(0, 1), 7 * (i // width) + rng.gauss(0, 1)
        yield left + a * cos - b * sin, bottom + a * sin + b * cos


def village(rng, size):
    x, y = anywhere(rng)
    spread = rng.uniform(6, 14) * math.sqrt(size)
    return ((rng.gauss(x, spread), rng.gauss(y, spread)) for _ in range(size))


def rows(count, seed=1):
    rng, points = random.Random(seed), []
    for layout, end, low, high in (camp, 0.7, 2000, 60_000), (village, 0.95, 5, 300):
        while (left := int(end * count) - len(points)) > 0:
            points += layout(rng, min(int(low * (high / low) ** rng.random()), left))
    points += (anywhere(rng) for _ in range(count - len(points)))
    rng.shuffle(points)
    numbers = list(range(1, count + 1))
    rng.shuffle(numbers)
    yield "id,x,y,kind\n"
    for number, (x, y) in zip(numbers, points):
        yield f"SH-{number:08},{x:.2f},{y:.2f},{rng.choice(('tent', 'hut', 'tarp', 'shed'))}\n"


if __name__ == "__main__":
    sys.stdout.writelines(rows(int(sys.argv[1])))
