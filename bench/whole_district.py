"""Writes a map for whole_district.rules: python3 whole_district.py SIDE > district.pgm"""
import math
import random
import sys

FALLOW, WATER, VILLAGE, PEST, BLIGHT, OUTSIDE = 0, 9, 10, 11, 12, 255

# Fallow and the eight crops, each as often as its percent of the land.
PERCENTS = [14, 26, 19, 13, 10, 7, 5, 4, 2]
LAND = [kind for kind, percent in enumerate(PERCENTS) for _ in range(percent)]
SPECK_SIZES = [1, 1, 1, 1, 1, 1, 2, 2, 2, 3, 3, 4, 5, 6, 7, 8]


def fields(side, rng):
    """Returns bands of fields, whose edges stray by a cell on every side."""

    def across():
        return rng.randint(5, 20) if rng.random() < 0.95 else rng.randint(21, 40)

    cells = bytearray()
    while len(cells) < side * side:
        band, edges = bytearray(), []
        while len(band) < side:
            edges.append(len(band))
            band += bytes([rng.choice(LAND)]) * across()

        top = len(cells)
        for _ in range(across()):
            start = len(cells)
            cells += band[:side]
            for edge in edges[1:]:
                fray(cells, start + edge - 1, start + edge, rng)
        for x in range(side if top else 0):
            fray(cells, top + x - side, top + x, rng)
    return cells[: side * side]


def fray(cells, before, after, rng):
    chance = rng.random()
    if chance < 0.08:
        cells[before] = cells[after]
    elif chance < 0.16:
        cells[after] = cells[before]


def district(side):
    rng = random.Random(1)
    cells = fields(side, rng)

    def blot(at, kind, size):
        patch = [at % len(cells)]
        while len(patch) < size:
            beside = (rng.choice(patch) + rng.choice([-1, 1, -side, side])) % len(cells)
            if beside not in patch:
                patch.append(beside)
        for cell in patch:
            cells[cell] = kind

    def disc(kind, radius):
        x, y = rng.randrange(side), rng.randrange(side)
        for row in range(max(y - radius, 0), min(y + radius, side)):
            half = math.isqrt(radius**2 - (row - y) ** 2) + rng.randint(0, 1)
            left, right = max(x - half, 0), min(x + half, side)
            cells[row * side + left : row * side + right] = bytes([kind]) * (right - left)

    for _ in range(len(cells) // 60_000):
        disc(VILLAGE, rng.randint(10, 35))
        disc(WATER, rng.randint(4, 25))

    misclassified = 0
    while misclassified < len(cells) // 20:
        at, kind, size = rng.randrange(len(cells)), rng.choice(LAND), rng.choice(SPECK_SIZES)
        if cells[at] != kind:
            blot(at, kind, size)
            misclassified += size

    for _ in range(len(cells) // 20_000):
        blot(rng.randrange(len(cells)), rng.choice([PEST, BLIGHT]), rng.randint(3, 60))

    # The outline leaves out an eighth of the map on each side.
    for y in range(side):
        bulge = 0.375 * (2 * y / side - 1) ** 2
        left = int(side * bulge * (1 + 0.2 * math.sin(23 * y / side)))
        right = int(side * bulge * (1 + 0.2 * math.sin(31 * y / side)))
        cells[y * side : y * side + left] = bytes([OUTSIDE]) * left
        cells[(y + 1) * side - right : (y + 1) * side] = bytes([OUTSIDE]) * right
    return cells


if __name__ == "__main__":
    side = int(sys.argv[1])
    sys.stdout.buffer.write(b"P5\n%d %d\n255\n" % (side, side) + district(side))
