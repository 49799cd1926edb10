"""Writes a made-up district for district.rules: python3 make_district.py SIDE > district.pgm"""
import math
import random
import sys

FALLOW, RICE, COTTON, SOYBEAN, WATER, PEST = 0, 1, 2, 3, 4, 9
LAND = [FALLOW, RICE, RICE, COTTON, COTTON, SOYBEAN]


def fields(side, rng):
    """Returns bands of slanted fields."""
    cells = bytearray()
    while len(cells) < side * side:
        band = bytearray()
        while len(band) < side + 20:
            band += bytes([rng.choice(LAND)]) * rng.randint(8, 40)
        for row in range(rng.randint(10, 40)):
            cells += band[row // 3 : row // 3 + side]
    return cells[: side * side]


def district(side, noise=0.04):
    """Returns fields with a river, pest outbreaks, and a share of cells that were misclassified."""
    rng = random.Random(1)
    cells = fields(side, rng)

    def scatter(kind, size):
        at = rng.randrange(len(cells))
        for _ in range(size):
            cells[at] = kind
            at = (at + rng.choice([-1, 1, -side, side])) % len(cells)

    for _ in range(int(len(cells) * noise / 2)):
        scatter(rng.choice(LAND), rng.choice([1, 1, 1, 2, 5]))
    for _ in range(len(cells) // 8000):
        scatter(PEST, rng.choice([1, 3, 60]))
    for y in range(side):
        start = y * side + int(side * (0.5 + 0.2 * math.sin(7 * y / side)))
        cells[start : start + side // 50] = bytes([WATER]) * (side // 50)
    return cells


def pgm(side, cells):
    return b"P5\n%d %d\n255\n" % (side, side) + cells


if __name__ == "__main__":
    side = int(sys.argv[1])
    sys.stdout.buffer.write(pgm(side, district(side)))
