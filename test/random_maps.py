#!/usr/bin/env python3
"""Shrinks made-up maps of every shape as far as they go, and checks the rules from outside.

A merge that breaks a rule, a merge that's overlooked and a file that doesn't unpack are each a
panic in the program, so this is also a search for those. To search for longer, give it the first
seed and the last: PROGRAM=tmp/cropmap python3 test/random_maps.py 1000 9000
"""
import multiprocessing
import random
import re
import subprocess
import sys
from collections import Counter, defaultdict, namedtuple

sys.dont_write_bytecode = True
from program import Inputs, Program, cells_of, pgm

CROPMAP = Program(timeout=120)
AMPLE_BUDGET = 999_999_999

# Some are just around the size of a vector, a part of a row or a page of the history.
WIDTHS = [1, 2, 3, 8, 63, 64, 65, 130, 333, 1023, 1025, 4100, 33_000, 66_000]

Grid = namedtuple("Grid", "width height cells")


def made_up_map(rng, classes):
    width = rng.choice(WIDTHS)
    height = rng.choice([500, 20_000, 200_000]) // width + rng.randint(1, 5)
    across, down = rng.choice([1, 3, 12, 200]), rng.choice([1, 3, 12, 200])
    cells = bytearray()
    for y in range(height):
        if y % down == 0:
            fields = rng.choices(classes, k=width // across + 3)
            row = b"".join(bytes([kind]) * across for kind in fields)
        cells += row[rng.randrange(2):][:width]

    # Each blot is a random walk, and some of them wander mostly one way.
    steps = [-1, 1, -width, width]
    for _ in range(len(cells) // rng.choice([60, 600])):
        at, kind, ways = rng.randrange(len(cells)), rng.choice(classes), rng.choices(steps, k=4)
        for step in rng.choices(ways, k=rng.choice([1, 1, 1, 2, 3, 5, 9, 30, 300])):
            cells[at] = kind
            at = (at + step) % len(cells)

    return Grid(width, height, bytes(cells))


class Rules:
    def __init__(self, rng, classes):
        self.warnings = set(classes[2::5])
        others = [kind for kind in classes if kind not in self.warnings]
        self.percents = {kind: rng.choice([0, 1, 5, 100]) for kind in others[1::3]}
        self.counts = {kind: rng.choice([1, 7, 300]) for kind in others[2::3]}
        share = rng.choice([0.3, 0.7, 1])
        self.changes = {(old, new) for old in others for new in others if rng.random() < share}

        self.speck = rng.choice([1, 2, 8, 30, 100, 255])
        lines = [f"speck {self.speck}"]
        lines += [f"warning {kind} c{kind}" for kind in self.warnings]
        lines += [f"other {kind} c{kind}" for kind in others[::3]]
        lines += [f"crop {kind} c{kind} {percent}%" for kind, percent in self.percents.items()]
        lines += [f"crop {kind} c{kind} {count}" for kind, count in self.counts.items()]
        lines += [f"allow c{old} -> c{new}" for old, new in self.changes]
        self.text = "\n".join(lines)

    def check(self, original, shipped):
        for old, new in set(zip(original, shipped, strict=True)):
            assert old == new or ((old, new) in self.changes and not {old, new} & self.warnings)

        before, after = Counter(original), Counter(shipped)
        for kind, percent in self.percents.items():
            assert abs(after[kind] - before[kind]) * 100 <= before[kind] * percent
        for kind, count in self.counts.items():
            assert abs(after[kind] - before[kind]) <= count


def unpacked(packed, grid):
    return cells_of(CROPMAP.unpack(packed), grid.width, grid.height)


def shrunk_files(inputs):
    """Returns the packed map for the smallest budget, and for one a little larger."""
    smallest = CROPMAP.size_in_refusal(inputs)
    return [CROPMAP.shrink(inputs, budget).file for budget in [smallest, smallest + smallest // 20]]


def check_seed(seed):
    rng = random.Random(seed)
    classes = rng.sample(range(256), rng.choice([2, 3, 5, 15, 16, 17, 40, 70, 256]))
    grid = made_up_map(rng, classes)
    rules = Rules(rng, classes)
    inputs = Inputs(pgm(*grid), rules.text)
    check_tight_budgets(rules, grid, inputs)
    if seed % 4 == 0:
        check_zones(rng, rules, grid, inputs)

    if seed % 3 == 0:
        size = min(rng.choice([1, 1, 2, 7, 29, 255]), rules.speck)
        sweeping = inputs.with_sweep(size)
        check_sweep(rules, grid, sweeping, size)
        check_tight_budgets(rules, grid, sweeping)
        if rng.randrange(3) == 0:
            check_zones(rng, rules, grid, sweeping)


def check_tight_budgets(rules, grid, inputs):
    for packed in shrunk_files(inputs):
        rules.check(grid.cells, unpacked(packed, grid))


def check_sweep(rules, grid, inputs, size):
    """If the swept map fits, every merge is the sweep's, and no larger patch has changed."""
    shrunk = CROPMAP.shrink(inputs, AMPLE_BUDGET)
    assert re.search(r"\nmerges: ([\d,]+) \(\1 by the sweep\)\n", shrunk.report), shrunk.report
    swept = unpacked(shrunk.file, grid)
    rules.check(grid.cells, swept)

    changed = {at for at, kind in enumerate(grid.cells) if swept[at] != kind}
    while changed:
        patch = patch_at(grid.cells, grid.width, changed.pop())
        assert len(patch) <= size
        changed -= patch


def patch_at(cells, width, first):
    patch, edge = {first}, [first]
    while edge:
        y, x = divmod(edge.pop(), width)
        for column, row in [(x - 1, y), (x + 1, y), (x, y - 1), (x, y + 1)]:
            at = row * width + column
            is_inside = 0 <= column < width and 0 <= at < len(cells)
            if is_inside and cells[at] == cells[first] and at not in patch:
                patch.add(at)
                edge.append(at)
    return patch


def made_up_zones(rng, grid):
    """Returns each cell's zone, and one zone that's sure to have a cell."""
    width, _, cells = grid
    tiles = rng.choices([0] + rng.sample(range(1, 256), rng.choice([1, 4, 255])), k=997)
    across, down = rng.choice([1, 3, 50, 400]), rng.choice([1, 3, 50, 400])
    spots = (at % width // across + at // width // down * 41 for at in range(len(cells)))
    zones = bytearray(tiles[spot % len(tiles)] for spot in spots)
    zones[rng.randrange(len(zones))] = chosen = max(tiles)
    return zones, chosen


def check_zones(rng, rules, grid, inputs):
    width, height, cells = grid
    zones, chosen = made_up_zones(rng, grid)
    zoned = inputs.with_zones(pgm(width, height, zones))
    places = defaultdict(list)
    for at, zone in enumerate(zones):
        places[zone].append(at)

    for packed in shrunk_files(zoned):
        shipped = unpacked(packed, grid)
        rules.check(cells, shipped)
        for zone in places.keys() - {0}:
            rules.check([cells[at] for at in places[zone]], [shipped[at] for at in places[zone]])

    # A piece has the bytes that shrink writes for its rectangle, with no sweep.
    xs, ys = [at % width for at in places[chosen]], [at // width for at in places[chosen]]
    left, right = min(xs), max(xs) + 1
    rows = [shipped[y * width + left : y * width + right] for y in range(ys[0], ys[-1] + 1)]
    rectangle = Inputs(pgm(len(rows[0]), len(rows), b"".join(rows)), rules.text)
    assert CROPMAP.cut(packed, zoned.zones, chosen) == CROPMAP.shrink(rectangle, AMPLE_BUDGET).file


def main():
    first, last = map(int, sys.argv[1:] or [1, 100])
    seeds = range(first, last + 1)
    with multiprocessing.Pool(2) as pool:
        results = pool.imap(check_seed, seeds)
        for seed in seeds:
            print("seed", seed, flush=True)  # If one fails, it's the last that's printed.
            next(results)


if __name__ == "__main__":
    main()
