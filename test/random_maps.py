#!/usr/bin/env python3
"""Shrinks made-up maps of every shape as far as they go, and checks the rules from outside.

A merge that breaks a rule, a merge that's overlooked and a file that doesn't unpack are each a
panic in the program, so this is also a search for those. To search for longer, give it the first
seed and the last: PROGRAM=tmp/cropmap python3 test/random_maps.py 1000 9000
"""
import os
import pathlib
import random
import re
import subprocess
import sys
import tempfile
from collections import Counter, defaultdict

# Some are just around the size of a vector, a part of a row or a page of the history.
WIDTHS = [1, 2, 3, 8, 63, 64, 65, 130, 333, 1023, 1025, 4100, 33_000, 66_000]


def made_up_map(rng, classes):
    width = rng.choice(WIDTHS)
    height = rng.choice([500, 20_000, 200_000]) // width + rng.randint(1, 5)
    across, down = rng.choice([1, 3, 12, 200]), rng.choice([1, 3, 12, 200])
    cells = bytearray()
    for y in range(height):
        if y % down == 0:
            fields = rng.choices(classes, k=width // across + 3)
            row = b"".join(bytes([kind]) * across for kind in fields)
        cells += row[rng.randrange(2):][:width]

    # Each blot is a random walk, and some of them wander mostly one way.
    steps = [-1, 1, -width, width]
    for _ in range(len(cells) // rng.choice([60, 600])):
        at, kind, ways = rng.randrange(len(cells)), rng.choice(classes), rng.choices(steps, k=4)
        for step in rng.choices(ways, k=rng.choice([1, 1, 1, 2, 3, 5, 9, 30, 300])):
            cells[at] = kind
            at = (at + step) % len(cells)

    return b"P5\n%d %d\n255\n" % (width, height), bytes(cells)


class Rules:
    def __init__(self, rng, classes):
        self.warnings = set(classes[2::5])
        others = [kind for kind in classes if kind not in self.warnings]
        self.percents = {kind: rng.choice([0, 1, 5, 100]) for kind in others[1::3]}
        self.counts = {kind: rng.choice([1, 7, 300]) for kind in others[2::3]}
        share = rng.choice([0.3, 0.7, 1])
        self.changes = {(old, new) for old in others for new in others if rng.random() < share}

        self.speck = rng.choice([1, 2, 8, 30, 100, 255])
        lines = [f"speck {self.speck}"]
        lines += [f"warning {kind} c{kind}" for kind in self.warnings]
        lines += [f"other {kind} c{kind}" for kind in others[::3]]
        lines += [f"crop {kind} c{kind} {percent}%" for kind, percent in self.percents.items()]
        lines += [f"crop {kind} c{kind} {count}" for kind, count in self.counts.items()]
        lines += [f"allow c{old} -> c{new}" for old, new in self.changes]
        self.text = "\n".join(lines)

    def check(self, original, shipped):
        for old, new in set(zip(original, shipped, strict=True)):
            assert old == new or ((old, new) in self.changes and not {old, new} & self.warnings)

        before, after = Counter(original), Counter(shipped)
        for kind, percent in self.percents.items():
            assert abs(after[kind] - before[kind]) * 100 <= before[kind] * percent
        for kind, count in self.counts.items():
            assert abs(after[kind] - before[kind]) <= count


def run(folder, exit_code, command):
    arguments = [os.path.abspath(os.environ["PROGRAM"]), *command.split()]
    done = subprocess.run(arguments, cwd=folder, capture_output=True, text=True, timeout=120)
    assert done.returncode == exit_code, done
    return done


def shrunk_maps(folder, header, options):
    """Yields the cells that a phone gets, for the smallest budget and one a little larger."""
    shrink = f"shrink map --rules rules {options} -o packed --budget"
    smallest = int(re.search(r"needs (\d+)", run(folder, 1, f"{shrink} 0").stderr)[1])
    for budget in [smallest, smallest + smallest // 20]:
        run(folder, 0, f"{shrink} {budget}")
        assert (folder / "packed").stat().st_size <= budget
        run(folder, 0, "unpack packed -o phone")
        phone = (folder / "phone").read_bytes()
        assert phone.startswith(header)
        yield phone[len(header):]


def check_seed(folder, seed):
    rng = random.Random(seed)
    classes = rng.sample(range(256), rng.choice([2, 3, 5, 15, 16, 17, 40, 70, 256]))
    header, cells = made_up_map(rng, classes)
    rules = Rules(rng, classes)
    (folder / "map").write_bytes(header + cells)
    (folder / "rules").write_text(rules.text)
    for shipped in shrunk_maps(folder, header, ""):
        rules.check(cells, shipped)

    if seed % 4 == 0:
        check_zones(folder, rng, rules, header, cells)

    if seed % 3 == 0:
        check_sweep(folder, rng, rules, header, cells)


def check_sweep(folder, rng, rules, header, cells):
    size = min(rng.choice([1, 1, 2, 7, 29, 255]), rules.speck)
    (folder / "rules").write_text(f"{rules.text}\nsweep {size}")
    report = run(folder, 0, "shrink map --rules rules -o packed --budget 999999999").stdout
    assert re.search(r"\nmerges: ([\d,]+) \(\1 by the sweep\)\n", report), report
    run(folder, 0, "unpack packed -o phone")
    swept = (folder / "phone").read_bytes()[len(header):]
    rules.check(cells, swept)

    width = int(header.split()[1])
    changed = {at for at, kind in enumerate(cells) if swept[at] != kind}
    while changed:
        patch = patch_at(cells, width, changed.pop())
        assert len(patch) <= size
        changed -= patch

    for shipped in shrunk_maps(folder, header, ""):
        rules.check(cells, shipped)

    if rng.randrange(3) == 0:
        check_zones(folder, rng, rules, header, cells)


def patch_at(cells, width, first):
    patch, edge = {first}, [first]
    while edge:
        y, x = divmod(edge.pop(), width)
        for column, row in [(x - 1, y), (x + 1, y), (x, y - 1), (x, y + 1)]:
            at = row * width + column
            is_inside = 0 <= column < width and 0 <= at < len(cells)
            if is_inside and cells[at] == cells[first] and at not in patch:
                patch.add(at)
                edge.append(at)
    return patch


def check_zones(folder, rng, rules, header, cells):
    width = int(header.split()[1])
    tiles = rng.choices([0] + rng.sample(range(1, 256), rng.choice([1, 4, 255])), k=997)
    across, down = rng.choice([1, 3, 50, 400]), rng.choice([1, 3, 50, 400])
    spots = (at % width // across + at // width // down * 41 for at in range(len(cells)))
    zones = bytearray(tiles[spot % len(tiles)] for spot in spots)
    zones[rng.randrange(len(zones))] = chosen = max(tiles)
    (folder / "zones").write_bytes(header + zones)
    places = defaultdict(list)
    for at, zone in enumerate(zones):
        places[zone].append(at)

    for shipped in shrunk_maps(folder, header, "--zones zones"):
        rules.check(cells, shipped)
        for zone in places.keys() - {0}:
            rules.check([cells[at] for at in places[zone]], [shipped[at] for at in places[zone]])

    # A piece has the bytes that shrink writes for its rectangle, with no sweep.
    (folder / "rules").write_text(rules.text)
    xs, ys = [at % width for at in places[chosen]], [at // width for at in places[chosen]]
    left, right = min(xs), max(xs) + 1
    rows = [shipped[y * width + left : y * width + right] for y in range(ys[0], ys[-1] + 1)]
    (folder / "part").write_bytes(b"P5 %d %d 255 " % (len(rows[0]), len(rows)) + b"".join(rows))
    run(folder, 0, "shrink part --rules rules -o expected --budget 999999999")
    run(folder, 0, f"cut packed --zones zones --zone {chosen} -o piece")
    assert (folder / "piece").read_bytes() == (folder / "expected").read_bytes()


first, last = map(int, sys.argv[1:] or [1, 100])
with tempfile.TemporaryDirectory(dir=".") as name:
    for seed in range(first, last + 1):
        print("seed", seed, flush=True)
        check_seed(pathlib.Path(name), seed)
