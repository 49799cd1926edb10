#!/usr/bin/env python3
"""Runs the built program on millions of cells, and checks its rules and its report from outside."""
import os
import pathlib
import re
import subprocess
import sys
from collections import Counter

EXAMPLE = pathlib.Path(__file__).resolve().parent.parent / "example"
sys.dont_write_bytecode = True
sys.path.insert(0, str(EXAMPLE))
from make_district import district, pgm

SIDE = 3000

# These repeat district.rules.
NAMES = {0: "fallow", 1: "rice", 2: "cotton", 3: "soybean", 4: "water", 9: "pest"}
DRIFT_PERCENTS = {1: 2, 2: 2, 3: 5}
MAY_BECOME = {0: [1, 2, 3], 1: [0, 2, 3], 2: [0, 1, 3], 3: [0, 2], 4: [], 9: []}


def run(exit_code, *arguments):
    command = [os.environ["PROGRAM"], *map(str, arguments)]
    done = subprocess.run(command, capture_output=True, text=True, timeout=30)
    assert done.returncode == exit_code, done
    return done


def shrink(exit_code, budget):
    rules = EXAMPLE / "district.rules"
    return run(exit_code, "shrink", "in.pgm", "--rules", rules, "--budget", budget, "-o", "packed")


def check_budget(original, budget):
    report = shrink(0, budget).stdout.replace(",", "")
    assert budget - 20 <= os.path.getsize("packed") <= budget
    run(0, "unpack", "packed", "-o", "out.pgm")
    shipped = pathlib.Path("out.pgm").read_bytes().removeprefix(pgm(SIDE, b""))
    assert len(shipped) == len(original)

    changes = Counter((old, new) for old, new in zip(original, shipped) if old != new)
    assert all(new in MAY_BECOME[old] for old, new in changes), changes
    for crop, percent in DRIFT_PERCENTS.items():
        before, after = original.count(crop), shipped.count(crop)
        assert abs(after - before) * 100 <= before * percent, NAMES[crop]

    for kind, name in NAMES.items():
        lost = sum(count for (old, _), count in changes.items() if old == kind)
        gained = sum(count for (_, new), count in changes.items() if new == kind)
        row = rf"\n{name} +{original.count(kind)} +{lost} +{gained} +{shipped.count(kind)} "
        assert re.search(row, report), (row, report)


cells = district(SIDE)
pathlib.Path("in.pgm").write_bytes(pgm(SIDE, cells))

refusal = shrink(1, 1000).stderr
assert not os.path.exists("packed")
smallest = int(re.search(r"no permitted merge remains, and the map needs (\d+)", refusal)[1])
assert smallest < 100_000  # It takes about 270,000 bytes with no merges.

check_budget(cells, smallest)
check_budget(cells, 180_000)
