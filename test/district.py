#!/usr/bin/env python3
"""Runs the built program on millions of cells, and checks its rules and its report from outside."""
import re
import sys
from collections import Counter

sys.dont_write_bytecode = True
from program import ROOT, Inputs, Program, cells_of, pgm

sys.path.insert(0, str(ROOT / "example"))
from make_district import district

CROPMAP = Program(timeout=30)
SIDE = 3000

# These repeat district.rules.
NAMES = {0: "fallow", 1: "rice", 2: "cotton", 3: "soybean", 4: "water", 9: "pest"}
DRIFT_PERCENTS = {1: 2, 2: 2, 3: 5}
MAY_BECOME = {0: [1, 2, 3], 1: [0, 2, 3], 2: [0, 1, 3], 3: [0, 2], 4: [], 9: []}


def check_budget(inputs, budget):
    shrunk = CROPMAP.shrink(inputs, budget)
    assert len(shrunk.file) >= budget - 20
    report = shrunk.report.replace(",", "")
    original = cells_of(inputs.map, SIDE, SIDE)
    shipped = cells_of(CROPMAP.unpack(shrunk.file), SIDE, SIDE)

    changes = Counter((old, new) for old, new in zip(original, shipped) if old != new)
    assert all(new in MAY_BECOME[old] for old, new in changes), changes
    for crop, percent in DRIFT_PERCENTS.items():
        before, after = original.count(crop), shipped.count(crop)
        assert abs(after - before) * 100 <= before * percent, NAMES[crop]

    for kind, name in NAMES.items():
        lost = sum(count for (old, _), count in changes.items() if old == kind)
        gained = sum(count for (_, new), count in changes.items() if new == kind)
        row = rf"\n{name} +{original.count(kind)} +{lost} +{gained} +{shipped.count(kind)} "
        assert re.search(row, report), (row, report)


def main():
    inputs = Inputs(pgm(SIDE, SIDE, district(SIDE)), (ROOT / "example/district.rules").read_text())
    smallest = CROPMAP.size_in_refusal(inputs, 1000)
    assert smallest < 100_000  # It takes about 270,000 bytes with no merges.

    check_budget(inputs, smallest)
    check_budget(inputs, 180_000)


main()
