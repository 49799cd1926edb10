#!/usr/bin/env python3
"""Checks that 49 million cells give the untuned program's answers, on one core and on all.

Then it shrinks them in 255 zones, and checks the drifts, the report and some pieces from outside.
Last, it sweeps them.
"""
import hashlib
import re
import subprocess
import sys

sys.dont_write_bytecode = True
from program import ROOT, Inputs, Program, cells_of, pgm

ALL_CORES, ONE_CORE = Program(), Program(cores=1)
SIDE = 7000
BUDGET = 1_337_488  # 60% of the size with no merges
SHRUNK_DIGEST = "d6009fdf8cc9a59e"


def digest(contents):
    return hashlib.sha256(contents).hexdigest()[:16]


def generated(script):
    return subprocess.check_output([sys.executable, ROOT / "bench" / script, str(SIDE)])


def check_known_answers(cropmap, district):
    assert cropmap.size_in_refusal(district, 1000) == 1_294_917

    shrunk = cropmap.shrink(district, BUDGET)
    assert shrunk.report.startswith(
        "bytes: 1,337,487 (2,229,148 with no merges)\n"
        "merges: 455,785\n"
        "cells changed: 1,343,391 of 49,000,000\n"
    )
    assert digest(shrunk.file) == SHRUNK_DIGEST
    assert digest(cropmap.unpack(shrunk.file)) == "bae4a3817874c2d2"


def check_one_zone_changes_nothing(district):
    zones = pgm(SIDE, SIDE, b"\7" * SIDE**2)
    packed = ALL_CORES.shrink(district.with_zones(zones), BUDGET).file
    assert digest(packed) == digest(ALL_CORES.cut(packed, zones, 7)) == SHRUNK_DIGEST


def block_of(zone, cells):
    """Returns the width, the height and the cells of one of blocks.py's zones."""
    down, across = divmod(zone - 1, 15)
    xs = [x for x in range(SIDE) if 15 * x // SIDE == across]
    starts = [SIDE * y + xs[0] for y in range(SIDE) if 17 * y // SIDE == down]
    return len(xs), len(starts), b"".join(cells[at : at + len(xs)] for at in starts)


def check_drifts_and_table(zone, table, original, shipped):
    assert re.match(rf"zone {zone}: \d+ of {len(original)} cells changed\n", table)
    for crop in range(1, 9):
        before, after = original.count(crop), shipped.count(crop)
        assert abs(after - before) * 50 <= before, (zone, crop)
        row = table.splitlines()[2 + crop].split()
        assert [int(row[k]) for k in [1, 4, 6]] == [before, after, before // 50], table


def check_each_zone(zoned):
    shrunk = ALL_CORES.shrink(zoned, BUDGET)
    original = cells_of(zoned.map, SIDE, SIDE)
    shipped = cells_of(ALL_CORES.unpack(shrunk.file), SIDE, SIDE)
    tables = shrunk.report.replace(",", "").split("\n\n")[2:]
    for zone, table in zip(range(1, 256), tables, strict=True):
        _, _, before = block_of(zone, original)
        width, height, after = block_of(zone, shipped)
        check_drifts_and_table(zone, table, before, after)
        if zone in [1, 128, 255]:
            piece = ALL_CORES.cut(shrunk.file, zoned.zones, zone)
            assert ALL_CORES.unpack(piece) == pgm(width, height, after)


def check_sweep_ignores_budget_and_cores(zoned):
    inputs = zoned.with_sweep(2)
    swept = ALL_CORES.shrink(inputs, 9_999_999)
    pattern = r"\(2,229,148 with no merges\)\nmerges: ([\d,]+) \(\1 by the sweep\)\n"
    swept_count = re.search(pattern, swept.report)[1]
    assert len(swept.file) < 2_000_000

    on_all, on_one = ALL_CORES.shrink(inputs, BUDGET), ONE_CORE.shrink(inputs, BUDGET)
    assert f" ({swept_count} by the sweep)\n" in on_all.report
    assert on_one == on_all


def check_sweep_with_fixed_fallow(district):
    """If fallow may not change, the specks that it absorbs can go no further."""
    rules = re.sub(r"allow fallow .*", "", district.rules)
    ALL_CORES.shrink(Inputs(district.map, rules, district.zones).with_sweep(2), 1_600_000)


def main():
    rules = (ROOT / "bench/whole_district.rules").read_text()
    district = Inputs(generated("whole_district.py"), rules)
    assert digest(district.map) == "5c980b1bab36e721", "the generator has changed"
    zoned = district.with_zones(generated("blocks.py"))

    check_known_answers(ALL_CORES, district)
    check_known_answers(ONE_CORE, district)
    check_one_zone_changes_nothing(district)
    check_each_zone(zoned)
    check_sweep_ignores_budget_and_cores(zoned)
    check_sweep_with_fixed_fallow(district)
    check_sweep_with_fixed_fallow(zoned)


main()
