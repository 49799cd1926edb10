#!/usr/bin/env python3
"""Sweeps millions of cells in regular patterns, which has to take seconds and not minutes."""
import sys

sys.dont_write_bytecode = True
from program import ROOT, Inputs, Program, pgm

CROPMAP = Program(timeout=60)
DISTRICT = (ROOT / "example/district.rules").read_text()
ORCHARD = """
other 0 fallow
other 1 mango
other 2 pulses
allow fallow -> mango pulses
allow mango -> fallow pulses
allow pulses -> fallow mango
"""


def tiled(side, tile):
    rows = [(bytes(map(int, row)) * side)[:side] for row in tile.split()]
    return pgm(side, side, b"".join(rows[y % len(rows)] for y in range(side)))


def check_sweeps_are_quick():
    for tile, rules in [("12 0", ORCHARD), ("12220 21202", DISTRICT)]:
        inputs = Inputs(tiled(2000, tile), rules).with_sweep(1)
        CROPMAP.shrink(inputs, CROPMAP.size_in_refusal(inputs))

    CROPMAP.shrink(Inputs(tiled(1000, "12 0"), ORCHARD).with_sweep(1), 100)


def check_sizes_in_readme():
    inputs = Inputs(tiled(1000, "12220 21202"), DISTRICT)
    assert CROPMAP.size_in_refusal(inputs) == 105
    assert CROPMAP.size_in_refusal(inputs.with_sweep(1)) == 7325


check_sweeps_are_quick()
check_sizes_in_readme()
