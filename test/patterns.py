#!/usr/bin/env python3
"""Sweeps millions of cells in regular patterns, which has to take seconds and not minutes."""
import os
import pathlib
import re
import subprocess

EXAMPLE = pathlib.Path(__file__).resolve().parent.parent / "example"
DISTRICT = (EXAMPLE / "district.rules").read_text()
ORCHARD = """
other 0 fallow
other 1 mango
other 2 pulses
allow fallow -> mango pulses
allow mango -> fallow pulses
allow pulses -> fallow mango
"""


def write_inputs(side, tile, rules):
    rows = [(bytes(map(int, row)) * side)[:side] for row in tile.split()]
    cells = b"".join(rows[y % len(rows)] for y in range(side))
    pathlib.Path("map").write_bytes(b"P5 %d %d 255 " % (side, side) + cells)
    pathlib.Path("rules").write_text(rules)


def shrink(exit_code, budget):
    command = [os.environ["PROGRAM"], *f"shrink map --rules rules -o out --budget {budget}".split()]
    done = subprocess.run(command, capture_output=True, text=True, timeout=60)
    assert done.returncode == exit_code, done
    assert exit_code != 0 or os.path.getsize("out") <= budget
    return done


def smallest_size():
    return int(re.search(r"no permitted merge remains, .* needs (\d+)", shrink(1, 0).stderr)[1])


for tile, rules in [("12 0", ORCHARD), ("12220 21202", DISTRICT)]:
    write_inputs(2000, tile, rules + "sweep 1")
    shrink(0, smallest_size())

write_inputs(1000, "12 0", ORCHARD + "sweep 1")
shrink(0, 100)

# README.md gives these sizes.
for sweep, size in [("", 105), ("sweep 1", 7325)]:
    write_inputs(1000, "12220 21202", DISTRICT + sweep)
    assert smallest_size() == size
