#!/usr/bin/env python3
"""Checks that 49 million cells give the untuned program's answers, on one core and on all.

Then it shrinks them in 255 zones, and checks the drifts, the report and some pieces from outside.
Last, it sweeps them.
"""
import hashlib
import os
import pathlib
import re
import subprocess
import sys

BENCH = pathlib.Path(__file__).resolve().parent.parent / "bench"


def digest(name):
    return hashlib.sha256(pathlib.Path(name).read_bytes()).hexdigest()[:16]


def run(cores, exit_code, *arguments):
    command = [os.environ["PROGRAM"], *map(str, arguments)]
    done = subprocess.run(command, capture_output=True, text=True, env=os.environ | cores)
    assert done.returncode == exit_code, done
    return done


with open("in.pgm", "wb") as file:
    subprocess.run([sys.executable, BENCH / "whole_district.py", "7000"], stdout=file, check=True)
assert digest("in.pgm") == "5c980b1bab36e721", "the generator has changed"

shrink = ["shrink", "in.pgm", "--rules", BENCH / "whole_district.rules", "-o", "packed", "--budget"]
for cores in [{}, {"STET_CORES": "1"}]:
    assert "the map needs 1294917 bytes" in run(cores, 1, *shrink, 1000).stderr

    assert run(cores, 0, *shrink, 1_337_488).stdout.startswith(
        "bytes: 1,337,487 (2,229,148 with no merges)\n"
        "merges: 455,785\n"
        "cells changed: 1,343,391 of 49,000,000\n"
    )
    assert digest("packed") == "d6009fdf8cc9a59e"

    run(cores, 0, "unpack", "packed", "-o", "out.pgm")
    assert digest("out.pgm") == "bae4a3817874c2d2"

HEADER = b"P5\n7000 7000\n255\n"
pathlib.Path("zones.pgm").write_bytes(HEADER + b"\7" * 7000**2)
run({}, 0, *shrink, 1_337_488, "--zones", "zones.pgm")
run({}, 0, "cut", "packed", "--zones", "zones.pgm", "--zone", 7, "-o", "piece")
assert digest("packed") == digest("piece") == "d6009fdf8cc9a59e"

with open("zones.pgm", "wb") as file:
    subprocess.run([sys.executable, BENCH / "blocks.py", "7000"], stdout=file, check=True)
report = run({}, 0, *shrink, 1_337_488, "--zones", "zones.pgm").stdout.replace(",", "")
assert os.path.getsize("packed") <= 1_337_488
run({}, 0, "unpack", "packed", "-o", "out.pgm")
maps = [pathlib.Path(name).read_bytes().removeprefix(HEADER) for name in ["in.pgm", "out.pgm"]]

for zone, table in zip(range(1, 256), report.split("\n\n")[2:], strict=True):
    down, across = divmod(zone - 1, 15)
    xs = [x for x in range(7000) if 15 * x // 7000 == across]
    starts = [7000 * y + xs[0] for y in range(7000) if 17 * y // 7000 == down]
    original, shipped = [b"".join(cells[at : at + len(xs)] for at in starts) for cells in maps]
    assert re.match(rf"zone {zone}: \d+ of {len(original)} cells changed\n", table)
    for crop in range(1, 9):
        before, after = original.count(crop), shipped.count(crop)
        assert abs(after - before) * 50 <= before, (zone, crop)
        row = table.splitlines()[2 + crop].split()
        assert [int(row[k]) for k in [1, 4, 6]] == [before, after, before // 50], table

    if zone in [1, 128, 255]:
        run({}, 0, "cut", "packed", "--zones", "zones.pgm", "--zone", zone, "-o", "piece")
        run({}, 0, "unpack", "piece", "-o", "piece.pgm")
        header = b"P5\n%d %d\n255\n" % (len(xs), len(starts))
        assert pathlib.Path("piece.pgm").read_bytes() == header + shipped

# A sweep makes the same merges whatever the budget, and however many cores there are.
pathlib.Path("rules").write_text((BENCH / "whole_district.rules").read_text() + "sweep 2\n")
sweep = ["shrink", "in.pgm", "--rules", "rules", "--zones", "zones.pgm", "-o", "packed", "--budget"]
report = run({}, 0, *sweep, 9_999_999).stdout
swept = re.search(r"\(2,229,148 with no merges\)\nmerges: ([\d,]+) \(\1 by the sweep\)\n", report)[1]
assert os.path.getsize("packed") < 2_000_000

digests = set()
for cores in [{}, {"STET_CORES": "1"}]:
    assert f" ({swept} by the sweep)\n" in run(cores, 0, *sweep, 1_337_488).stdout
    assert os.path.getsize("packed") <= 1_337_488
    digests.add(digest("packed"))
assert len(digests) == 1

# If fallow may not change, the specks that it absorbs can go no further.
table = pathlib.Path("rules").read_text()
pathlib.Path("rules").write_text(re.sub(r"allow fallow .*", "", table))
for zones in [[], ["--zones", "zones.pgm"]]:
    options = ["--rules", "rules", *zones, "--budget", 1_600_000]
    run({}, 0, "shrink", "in.pgm", *options, "-o", "packed")
    assert os.path.getsize("packed") <= 1_600_000
