#!/usr/bin/env python3
"""Checks that 49 million cells give the untuned program's answers, on one core and on all."""
import hashlib
import os
import pathlib
import subprocess
import sys

BENCH = pathlib.Path(__file__).resolve().parent.parent / "bench"


def digest(name):
    return hashlib.sha256(pathlib.Path(name).read_bytes()).hexdigest()[:16]


def run(cores, exit_code, *arguments):
    command = [os.environ["PROGRAM"], *map(str, arguments)]
    done = subprocess.run(command, capture_output=True, text=True, env=os.environ | cores)
    assert done.returncode == exit_code, done
    return done


with open("in.pgm", "wb") as file:
    subprocess.run([sys.executable, BENCH / "whole_district.py", "7000"], stdout=file, check=True)
assert digest("in.pgm") == "5c980b1bab36e721", "the generator has changed"

shrink = ["shrink", "in.pgm", "--rules", BENCH / "whole_district.rules", "-o", "packed", "--budget"]
for cores in [{}, {"STET_CORES": "1"}]:
    assert "the map needs 1294917 bytes" in run(cores, 1, *shrink, 1000).stderr

    assert run(cores, 0, *shrink, 1_337_488).stdout.startswith(
        "bytes: 1,337,487 (2,229,148 with no merges)\n"
        "merges: 455,785\n"
        "cells changed: 1,343,391 of 49,000,000\n"
    )
    assert digest("packed") == "d6009fdf8cc9a59e"

    run(cores, 0, "unpack", "packed", "-o", "out.pgm")
    assert digest("out.pgm") == "bae4a3817874c2d2"
