"""Runs the built program, $PROGRAM, for the scripts in this folder.

Inputs and outputs are values. Each run has a folder of its own, so no check sees another's files.
"""
import os
import pathlib
import re
import subprocess
import tempfile
from dataclasses import dataclass, replace

ROOT = pathlib.Path(__file__).resolve().parent.parent


def pgm(width, height, cells):
    return b"P5\n%d %d\n255\n" % (width, height) + cells


def cells_of(file, width, height):
    """Returns the cells of a PGM file, which has to have this shape."""
    header = pgm(width, height, b"")
    assert file.startswith(header) and len(file) == len(header) + width * height
    return file[len(header):]


@dataclass(frozen=True)
class Inputs:
    """The contents of the files that shrink is given."""

    map: bytes
    rules: str
    zones: bytes | None = None

    def with_sweep(self, size):
        return replace(self, rules=f"{self.rules}\nsweep {size}")

    def with_zones(self, zones):
        return replace(self, zones=zones)


@dataclass(frozen=True)
class Answer:
    file: bytes | None
    report: str
    error: str


@dataclass(frozen=True)
class Program:
    timeout: int | None = None  # in seconds, for each run
    cores: int | None = None

    def shrink(self, inputs, budget):
        """Returns the answer for a budget that has to be met."""
        answer = self._shrink(0, inputs, budget)
        assert len(answer.file) <= budget
        return answer

    def size_in_refusal(self, inputs, budget=0):
        """Returns the size that the map is said to need, for a budget that has to be missed."""
        error = self._shrink(1, inputs, budget).error
        return int(re.search(r"no permitted merge remains, and the map needs (\d+) bytes", error)[1])

    def unpack(self, packed):
        return self._run(0, "unpack packed", packed=packed).file

    def cut(self, packed, zones, zone):
        command = f"cut packed --zones zones --zone {zone}"
        return self._run(0, command, packed=packed, zones=zones).file

    def _shrink(self, exit_code, inputs, budget):
        command = f"shrink map --rules rules --budget {budget}"
        files = {"map": inputs.map, "rules": inputs.rules.encode()}
        if inputs.zones is not None:
            command += " --zones zones"
            files["zones"] = inputs.zones
        return self._run(exit_code, command, **files)

    def _run(self, exit_code, command, **files):
        arguments = [os.path.abspath(os.environ["PROGRAM"]), *command.split(), "-o", "out"]
        env = os.environ | ({"STET_CORES": str(self.cores)} if self.cores else {})
        with tempfile.TemporaryDirectory(dir=".") as folder:
            for name, contents in files.items():
                pathlib.Path(folder, name).write_bytes(contents)
            done = subprocess.run(
                arguments, cwd=folder, env=env, capture_output=True, text=True, timeout=self.timeout
            )
            assert done.returncode == exit_code, done

            out = pathlib.Path(folder, "out")
            assert out.exists() == (exit_code == 0), done
            return Answer(out.read_bytes() if out.exists() else None, done.stdout, done.stderr)
