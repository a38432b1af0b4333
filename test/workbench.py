"""Runs the built program for the scripts in this folder, and reads what it writes."""
import csv
import json
import os
import re
import subprocess
from pathlib import Path
from typing import NamedTuple


class Setting(NamedTuple):
    limits: tuple = ()
    active: int | None = None
    rotate: int | None = None

    def flags(self):
        limits = ["--limits", ",".join(map(str, self.limits))] if self.limits else []
        passive = ["--active", str(self.active), "--rotate", str(self.rotate)]
        return limits + passive if self.active else limits

    def name(self):
        return " ".join(self.flags()) or "plain queue"


class Output(NamedTuple):
    report: str
    trace: bytes | None


def describe(counts, prices=(150, 37, 16, 9), **workload):
    """Returns a description, with a level for each of `counts`."""
    levels = [
        {"name": "level_" + "abcd"[index], "count": count, "transfer_ns": prices[index]}
        for index, count in enumerate(counts)
    ]
    return {"machine": levels, "workload": workload}


def nearby(command, description, *flags, is_traced=False, exit_code=0):
    Path("machine.json").write_text(json.dumps(description))
    trace = Path("trace.csv")
    trace.unlink(missing_ok=True)
    if is_traced:
        flags += ("--trace", trace)
    arguments = [os.environ["PROGRAM"], command, "machine.json", *map(str, flags)]
    result = subprocess.run(arguments, capture_output=True, text=True, timeout=600)
    assert result.returncode == exit_code, (description, arguments, result.stderr)
    return Output(result.stdout, trace.read_bytes() if trace.exists() else None)


def read_report(report):
    """Returns the report's paragraphs, each as rows of cells."""
    paragraphs = report.split("\n\n")
    return [[re.split(r"  +", line) for line in part.splitlines()] for part in paragraphs]


def read_trace(trace):
    """Returns the turns, each as a dict of its columns. `lines` has the lines that it wrote."""

    def lines(cell):
        return [int(line) for line in cell.split()]

    parsers = {"lines": lines, "reads": lines, "kind": str}
    return [
        {"reads": [], **{key: parsers.get(key, int)(cell) for key, cell in row.items()}}
        for row in csv.DictReader(trace.decode().splitlines())
    ]
