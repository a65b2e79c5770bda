#!/usr/bin/env python3
"""Runs copies of a script that have lost their ends. None of them may change the drive."""
import sys
from pathlib import Path

sys.dont_write_bytecode = True
from drive import fill, run, state, write_scripts

FIRST = {"Archive": None, "report.doc": "report.doc"}
plan, undo = write_scripts(FIRST, [("move", "report.doc", "Archive/report.doc")])
fill(FIRST)
Path("plans/cut.sh").write_bytes(Path(plan).read_bytes().removesuffix(b"ort.doc\n"))
assert "incomplete" in run("plans/cut.sh", exit_code=1)
assert state() == FIRST, state()
