#!/usr/bin/env python3
"""Puts items back in the built program, and runs the scripts that it writes on real files."""
import sys
from pathlib import Path

sys.dont_write_bytecode = True
from drive import fill, list_drive, run, state, steps_in
from keeper import find, merge, type_keys

listed = {"Archive": None, "a.doc": "a", "b.doc": "b"}
fill(listed)
list_drive(listed)


def expect_pair(number, step_count, result):
    assert len(steps_in(f"plan-{number}.sh")) == step_count
    run(f"plan-{number}.sh")
    assert state() == result, state()
    run(f"undo-{number}.sh")
    assert state() == listed, state()


type_keys(["listing.txt"], f"{find('a.doc')}  {find('Archive')}mwq")
type_keys(["listing.txt", "--resume", "plan-1.sh"], f"{find('b.doc')}bqw")
expect_pair(2, 1, {"Archive": None, "Archive/a.doc": "a", "b.doc": "b"})

# The folder that an earlier session merged away is made again, so the plan leaves it alone.
listed = {"HR": None, "HR/pay": "pay", "HR/rota": "rota", "Staff": None}
fill(listed)
list_drive(listed)
type_keys(["listing.txt"], f"{merge('HR', 'Staff')}wq")
type_keys(["listing.txt", "--resume", "plan-3.sh"], f"{find('pay')}bwq")
expect_pair(4, 1, {"HR": None, "HR/pay": "pay", "Staff": None, "Staff/rota": "rota"})
assert "# merged" not in Path("plan-4.sh").read_text()
