#!/usr/bin/env python3
"""A folder that the plan removed has to come back as private as it was."""
import os
import shutil
import stat
import sys

sys.dont_write_bytecode = True
from drive import fill, run, state, write_scripts

os.umask(0o022)
FIRST = {"HR": None, "HR/pay.xls": "HR/pay.xls", "Staff": None, "Staff/list.doc": "Staff/list.doc"}
plan, undo = write_scripts(FIRST, [
    ("move", "HR/pay.xls", "Staff/pay.xls"), ("remove_folder", "HR")])


def permissions(path):
    found = os.stat(path)
    return stat.S_IMODE(found.st_mode), found.st_uid, found.st_gid


fill(FIRST)
for mode in [0o2770, 0o700]:
    os.chmod("drive/HR", mode)
    assert run(plan) == "" and run(undo) == ""
    assert permissions("drive/HR")[0] == mode and state() == FIRST, permissions("drive/HR")

# Away from its record, the undo doesn't know that the plan has run, or what HR was like.
run(plan)
last = state()
os.mkdir("alone")
shutil.copy(undo, "alone")
run("undo-1.sh", top="../drive", cwd="alone", exit_code=1)
assert state() == last
assert "Warning: HR " in run("undo-1.sh", "1", top="../drive", cwd="alone") and state() == FIRST
