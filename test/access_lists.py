#!/usr/bin/env python3
"""With an access list, a mode's middle digit is the most that the list may give, and not what the
folder's group has. So the same mode without that list can let in people who were kept out."""
import os
import stat
import struct
import sys
from pathlib import Path

sys.dont_write_bytecode = True
from drive import fill, run, state, write_scripts

# Linux keeps a folder's own list, and the one that it hands down, in these attributes.
OWN, DEFAULT = "system.posix_acl_access", "system.posix_acl_default"


def set_list(path, kind, user=7, group=0, others=0):
    """Gives everything to the owner, and these permissions to user 1234, the group and others."""
    entries = [(1, 7, -1), (2, user, 1234), (4, group, -1), (16, 7, -1), (32, others, -1)]
    os.setxattr(path, kind, b"\2\0\0\0" + b"".join(struct.pack("<HHi", *it) for it in entries))


def mode(path):
    return stat.S_IMODE(os.stat(path).st_mode)


try:
    fill({})
    set_list("drive", OWN)
except (AttributeError, OSError):
    Path(os.environ["SKIP_FILE"]).write_text("this system or disk has no Linux access lists")
    sys.exit()

FIRST = {"HR": None, "HR/pay.xls": "HR/pay.xls", "Staff": None, "Staff/list.doc": "Staff/list.doc"}
plan, undo = write_scripts(FIRST, [
    ("move", "HR/pay.xls", "Staff/pay.xls"), ("remove_folder", "HR")])

for listed, old_mode, new_mode in [
        (("drive/HR", OWN), 0o2770, 0o2700), (("drive", DEFAULT), 0o770, 0o700),
        (None, 0o770, 0o770)]:
    fill(FIRST)
    if listed:
        set_list(*listed)

    os.chmod("drive/HR", old_mode)
    assert run(plan) == ""
    said = run(undo)
    assert mode("drive/HR") == new_mode and state() == FIRST, oct(mode("drive/HR"))
    assert said.startswith(f"Warning: HR had mode {old_mode:o}") if listed else said == "", said
