#!/usr/bin/env python3
"""Follows the example in README.md. Its commands and what they print are read from that page."""
import re
import subprocess
import sys
import textwrap
from pathlib import Path

sys.dont_write_bytecode = True
from drive import state
from keeper import CLEAR, DOWN, type_keys

README = (Path(__file__).parent.parent / "README.md").read_text()
EXAMPLE = README.split("\n## An example\n")[1].split("\n## ")[0]
BLOCKS = [textwrap.dedent(it) for it in re.findall(r"(?:^    .*\n)+", EXAMPLE, re.M)]
_BUILD, MAKE_DRIVE, _OUTLINE, RUN_PLAN, PLAN_PRINTS, RUN_UNDO, UNDO_PRINTS = BLOCKS


def printed_by(commands):
    return subprocess.check_output(["sh", "-ec", commands], stderr=subprocess.STDOUT, text=True)


assert printed_by(MAKE_DRIVE) == ""
first = state()

type_keys(["listing.txt"], f"{DOWN}g{DOWN}g/draft\rr{CLEAR}final.doc\rswq")
assert state() == first
assert printed_by(RUN_PLAN) == PLAN_PRINTS
assert printed_by(RUN_UNDO) == UNDO_PRINTS and state() == first
