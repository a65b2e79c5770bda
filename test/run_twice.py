#!/usr/bin/env python3
"""A swap is safe at any time, so only its record can keep it from being run out of turn."""
import os
import sys

sys.dont_write_bytecode = True
from drive import expect_stop, fill, run, state, write_scripts
from samples import SWAP

FIRST, LAST = SWAP.first, SWAP.last

plan, undo = write_scripts(FIRST, SWAP.steps)
fill(FIRST)
assert "0 of 3 steps are in effect" in expect_stop(undo) and state() == FIRST
run(plan)
assert state() == LAST

os.symlink("drive", "link")
for top in [os.path.abspath("drive"), "link"]:
    assert "all 3 steps are in effect" in expect_stop(plan, top=top) and state() == LAST

run(undo)
assert state() == FIRST
expect_stop(undo)
assert state() == FIRST
run(plan)
assert state() == LAST
run(undo)

# Each top folder has its own count, and FIRST_STEP overrides it.
fill(FIRST, "copy")
for top in ["copy", "drive"]:
    run(plan, top=top)
    assert state(top) == LAST

assert "all 3 steps" in expect_stop(plan, "")
run(plan, "1")
assert state() == FIRST

# The record isn't that of a later pair with the same number, even one with the same steps.
for steps, last in [(SWAP.steps, LAST), ([("move", "a", "c")], {"c": "b", "b": "a"})]:
    os.remove(plan)
    os.remove(undo)
    assert write_scripts(FIRST, steps, keep_folder=True) == (plan, undo)
    run(plan)
    assert state() == last, state()
