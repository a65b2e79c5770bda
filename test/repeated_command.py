#!/usr/bin/env python3
"""Repeats a command to carry on, after it has taken a step and stopped again."""
import os
import sys
from pathlib import Path

sys.dont_write_bytecode = True
from drive import GO_BACK, expect_stop, fill, follow, run, state, steps_in, write_scripts

FIRST, LAST = {"a": "a", "b": "b", "c": "c"}, {"x": "a", "y": "b", "z": "c"}
plan, undo = write_scripts(FIRST, [("move", "a", "x"), ("move", "b", "y"), ("move", "c", "z")])


def repeat_from_step_2(script):
    """Returns what the repeated command said."""
    in_the_way = [Path("drive", new) for _, _, new in steps_in(script)[1:]]
    for path in in_the_way:
        path.touch()

    assert "before step 2 " in expect_stop(script)
    os.remove(in_the_way[0])
    assert "before step 3 " in expect_stop(script, "2")
    os.remove(in_the_way[1])
    return expect_stop(script, "2")


fill(FIRST)
said = repeat_from_step_2(plan)
assert "b doesn't exist" in said and "2 of 3 steps are in effect" in said, said
assert "To carry on: sh plan-1.sh TOP_FOLDER 3\nTo go back: sh undo-1.sh TOP_FOLDER 2\n" in said
follow(said, GO_BACK)
assert state() == FIRST, state()

run(plan)
said = repeat_from_step_2(undo)
assert "y doesn't exist" in said and "1 of 3 steps is in effect" in said, said
assert "To carry on: sh undo-1.sh TOP_FOLDER 3\nTo go back: sh plan-1.sh TOP_FOLDER 2\n" in said
follow(said, GO_BACK)
assert state() == LAST, state()
