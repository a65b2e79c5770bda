#!/usr/bin/env python3
"""Repeats a command to carry on, after it has taken a step and stopped again."""
import os
import sys
from pathlib import Path

sys.dont_write_bytecode = True
from cases import case
from drive import GO_BACK, expect_stop, follow, run, set_up, state, steps_in
from samples import THREE_RENAMES


def repeat_from_step_2(script):
    """Returns what the repeated command said."""
    in_the_way = [Path("drive", new) for _, _, new in steps_in(script)[1:]]
    for path in in_the_way:
        path.touch()

    assert "before step 2 " in expect_stop(script)
    os.remove(in_the_way[0])
    assert "before step 3 " in expect_stop(script, "2")
    os.remove(in_the_way[1])
    return expect_stop(script, "2")


@case
def the_plan_goes_back_from_where_the_drive_is():
    plan, _ = set_up(THREE_RENAMES.first, THREE_RENAMES.steps)
    said = repeat_from_step_2(plan)
    assert "b doesn't exist" in said and "2 of 3 steps are in effect" in said, said
    assert "To carry on: sh plan-1.sh TOP_FOLDER 3\nTo go back: sh undo-1.sh TOP_FOLDER 2\n" in said
    follow(said, GO_BACK)
    assert state() == THREE_RENAMES.first, state()


@case
def the_undo_goes_back_from_where_the_drive_is():
    plan, undo = set_up(THREE_RENAMES.first, THREE_RENAMES.steps)
    run(plan)
    said = repeat_from_step_2(undo)
    assert "y doesn't exist" in said and "1 of 3 steps is in effect" in said, said
    assert "To carry on: sh undo-1.sh TOP_FOLDER 3\nTo go back: sh plan-1.sh TOP_FOLDER 2\n" in said
    follow(said, GO_BACK)
    assert state() == THREE_RENAMES.last, state()
