#!/usr/bin/env python3
"""Runs each kind of step on a drive that has changed since it was listed, in each way that makes
the step unsafe. The script has to stop there, and leave the drive as it found it."""
import os
import sys

sys.dont_write_bytecode = True
from cases import case
from drive import (
    CARRY_ON, GO_BACK, advice_in, expect_stop, files, fill, forget_runs, run, set_up, state,
    write_scripts)
from samples import THREE_RENAMES

LISTED = {"from": None, "from/item": "the item", "from/empty": None, "to": None, "zz": None}
FOLDER, FILE = None, "precious"

# One link leads off the drive, to a folder in which every step would work.
OFF_DRIVE, ELSEWHERE = os.path.abspath("elsewhere"), {"item": "another item", "empty": None}
LINK_TO_FOLDER, BROKEN_LINK = f"-> {OFF_DRIVE}", "-> nowhere"


def without(gone):
    return {path: it for path, it in LISTED.items() if not f"{path}/".startswith(f"{gone}/")}


def having(path, *things):
    """A drive for each of the things, which has that at the path."""
    return [{**without(path), path: thing} for thing in things]


def lacking_folder(path):
    return [without(path), *having(path, FILE, LINK_TO_FOLDER, BROKEN_LINK)]


def taken(path):
    return having(path, FOLDER, FILE, LINK_TO_FOLDER, BROKEN_LINK)


UNSAFE_DRIVES = {
    ("make_folder", "to/new"): [*taken("to/new"), *lacking_folder("to")],
    ("move", "from/item", "to/new"): [
        *taken("to/new"), *lacking_folder("to"), *lacking_folder("from"), without("from/item")],
    ("move", "from/empty", "to/new"): [*taken("to/new"), *lacking_folder("to")],
    ("remove_folder", "from/empty"): [
        *lacking_folder("from/empty"), *lacking_folder("from"), *taken("from/empty/late")],
}


def expect_no_step(script, changed, *first_step):
    forget_runs()
    fill(changed)
    fill(ELSEWHERE, OFF_DRIVE)
    said = expect_stop(script, *first_step)
    assert "Stopped before step 1 of " in said and GO_BACK not in said, said
    assert state() == changed, (changed, state())
    assert state(OFF_DRIVE) == ELSEWHERE, (changed, state(OFF_DRIVE))


@case
def each_kind_of_step_stops_on_each_drive_where_it_is_unsafe():
    for step, changed_drives in UNSAFE_DRIVES.items():
        # The second step is safe on all of these drives, and mustn't be taken.
        later = ("remove_folder", "zz")
        plan, undo = write_scripts(LISTED, [step, later])
        for changed in changed_drives:
            expect_no_step(plan, changed)

        fill(LISTED)
        run(plan)
        last = state()
        run(undo)
        assert last != LISTED and state() == LISTED, state()

        # The undo begins by making the folder that the plan removed.
        for thing in [FOLDER, FILE]:
            expect_no_step(undo, {**last, "zz": thing}, "1")


@case
def the_link_may_be_any_of_the_folders_on_the_way():
    plan, _ = write_scripts({"a": None, "a/empty": None}, [("make_folder", "a/empty/new")])
    expect_no_step(plan, {"a": LINK_TO_FOLDER})


@case
def a_link_that_is_in_the_listing_is_moved_like_a_file():
    fill(ELSEWHERE, OFF_DRIVE)
    plan, _ = set_up({"link": LINK_TO_FOLDER, "to": None}, [("move", "link", "to/link")])
    run(plan)
    assert state() == {"to": None, "to/link": LINK_TO_FOLDER}, state()


@case
def the_step_for_a_deleted_file_can_be_skipped():
    plan, undo = set_up(THREE_RENAMES.first, THREE_RENAMES.steps)
    run(plan)
    os.remove("drive/y")
    said = expect_stop(undo)
    assert "Stopped before step 2 of 3: y doesn't exist\n" in said, said
    assert advice_in(said) == {CARRY_ON: ("undo-1.sh", 2), GO_BACK: ("plan-1.sh", 3)}, said

    result = run(undo, "3")
    assert (result.stdout, result.stderr) == ("3: move x to a\n", ""), result
    assert state() == files("a", "c"), state()
    assert "0 of 3 steps are in effect" in expect_stop(undo)
