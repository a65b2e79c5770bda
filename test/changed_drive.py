#!/usr/bin/env python3
"""Runs each kind of step on a drive that has changed since it was listed, in each way that makes
the step unsafe. The script has to stop there, and leave the drive as it found it."""
import sys

sys.dont_write_bytecode = True
from drive import fill, run, state, write_scripts

LISTED = {"from": None, "from/item": "the item", "from/empty": None, "to": None, "zz": None}
FOLDER, FILE = None, "precious"
LINK_TO_FOLDER, BROKEN_LINK = "-> ../zz", "-> nowhere"


def without(gone):
    return {path: it for path, it in LISTED.items() if not f"{path}/".startswith(f"{gone}/")}


def having(path, *things):
    """A drive for each of the things, which has that at the path."""
    return [{**without(path), path: thing} for thing in things]


def lacking_folder(path):
    return [without(path), *having(path, FILE, BROKEN_LINK)]


def taken(path):
    return having(path, FOLDER, FILE, LINK_TO_FOLDER, BROKEN_LINK)


CASES = {
    ("make_folder", "to/new"): [*taken("to/new"), *lacking_folder("to")],
    ("move", "from/item", "to/item"): [
        *taken("to/item"), *lacking_folder("to"), *lacking_folder("from"), without("from/item")],
    ("move", "from/empty", "to/empty"): [*taken("to/empty"), *lacking_folder("to")],
    ("remove_folder", "from/empty"): [
        *lacking_folder("from/empty"), *lacking_folder("from"),
        *having("from/empty", LINK_TO_FOLDER), *taken("from/empty/late")],
}


def expect_stop(script, changed):
    fill(changed)
    advice = run(script, exit_code=1)
    assert "Stopped before step 1 of " in advice and "To go back" not in advice, advice
    assert state() == changed, (changed, state())


for step, changed_drives in CASES.items():
    # The second step is safe on all of these drives, and mustn't be taken.
    later = ("remove_folder", "zz")
    plan, undo = write_scripts(LISTED, [step, later])
    for changed in changed_drives:
        expect_stop(plan, changed)

    fill(LISTED)
    run(plan)
    last = state()
    run(undo)
    assert last != LISTED and state() == LISTED, state()

    # The undo begins by making the folder that the plan removed.
    for thing in [FOLDER, FILE]:
        expect_stop(undo, {**last, "zz": thing})
