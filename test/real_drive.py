#!/usr/bin/env python3
"""Plans a rearrangement in the built program, and runs the scripts that it writes on real files."""
import os
import subprocess
import sys
from pathlib import Path

sys.dont_write_bytecode = True
from cases import case
from drive import CARRY_ON, GO_BACK, close_output, expect_stop, files, fill, follow, run, state
from keeper import find, merge, rename, type_keys

HOSTILE = "-rf it's $(touch pwned) `x` \"é\" \\*"

# Each file's path at first, which is also its contents, and its path at last.
FILES = {
    "draft.doc": "final.doc",
    "final.doc": "draft.doc",
    "readme": "README",
    "Clients/list": "Acme/Clients/list",
    "Clients/Acme/invoice": "Acme/invoice",
    "Photos/2019/beach.jpg": "Photos/2019/beach.jpg",
    "Pictures/2019/Beach.JPG": "Photos/2019/Beach (2).JPG",
    "Pictures/cat": "Photos/cat",
    HOSTILE: f"-new/{HOSTILE}",
}
FIRST = {
    **dict.fromkeys(["Clients", "Clients/Acme", "Photos", "Photos/2019", "Pictures"]),
    **dict.fromkeys(["Pictures/2019", "empty"]),
    **files(*FILES),
}
LAST = {
    **dict.fromkeys(["-new", "Acme", "Acme/Clients", "Photos", "Photos/2019"]),
    **{to: origin for origin, to in FILES.items()},
}


def plan_by_keys():
    """Fills the drive, lists it and plans. Returns the plan and its undo."""
    fill(FIRST)

    # This is the command that README.md gives. A shared drive is often reached by a link.
    os.symlink("drive", "share")
    subprocess.run(
        r"find -H share -mindepth 1 -type d -printf '%P/\n' -o -printf '%P\n' > listing.txt",
        shell=True, check=True)

    type_keys(["listing.txt"], "".join([
        rename("draft", "final.doc"), "s",
        rename("readme", "README"),
        find("Clients"), "m", find("Acme"), "m",
        merge("Pictures", "Photos"), "a",
        find("empty"), "d",
        find("pwned"), " \x1b[Hn-new\r", "m",
        "wq",
    ]))
    assert state() == FIRST, "planning touched the drive"
    return "plan-1.sh", "undo-1.sh"


@case
def the_plan_gives_the_tree_and_its_undo_the_listing_even_if_no_step_can_be_printed():
    plan, undo = plan_by_keys()
    for before_starting in [None, close_output]:
        run(plan, preexec_fn=before_starting)
        assert state() == LAST, state()
        run(undo)
        assert state() == FIRST, state()


@case
def a_first_step_has_to_be_one_of_the_steps():
    plan, _ = plan_by_keys()
    for step in ["0", "x", "999"]:
        assert "usage" in run(plan, step, exit_code=2).stderr


@case
def a_late_file_stops_a_move_onto_it_or_the_removal_of_its_folder():
    plan, undo = plan_by_keys()
    for intruder in ["Photos/cat", "Pictures/2019/late"]:
        Path("drive", intruder).write_text("precious")
        follow(expect_stop(plan), GO_BACK, ".")
        assert state() == {**FIRST, intruder: "precious"}, state()

        said = expect_stop(plan)
        os.remove(f"drive/{intruder}")
        follow(said, CARRY_ON, ".")
        assert state() == LAST, state()
        run(undo)


@case
def a_link_is_not_overwritten_even_if_it_leads_nowhere():
    plan, _ = plan_by_keys()
    os.symlink("nowhere", "drive/Photos/cat")
    assert "Photos/cat already exists" in expect_stop(plan)
    assert os.readlink("drive/Photos/cat") == "nowhere"
