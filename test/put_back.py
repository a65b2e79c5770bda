#!/usr/bin/env python3
"""Puts items back in the built program, and runs the scripts that it writes on real files."""
import sys
from pathlib import Path

sys.dont_write_bytecode = True
from cases import case
from drive import fill, list_drive, run, state, steps_in
from keeper import find, merge, type_keys


def expect_pair(number, step_count, listed, result):
    fill(listed)
    assert len(steps_in(f"plan-{number}.sh")) == step_count
    run(f"plan-{number}.sh")
    assert state() == result, state()
    run(f"undo-{number}.sh")
    assert state() == listed, state()


@case
def an_item_that_an_earlier_session_moved_goes_back():
    listed = {"Archive": None, "a.doc": "a", "b.doc": "b"}
    list_drive(listed)
    type_keys(["listing.txt"], f"{find('a.doc')}  {find('Archive')}mwq")
    type_keys(["listing.txt", "--resume", "plan-1.sh"], f"{find('b.doc')}bqw")
    expect_pair(2, 1, listed, {"Archive": None, "Archive/a.doc": "a", "b.doc": "b"})


@case
def a_folder_that_an_earlier_session_merged_away_is_made_again_so_the_plan_leaves_it_alone():
    listed = {"HR": None, "HR/pay": "pay", "HR/rota": "rota", "Staff": None}
    list_drive(listed)
    type_keys(["listing.txt"], f"{merge('HR', 'Staff')}wq")
    type_keys(["listing.txt", "--resume", "plan-1.sh"], f"{find('pay')}bwq")
    expect_pair(2, 1, listed, {"HR": None, "HR/pay": "pay", "Staff": None, "Staff/rota": "rota"})
    assert "# merged" not in Path("plan-2.sh").read_text()
