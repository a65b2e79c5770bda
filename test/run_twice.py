#!/usr/bin/env python3
"""A swap is safe at any time, so only its record can keep it from being run out of turn."""
import os
import subprocess
import sys

sys.dont_write_bytecode = True
from cases import case
from drive import GO_BACK, advice_in, expect_stop, files, fill, run, set_up, state, write_scripts
from samples import SWAP


@case
def the_plan_and_its_undo_run_only_by_turns():
    plan, undo = set_up(SWAP.first, SWAP.steps)
    assert "0 of 3 steps are in effect" in expect_stop(undo) and state() == SWAP.first
    run(plan)
    assert state() == SWAP.last

    os.symlink("drive", "link")
    for top in [os.path.abspath("drive"), "link"]:
        assert "all 3 steps are in effect" in expect_stop(plan, top=top) and state() == SWAP.last

    run(undo)
    assert state() == SWAP.first
    expect_stop(undo)
    assert state() == SWAP.first
    run(plan)
    assert state() == SWAP.last
    run(undo)


@case
def each_top_folder_has_its_own_count_and_a_first_step_overrides_it():
    plan, _ = set_up(SWAP.first, SWAP.steps)
    fill(SWAP.first, "copy")
    for top in ["copy", "drive"]:
        run(plan, top=top)
        assert state(top) == SWAP.last

    assert "all 3 steps" in expect_stop(plan, "")
    run(plan, "1")
    assert state() == SWAP.first


@case
def a_later_pair_with_the_same_number_has_its_own_record_even_with_the_same_steps():
    plan, undo = set_up(SWAP.first, SWAP.steps)
    run(plan)
    for steps, last in [(SWAP.steps, SWAP.first), ([("move", "a", "c")], {"c": "a", "b": "b"})]:
        os.remove(plan)
        os.remove(undo)
        assert write_scripts(SWAP.first, steps, keep_folder=True) == (plan, undo)
        run(plan)
        assert state() == last, state()


@case
def a_plan_of_one_step_runs_once_and_only_from_its_file():
    plan, undo = set_up(files("a"), [("move", "a", "x")])
    with subprocess.Popen(["cat", plan], stdout=subprocess.PIPE) as cat:
        said = expect_stop("-s", stdin=cat.stdout)

    assert said == "Nothing was changed: plan-1.sh has to be run from its file\n", said
    assert "0 of 1 step is in effect" in expect_stop(undo)

    result = run(plan)
    assert (result.stdout, result.stderr) == ("1: move a to x\n", ""), result
    said = expect_stop(plan)
    assert "1 of 1 step is in effect" in said, said
    assert advice_in(said) == {GO_BACK: ("undo-1.sh", 1)} and state() == {"x": "a"}, said
