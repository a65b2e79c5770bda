#!/usr/bin/env python3
"""Tries a pair's record where it's hard to keep: it can't be written, things move, or runs meet."""
import os
import resource
import shutil
import subprocess
import sys
from pathlib import Path

sys.dont_write_bytecode = True
from cases import case
from drive import (
    CARRY_ON, expect_stop, fill, follow, launch, result_of, run, set_up, stand_in, state,
    write_scripts)
from samples import SWAP


def records(folder="plans"):
    return [path for path in Path(folder).iterdir() if path.suffix != ".sh"]


@case
def a_refused_run_writes_nothing_and_another_writes_only_beside_the_scripts():
    plan, undo = set_up(SWAP.first, SWAP.steps)
    before = set(os.listdir())
    expect_stop(undo)
    assert records() == []
    run(plan)
    assert len(records()) == 1 and set(os.listdir()) == before and state() == SWAP.last


@case
def the_record_is_found_by_any_path_to_the_script_and_after_the_top_folder_is_renamed():
    plan, _ = set_up(SWAP.first, SWAP.steps)
    run(plan)
    os.symlink(plan, "link.sh")
    os.rename("drive", "renamed")
    for script, folder in [("link.sh", "."), ("plan-1.sh", "plans"), (os.path.abspath(plan), "/")]:
        assert "all 3" in expect_stop(script, top=os.path.abspath("renamed"), cwd=folder)


@case
def a_new_folder_at_the_same_path_is_another_if_the_system_can_tell():
    plan, _ = set_up(SWAP.first, SWAP.steps)
    run(plan)
    fill(SWAP.first)
    if subprocess.run(["stat", "-c", "%W", "drive"], capture_output=True).stdout.strip() != b"0":
        run(plan)
        assert state() == SWAP.last


@case
def a_drive_that_is_mounted_again_under_other_numbers_is_the_same():
    plan, _ = set_up(SWAP.first, SWAP.steps)
    run(plan)
    remounted = stand_in(["stat"], before=f'{shutil.which("stat")} "$@" | sed "s/:/:9/"; exit')
    assert "all 3" in expect_stop(plan, env=remounted)


@case
def a_link_or_a_folder_in_place_of_the_record_is_refused():
    plan, _ = set_up(SWAP.first, SWAP.steps)
    run(plan)
    [record] = records()
    record.unlink()
    record.symlink_to("../elsewhere")
    for first_step in [[], ["1"]]:
        assert "record" in expect_stop(plan, *first_step) and not os.path.exists("elsewhere")

    record.unlink()
    record.mkdir()
    assert "record" in expect_stop(plan, "1") and state() == SWAP.last


@case
def wherever_the_disk_fills_up_the_record_leads_back_to_the_listing():
    plan, undo = set_up(SWAP.first, SWAP.steps)
    run(plan)
    [record] = records()
    for room in range(0, record.stat().st_size, 7):
        record.unlink()
        fill(SWAP.first)
        result = run(plan, exit_code=None,
                     preexec_fn=lambda: resource.setrlimit(resource.RLIMIT_FSIZE, (room, room)))
        if state() == SWAP.last:
            assert result.returncode == 0 and room > 0, result
            run(undo)
        else:
            assert result.returncode == 1 and "record" in result.stderr, result
            follow(expect_stop(undo), CARRY_ON)
            if state() == SWAP.last:
                run(undo)

        assert state() == SWAP.first, (room, state())


@case
def the_scripts_may_be_in_a_folder_that_they_move():
    write_scripts({**SWAP.first, "plans": None}, [("move", "plans", "Done"), *SWAP.steps])
    fill(SWAP.first)
    os.rename("plans", "drive/plans")
    before = state()
    run("drive/plans/plan-1.sh")
    assert "all 4" in expect_stop("drive/Done/plan-1.sh")
    run("drive/Done/undo-1.sh")
    [record] = records("drive/plans")
    record.unlink()
    assert state() == before, state()


@case
def of_several_runs_at_once_just_one_goes_ahead_on_each_top_folder():
    if not shutil.which("flock"):
        return

    plan, undo = set_up(SWAP.first, SWAP.steps)
    fill(SWAP.first, "copy")
    for script, expected in [(plan, SWAP.last), (undo, SWAP.first)] * 10:
        runs = {top: [launch(script, top=top) for _ in range(4)] for top in ["drive", "copy"]}
        for top, started in runs.items():
            results = [result_of(each) for each in started]
            assert sorted(each.returncode for each in results) == [0, 1, 1, 1], results
            assert not any("Stopped" in each.stderr for each in results), results
            assert state(top) == expected, state(top)
