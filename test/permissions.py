#!/usr/bin/env python3
"""A folder that the plan removed has to come back as private as it was."""
import itertools
import os
import random
import shutil
import signal
import stat
import sys
from pathlib import Path

sys.dont_write_bytecode = True
from cases import case
from drive import (
    CARRY_ON, GO_BACK, SHELLS, advice_in, close_output, expect_stop, fill, follow, run, set_up,
    stand_in, state, steps_in)
from samples import HR_MERGE

os.umask(0o022)
IS_ROOT = os.geteuid() == 0
rng = random.Random(1)

# Folders are removed from inside others that are removed or moved, and one's name is used again.
NESTED = {
    "-a b": None, "-a b/in": None, "-a b/in/f": "f", "keep": None, "keep/old": None,
    "keep/old/g": "g", "x": None, "x/h": "h", "y": None, "y/i": "i",
}
NESTED_STEPS = [
    ("move", "-a b/in/f", "f"), ("remove_folder", "-a b/in"), ("remove_folder", "-a b"),
    ("move", "keep", "kept"), ("move", "kept/old/g", "g"), ("remove_folder", "kept/old"),
    ("move", "x/h", "h"), ("remove_folder", "x"), ("move", "y", "x"),
]


def permissions(path):
    found = os.stat(path)
    return stat.S_IMODE(found.st_mode), found.st_uid, found.st_gid


def all_permissions(top="drive"):
    return {path: permissions(f"{top}/{path}") for path, it in NESTED.items() if it is None}


def scramble(top="drive"):
    """Gives each folder any mode, owner and group that still lets this user run the scripts."""
    for path in [".", *all_permissions(top)]:
        if IS_ROOT:
            os.chown(f"{top}/{path}", rng.choice([0, 1234]), rng.choice([0, 4321]))
        os.chmod(f"{top}/{path}", rng.randrange(0o10000) | (0 if IS_ROOT else 0o700))

    return all_permissions(top)


@case
def a_merged_folder_gets_its_mode_back():
    plan, undo = set_up(HR_MERGE.first, HR_MERGE.steps)
    for mode in [0o2770, 0o700]:
        os.chmod("drive/HR", mode)
        assert run(plan).stderr == "" and run(undo).stderr == ""
        assert permissions("drive/HR")[0] == mode, permissions("drive/HR")
        assert state() == HR_MERGE.first, state()


@case
def away_from_its_record_the_undo_needs_a_first_step_and_warns():
    plan, undo = set_up(HR_MERGE.first, HR_MERGE.steps)
    run(plan)
    os.mkdir("alone")
    shutil.copy(undo, "alone")
    expect_stop("undo-1.sh", top="../drive", cwd="alone")
    assert state() == HR_MERGE.last
    assert "Warning: HR " in run("undo-1.sh", "1", top="../drive", cwd="alone").stderr
    assert state() == HR_MERGE.first

    # It goes on even if the warning can't be printed.
    run(plan, "1")
    run("alone/undo-1.sh", "1", preexec_fn=close_output)
    assert state() == HR_MERGE.first


@case
def each_top_folder_gets_its_own_back_from_the_latest_run_before_anything_is_moved_in():
    plan, undo = set_up(NESTED, NESTED_STEPS)
    fill(NESTED, "copy")
    for shell, umask in itertools.product(SHELLS, [0, 0o022, 0o077] * 3):
        wanted = {top: scramble(top) for top in ["drive", "copy"]}
        for top in wanted:
            assert run(plan, top=top, shell=shell, umask=umask).stderr == ""

        for top in wanted:
            watched = stand_in(["mv"], before='stat -c "%a %u %g $2" "${3%/*}" >> "${0%/*}/seen"')
            assert run(undo, top=top, shell=shell, umask=umask, env=watched).stderr == ""
            assert all_permissions(top) == wanted[top] and state(top) == NESTED
            for file, folder in [("f", "-a b/in"), ("g", "keep/old"), ("h", "x")]:
                mode, owner, group = wanted[top][folder]
                assert f"{mode:o} {owner} {group} ./{file}\n" in Path("bin/seen").read_text()


@case
def they_come_back_if_either_script_is_killed_as_it_makes_or_removes_a_folder():
    plan, undo = set_up(NESTED, NESTED_STEPS)
    for (script, command), call, moment, way_on in itertools.product(
            [(plan, "rmdir"), (undo, "mkdir"), (undo, "chmod")], range(1, 5), ["before", "after"],
            [plan, undo]):
        wanted = scramble()
        if script == undo:
            run(plan)

        killed = stand_in([command], **{moment: f"[ $call -ne {call} ] || kill -KILL 0"})
        run(script, env=killed, exit_code=-signal.SIGKILL)
        if state() != NESTED:
            said = expect_stop(plan)
            if way_on == plan and CARRY_ON in advice_in(said):
                follow(said, CARRY_ON)
                run(undo)
            else:
                follow(said, GO_BACK)

        assert all_permissions() == wanted and state() == NESTED, (script, command, call, moment)


@case
def ctrl_c_never_comes_between_a_folder_and_its_permissions():
    plan, undo = set_up(NESTED, NESTED_STEPS)
    for script, command in [(plan, "stat"), (undo, "stat"), (undo, "chown"), (undo, "chmod")]:
        wanted = scramble()
        if script == undo:
            run(plan)

        interrupted = stand_in([command], before='case $* in *"./-a b/in") kill -INT 0 ;; esac')
        said = expect_stop(script, env=interrupted,
                           preexec_fn=lambda: signal.signal(signal.SIGINT, signal.SIG_DFL))
        assert "interrupted" in said and "Warning" not in said, said
        follow(said, GO_BACK if script == plan else CARRY_ON)
        assert all_permissions() == wanted and state() == NESTED, (script, command)


@case
def a_removal_that_fails_does_not_make_the_record_forget():
    """One of them meets another folder by the same name."""
    plan, undo = set_up(NESTED, NESTED_STEPS)
    wanted = scramble()
    run(plan)
    for number, step in enumerate(steps_in(plan), 1):
        if step[0] == "remove_folder":
            assert "couldn't be removed" in expect_stop(plan, str(number))

    run(undo)
    assert all_permissions() == wanted


@case
def what_cannot_be_set_is_named_and_the_rest_is_set_all_the_same():
    plan, undo = set_up(NESTED, NESTED_STEPS)
    scramble()
    removed = ["-a b", "-a b/in", "x"]
    mode, owner, group = range(3)
    refusals = [("chmod", "exit 1", [owner, group]), ("chmod", "exit 0", [owner, group])]
    if IS_ROOT:
        refusals.append(("chown", "exit 1", [mode, group]))

    for command, refusal, still_set in refusals:
        for path in removed:
            if IS_ROOT:
                os.chown(f"drive/{path}", 1234, 4321)
            os.chmod(f"drive/{path}", 0o2750)

        wanted = all_permissions()
        run(plan)
        warnings = run(undo, env=stand_in([command], before=refusal)).stderr
        assert state() == NESTED
        for path, part in itertools.product(removed, still_set):
            assert f"Warning: {path} " in warnings, warnings
            assert permissions(f"drive/{path}")[part] == wanted[path][part]
