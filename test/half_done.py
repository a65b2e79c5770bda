#!/usr/bin/env python3
"""Between file systems, mv copies and then removes. Here a stand-in does that, and is cut short."""
import shutil
import signal
import sys

sys.dont_write_bytecode = True
from cases import case
from drive import expect_half_done, expect_stop, run, set_up, stand_in, state

FIRST = {"Archive": None, "Jobs": None, "Jobs/a": "Jobs/a", "Jobs/b": "Jobs/b"}
LAST = {"Archive": None, "Archive/Jobs": None, "Archive/Jobs/a": "Jobs/a",
        "Archive/Jobs/b": "Jobs/b"}
STEPS = [("move", "Jobs", "Archive/Jobs")]


@case
def killed_as_it_removes_the_old_folder_it_leaves_the_new_one_whole():
    plan, undo = set_up(FIRST, STEPS)
    env = stand_in(["mv"], before="cp -R Jobs Archive; rm Jobs/a; kill -KILL 0")
    run(plan, env=env, exit_code=-signal.SIGKILL)
    for command in [[plan], [undo], [plan, "1"], [undo, "1"]]:
        expect_half_done(expect_stop(*command), "Jobs", "Archive/Jobs")
        assert state() == {**LAST, "Jobs": None, "Jobs/b": "Jobs/b"}, state()

    shutil.rmtree("drive/Jobs")
    assert run(undo).stderr == "" and state() == FIRST, state()


@case
def a_copy_that_fails_leaves_the_old_folder_whole():
    plan, _ = set_up(FIRST, STEPS)
    env = stand_in(["mv"], before="cp -R Jobs Archive; printf Jo > Archive/Jobs/b; exit 1")
    said = expect_stop(plan, env=env)
    expect_half_done(said, "Jobs", "Archive/Jobs")
    assert expect_stop(plan) == said
    shutil.rmtree("drive/Archive/Jobs")
    assert run(plan).stderr == "" and state() == LAST, state()
