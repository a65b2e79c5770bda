#!/usr/bin/env python3
"""A folder that the plan removed has to come back as private as it was."""
import itertools
import os
import random
import shutil
import signal
import stat
import sys
from pathlib import Path

sys.dont_write_bytecode = True
from drive import (
    CARRY_ON, GO_BACK, SHELLS, advice_in, close_output, expect_stop, fill, follow, run, stand_in,
    state, steps_in, write_scripts)
from samples import HR_MERGE

os.umask(0o022)
FIRST = HR_MERGE.first
plan, undo = write_scripts(FIRST, HR_MERGE.steps)


def permissions(path):
    found = os.stat(path)
    return stat.S_IMODE(found.st_mode), found.st_uid, found.st_gid


fill(FIRST)
for mode in [0o2770, 0o700]:
    os.chmod("drive/HR", mode)
    assert run(plan).stderr == "" and run(undo).stderr == ""
    assert permissions("drive/HR")[0] == mode and state() == FIRST, permissions("drive/HR")

# Away from its record, the undo doesn't know that the plan has run, or what HR was like.
run(plan)
last = state()
os.mkdir("alone")
shutil.copy(undo, "alone")
expect_stop("undo-1.sh", top="../drive", cwd="alone")
assert state() == last
assert "Warning: HR " in run("undo-1.sh", "1", top="../drive", cwd="alone").stderr
assert state() == FIRST

# It goes on even if the warning can't be printed.
run(plan, "1")
run("alone/undo-1.sh", "1", preexec_fn=close_output)
assert state() == FIRST

# Folders are removed from inside others that are removed or moved, and one's name is used again.
FIRST = {
    "-a b": None, "-a b/in": None, "-a b/in/f": "f", "keep": None, "keep/old": None,
    "keep/old/g": "g", "x": None, "x/h": "h", "y": None, "y/i": "i",
}
plan, undo = write_scripts(FIRST, [
    ("move", "-a b/in/f", "f"), ("remove_folder", "-a b/in"), ("remove_folder", "-a b"),
    ("move", "keep", "kept"), ("move", "kept/old/g", "g"), ("remove_folder", "kept/old"),
    ("move", "x/h", "h"), ("remove_folder", "x"), ("move", "y", "x"),
])
IS_ROOT = os.geteuid() == 0
rng = random.Random(1)


def all_permissions(top="drive"):
    return {path: permissions(f"{top}/{path}") for path, it in FIRST.items() if it is None}


def scramble(top="drive"):
    """Gives each folder any mode, owner and group that still lets this user run the scripts."""
    for path in [".", *all_permissions(top)]:
        if IS_ROOT:
            os.chown(f"{top}/{path}", rng.choice([0, 1234]), rng.choice([0, 4321]))
        os.chmod(f"{top}/{path}", rng.randrange(0o10000) | (0 if IS_ROOT else 0o700))

    return all_permissions(top)


# Each top folder gets its own back, from the latest run, and before anything is moved into them.
fill(FIRST)
fill(FIRST, "copy")
for shell, umask in itertools.product(SHELLS, [0, 0o022, 0o077] * 3):
    wanted = {top: scramble(top) for top in ["drive", "copy"]}
    for top in wanted:
        assert run(plan, top=top, shell=shell, umask=umask).stderr == ""

    for top in wanted:
        watched = stand_in(["mv"], before='stat -c "%a %u %g $2" "${3%/*}" >> "${0%/*}/seen"')
        assert run(undo, top=top, shell=shell, umask=umask, env=watched).stderr == ""
        assert all_permissions(top) == wanted[top] and state(top) == FIRST
        for file, folder in [("f", "-a b/in"), ("g", "keep/old"), ("h", "x")]:
            mode, owner, group = wanted[top][folder]
            assert f"{mode:o} {owner} {group} ./{file}\n" in Path("bin/seen").read_text()

# So it does if either script is killed around any command that makes or removes a folder.
for (script, command), call, moment, way_on in itertools.product(
        [(plan, "rmdir"), (undo, "mkdir"), (undo, "chmod")], range(1, 5), ["before", "after"],
        [plan, undo]):
    wanted = scramble()
    if script == undo:
        run(plan)

    killed = stand_in([command], **{moment: f"[ $call -ne {call} ] || kill -KILL 0"})
    run(script, env=killed, exit_code=-signal.SIGKILL)
    if state() != FIRST:
        advice = expect_stop(plan)
        if way_on == plan and CARRY_ON in advice_in(advice):
            follow(advice, CARRY_ON)
            run(undo)
        else:
            follow(advice, GO_BACK)

    assert all_permissions() == wanted and state() == FIRST, (script, command, call, moment)

# Nor does Ctrl-C come between a folder and its permissions.
for script, command in [(plan, "stat"), (undo, "stat"), (undo, "chown"), (undo, "chmod")]:
    wanted = scramble()
    if script == undo:
        run(plan)

    interrupted = stand_in([command], before='case $* in *"./-a b/in") kill -INT 0 ;; esac')
    advice = expect_stop(script, env=interrupted,
                         preexec_fn=lambda: signal.signal(signal.SIGINT, signal.SIG_DFL))
    assert "interrupted" in advice and "Warning" not in advice, advice
    follow(advice, GO_BACK if script == plan else CARRY_ON)
    assert all_permissions() == wanted and state() == FIRST, (script, command)

# A step that fails doesn't make the record forget. Here it meets another folder by the same name.
wanted = scramble()
run(plan)
for number, step in enumerate(steps_in(plan), 1):
    if step[0] == "remove_folder":
        assert "couldn't be removed" in expect_stop(plan, str(number))

run(undo)
assert all_permissions() == wanted

# What can't be set is named, and the rest is set all the same.
REMOVED = ["-a b", "-a b/in", "x"]
REFUSALS = [("chmod", "exit 1", [1, 2]), ("chmod", "exit 0", [1, 2])]
if IS_ROOT:
    REFUSALS.append(("chown", "exit 1", [0, 2]))

for command, refusal, still_set in REFUSALS:
    for path in REMOVED:
        if IS_ROOT:
            os.chown(f"drive/{path}", 1234, 4321)
        os.chmod(f"drive/{path}", 0o2750)

    wanted = all_permissions()
    run(plan)
    warnings = run(undo, env=stand_in([command], before=refusal)).stderr
    assert state() == FIRST
    for path, part in itertools.product(REMOVED, still_set):
        assert f"Warning: {path} " in warnings, warnings
        assert permissions(f"drive/{path}")[part] == wanted[path][part]
