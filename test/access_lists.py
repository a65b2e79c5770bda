#!/usr/bin/env python3
"""With an access list, a mode's middle digit is the most that the list may give, and not what the
folder's group has. So the same mode without that list can let in people who were kept out."""
import os
import random
import signal
import stat
import struct
import sys
from pathlib import Path

sys.dont_write_bytecode = True
from cases import case
from drive import (
    GO_BACK, SHELLS, expect_stop, fill, follow, forget_runs, run, set_up, stand_in, state,
    write_scripts)
from samples import HR_MERGE

# Linux keeps a folder's own list, and the one that it hands down, in these attributes.
OWN, DEFAULT = "system.posix_acl_access", "system.posix_acl_default"

NESTED = {"-a b": None, "-a b/in": None, "-a b/in/f": "f", "keep": None, "keep/old": None,
          "keep/old/g": "g"}
NESTED_STEPS = [
    ("move", "-a b/in/f", "f"), ("remove_folder", "-a b/in"), ("remove_folder", "-a b"),
    ("move", "keep/old/g", "g"), ("remove_folder", "keep/old")]
REMOVED = ["-a b", "-a b/in", "keep/old"]
rng = random.Random(1)


def set_list(path, kind, user=7, group=0, others=0):
    """Gives everything to the owner, and these permissions to user 1234, the group and others."""
    entries = [(1, 7, -1), (2, user, 1234), (4, group, -1), (16, 7, -1), (32, others, -1)]
    os.setxattr(path, kind, b"\2\0\0\0" + b"".join(struct.pack("<HHi", *it) for it in entries))


def mode(path):
    return stat.S_IMODE(os.stat(path).st_mode)


try:
    fill({})
    set_list("drive", OWN)
except (AttributeError, OSError):
    Path(os.environ["SKIP_FILE"]).write_text("this system or disk has no Linux access lists")
    sys.exit()


@case
def a_folder_that_had_or_inherits_a_list_comes_back_closed():
    plan, undo = write_scripts(HR_MERGE.first, HR_MERGE.steps)
    for listed, old_mode, new_mode in [
            (("drive/HR", OWN), 0o2770, 0o2700), (("drive", DEFAULT), 0o770, 0o700),
            (None, 0o770, 0o770)]:
        fill(HR_MERGE.first)
        if listed:
            set_list(*listed)

        os.chmod("drive/HR", old_mode)
        assert run(plan).stderr == ""
        said = run(undo).stderr
        assert mode("drive/HR") == new_mode and state() == HR_MERGE.first, oct(mode("drive/HR"))
        assert said.startswith(f"Warning: HR had mode {old_mode:o}") if listed else said == "", said


def has_list(path):
    return bool({OWN, DEFAULT} & {*os.listxattr(f"drive/{path}")})


def scramble():
    """Any folder may have either kind of list, including those around the ones that are removed."""
    fill(NESTED)
    forget_runs()
    for path in [".", "keep", *REMOVED]:
        for kind in [OWN, DEFAULT]:
            if rng.random() < 0.2:
                set_list(f"drive/{path}", kind, *rng.choices(range(8), k=3))

        os.chmod(f"drive/{path}", rng.randrange(0o10000) | (0o700 if os.geteuid() else 0))


def undo_and_watch(plan, undo, shell):
    """Runs the undo, which may be killed and carried on. Returns what it said, and each folder and
    mode that was there just before or after any of its commands."""
    look = 'stat -c "%a %n" ./*/ ./*/*/ >> ../seen 2>/dev/null'
    kill = f"[ $call -ne {rng.randint(1, 16)} ] || kill -KILL 0"
    Path("seen").write_text("")
    env = stand_in(["mkdir", "chown", "chmod", "mv"], before=f"{look}; {kill}", after=look)
    result = run(undo, exit_code=None, env=env, shell=shell)
    said = result.stderr
    if result.returncode != 0:
        assert result.returncode == -signal.SIGKILL, result
        said += follow(expect_stop(plan), GO_BACK, env=env, shell=shell).stderr

    seen = [line.split(" ", 1) for line in Path("seen").read_text().splitlines()]
    return said, [(path[2:-1], int(digits, 8)) for digits, path in seen]


@case
def whichever_folders_have_lists_none_of_those_is_open_at_any_moment():
    plan, undo = write_scripts(NESTED, NESTED_STEPS)
    for _ in range(60):
        scramble()
        modes = {path: mode(f"drive/{path}") for path in REMOVED}
        had_list = {path: has_list(path) for path in REMOVED}
        shell = rng.choice(SHELLS)
        assert run(plan, shell=shell).stderr == ""
        said, seen = undo_and_watch(plan, undo, shell)
        assert state() == NESTED
        for path in REMOVED:
            is_private = had_list[path] or has_list(path)
            if is_private:
                assert not any(it & 0o77 for each, it in seen if each == path), (path, seen)

            assert mode(f"drive/{path}") == modes[path] & (0o7700 if is_private else 0o7777)
            assert (f"Warning: {path} had mode {modes[path]:o}" in said) == is_private, (path, said)


@case
def without_its_record_the_undo_still_sees_that_a_folder_inherits_a_list():
    plan, undo = set_up(NESTED, NESTED_STEPS)
    set_list("drive/keep", DEFAULT)
    run(plan)
    forget_runs()
    said = run(undo, "1", umask=0o022).stderr
    assert "Warning: keep/old " in said and state() == NESTED, said
    assert [mode(f"drive/{path}") for path in REMOVED] == [0o755, 0o755, 0o700]
