#!/usr/bin/env python3
"""Tries a pair's record where it's hard to keep: it can't be written, things move, or runs meet."""
import os
import resource
import shutil
import subprocess
import sys
from pathlib import Path

sys.dont_write_bytecode = True
from drive import (
    CARRY_ON, expect_stop, fill, follow, launch, result_of, run, stand_in, state, write_scripts)
from samples import SWAP

FIRST, LAST = SWAP.first, SWAP.last


def start_afresh():
    fill(FIRST)
    return write_scripts(FIRST, SWAP.steps)


def records(folder="plans"):
    return [path for path in Path(folder).iterdir() if path.suffix != ".sh"]


# A run that's refused writes nothing, and one that goes ahead writes only beside the scripts.
plan, undo = start_afresh()
before = set(os.listdir())
expect_stop(undo)
assert records() == []
run(plan)
[record] = records()
assert set(os.listdir()) == before and state() == LAST

# A script finds its record by any path to the script, and after the top folder has been renamed.
os.symlink(plan, "link.sh")
os.rename("drive", "renamed")
for script, folder in [("link.sh", "."), ("plan-1.sh", "plans"), (os.path.abspath(plan), "/")]:
    assert "all 3" in expect_stop(script, top=os.path.abspath("renamed"), cwd=folder)

# A new folder is another folder, even at the same path, if the system can tell.
os.rename("renamed", "drive")
fill(FIRST)
if subprocess.run(["stat", "-c", "%W", "drive"], capture_output=True).stdout.strip() != b"0":
    run(plan)
    assert state() == LAST

# A drive may have other device and file numbers each time that it's mounted.
plan, undo = start_afresh()
run(plan)
remounted = stand_in(["stat"], before=f'{shutil.which("stat")} "$@" | sed "s/:/:9/"; exit')
assert "all 3" in expect_stop(plan, env=remounted)

# Something else is in the record's place.
[record] = records()
record.unlink()
record.symlink_to("../elsewhere")
for first_step in [[], ["1"]]:
    assert "record" in expect_stop(plan, *first_step) and not os.path.exists("elsewhere")

record.unlink()
record.mkdir()
assert "record" in expect_stop(plan, "1") and state() == LAST
record.rmdir()

# The disk fills up at each point of a run. The record still has to lead back to the listing.
fill(FIRST)
run(plan)
for room in range(0, record.stat().st_size, 7):
    record.unlink()
    fill(FIRST)
    result = run(plan, exit_code=None,
                 preexec_fn=lambda: resource.setrlimit(resource.RLIMIT_FSIZE, (room, room)))
    if state() == LAST:
        assert result.returncode == 0 and room > 0, result
        run(undo)
    else:
        assert result.returncode == 1 and "record" in result.stderr, result
        advice = expect_stop(undo)
        follow(advice, CARRY_ON)
        if state() == LAST:
            run(undo)

    assert state() == FIRST, (room, state())

# The scripts are on the drive, in a folder that they move.
NESTED = {**FIRST, "plans": None}
write_scripts(NESTED, [("move", "plans", "Done"), *SWAP.steps])
fill(FIRST)
os.rename("plans", "drive/plans")
before = state()
run("drive/plans/plan-1.sh")
assert "all 4" in expect_stop("drive/Done/plan-1.sh")
run("drive/Done/undo-1.sh")
[record] = records("drive/plans")
record.unlink()
assert state() == before, state()

# Of several runs at once, just one goes ahead on each top folder.
if shutil.which("flock"):
    plan, undo = start_afresh()
    fill(FIRST, "copy")
    for script, expected in [(plan, LAST), (undo, FIRST)] * 10:
        runs = {top: [launch(script, top=top) for _ in range(4)] for top in ["drive", "copy"]}
        for top, started in runs.items():
            results = [result_of(each) for each in started]
            assert sorted(each.returncode for each in results) == [0, 1, 1, 1], results
            assert not any("Stopped" in each.stderr for each in results), results
            assert state(top) == expected, state(top)
