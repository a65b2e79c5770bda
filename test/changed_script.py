#!/usr/bin/env python3
"""Changes a script's file while it runs. It has to take the steps that it began with, or none."""
import itertools
import os
import random
import shutil
import sys
from pathlib import Path

sys.dont_write_bytecode = True
from drive import (
    CARRY_ON, SHELLS, advice_in, fill, forget_runs, run, stand_in, state, write_scripts)

NAMES = [f"report-{number:04}.doc" for number in range(2000)]
FOLDERS = {"Archive": None, "In": None, "Trash": None}
FIRST = {**FOLDERS, **{f"In/{name}": name for name in NAMES}}
LAST = {**FOLDERS, **{f"Archive/{name}": name for name in NAMES}}


def plan_to(folder):
    plan, _ = write_scripts(FIRST, [("move", f"In/{it}", f"{folder}/{it}") for it in NAMES])
    return Path(plan).read_bytes()


other, whole = plan_to("Trash"), plan_to("Archive")
cut = whole[:whole.index(b"Archive/report-1500") + len("Archive/rep")]
PLAN = os.path.abspath("plans/plan-1.sh")

for changed in [cut, other]:
    Path(PLAN).write_bytes(whole)
    Path("changed.sh").write_bytes(changed)
    fill(FIRST)
    forget_runs()

    # Once it has done that, the stand-in is only in the way.
    change = f"cp ../changed.sh '{PLAN}'; ln -sf {shutil.which('mv')} \"$0\""
    run(PLAN, env=stand_in(["mv"], after=f"[ $call -ne 100 ] || {{ {change}; }}"))
    assert state() == LAST, sorted(state().keys() - LAST.keys())[:3]

# Now it changes in any way, just before or after any command that the script runs. The names are
# long, so that the steps don't fit in what a shell reads at once.
NAMES = [f"{number}{'x' * 240}" for number in range(24)]
FIRST = {**FOLDERS, **{f"In/{name}": name for name in NAMES}}
LAST = {**FOLDERS, **{f"Archive/{name}": name for name in NAMES}}
other, whole = plan_to("Trash"), plan_to("Archive")
undo = Path("plans/undo-1.sh").read_bytes()
COMMANDS = [*filter(shutil.which, "awk cat cksum flock grep mv sed stat tail tr".split())]
rng = random.Random(1)


def any_change():
    """Returns what the file is to hold."""
    at = rng.randrange(len(whole))
    return rng.choice([
        b"", whole[:at], whole[:at] + bytes(len(whole) - at), other, other[:at], undo,
        whole + b"move Archive Trash/Archive\n"])


def run_with(shell, **code):
    Path(PLAN).write_bytes(whole)
    fill(FIRST)
    forget_runs()
    return run(PLAN, exit_code=None, errors="replace", shell=shell, env=stand_in(COMMANDS, **code))


for shell in SHELLS:
    assert run_with(shell).returncode == 0
    calls_before_steps = len(Path("bin/calls").read_text()) - len(NAMES)
    for call, moment in itertools.product(range(1, calls_before_steps + 4), ["before", "after"]):
        Path("changed.sh").write_bytes(any_change())
        change = rng.choice(["cp", "cp --remove-destination"])
        change += f" '{os.path.abspath('changed.sh')}' '{PLAN}'"
        result = run_with(shell, **{moment: f"[ $call -lt {call} ] || {change}"})
        if result.returncode == 0:
            assert state() == LAST, (shell, call, result.stderr)
        else:
            assert result.returncode == 1 and "Nothing was changed" in result.stderr, result
            assert state() == FIRST and call <= calls_before_steps, result

    # If it stops for another reason, its advice names a file that's no longer the same script.
    Path("changed.sh").write_bytes(other)
    for change, is_changed in [(f"cp ../changed.sh '{PLAN}'", True), (":", False)]:
        result = run_with(shell, before=f"case $* in *Archive/5*) {change}; exit 1 ;; esac")
        assert result.returncode == 1 and CARRY_ON in advice_in(result.stderr), result
        assert ("plan-1.sh has changed" in result.stderr) == is_changed, result
