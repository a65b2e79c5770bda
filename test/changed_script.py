#!/usr/bin/env python3
"""Changes a script's file while it runs. It has to take the steps that it began with, or none."""
import itertools
import os
import random
import shutil
import sys
from pathlib import Path

sys.dont_write_bytecode = True
from cases import case
from drive import (
    CARRY_ON, SHELLS, advice_in, fill, forget_runs, run, stand_in, state, write_scripts)

PLAN = "plans/plan-1.sh"
COMMANDS = [*filter(shutil.which, "awk cat cksum flock grep mv sed stat tail tr".split())]

# With these, the steps don't fit in what a shell reads at once.
MANY_NAMES = [f"report-{number:04}.doc" for number in range(2000)]
LONG_NAMES = [f"{number}{'x' * 240}" for number in range(24)]
rng = random.Random(1)


def all_in(folder, names):
    return {"Archive": None, "In": None, "Trash": None, **{f"{folder}/{it}": it for it in names}}


def plan_to(folder, names):
    """Returns the bytes of a plan that moves these from In to the folder."""
    write_scripts(all_in("In", names), [("move", f"In/{it}", f"{folder}/{it}") for it in names])
    return Path(PLAN).read_bytes()


def overwriting(contents, command="cp"):
    """Returns the shell code that puts these contents in the plan's file."""
    Path("changed.sh").write_bytes(contents)
    return f"{command} '{os.path.abspath('changed.sh')}' '{os.path.abspath(PLAN)}'"


def run_afresh(whole, names, **options):
    Path(PLAN).write_bytes(whole)
    fill(all_in("In", names))
    forget_runs()
    return run(os.path.abspath(PLAN), errors="replace", **options)


@case
def a_long_plan_that_is_cut_or_replaced_partway_keeps_to_its_steps():
    other, whole = plan_to("Trash", MANY_NAMES), plan_to("Archive", MANY_NAMES)
    cut = whole[:whole.index(b"Archive/report-1500") + len("Archive/rep")]
    last = all_in("Archive", MANY_NAMES)
    for changed in [cut, other]:
        # Once it has made the change, the stand-in is only in the way.
        change = f"{overwriting(changed)}; ln -sf {shutil.which('mv')} \"$0\""
        env = stand_in(["mv"], after=f"[ $call -ne 100 ] || {{ {change}; }}")
        run_afresh(whole, MANY_NAMES, env=env)
        assert state() == last, sorted(state().keys() - last.keys())[:3]


def any_change(whole, other, undo):
    """Returns the shell code for it."""
    at = rng.randrange(len(whole))
    contents = rng.choice([
        b"", whole[:at], whole[:at] + bytes(len(whole) - at), other, other[:at], undo,
        whole + b"move Archive Trash/Archive\n"])
    return overwriting(contents, rng.choice(["cp", "cp --remove-destination"]))


@case
def after_any_change_around_any_command_it_takes_all_of_its_steps_or_none():
    other, whole = plan_to("Trash", LONG_NAMES), plan_to("Archive", LONG_NAMES)
    undo = Path("plans/undo-1.sh").read_bytes()
    for shell in SHELLS:
        run_afresh(whole, LONG_NAMES, shell=shell, env=stand_in(COMMANDS))
        calls_before_steps = len(Path("bin/calls").read_text()) - len(LONG_NAMES)
        calls = range(1, calls_before_steps + 4)
        for call, moment in itertools.product(calls, ["before", "after"]):
            change = f"[ $call -lt {call} ] || {any_change(whole, other, undo)}"
            env = stand_in(COMMANDS, **{moment: change})
            result = run_afresh(whole, LONG_NAMES, exit_code=None, shell=shell, env=env)
            if result.returncode == 0:
                assert state() == all_in("Archive", LONG_NAMES), (shell, call, result.stderr)
            else:
                assert result.returncode == 1 and "Nothing was changed" in result.stderr, result
                assert state() == all_in("In", LONG_NAMES) and call <= calls_before_steps, result


@case
def if_it_has_to_stop_it_warns_that_its_advice_names_a_file_that_has_changed():
    other, whole = plan_to("Trash", LONG_NAMES), plan_to("Archive", LONG_NAMES)
    for shell, is_changed in itertools.product(SHELLS, [True, False]):
        change = overwriting(other) if is_changed else ":"
        env = stand_in(COMMANDS, before=f"case $* in *Archive/5*) {change}; exit 1 ;; esac")
        said = run_afresh(whole, LONG_NAMES, exit_code=1, shell=shell, env=env).stderr
        assert CARRY_ON in advice_in(said) and ("plan-1.sh has changed" in said) == is_changed, said
