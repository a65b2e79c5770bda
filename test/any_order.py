#!/usr/bin/env python3
"""Runs a pair of scripts in random order on several folders, and cuts some runs short. A run has to
go ahead exactly when it's its turn, and otherwise say truly how far the pair has got, or that a
move is half done."""
import itertools
import os
import random
import signal
import subprocess
import sys

sys.dont_write_bytecode = True
from drive import (
    SHELLS, STEP_COMMANDS, advice_in, after_step, expect_half_done, expect_stop, fill, run,
    stand_in, state, steps_in, write_scripts)
from samples import SWAP

FIRST = {"a": "a", "b": None, "b/f": "f", "old": None, "old/it's  \\n ": "c", "zz": None}
PLAN, UNDO = write_scripts(FIRST, [
    *SWAP.steps, ("make_folder", "new"),
    ("move", "old/it's  \\n ", "new/ c "), ("remove_folder", "old"), ("remove_folder", "zz"),
])

# STATES[n] is a drive on which n steps are in effect.
STATES = list(itertools.accumulate(steps_in(PLAN), after_step, initial=FIRST))
COUNT = len(STATES) - 1
TOPS = ["drive", "drive 2", "other\\n\ndrive"]

# Each way for a step's command to end early, with the script's exit code.
FAILS, IS_KILLED = ("exit 1", 1), ("kill -KILL $$", 1)
BOTH_ARE_KILLED = ("kill -KILL 0", -signal.SIGKILL)

# These stand-ins fail any step, or the look for capitals that comes before the steps.
EARLY_STOPS = [(STEP_COMMANDS, "exit 1"), (["awk"], "case $* in *step_count=*) exit 1 ;; esac")]

# How far a move between file systems may get, and which of its two paths are then whole.
COPY = 'cp -R "$2" "$3"'
STAGES = [
    (":", ["old"]),
    ('if [ -d "$2" ]; then command -p mkdir "$3"; else : > "$3"; fi', ["old"]),
    (COPY, ["old", "new"]),
    (f'{COPY}; rm -f "$2/f"', ["new"]),
    (f'{COPY}; rm -r "$2"', ["new"]),
]


def commands_for(in_effect):
    return {(PLAN, in_effect + 1), (UNDO, COUNT - in_effect + 1)} - {
        (PLAN, COUNT + 1), (UNDO, COUNT + 1)}


def expect_commands(said, in_effect):
    offered = advice_in(said).values()
    assert {(f"plans/{name}", step) for name, step in offered} == commands_for(in_effect), said


def expect_refusal(script, in_effect, *first_step, **options):
    said = expect_stop(script, *first_step, **options)
    count = f"all {COUNT}" if in_effect == COUNT else f"{in_effect} of {COUNT}"
    assert f"{count} steps {'is' if in_effect == 1 else 'are'} in effect" in said, said
    expect_commands(said, in_effect)


def any_mishap(rng, step):
    """Returns when it comes, the stand-in's code, the exit code and which paths are left whole."""
    if step[0] == "move":
        (work, whole), (ending, exit_code) = rng.choice(STAGES), rng.choice(
            [FAILS, IS_KILLED, BOTH_ARE_KILLED])
        return "before", f"{work}; {ending}", exit_code, whole

    return rng.choice([
        ("before", *FAILS, ["old"]),
        ("before", *BOTH_ARE_KILLED, ["old"]),
        ("after", *BOTH_ARE_KILLED, ["new"]),
    ])


def expect_no_run_goes_ahead(rng, old, new, **options):
    before = state(options["top"])
    for script in [PLAN, UNDO]:
        for first_step in [[], [str(rng.randint(1, COUNT))]]:
            expect_half_done(expect_stop(script, *first_step, **options), old, new)
            assert state(options["top"]) == before


def take_turn(rng, top, in_effect):
    """Returns how many steps are in effect afterward."""
    options = {
        "shell": rng.choice(SHELLS),
        "top": rng.choice([top, f"./{top}/", f"{top}/.", f"link to {top}", os.path.abspath(top)]),
    }
    script = rng.choice([PLAN, UNDO])
    if rng.random() < 0.2:
        # Whatever step it's given, a run that takes none has to go by the record.
        env = stand_in(*rng.choice(EARLY_STOPS))
        expect_refusal(script, in_effect, str(rng.randint(1, COUNT)), env=env, **options)
        return in_effect

    first_step = dict(commands_for(in_effect)).get(script)
    if first_step is None or (first_step > 1 and rng.random() < 0.5):
        expect_refusal(script, in_effect, **options)
        return in_effect

    command = [script, *([] if first_step == 1 else [str(first_step)])]
    if rng.random() < 0.3:
        run(*command, **options)
        return COUNT if script == PLAN else 0

    call, step = rng.choice([*enumerate(steps_in(script)[first_step - 1:], 1)])
    moment, code, exit_code, whole = any_mishap(rng, step)
    env = stand_in(STEP_COMMANDS, **{moment: f"[ $call -ne {call} ] || {{ {code}; }}"})
    said = run(*command, env=env, exit_code=exit_code, **options).stderr
    kept = rng.choice(whole)
    taken = call - 1 + (kept == "new")
    in_effect += taken if script == PLAN else -taken
    if step[0] == "move" and {*step[1:]} <= state(top).keys():
        _, old, new = step
        if exit_code == 1:
            expect_half_done(said, old, new)

        expect_no_run_goes_ahead(rng, old, new, **options)
        subprocess.run(["rm", "-r", f"{top}/{old if kept == 'new' else new}"], check=True)
    elif exit_code == 1:
        expect_commands(said, in_effect)

    return in_effect


for top in TOPS:
    fill(FIRST, top)
    os.symlink(top, f"link to {top}")

rng, in_effect = random.Random(1), dict.fromkeys(TOPS, 0)
for _ in range(600):
    top = rng.choice(TOPS)
    in_effect[top] = take_turn(rng, top, in_effect[top])
    for each in TOPS:
        assert state(each) == STATES[in_effect[each]], (each, in_effect, state(each))
