#!/usr/bin/env python3
"""Runs a pair of scripts in random order on several folders, and cuts some runs short. A run has to
go ahead exactly when it's its turn, and otherwise say truly how far the pair has got."""
import itertools
import os
import random
import re
import shutil
import signal
import sys

sys.dont_write_bytecode = True
from drive import STEP_COMMANDS, after_step, fill, run, stand_in, state, steps_in, write_scripts

FIRST = {"a": "a", "b": "b", "old": None, "old/it's  \\n ": "c", "zz": None}
PLAN, UNDO = write_scripts(FIRST, [
    ("move", "a", "spare"), ("move", "b", "a"), ("move", "spare", "b"), ("make_folder", "new"),
    ("move", "old/it's  \\n ", "new/c"), ("remove_folder", "old"), ("remove_folder", "zz"),
])

# STATES[n] is a drive on which n steps are in effect.
STATES = list(itertools.accumulate(steps_in(PLAN), after_step, initial=FIRST))
COUNT = len(STATES) - 1
TOPS = ["drive", "drive 2", "other\\n\ndrive"]

# Each way for a run to end at a step: when, by what, whether the step is taken, and the exit code.
MISHAPS = [
    ("before", "exit 1", False, 1),
    ("before", "kill -KILL 0", False, -signal.SIGKILL),
    ("after", "kill -KILL 0", True, -signal.SIGKILL),
]


def commands_for(in_effect):
    return {(PLAN, in_effect + 1), (UNDO, COUNT - in_effect + 1)} - {
        (PLAN, COUNT + 1), (UNDO, COUNT + 1)}


def expect_refusal(script, in_effect, **options):
    said = run(script, exit_code=1, **options)
    count = f"all {COUNT}" if in_effect == COUNT else f"{in_effect} of {COUNT}"
    assert f"{count} steps {'is' if in_effect == 1 else 'are'} in effect" in said, said
    offered = re.findall(r"^To (?:carry on|go back): sh (\S+) TOP_FOLDER (\d+)$", said, re.M)
    assert {(f"plans/{name}", int(step)) for name, step in offered} == commands_for(in_effect), said


def take_turn(rng, top, in_effect):
    """Returns how many steps are in effect afterward."""
    options = {
        "shell": rng.choice([*filter(shutil.which, ["sh", "bash"])]),
        "top": rng.choice([top, f"./{top}/", f"{top}/.", f"link to {top}", os.path.abspath(top)]),
        "start_new_session": True,
    }
    script = rng.choice([PLAN, UNDO])
    first_step = dict(commands_for(in_effect)).get(script)
    if first_step is None or (first_step > 1 and rng.random() < 0.5):
        expect_refusal(script, in_effect, **options)
        return in_effect

    taken = COUNT - first_step + 1
    if rng.random() < 0.6:
        call, (moment, action, is_taken, exit_code) = rng.randint(1, taken), rng.choice(MISHAPS)
        env = stand_in(STEP_COMMANDS, **{moment: f"[ $call -ne {call} ] || {action}"})
        options.update(env=env, exit_code=exit_code)
        taken = call - 1 + is_taken

    run(script, *([] if first_step == 1 else [str(first_step)]), **options)
    return in_effect + (taken if script == PLAN else -taken)


for top in TOPS:
    fill(FIRST, top)
    os.symlink(top, f"link to {top}")

rng, in_effect = random.Random(1), dict.fromkeys(TOPS, 0)
for _ in range(400):
    top = rng.choice(TOPS)
    in_effect[top] = take_turn(rng, top, in_effect[top])
    for each in TOPS:
        assert state(each) == STATES[in_effect[each]], (each, in_effect, state(each))
