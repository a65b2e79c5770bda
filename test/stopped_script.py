#!/usr/bin/env python3
"""Sends a running script a signal. It has to finish, or else say truly how far it got."""
import itertools
import os
import signal
import sys

sys.dont_write_bytecode = True
from cases import case
from drive import (
    CARRY_ON, GO_BACK, SHELLS, STEP_COMMANDS, expect_stop, fill, follow, forget_runs, run, set_up,
    stand_in, state, write_scripts)
from samples import SWAP

FIRST = {**SWAP.first, "old": None, "zz": None}
LAST = {**SWAP.last, "new": None}
STEPS = [*SWAP.steps, ("make_folder", "new"), ("remove_folder", "old"), ("remove_folder", "zz")]
OCCASIONS = [*itertools.product(SHELLS, range(1, len(STEPS) + 1), ["before", "after"])]


def run_with_signal(plan, sent, shell, step, moment):
    """The signal goes to the script and its command, as from a terminal, just before or after the
    command of that step does its work."""
    send = f"[ $call -ne {step} ] || kill -{sent.value} 0"
    fill(FIRST)
    forget_runs()
    return run(plan, exit_code=None, shell=shell, env=stand_in(STEP_COMMANDS, **{moment: send}),
               preexec_fn=lambda: signal.signal(sent, signal.SIG_DFL))


@case
def ctrl_c_or_sigterm_stops_it_after_the_step_that_it_is_in():
    plan, _ = write_scripts(FIRST, STEPS)
    for (shell, step, moment), sent, (label, expected) in itertools.product(
            OCCASIONS, [signal.SIGINT, signal.SIGTERM], [(GO_BACK, FIRST), (CARRY_ON, LAST)]):
        result = run_with_signal(plan, sent, shell, step, moment)
        if step == len(STEPS):
            assert result.returncode == 0 and state() == LAST, result
            continue

        assert result.returncode == 1 and f"before step {step + 1} " in result.stderr, result
        follow(result.stderr, label)
        assert state() == expected, (result, label, state())


@case
def after_a_hangup_it_goes_on_to_the_end():
    plan, _ = write_scripts(FIRST, STEPS)
    for occasion in OCCASIONS:
        result = run_with_signal(plan, signal.SIGHUP, *occasion)
        assert result.returncode == 0 and state() == LAST, result


@case
def once_the_reader_of_its_output_has_gone_it_goes_on_to_the_end():
    for shell in SHELLS:
        plan, _ = set_up(FIRST, STEPS)
        reader, writer = os.pipe()
        os.close(reader)
        assert run(plan, shell=shell, stdout=writer).stderr == "" and state() == LAST, state()
        assert "all 6 steps" in expect_stop(plan)
