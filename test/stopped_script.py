#!/usr/bin/env python3
"""Sends a running script a signal. It has to finish, or else say truly how far it got."""
import itertools
import os
import signal
import sys

sys.dont_write_bytecode = True
from drive import (
    CARRY_ON, GO_BACK, SHELLS, STEP_COMMANDS, expect_stop, fill, follow, forget_runs, run, stand_in,
    state, write_scripts)
from samples import SWAP

FIRST = {**SWAP.first, "old": None, "zz": None}
LAST = {**SWAP.last, "new": None}
PLAN, _ = write_scripts(FIRST, [
    *SWAP.steps, ("make_folder", "new"), ("remove_folder", "old"), ("remove_folder", "zz")])
STEP_COUNT = 6


def run_with_signal(shell, sent, step, moment):
    """The signal goes to the script and its command, as from a terminal, just before or after the
    command of that step does its work."""
    send = f"[ $call -ne {step} ] || kill -{sent.value} 0"
    fill(FIRST)
    forget_runs()
    return run(PLAN, exit_code=None, shell=shell, env=stand_in(STEP_COMMANDS, **{moment: send}),
               preexec_fn=lambda: signal.signal(sent, signal.SIG_DFL))


for shell in SHELLS:
    for step, moment in itertools.product(range(1, STEP_COUNT + 1), ["before", "after"]):
        for sent, (label, expected) in itertools.product(
                [signal.SIGINT, signal.SIGTERM], [(GO_BACK, FIRST), (CARRY_ON, LAST)]):
            result = run_with_signal(shell, sent, step, moment)
            if step == STEP_COUNT:
                assert result.returncode == 0 and state() == LAST, result
                continue

            assert result.returncode == 1 and f"before step {step + 1} " in result.stderr, result
            follow(result.stderr, label)
            assert state() == expected, (result, label, state())

        # After a hangup there's nobody to tell.
        result = run_with_signal(shell, signal.SIGHUP, step, moment)
        assert result.returncode == 0 and state() == LAST, result

    # Nor may there be once the output's reader has gone.
    fill(FIRST)
    forget_runs()
    reader, writer = os.pipe()
    os.close(reader)
    assert run(PLAN, shell=shell, stdout=writer).stderr == "" and state() == LAST, state()
    assert "all 6 steps" in expect_stop(PLAN)
