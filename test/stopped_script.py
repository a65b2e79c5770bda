#!/usr/bin/env python3
"""Sends a running script a signal. It has to finish, or else say truly how far it got."""
import os
import shutil
import signal
import subprocess
import sys
from pathlib import Path

sys.dont_write_bytecode = True
from drive import fill, follow, state, write_scripts

FIRST = {"a": "one", "b": "two", "old": None, "zz": None}
LAST = {"a": "two", "b": "one", "new": None}
PLAN, _ = write_scripts(FIRST, [
    ("move", "a", "spare"), ("move", "b", "a"), ("move", "spare", "b"),
    ("make_folder", "new"), ("remove_folder", "old"), ("remove_folder", "zz"),
])


def run_with_signal(shell, sent, step, moment):
    """The signal goes to the script and its command, as from a terminal, just before or after the
    command of that step does its work."""
    shutil.rmtree("bin", ignore_errors=True)
    os.mkdir("bin")
    calls = os.path.abspath("bin/calls")
    send = f'[ "$(wc -l < "{calls}")" -ne {step} ] || kill -{sent.value} 0'
    for command in ["mv", "mkdir", "rmdir"]:
        work = f'{shutil.which(command)} "$@" || exit'
        lines = [send, work] if moment == "before" else [work, send]
        Path("bin", command).write_text("\n".join(["#!/bin/sh", f'echo >> "{calls}"', *lines]))
        Path("bin", command).chmod(0o755)

    fill(FIRST)
    return subprocess.run(
        [shell, PLAN, "drive"], capture_output=True, text=True, start_new_session=True,
        env={**os.environ, "PATH": f"{os.path.abspath('bin')}:{os.environ['PATH']}"},
        preexec_fn=lambda: signal.signal(sent, signal.SIG_DFL))


# Ctrl-C comes in the middle of the swap.
result = run_with_signal("sh", signal.SIGINT, 1, "after")
assert "To go back" in result.stderr, result
follow(result.stderr, "To go back", "plans")
assert state() == FIRST, state()
