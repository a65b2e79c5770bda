#!/usr/bin/env python3
"""Stops the program with a plan that hasn't been written, and disturbs it while it writes that."""
import os
import shutil
import signal
import sys
import time
from pathlib import Path

sys.dont_write_bytecode = True
from drive import write_listing
from keeper import STOP_SIGNALS, finish, rename, start, wait_for

CTRL_C, LEAVE_SCREEN = b"\x03", "\x1b[?1049l"

# It's long enough that the write is still going on when the screen has been left.
write_listing(["draft", *(f"z/{number}" for number in range(200_000))])


def expect_work_is_kept(first):
    """Stops the program by a key or a signal, and then sends it every other while it writes."""
    shutil.rmtree("plans", ignore_errors=True)
    pid, terminal = start(["listing.txt", "--out", "plans"])
    os.write(terminal, rename("draft", "final").encode())
    wait_for(terminal, "renamed")
    if first == CTRL_C:
        os.write(terminal, first)
    else:
        os.kill(pid, first)

    wait_for(terminal, LEAVE_SCREEN)
    time.sleep(0.01)
    os.kill(pid, signal.SIGSTOP)
    time.sleep(0.3)  # A Ctrl-C that's repeated sooner counts as one.
    for later in [*STOP_SIGNALS, signal.SIGCONT]:
        os.kill(pid, later)

    exit_code = finish(pid, terminal)
    assert Path("plans/plan-1.sh").read_text().endswith("\nmove draft final\n")
    assert exit_code == 130 or -exit_code in STOP_SIGNALS, exit_code


for first in [CTRL_C, *STOP_SIGNALS]:
    expect_work_is_kept(first)
