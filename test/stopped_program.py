#!/usr/bin/env python3
"""Stops the program with a plan that hasn't been written, and disturbs it while it writes that."""
import os
import shutil
import signal
import sys
import time
from pathlib import Path

sys.dont_write_bytecode = True
from keeper import finish, rename, start, wait_for

LEAVE_SCREEN = "\x1b[?1049l"

# It's long enough that the write is still going on when the screen has been left.
Path("listing.txt").write_text("draft\n" + "".join(f"z/{number}\n" for number in range(200_000)))


def expect_work_is_kept(later_signals, seconds):
    """Holds the program up for that long, as a slow disk would, and sends it the signals."""
    shutil.rmtree("plans", ignore_errors=True)
    pid, terminal = start(["listing.txt", "--out", "plans"])
    os.write(terminal, rename("draft", "final").encode())
    wait_for(terminal, "renamed")
    os.write(terminal, b"\x03")

    wait_for(terminal, LEAVE_SCREEN)
    time.sleep(0.01)
    os.kill(pid, signal.SIGSTOP)
    time.sleep(seconds)
    for later in [*later_signals, signal.SIGCONT]:
        os.kill(pid, later)

    finish(pid, terminal)
    assert Path("plans/plan-1.sh").read_text().endswith("\nmove draft final\n")


expect_work_is_kept([signal.SIGINT], 0.3)
