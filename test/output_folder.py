#!/usr/bin/env python3
"""Whatever --out names, the program has to refuse it at the start or else write the plan there."""
import os
import shutil
import subprocess
import sys
from pathlib import Path

sys.dont_write_bytecode = True
from keeper import finish, rename, start, wait_for

TOP = os.getcwd()
Path("listing.txt").write_text("draft\n")


def start_afresh():
    os.chdir(TOP)
    shutil.rmtree("home", ignore_errors=True)
    for folder in ["home/work/real", "home/elsewhere"]:
        os.makedirs(folder)

    os.chdir("home/work")
    Path("notes").touch()
    os.symlink("../elsewhere", "plans")
    os.symlink("real", "inner")


def expect_written(out):
    pid, terminal = start([f"{TOP}/listing.txt", "--out", out])
    os.write(terminal, rename("draft", "final").encode())
    wait_for(terminal, "renamed")
    os.write(terminal, b"\x03")
    assert finish(pid, terminal) == 130, out
    assert Path(out, "plan-1.sh").read_text().endswith("\nmove draft final\n")
    assert Path(out, "undo-1.sh").read_text().endswith("\nmove final draft\n")


def expect_refused(out):
    result = subprocess.run([os.environ["PROGRAM"], f"{TOP}/listing.txt", "--out", out],
                            stdin=subprocess.DEVNULL, capture_output=True, text=True)
    assert result.returncode == 1 and f"can't write plans in {out}: " in result.stderr, result


for out in ["plans", "plans/", "plans/sub", f"{TOP}/home/work/plans", "../elsewhere", "new/deep",
            "inner"]:
    start_afresh()
    expect_written(out)

for out in ["notes", "notes/sub"]:
    expect_refused(out)
