#!/usr/bin/env python3
"""Whatever --out names, the program has to refuse it at the start or else write the plan there."""
import itertools
import os
import shutil
import subprocess
import sys
from pathlib import Path

sys.dont_write_bytecode = True
from cases import case
from drive import write_listing
from keeper import finish, rename, start, wait_for

TOP = os.getcwd()
HOME, WORK = f"{TOP}/disk/home", f"{TOP}/disk/home/work"
LINKS = {
    "plans": "../elsewhere", "inner": "real", "up": "..", "../chain": "work/plans",
    "to notes": "notes", "broken": "../unmounted", "loop": "loop",
    "self": ".", "../../far": "home/work/up",
}
write_listing(["draft"])


def start_afresh():
    os.chdir(TOP)
    shutil.rmtree("disk", ignore_errors=True)
    for folder in [f"{WORK}/real", f"{HOME}/elsewhere"]:
        os.makedirs(folder)

    os.chdir(WORK)
    Path("notes").touch()
    for link, target in LINKS.items():
        os.symlink(target, link)


def everything():
    """Every path in the test's folder, without following links."""
    return {os.path.join(folder, name)
            for folder, folders, files in os.walk(TOP) for name in folders + files}


def expect_written(out):
    before = everything()
    pid, terminal = start([f"{TOP}/listing.txt", "--out", out])
    assert everything() == before
    os.write(terminal, rename("draft", "final").encode())
    wait_for(terminal, "renamed")
    os.write(terminal, b"\x03")
    assert finish(pid, terminal) == 130, out
    assert Path(out, "plan-1.sh").read_text().endswith("\nmove draft final\n")
    assert Path(out, "undo-1.sh").read_text().endswith("\nmove final draft\n")
    files = {path for path in everything() - before if not os.path.isdir(path)}
    assert files == {os.path.realpath(f"{out}/{name}-1.sh") for name in ["plan", "undo"]}, files


def expect_refused(out, reason=""):
    before = everything()
    result = subprocess.run([os.environ["PROGRAM"], f"{TOP}/listing.txt", "--out", out],
                            stdin=subprocess.DEVNULL, capture_output=True, text=True)
    assert result.returncode == 1 and f"can't write plans in {out}: " in result.stderr, result
    assert reason in result.stderr and everything() == before, result


def can_be_used(out):
    """Asks the system. It makes a missing folder, but not one that the path goes back out of."""
    start_afresh()
    names = out.split("/")
    for count in range(1, len(names) + 1):
        path = "/".join(names[:count]) + "/"
        if not os.path.isdir(path) and ".." not in names[count:]:
            subprocess.run(["mkdir", path], capture_output=True)

    return os.path.isdir(out)


@case
def a_link_out_of_the_working_folder_is_written_through_and_a_file_is_refused():
    for out in ["plans", "plans/", "plans/sub", f"{WORK}/plans", "../elsewhere", "new/deep",
                "inner"]:
        start_afresh()
        expect_written(out)

    for out in ["notes", "notes/sub"]:
        expect_refused(out)


@case
def every_kind_of_path_is_written_to_if_the_system_can_use_it_and_is_otherwise_refused():
    for way, name, ending in itertools.product(
            ["", f"{WORK}/"], ["real", "new", "notes", ".", *LINKS],
            ["", "/", "/.", "/sub/deep", "/../sub"]):
        out = way + name + ending
        is_usable = can_be_used(out)
        start_afresh()
        if not is_usable:
            expect_refused(out)
        elif name in ["up", "../../far"] and os.path.realpath(out) == HOME:
            # The link is inside the folder that it leads to, so the limits don't trust it.
            expect_refused(out, "give its real path")
        else:
            expect_written(out)
