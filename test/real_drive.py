#!/usr/bin/env python3
"""Plans a rearrangement in the built program, and runs the scripts that it writes on real files."""
import os
import subprocess
import sys
from pathlib import Path

sys.dont_write_bytecode = True
from drive import CARRY_ON, GO_BACK, close_output, expect_stop, follow, run, state
from keeper import find, merge, rename, type_keys

HOSTILE = "-rf it's $(touch pwned) `x` \"é\" \\*"

# Each file's path at first, which is also its contents, and its path at last.
FILES = {
    "draft.doc": "final.doc",
    "final.doc": "draft.doc",
    "readme": "README",
    "Clients/list": "Acme/Clients/list",
    "Clients/Acme/invoice": "Acme/invoice",
    "Photos/2019/beach.jpg": "Photos/2019/beach.jpg",
    "Pictures/2019/Beach.JPG": "Photos/2019/Beach (2).JPG",
    "Pictures/cat": "Photos/cat",
    HOSTILE: f"-new/{HOSTILE}",
}


for path in FILES:
    Path("drive", path).parent.mkdir(parents=True, exist_ok=True)
    Path("drive", path).write_text(path)

Path("drive/empty").mkdir()
first = state()
last = {to: origin for origin, to in FILES.items()}
last.update({folder: None for folder in ["-new", "Acme", "Acme/Clients", "Photos", "Photos/2019"]})

# This is the command that README.md gives. A shared drive is often reached by a link.
os.symlink("drive", "share")
subprocess.run(
    r"find -H share -mindepth 1 -type d -printf '%P/\n' -o -printf '%P\n' > listing.txt",
    shell=True, check=True)

type_keys(["listing.txt"], "".join([
    rename("draft", "final.doc"), "s",
    rename("readme", "README"),
    find("Clients"), "m", find("Acme"), "m",
    merge("Pictures", "Photos"), "a",
    find("empty"), "d",
    find("pwned"), " \x1b[Hn-new\r", "m",
    "wq",
]))
assert state() == first, "planning touched the drive"

run("plan-1.sh")
assert state() == last, state()
run("undo-1.sh")
assert state() == first, state()

# No step is skipped just because it couldn't be printed.
run("plan-1.sh", preexec_fn=close_output)
assert state() == last, state()
run("undo-1.sh")

for step in ["0", "x", "999"]:
    assert "usage" in run("plan-1.sh", step, exit_code=2).stderr

# Someone has saved a file since the listing was made: first where a move would overwrite it, and
# then in a folder that's to be removed.
for intruder in ["Photos/cat", "Pictures/2019/late"]:
    Path("drive", intruder).write_text("precious")
    follow(expect_stop("plan-1.sh"), GO_BACK, ".")
    assert state() == {**first, intruder: "precious"}, state()

    advice = expect_stop("plan-1.sh")
    os.remove(f"drive/{intruder}")
    follow(advice, CARRY_ON, ".")
    assert state() == last, state()
    run("undo-1.sh")

# Nor is a link overwritten, even one that leads nowhere.
os.symlink("nowhere", "drive/Photos/cat")
assert "Photos/cat already exists" in expect_stop("plan-1.sh")
assert os.readlink("drive/Photos/cat") == "nowhere"
