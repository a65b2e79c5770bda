#!/usr/bin/env python3
"""A script has to rearrange the folder that other commands find by the same name, and no other."""
import os
import subprocess
import sys

sys.dont_write_bytecode = True
from drive import SHELLS, fill, forget_runs, state, write_scripts

FIRST, LAST = {"draft": "text"}, {"final": "text"}
PLAN = os.path.abspath(write_scripts(FIRST, [("move", "draft", "final")])[0])

# The keeper works in home/work, which is a link to a folder on the server.
os.makedirs("server/work")
os.mkdir("home")
os.symlink("../server/work", "home/work")
WORK = os.path.abspath("home/work")

# Each of these is a copy of the drive, so the plan would work in any of them.
COPIES = [
    os.path.abspath(f"{folder}/{name}")
    for folder in ["home", "server", "server/work"] for name in ["drive", "-", "-P", "my drive"]
]
os.symlink("../drive", "server/work/link")
SETTINGS = {"PWD": WORK, "OLDPWD": COPIES[0], "CDPATH": os.path.abspath("home")}

for shell in SHELLS:
    for way in ["", "./", "../", "../work/", "link/../", f"{WORK}/", f"{WORK}/../"]:
        for name in ["drive", "drive/", "-", "-P", "my drive"]:
            for copy in COPIES:
                fill(FIRST, copy)

            forget_runs()
            command = [shell, PLAN, way + name]
            subprocess.run(command, cwd=WORK, env={**os.environ, **SETTINGS}, check=True,
                           stdout=subprocess.DEVNULL)
            for copy in COPIES:
                is_named = os.path.samefile(copy, os.path.join(WORK, way + name))
                assert state(copy) == (LAST if is_named else FIRST), (command, copy)
