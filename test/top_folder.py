#!/usr/bin/env python3
"""A script has to rearrange the folder that other commands find by the same name, and no other."""
import os
import sys

sys.dont_write_bytecode = True
from drive import SHELLS, fill, forget_runs, run, state, write_scripts

FIRST, LAST = {"draft": "text"}, {"final": "text"}
PLAN = os.path.abspath(write_scripts(FIRST, [("move", "draft", "final")])[0])

# The keeper works in home/work, which is a link to a folder on the server.
os.makedirs("server/work")
os.mkdir("home")
os.symlink("../server/work", "home/work")
WORK = os.path.abspath("home/work")

# Each of these is a copy of the drive, so the plan would work in any of them.
COPIES = [
    os.path.abspath(f"{folder}/{name}")
    for folder in ["home", "server", "server/work"] for name in ["drive", "-", "-P", "my drive"]
]
os.symlink("../drive", "server/work/link")
ENV = {**os.environ, "PWD": WORK, "OLDPWD": COPIES[0], "CDPATH": os.path.abspath("home")}

for shell in SHELLS:
    for way in ["", "./", "../", "../work/", "link/../", f"{WORK}/", f"{WORK}/../"]:
        for name in ["drive", "drive/", "-", "-P", "my drive"]:
            for copy in COPIES:
                fill(FIRST, copy)

            forget_runs()
            result = run(PLAN, shell=shell, top=way + name, cwd=WORK, env=ENV)
            for copy in COPIES:
                is_named = os.path.samefile(copy, os.path.join(WORK, way + name))
                assert state(copy) == (LAST if is_named else FIRST), (result, copy)
