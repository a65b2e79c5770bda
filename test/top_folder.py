#!/usr/bin/env python3
"""A script has to rearrange the folder that other commands find by the same name, and no other."""
import os
import subprocess
import sys

sys.dont_write_bytecode = True
from drive import fill, state, write_scripts

FIRST, LAST = {"draft": "text"}, {"final": "text"}
PLAN = os.path.abspath(write_scripts(FIRST, [("move", "draft", "final")])[0])

# The keeper works in home/work, which is a link to a folder on the server.
os.makedirs("server/work")
os.mkdir("home")
os.symlink("../server/work", "home/work")
WORK = os.path.abspath("home/work")

fill(FIRST, "server/drive")
fill(FIRST, "home/drive")
subprocess.run(["sh", PLAN, "../drive"], cwd=WORK, env={**os.environ, "PWD": WORK}, check=True)
assert (state("server/drive"), state("home/drive")) == (LAST, FIRST)
