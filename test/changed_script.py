#!/usr/bin/env python3
"""Changes a script's file while it runs. It has to take the steps that it began with."""
import os
import shutil
import sys
from pathlib import Path

sys.dont_write_bytecode = True
from drive import fill, forget_runs, run, stand_in, state, write_scripts

NAMES = [f"report-{number:04}.doc" for number in range(2000)]
FOLDERS = {"Archive": None, "In": None, "Trash": None}
FIRST = {**FOLDERS, **{f"In/{name}": name for name in NAMES}}
LAST = {**FOLDERS, **{f"Archive/{name}": name for name in NAMES}}


def plan_to(folder):
    plan, _ = write_scripts(FIRST, [("move", f"In/{it}", f"{folder}/{it}") for it in NAMES])
    return Path(plan).read_bytes()


other, whole = plan_to("Trash"), plan_to("Archive")
cut = whole[:whole.index(b"Archive/report-1500") + len("Archive/rep")]
PLAN = os.path.abspath("plans/plan-1.sh")

for changed in [cut, other]:
    Path(PLAN).write_bytes(whole)
    Path("changed.sh").write_bytes(changed)
    fill(FIRST)
    forget_runs()

    # Once it has done that, the stand-in is only in the way.
    change = f"cp ../changed.sh '{PLAN}'; ln -sf {shutil.which('mv')} \"$0\""
    run(PLAN, env=stand_in(["mv"], after=f"[ $call -ne 100 ] || {{ {change}; }}"))
    assert state() == LAST, sorted(state().keys() - LAST.keys())[:3]
