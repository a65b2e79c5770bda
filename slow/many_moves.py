#!/usr/bin/env python3
"""Moves 20,000 files into one folder. That may take at most twice as long as running mv for each,
which is less than scripts did before they looked for collisions. Run it in an empty folder, with
the built program's path in PROGRAM."""
import sys
import time
from pathlib import Path

sys.dont_write_bytecode = True
sys.path.insert(0, str(Path(__file__).parent.parent / "test"))
from drive import fill, run, state, write_scripts

FIRST = {"Archive": None, **{f"Report {number}.doc": "" for number in range(20_000)}}
MOVES = [("move", name, f"Archive/{name}") for name in FIRST if name != "Archive"]
plan, undo = write_scripts(FIRST, MOVES)
Path("bare.sh").write_text(
    "cd drive\n" + "".join(f"(exec mv -n '{old}' '{new}')\n" for _, old, new in MOVES))


def seconds(script):
    start = time.monotonic()
    run(script)
    return time.monotonic() - start


fill(FIRST)
bare = seconds("bare.sh")
last = state()
fill(FIRST)
for script, expected in [(plan, last), (undo, FIRST)]:
    taken = seconds(script)
    print(f"{script}: {taken:.1f} s, against {bare:.1f} s")
    assert state() == expected and taken <= 2 * bare
