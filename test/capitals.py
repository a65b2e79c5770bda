#!/usr/bin/env python3
"""A name may turn up after the listing. No step may put one beside it that differs in capitals."""
import os
import sys

sys.dont_write_bytecode = True
from drive import fill, follow, run, state, write_scripts

FIRST = {"Archive": None, "a.doc": "a.doc", "b.doc": "b.doc"}
plan, undo = write_scripts(FIRST, [("move", name, f"Archive/{name}") for name in ["a.doc", "b.doc"]])
fill({**FIRST, "Archive/B.DOC": "late"})
said = run(plan, exit_code=1)
assert "before step 2 " in said and "Archive/b.doc" in said and "Archive/B.DOC" in said, said
STOPPED = {"Archive": None, "Archive/a.doc": "a.doc", "Archive/B.DOC": "late", "b.doc": "b.doc"}
assert state() == STOPPED, state()

advice = run(plan, exit_code=1)
assert "1 of 2 steps is in effect" in advice and state() == STOPPED, advice
for each in [said, advice]:
    assert "To carry on: sh plan-1.sh TOP_FOLDER 2\n" in each, each
    assert "To go back: sh undo-1.sh TOP_FOLDER 2\n" in each, each

os.remove("drive/Archive/B.DOC")
follow(advice, "To carry on", "plans")
run(undo)
assert state() == FIRST, state()

# A folder doesn't collide with itself.
FIRST = {"photos": None, "photos/x.jpg": "photos/x.jpg"}
plan, undo = write_scripts(FIRST, [("move", "photos", "spare"), ("move", "spare", "Photos")])
fill(FIRST)
run(plan)
assert state() == {"Photos": None, "Photos/x.jpg": "photos/x.jpg"}, state()
run(undo)
assert state() == FIRST, state()
