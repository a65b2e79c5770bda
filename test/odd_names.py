#!/usr/bin/env python3
"""The program's check reads a script with its own parser. This has real shells read the same steps,
with every ASCII sign and control character that a name can hold, alone and at each end of one."""
import shutil
import sys

sys.dont_write_bytecode = True
from drive import fill, run, state, write_scripts

CHARACTERS = [it for it in map(chr, range(1, 128)) if not it.isalnum() and it not in "/\n"]
NAMES = {form.format(it) for it in CHARACTERS for form in ["{}", "{}a", "a{}"]} - {"."}
NAMES |= {"$HOME", "$(false)", "{a,b}", "[a]", "~root", "a=b", "\\n", "'\\''", "%s"}
NAMES |= {"--help", "é\u00a0"}

first, last, steps = {"old": None, "new": None}, {"old": None, "new": None}, []
for number, name in enumerate(sorted(NAMES)):
    # Each file starts in the top folder, so that its name is a whole word of the script.
    contents = f"file {number}"
    first.update({name: contents, f"old/{name}": None})
    last.update({f"new/{name}": None, f"new/{name}/{name}": contents})
    steps += [
        ("make_folder", f"new/{name}"),
        ("move", name, f"new/{name}/{name}"),
        ("remove_folder", f"old/{name}"),
    ]

plan, undo = write_scripts(first, steps)
fill(first)
for shell in filter(shutil.which, ["sh", "bash"]):
    run(plan, shell=shell)
    assert state() == last, state().items() ^ last.items()
    run(undo, shell=shell)
    assert state() == first, state().items() ^ first.items()

# Other people chose the drive's names, and this one would clear the keeper's screen.
CLEARS = "\x1b[2J"
plan, _ = write_scripts({CLEARS: "text"}, [("move", CLEARS, "plain")])
fill({})
assert "\x1b" not in run(plan, exit_code=1)
