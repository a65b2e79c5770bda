#!/usr/bin/env python3
"""The program's check reads a script with its own parser. This has real shells read the same steps,
with every ASCII sign and control character that a name can hold, alone and at each end of one."""
import subprocess
import sys

sys.dont_write_bytecode = True
from drive import SHELLS, fill, run, state, write_scripts

CHARACTERS = [it for it in map(chr, range(1, 128)) if not it.isalnum() and it not in "/\n"]
NAMES = {form.format(it) for it in CHARACTERS for form in ["{}", "{}a", "a{}"]} - {"."}
NAMES |= {"$HOME", "$(false)", "{a,b}", "[a]", "~root", "a=b", "\\n", "'\\''", "%s"}
NAMES |= {"--help", "é\u00a0"}


def printed(shell, script, *first_step):
    output = run(script, *first_step, exit_code=None, shell=shell, stderr=subprocess.STDOUT).stdout
    assert all(byte == 10 or 32 <= byte != 127 for byte in output.encode()), output
    return output.splitlines()


first, last, steps = {"old": None, "new": None}, {"old": None, "new": None}, []
for number, name in enumerate(sorted(NAMES)):
    # Each file starts in the top folder, so that its name is a whole word of the script.
    contents = f"file {number}"
    first.update({name: contents, f"old/{name}": None})
    last.update({f"new/{name}": None, f"new/{name}/{name}": contents})
    steps += [
        ("make_folder", f"new/{name}"),
        ("move", name, f"new/{name}/{name}"),
        ("remove_folder", f"old/{name}"),
    ]

plan, undo = write_scripts(first, steps)
fill(first)
for shell in SHELLS:
    run(plan, shell=shell)
    assert state() == last, state().items() ^ last.items()
    run(undo, shell=shell)
    assert state() == first, state().items() ^ first.items()

    # Other people chose these names, so none of them may control the keeper's terminal. Each step
    # prints just its own line, and the first one to be tried again says why it can't be taken.
    progress = printed(shell, plan)
    assert [line.split(":")[0] for line in progress] == [str(n + 1) for n in range(len(steps))]
    assert any("é\u00a0" in line for line in progress)
    for number, line in enumerate(progress):
        if " move " in line and "?" in line:
            assert "doesn't exist" in printed(shell, plan, str(number + 1))[1]

    run(undo, shell=shell)
