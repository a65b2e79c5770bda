#!/usr/bin/env python3
"""A name may turn up after the listing. No step may put one beside it that differs in capitals."""
import itertools
import os
import random
import sys

sys.dont_write_bytecode = True
from drive import (
    CARRY_ON, SHELLS, after_step, expect_stop, fill, follow, forget_runs, run, state, steps_in,
    write_scripts)

FIRST = {"Archive": None, "a.doc": "a.doc", "b.doc": "b.doc"}
plan, undo = write_scripts(FIRST, [("move", it, f"Archive/{it}") for it in ["a.doc", "b.doc"]])
fill({**FIRST, "Archive/B.DOC": "late"})
said = expect_stop(plan)
assert "before step 2 " in said and "Archive/b.doc" in said and "Archive/B.DOC" in said, said
STOPPED = {"Archive": None, "Archive/a.doc": "a.doc", "Archive/B.DOC": "late", "b.doc": "b.doc"}
assert state() == STOPPED, state()

advice = expect_stop(plan)
assert "1 of 2 steps is in effect" in advice and state() == STOPPED, advice
for each in [said, advice]:
    assert "To carry on: sh plan-1.sh TOP_FOLDER 2\n" in each, each
    assert "To go back: sh undo-1.sh TOP_FOLDER 2\n" in each, each

os.remove("drive/Archive/B.DOC")
follow(advice, CARRY_ON)
run(undo)
assert state() == FIRST, state()

# A folder doesn't collide with itself.
FIRST = {"photos": None, "photos/x.jpg": "photos/x.jpg"}
plan, undo = write_scripts(FIRST, [("move", "photos", "spare"), ("move", "spare", "Photos")])
fill(FIRST)
run(plan)
assert state() == {"Photos": None, "Photos/x.jpg": "photos/x.jpg"}, state()
run(undo)
assert state() == FIRST, state()

# Two folders trade names before the undo puts a file in one. Only that one's names count.
FIRST = {"a": None, "a/f": "f", "b": None}
plan, undo = write_scripts(FIRST, [
    ("move", "a/f", "f"), ("move", "a", "spare"), ("move", "b", "a"), ("move", "spare", "b")])
for late, exit_code in [("a/F", 0), ("b/F", 1)]:
    fill(FIRST)
    forget_runs()
    run(plan)
    os.mkdir(f"drive/{late}")
    assert ("a/f would collide with a/F" in run(undo, exit_code=exit_code).stderr) == (exit_code == 1)

# Random plans and undos, from any step, on drives where names have turned up.
WORDS = ["ab", "cz", ".d", "-e [f]* \\n'é ", "1e3"]
rng = random.Random(1)


def any_path(entries):
    folder = rng.choice(["", *(f"{path}/" for path, it in entries.items() if it is None)])
    letters = rng.choice(WORDS)
    return folder + "".join(rng.choice([it, it.upper()]) if it.isascii() else it for it in letters)


def rivals(entries, path):
    return [each for each in entries
            if os.path.dirname(each) == os.path.dirname(path) and each.lower() == path.lower()]


def is_safe(entries, step):
    if step[0] == "remove_folder":
        return entries[step[1]] is None and not any(it.startswith(f"{step[1]}/") for it in entries)
    return not rivals(entries, step[-1]) and not step[-1].startswith(f"{step[1]}/")


def random_scripts():
    first = {}
    for number in range(12):
        if not rivals(first, path := any_path(first)):
            first[path] = rng.choice([None, None, f"file {number}"])

    last, steps = first, []
    while len(steps) < 12:
        old, new = rng.choice([*last]), any_path(last)
        step = rng.choice([("make_folder", new), ("remove_folder", old), *[("move", old, new)] * 3])
        if is_safe(last, step):
            last, steps = after_step(last, step), [*steps, step]

    return zip(write_scripts(first, steps), [first, last])


def expect_first_unsafe_step_to_stop(script, entries, first_step):
    """Returns true if that was for a collision of capitals."""
    fill(entries)
    forget_runs()
    shell = rng.choice(SHELLS)
    for number, step in [*enumerate(steps_in(script), 1)][first_step - 1:]:
        if not is_safe(entries, step):
            said = expect_stop(script, str(first_step), shell=shell)
            assert f"Stopped before step {number} " in said and state() == entries, (said, step)
            if step[0] == "remove_folder" or step[-1] in entries:
                return False

            assert any(f"{step[-1]} would collide with {rival}," in said
                       for rival in rivals(entries, step[-1])), said
            return True

        entries = after_step(entries, step)

    run(script, str(first_step), shell=shell)
    assert state() == entries, state()
    return False


collisions = 0
for _ in range(25):
    for script, listed in random_scripts():
        states = list(itertools.accumulate(steps_in(script), after_step, initial=listed))
        for first_step in [1, 1, *rng.choices(range(1, len(states)), k=4)]:
            entries = dict(states[first_step - 1])
            for _ in range(rng.randrange(24)):
                # A name with a line break mustn't be taken for two.
                path = any_path(entries) + rng.choice(["", "", "", "\nab"])
                entries.setdefault(path, rng.choice([None, "late", "-> nowhere"]))

            collisions += expect_first_unsafe_step_to_stop(script, entries, first_step)

assert collisions > 40, collisions
