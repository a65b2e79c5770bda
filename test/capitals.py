#!/usr/bin/env python3
"""A name may turn up after the listing. No step may put one beside it that differs in capitals."""
import itertools
import os
import random
import sys

sys.dont_write_bytecode = True
from cases import case
from drive import (
    CARRY_ON, GO_BACK, SHELLS, advice_in, after_step, expect_stop, files, fill, follow, forget_runs,
    run, set_up, state, steps_in, write_scripts)
from samples import SWAP

WORDS = ["ab", "cz", ".d", "-e [f]* \\n'é ", "1e3"]
rng = random.Random(1)


@case
def a_late_name_stops_the_plan_until_it_is_removed():
    first = {"Archive": None, **files("a.doc", "b.doc")}
    plan, undo = write_scripts(first, [("move", it, f"Archive/{it}") for it in ["a.doc", "b.doc"]])
    fill({**first, "Archive/B.DOC": "late"})
    said = expect_stop(plan)
    assert "before step 2 " in said and "Archive/b.doc" in said and "Archive/B.DOC" in said, said
    stopped = {"Archive": None, "Archive/a.doc": "a.doc", "Archive/B.DOC": "late", "b.doc": "b.doc"}
    assert state() == stopped, state()

    said_again = expect_stop(plan)
    assert "1 of 2 steps is in effect" in said_again and state() == stopped, said_again
    for each in [said, said_again]:
        assert advice_in(each) == {CARRY_ON: ("plan-1.sh", 2), GO_BACK: ("undo-1.sh", 2)}, each

    os.remove("drive/Archive/B.DOC")
    follow(said_again, CARRY_ON)
    run(undo)
    assert state() == first, state()


@case
def a_folder_does_not_collide_with_itself():
    first = {"photos": None, **files("photos/x.jpg")}
    plan, undo = set_up(first, [("move", "photos", "spare"), ("move", "spare", "Photos")])
    run(plan)
    assert state() == {"Photos": None, "Photos/x.jpg": "photos/x.jpg"}, state()
    run(undo)
    assert state() == first, state()


@case
def of_two_folders_that_trade_names_only_the_one_that_gets_the_file_counts():
    first = {"a": None, "a/f": "f", "b": None}
    plan, undo = write_scripts(first, [("move", "a/f", "f"), *SWAP.steps])
    for late, exit_code in [("a/F", 0), ("b/F", 1)]:
        fill(first)
        forget_runs()
        run(plan)
        os.mkdir(f"drive/{late}")
        said = run(undo, exit_code=exit_code).stderr
        assert ("a/f would collide with a/F" in said) == (exit_code == 1), said


def any_path(entries):
    folder = rng.choice(["", *(f"{path}/" for path, it in entries.items() if it is None)])
    letters = rng.choice(WORDS)
    return folder + "".join(rng.choice([it, it.upper()]) if it.isascii() else it for it in letters)


def rivals(entries, path):
    return [each for each in entries
            if os.path.dirname(each) == os.path.dirname(path) and each.lower() == path.lower()]


def is_safe(entries, step):
    if step[0] == "remove_folder":
        return entries[step[1]] is None and not any(it.startswith(f"{step[1]}/") for it in entries)
    return not rivals(entries, step[-1]) and not step[-1].startswith(f"{step[1]}/")


def random_scripts():
    first = {}
    for number in range(12):
        if not rivals(first, path := any_path(first)):
            first[path] = rng.choice([None, None, f"file {number}"])

    last, steps = first, []
    while len(steps) < 12:
        old, new = rng.choice([*last]), any_path(last)
        step = rng.choice([("make_folder", new), ("remove_folder", old), *[("move", old, new)] * 3])
        if is_safe(last, step):
            last, steps = after_step(last, step), [*steps, step]

    return zip(write_scripts(first, steps), [first, last])


def expect_first_unsafe_step_to_stop(script, entries, first_step):
    """Returns true if that was for a collision of capitals."""
    fill(entries)
    forget_runs()
    shell = rng.choice(SHELLS)
    for number, step in [*enumerate(steps_in(script), 1)][first_step - 1:]:
        if not is_safe(entries, step):
            said = expect_stop(script, str(first_step), shell=shell)
            assert f"Stopped before step {number} " in said and state() == entries, (said, step)
            if step[0] == "remove_folder" or step[-1] in entries:
                return False

            assert any(f"{step[-1]} would collide with {rival}," in said
                       for rival in rivals(entries, step[-1])), said
            return True

        entries = after_step(entries, step)

    run(script, str(first_step), shell=shell)
    assert state() == entries, state()
    return False


@case
def from_any_step_a_random_script_stops_at_the_first_name_in_its_way():
    collisions = 0
    for _ in range(25):
        for script, listed in random_scripts():
            states = list(itertools.accumulate(steps_in(script), after_step, initial=listed))
            for first_step in [1, 1, *rng.choices(range(1, len(states)), k=4)]:
                entries = dict(states[first_step - 1])
                for _ in range(rng.randrange(24)):
                    # A name with a line break mustn't be taken for two.
                    path = any_path(entries) + rng.choice(["", "", "", "\nab"])
                    entries.setdefault(path, rng.choice([None, "late", "-> nowhere"]))

                collisions += expect_first_unsafe_step_to_stop(script, entries, first_step)

    assert collisions > 40, collisions
