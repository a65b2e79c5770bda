#!/usr/bin/env python3
"""Runs copies of a script that have lost their ends. None of them may change the drive. It tries
each byte of the opening block and the steps, and with --every-byte, of what's between them too."""
import itertools
import sys
from concurrent.futures import ThreadPoolExecutor
from pathlib import Path

sys.dont_write_bytecode = True
from cases import case
from drive import SHELLS, expect_stop, files, run, set_up, state

HEADING = b"\n# The steps\n"
STRIDE = 1 if "--every-byte" in sys.argv else 7


def expect_cuts_do_nothing(script, shell="sh", *first_step, only_in_steps=False):
    whole, before = Path(script).read_bytes(), state()
    steps_start = whole.index(HEADING) + len(HEADING)

    def run_cut(size):
        copy = Path(f"plans/cut-{size}.sh")
        copy.write_bytes(whole[:size])
        result = run(copy, *first_step, exit_code=None, errors="replace", shell=shell)
        copy.unlink()
        assert state() == before, (whole[:size][-40:], state())
        if size >= steps_start:
            assert result.returncode == 1 and "incomplete" in result.stderr, result

    sizes = [*range(steps_start, len(whole))]
    if not only_in_steps:
        block_end = whole.index(b"\n}\n") + 3
        sizes += [*range(block_end), *range(block_end, steps_start, STRIDE)]

    with ThreadPoolExecutor(4) as pool:
        list(pool.map(run_cut, sizes))


@case
def a_cut_anywhere_in_a_script_changes_nothing():
    first = {"Archive": None, **files("report.doc")}
    for script in set_up(first, [("move", "report.doc", "Archive/report.doc")]):
        expect_cuts_do_nothing(script)
        run(script)

    assert state() == first, state()


@case
def a_cut_between_steps_inside_quotes_or_inside_a_letter_is_reported():
    first = {"a": "a", "it's é": "b", "old": None}
    scripts = set_up(first, [
        ("move", "a", "spare"), ("move", "it's é", "a"), ("move", "spare", "it's é"),
        ("make_folder", "new one"), ("remove_folder", "old"),
    ])
    for script in scripts:
        for shell, first_step in itertools.product(SHELLS, [[], ["1"], ["4"]]):
            expect_cuts_do_nothing(script, shell, *first_step, only_in_steps=True)

        # A copy that was interrupted may have its full size, and end in zeros.
        before = state()
        Path("plans/cut.sh").write_bytes(Path(script).read_bytes()[:-2] + bytes(2))
        assert "incomplete" in expect_stop("plans/cut.sh") and state() == before
        run(script)

    assert state() == first, state()
