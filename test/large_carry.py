#!/usr/bin/env python3
"""With a million paths and 500,000 steps, --carry may take three times as long as --resume. This
counts processor time, so that a busy machine doesn't decide."""
import os
import sys
from pathlib import Path

sys.dont_write_bytecode = True
from keeper import finish, start

COUNT = 500_000


def write_lines(name, lines):
    Path(name).write_text("".join(f"{line}\n" for line in lines))


def seconds(arguments, text, keys):
    before = os.times()
    pid, terminal = start(arguments, text)
    os.write(terminal, keys.encode())
    assert finish(pid, terminal) == 0
    after = os.times()
    return sum(after[2:4]) - sum(before[2:4])


def compare(listed, merges, steps, fresh):
    write_lines("listing.txt", listed)
    write_lines("fresh.txt", fresh)
    write_lines("plan.sh", ["", "# For reorg --carry", *merges, "", "# The steps", *steps])
    resuming = seconds(["listing.txt", "--resume", "plan.sh"], "Outline", "q")
    carrying = seconds(["fresh.txt", "--carry", "plan.sh"], "What differed", "\rqx")
    print(f"{carrying:.1f} s, against {resuming:.1f} s")
    assert carrying <= 3 * resuming


# Five thousand folders are merged. Every tenth file in them has been replaced by a new one.
paths = [f"{top}/job{number % 5000}/{top}{number}.doc" for top in "ab" for number in range(COUNT)]
compare(
    paths,
    [f"# merged a/job{job} b/job{job}" for job in range(5000)],
    [f"move {path} b{path[1:]}" for path in paths[:COUNT]]
    + [f"remove_folder a/job{job}" for job in range(5000)],
    [path + "x" * (at < COUNT and at // 5000 % 10 == 0) for at, path in enumerate(paths)],
)

# In one folder, each file takes the name of the next.
paths = [str(number) for number in range(1, 2 * COUNT + 1)]
compare(paths, [], [f"move {number + 1} {number}" for number in range(COUNT)], paths[1:])
