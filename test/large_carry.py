#!/usr/bin/env python3
"""With a million paths and 500,000 steps, --carry may take three times as long as --resume. This
counts processor time, so that a busy machine doesn't decide."""
import os
import sys

sys.dont_write_bytecode = True
from cases import case
from drive import write_listing, write_plan
from keeper import type_keys

COUNT = 500_000


def seconds(arguments, text, keys):
    before = os.times()
    type_keys(arguments, keys, text)
    after = os.times()
    return sum(after[2:4]) - sum(before[2:4])


def compare(listed, merges, steps, fresh):
    write_listing(listed)
    write_listing(fresh, "fresh.txt")
    write_plan("plan.sh", steps, merges)
    resuming = seconds(["listing.txt", "--resume", "plan.sh"], "Outline", "q")
    carrying = seconds(["fresh.txt", "--carry", "plan.sh"], "What differed", "\rqx")
    print(f"{carrying:.1f} s, against {resuming:.1f} s")
    assert carrying <= 3 * resuming


@case
def five_thousand_folders_are_merged_and_every_tenth_file_in_them_has_been_replaced():
    paths = [f"{top}/job{number % 5000}/{top}{number}.doc"
             for top in "ab" for number in range(COUNT)]
    compare(
        paths,
        [f"# merged a/job{job} b/job{job}" for job in range(5000)],
        [f"move {path} b{path[1:]}" for path in paths[:COUNT]]
        + [f"remove_folder a/job{job}" for job in range(5000)],
        [path + "x" * (at < COUNT and at // 5000 % 10 == 0) for at, path in enumerate(paths)],
    )


@case
def in_one_folder_each_file_takes_the_name_of_the_next():
    paths = [str(number) for number in range(1, 2 * COUNT + 1)]
    compare(paths, [], [f"move {number + 1} {number}" for number in range(COUNT)], paths[1:])
