#!/usr/bin/env python3
"""With a million paths, puts back a folder, and then 3,000 marked files in one edit. A third of
those have each other's names, a third need a folder made again, and a third collide."""
import sys

sys.dont_write_bytecode = True
from drive import steps_in, write_listing, write_plan
from keeper import DOWN, find, type_keys

COUNT = 1000
numbers = range(COUNT)
paths = [f"big/job {number % 9000}/report {number}.doc" for number in range(1_000_000)]
paths += [f"{folder}{number}" for number in numbers for folder in ["ring/r", "taken/t", "spare/s"]]
paths += [f"gone{number}/g{number}" for number in numbers]
write_listing(paths)

steps = ["move big huge", "move ring/r0 ring/first"]
steps += [f"move ring/r{number + 1} ring/r{number}" for number in range(COUNT - 1)]
steps += [f"move ring/first ring/r{COUNT - 1}"]
for number in numbers:
    steps += [f"move gone{number}/g{number} ring/g{number}", f"remove_folder gone{number}",
              f"move taken/t{number} ring/t{number}", f"move spare/s{number} taken/t{number}"]
write_plan("wanted.sh", steps)

marks = f"{find('ring')}\r{DOWN}" + " " * 3 * COUNT
type_keys(["listing.txt", "--resume", "wanted.sh"], f"{find('huge')}b{marks}bauUwq")

assert sorted(steps_in("plan-1.sh")) == sorted(
    ("move", old, new) for number in numbers for old, new in [
        (f"taken/t{number}", f"taken/t{number} (2)"), (f"spare/s{number}", f"taken/t{number}")])
