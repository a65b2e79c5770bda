#!/usr/bin/env python3
"""Loads a million paths, merges 50,000 colliding files, swaps two folders and writes the plan."""
import sys

sys.dont_write_bytecode = True
from drive import write_listing
from keeper import DOWN, HOME, CLEAR, type_keys

paths = [f"{photo} {number}.jpg" for number in range(50_000) for photo in ["a/photo", "b/PHOTO"]]
paths += [f"c{number % 2}/team {number % 30}/job {number % 9000}/report {number}.doc"
          for number in range(900_000)]
write_listing(paths)

merge = f"{DOWN}g{DOWN}ga"
swap = f"{HOME}{DOWN}\x1b[D{DOWN}r{CLEAR}c1\rs"
type_keys(["listing.txt"], f"{merge}uU{swap}/report 899999\rwq")

for name in ["plan-1.sh", "undo-1.sh"]:
    steps = open(name).read().split("# The steps\n")[1].splitlines()
    assert len(steps) == 50_000 + 1 + 3, len(steps)
