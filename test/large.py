#!/usr/bin/env python3
"""Loads a million paths, merges 50,000 colliding files, swaps two folders and writes the plan."""
import sys

sys.dont_write_bytecode = True
from keeper import DOWN, HOME, CLEAR, type_keys

with open("listing.txt", "w") as listing:
    for number in range(50_000):
        listing.write(f"a/photo {number}.jpg\nb/PHOTO {number}.jpg\n")
    for number in range(900_000):
        listing.write(f"c{number % 2}/team {number % 30}/job {number % 9000}/report {number}.doc\n")

merge = f"{DOWN}g{DOWN}ga"
swap = f"{HOME}{DOWN}\x1b[D{DOWN}r{CLEAR}c1\rs"
type_keys(["listing.txt"], f"{merge}uU{swap}/report 899999\rwq")

for name in ["plan-1.sh", "undo-1.sh"]:
    steps = open(name).read().split("# The steps\n")[1].splitlines()
    assert len(steps) == 50_000 + 1 + 3, len(steps)
