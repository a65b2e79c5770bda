#!/usr/bin/env python3
"""Runs test/cut_script.py with a cut at every byte. Run it in an empty folder, with the built
program's path in PROGRAM."""
import subprocess
import sys
from pathlib import Path

test = Path(__file__).parent.parent / "test" / "cut_script.py"
subprocess.run([sys.executable, test, "--every-byte"], check=True)
