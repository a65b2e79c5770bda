"""Rearrangements that several of the scripts here use. In each, a drive is what `state` returns."""
from collections import namedtuple

from drive import files

Sample = namedtuple("Sample", ["first", "steps", "last"])

SWAP = Sample(
    first=files("a", "b"),
    steps=[("move", "a", "spare"), ("move", "b", "a"), ("move", "spare", "b")],
    last={"a": "b", "b": "a"})

HR_MERGE = Sample(
    first={"HR": None, "Staff": None, **files("HR/pay.xls", "Staff/list.doc")},
    steps=[("move", "HR/pay.xls", "Staff/pay.xls"), ("remove_folder", "HR")],
    last={"Staff": None, "Staff/list.doc": "Staff/list.doc", "Staff/pay.xls": "HR/pay.xls"})

THREE_RENAMES = Sample(
    first=files("a", "b", "c"),
    steps=[("move", "a", "x"), ("move", "b", "y"), ("move", "c", "z")],
    last={"x": "a", "y": "b", "z": "c"})
