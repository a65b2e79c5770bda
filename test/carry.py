#!/usr/bin/env python3
"""Carries plans over in the built program, and runs the scripts that it writes on real files."""
import os
import sys
from pathlib import Path

sys.dont_write_bytecode = True
from cases import case
from drive import SHELLS, files, fill, list_drive, run, state, steps_in
from keeper import merge, rename, type_keys
from samples import SWAP


@case
def new_files_follow_a_merge_and_a_rename():
    """The plan's comments name the merged folder, and a shell mustn't make anything of them."""
    for number, hr in enumerate(["HR", "HR it's $(touch pwned) `x` \"é\" \\"]):
        out = f"plans-{number}"
        listed = {hr: None, "Old": None, "Staff": None,
                  **files(f"{hr}/pay.xls", "Old/x.doc", "Staff/list.doc")}
        list_drive(listed)
        keys = f"{merge('HR', 'Staff')}{rename('Old', 'Archive')}wq"
        type_keys(["listing.txt", "--out", out], keys)

        fresh = {**listed, **files(f"{hr}/new.doc", "Old/y.doc")}
        fill(fresh)
        list_drive(fresh)
        type_keys(["listing.txt", "--out", out, "--carry", f"{out}/plan-1.sh"], "\rwq")
        assert len(steps_in(f"{out}/plan-2.sh")) == 4
        for shell in SHELLS:
            run(f"{out}/plan-2.sh", shell=shell)
            assert state() == {
                "Archive": None, "Archive/x.doc": "Old/x.doc", "Archive/y.doc": "Old/y.doc",
                "Staff": None, "Staff/list.doc": "Staff/list.doc",
                "Staff/new.doc": f"{hr}/new.doc", "Staff/pay.xls": f"{hr}/pay.xls",
            }, state()
            run(f"{out}/undo-2.sh", shell=shell)
            assert state() == fresh and not Path("pwned").exists(), state()


@case
def the_record_is_found_beside_a_plan_that_is_outside_the_working_folder_or_behind_a_link():
    fill(SWAP.first)
    list_drive(SWAP.first)
    type_keys(["listing.txt", "--out", "swap"], f"{rename('a', 'b')}swq")
    os.symlink("swap/plan-1.sh", "link.sh")
    os.mkdir("elsewhere")
    os.chdir("elsewhere")
    paths = ["../swap/plan-1.sh", os.path.abspath("../swap/plan-1.sh"), "../link.sh"]

    # If the list is open when it shouldn't be, or the other way round, the keys don't quit.
    for plan in paths:
        type_keys(["../listing.txt", "--carry", plan], "qx", first_text="nothing differed")

    run("../swap/plan-1.sh", top="../drive")
    for plan in paths:
        type_keys(["../listing.txt", "--carry", plan], "\rqx", first_text="has been started")
