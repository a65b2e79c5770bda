"""Helps the scripts here to run written plans on real files, in a folder called drive."""
import os
import re
import shlex
import shutil
import subprocess
from pathlib import Path

from keeper import type_keys

SHELLS = [*filter(shutil.which, ["sh", "bash"])]
STEP_COMMANDS = ["mv", "mkdir", "rmdir"]
CARRY_ON, GO_BACK = "To carry on", "To go back"


def state(top="drive"):
    """Every path, with a file's contents, a link's target after an arrow, or None for a folder."""
    def contents(path):
        if path.is_symlink():
            return f"-> {os.readlink(path)}"
        return None if path.is_dir() else path.read_bytes().decode()

    return {str(path.relative_to(top)): contents(path) for path in Path(top).rglob("*")}


def fill(entries, top="drive"):
    """Makes the drive afresh, from what `state` would return."""
    shutil.rmtree(top, ignore_errors=True)
    os.mkdir(top)
    for path, contents in sorted(entries.items()):
        if contents is None:
            Path(top, path).mkdir()
        elif contents.startswith("-> "):
            Path(top, path).symlink_to(contents[3:])
        else:
            Path(top, path).write_text(contents)


def files(*paths):
    """Entries for files that hold their own paths, so that each can be told wherever it goes."""
    return {path: path for path in paths}


def write_listing(paths, name="listing.txt"):
    Path(name).write_text("".join(f"{path}\n" for path in paths))


def list_drive(entries):
    """Writes the listing of a drive that has these entries."""
    write_listing(path + ("/" if contents is None else "") for path, contents in entries.items())


def write_plan(name, step_lines, memory_lines=()):
    """Writes as much of a plan as --resume and --carry read. It has no shell code."""
    memory = ["", "# For reorg --carry", *memory_lines] if memory_lines else []
    Path(name).write_text("\n".join([*memory, "", "# The steps", *step_lines]))


def write_scripts(entries, steps, keep_folder=False):
    """Has the program write the plan that has these steps' effect. Returns it and its undo."""
    if not keep_folder:
        shutil.rmtree("plans", ignore_errors=True)

    list_drive(entries)
    write_plan("wanted.sh", map(shlex.join, steps))
    type_keys(["listing.txt", "--resume", "wanted.sh", "--out", "plans"], "wq")
    return "plans/plan-1.sh", "plans/undo-1.sh"


def set_up(entries, steps):
    """Fills the drive, and returns the plan and the undo for these steps on it."""
    fill(entries)
    return write_scripts(entries, steps)


def steps_in(script):
    lines = Path(script).read_bytes().decode().split("\n# The steps\n")[1].split("\n")
    return [tuple(shlex.split(line)) for line in lines[:-1]]


def after_step(entries, step):
    """What `state` should return once this step has been taken."""
    kind, path, *to = step
    if kind == "make_folder":
        return {**entries, path: None}
    if kind == "remove_folder":
        return {each: it for each, it in entries.items() if each != path}
    return {to[0] + each[len(path):] if f"{each}/".startswith(f"{path}/") else each: it
            for each, it in entries.items()}


def forget_runs():
    """Removes the record. Not every system can tell a refilled drive from the one before."""
    for record in Path("plans").glob("record-*"):
        record.unlink()


def launch(script, *first_step, shell="sh", top="drive", **options):
    """Starts a script, with these options for Popen. It's in a process group of its own, so
    `kill 0` in a stand-in reaches just the script and its commands, as a terminal's signal does."""
    options = {"stdout": subprocess.PIPE, "stderr": subprocess.PIPE, **options}
    return subprocess.Popen([shell, script, top, *first_step], start_new_session=True, **options)


def result_of(process, errors="strict"):
    """Waits for a script to end. Popen's own decoding isn't used, since that would hide a CR."""
    printed = [(it or b"").decode(errors=errors) for it in process.communicate()]
    return subprocess.CompletedProcess(process.args, process.returncode, *printed)


def run(script, *first_step, exit_code=0, errors="strict", **options):
    """Returns a script's returncode, stdout and stderr. With exit_code=None, the caller judges."""
    result = result_of(launch(script, *first_step, **options), errors)
    assert exit_code in [None, result.returncode], result
    return result


def expect_stop(script, *first_step, **options):
    """Runs a script that has to exit with 1. Returns what it said on standard error."""
    return run(script, *first_step, exit_code=1, **options).stderr


def close_output():
    """As a run's preexec_fn, this does what `>&- 2>&-` does."""
    os.close(1)
    os.close(2)


def stand_in(commands, before="", after=""):
    """Returns variables under which each of these commands has shell code run around it. In that
    code, $call counts their calls from 1."""
    assert "wc" not in commands, "its stand-in would call itself"
    shutil.rmtree("bin", ignore_errors=True)
    os.mkdir("bin")
    calls = shlex.quote(os.path.abspath("bin/calls"))
    for command in commands:
        Path("bin", command).write_text("\n".join([
            "#!/bin/sh", f"echo >> {calls}", f"call=$(wc -l < {calls})",
            before, f'{shutil.which(command)} "$@" || exit', after, "exit 0"]))
        Path("bin", command).chmod(0o755)

    return {**os.environ, "PATH": f"{os.path.abspath('bin')}:{os.environ['PATH']}"}


def advice_in(said):
    """For each of CARRY_ON and GO_BACK that a script offers, gives the script and first step."""
    offers = re.findall(rf"^({CARRY_ON}|{GO_BACK}): sh (\S+) TOP_FOLDER (\d+)$", said, re.M)
    advice = {label: (script, int(step)) for label, script, step in offers}
    assert len(advice) == len(offers), said
    return advice


def follow(said, label, folder="plans", **options):
    """Runs the command that a stopped script gave after this label. The scripts are in `folder`."""
    script, step = advice_in(said)[label]
    return run(f"{folder}/{script}", str(step), **options)


def expect_half_done(said, old, new):
    assert f"half done: {old} was being moved to {new}, " in said, said
    assert "Compare them before removing either" in said and "TOP_FOLDER" not in said, said
