# Reviews

## 2027-01-07, at 60f5173
Four bugs, each seen in a release build on a pseudo-terminal.

### Bugs, worst first
**1. With `--out` through a link, no plan can be written, and Ctrl-C loses the session.**
- Input: in the working folder, `ln -s ../elsewhere plans`, where `elsewhere` is a folder that you
  may write to. Run `reorg listing.txt --out plans`, rename anything, press w, and then Ctrl-C.
- Right: the pair is written there. README.md says that plans go in `--out FOLDER`, and NOTES.md
  that Ctrl-C writes the plan. A folder that won't be used should at least be refused at the start.
- Seen: it starts with no warning. w says `can't write the plan: "plans/undo-1.sh": access is
  denied`, and no key chooses another folder. Ctrl-C exits with 1, writes nothing, and tells the
  user to change package.stet. It's the same with `plans/`, `plans/sub` and the link's absolute
  path. A link to a folder inside the working folder works, and so does `--out ../elsewhere`.

**2. A hangup or SIGTERM loses the whole session if the program is busy or its terminal is stuck.**
- Input: rename a file, and don't write. Then do either of these.
  - Start bug 4's merge with 1,000 folders. A second after pressing a, close the terminal or send
    SIGTERM.
  - With 50,000 long names, stop reading the terminal's output, as a stalled connection does. Press
    Page Down 100 times, 30 ms apart, and send SIGHUP or SIGTERM.
- Right: plan-1.sh has the rename. NOTES.md: "Ctrl-C, a hangup or SIGTERM writes a plan that hasn't
  been written", with no exception for these.
- Seen: the program dies, about 5 s later in the first case and 12 s in the second, and writes
  nothing. After SIGTERM in the first, it prints "stopped: the grace period after a signal ran out".
  Ctrl-C during the merge does write the plan, and so does closing the stuck terminal.

**3. After a "carry on" command is repeated, the "go back" command goes only part of the way back.**
- Input: the listing is `a`, `b`, `c`. Rename them to `x`, `y`, `z`, and write. Then:

      touch drive/y drive/z
      sh plan-1.sh drive      # stops before step 2
      rm drive/y
      sh plan-1.sh drive 2    # takes step 2, and stops before step 3
      rm drive/z
      sh plan-1.sh drive 2    # the same command again, from the shell's history

- Right: two steps are in effect, as the record still says, so to go back is `sh undo-1.sh drive 2`,
  and to carry on is step 3. README.md says that a script that stops "says how to carry on or go
  back". FIRST_STEP overrides the check, but this run took no step.
- Seen: it stops with "b doesn't exist", and says to carry on from step 2, which can't work, or "To
  go back: sh undo-1.sh TOP_FOLDER 3". That command exits with 0 and no warning, and leaves `a`,
  `c`, `y`. The record then says that 0 of 3 steps are in effect, so a plain undo is refused.

**4. Merging many folders whose files have the same names takes minutes.**
- Input: the listing is `0 All/`, and `Scans 0000/` to `Scans 2999/`, each with `page000.tif` to
  `page099.tif`. Mark the 3,000 by holding Space, press g on `0 All`, and answer a.
- Right: a second or so. README.md gives a third of a second for an edit among a million paths.
  This same merge takes 0.6 s if only pairs of folders share their files' names.
- Seen: the screen is frozen for 144 s. It's 57 s with 2,000 folders, 13 s with 1,000 and 3 s
  with 500.

### For the owner to decide
README.md or NOTES.md names each of these gaps. I tried them, and each could hurt.
- **The undo can open a private folder to its group.** HR had an access list that let in one other
  user, and not its group. After HR was merged away and the undo was run, it had mode 770 and no
  list. So the group was let in and that user wasn't, with no warning. README.md says only that
  access lists aren't restored. Should the undo warn, or keep the group out?
- **A swap that has been run can be swapped back, with no warning.** Run plan-1, `--resume` it,
  rename something else, write, and run plan-2. It also happens if plan-1 is run on a `cp -a` copy
  of the finished drive. Should `--resume` warn of the plan's record, as `--carry` does?
- **A script makes a collision of capitals outside A to Z.** With `Été` on the drive but not in the
  listing, it renames `x` to `été` beside it, and exits with 0. SPEC.md calls that a collision.
- **Moving a relative symbolic link breaks it.** `ln`, a link to `t`, led nowhere once it was moved
  into `D/`. Neither the screen nor the script says so. Should README.md?

### What else I tried, and found nothing wrong with
- About 12,000 sessions of random moves, merges, renames, b, undo and answers to collisions, on
  trees of up to 50 items. None panicked, hung, failed its check or left a temporary name. Each plan
  was resumed, carried over to an unrelated listing, and carried over to its own, where it gave the
  same tree. One in five was run on real files and undone.
- Names that look like a script's own lines, options or temporary names. Control characters in a
  name. Accented, Cyrillic and Japanese names in dash and bash. A path 1,500 folders deep.
- A listing, a plan and a working folder reached by links. A plan given as the listing, and an undo
  as the plan. A plan that moves the folder that its scripts are in.
- Keys typed before the first screen, pasting, and the mouse while a prompt is open. A hangup while
  idle, while drawing, and while writing a plan of a million steps.

I didn't try a drive that ignores capitalization, a network drive, or a user other than root.

## 2027-01-07, a second look, at aa70945
Three more bugs, each seen in a release build. The first is rare, and the other two are small. The
code hasn't changed since the review above, so its four bugs stand too.

### Bugs, worst first
**1. A script that's cut short or replaced while it runs takes wrong steps, and exits with 0.**
- Input: the listing has `Archive/`, `Trash/` and `In/report-0000.doc` to `In/report-1999.doc`. The
  plan moves each file into Archive. Start `sh plan-1.sh drive`, and 0.7 s later do either of these.
  - Cut plan-1.sh just after the `Archive/rep` of report-1500's line, as copying it again would if
    the copy broke off.
  - `cp` over it another session's plan-1.sh, which moves the files into Trash.
- Right: it takes the steps that it began with, or stops between two and says so. NOTES.md's rule 9
  is that a finished run leaves exactly the planned tree, and rule 7 is meant to keep a cut line
  from being run.
- Seen, in dash and bash: the cut script renames report-1500.doc to `Archive/rep`, leaves 499 files
  unmoved, and exits with 0 and no warning. The undo is refused, and the command that it advises
  stops at once with "Archive/report-1500.doc doesn't exist". The replaced script puts over 1,500
  files in Trash, skips 10 to 20, and also exits with 0.

**2. A script prints the control characters U+0080 to U+009F as they are.**
- Input: rename a file whose name has U+009B and then `2J`, write, and run the plan. Names that
  were once decoded wrongly have such characters too: `”` becomes `â`, U+0080, U+009D.
- Right: a question mark for each, as the outline shows. NOTES.md: "A script prints a control
  character in a name as a question mark." A terminal that obeys these takes U+009B for `ESC [`.
- Seen: the step's line has the bytes `c2 9b`, or `c2 80 c2 9d`, in dash and bash.

**3. g refuses a marked folder if a file inside it is marked too.**
- Input: the listing is `A/f`, `A/g`, `B/`. Open A, press Space on A, f and g, and press g on B.
- Right: A is merged into B. NOTES.md: "For m and g, what's inside a marked folder goes along with
  that". Holding Space over an open folder makes just these marks, and m accepts them.
- Seen: "only folders can be merged", and nothing changes.

### For the owner to decide
- **A step from one file system to another can be left half done, and is reported as not taken.**
  README.md says only that this isn't tried. I moved a folder of 50,000 files across, and killed the
  script and its mv. The new folder had all 50,000, and the old one 39,567. The undo then said that
  0 steps were in effect, and the plan that the new folder "already exists". Whoever clears that
  away to carry on loses 10,433 files. When the copy fails partway (I used a limit on file size),
  the messages are the same, but the old folder is the whole one, and a cut file is left in the
  new. Should a script refuse such a step, or say which copy to keep?
- **The undo drops a removed folder's extended attributes.** `user.xdg.comment` was gone after a
  merge and its undo, with no warning. README.md names only times and access lists.
- **One deleted file stops the undo, with advice that can't work.** If a moved file has since been
  deleted, "To carry on" gives the same step, which fails again. Giving the next step skips it, and
  the rest is undone correctly, but neither the script nor README.md says so.
- **One line that ends in LF changes every name in a CR LF listing.** NOTES.md gives this rule.
  After a path is appended with `echo`, each other file's name ends in CR, and each folder that was
  listed with a slash holds a file named CR. The only sign is a `?` in the outline. Should it warn?

### What else I tried, and found nothing wrong with
- Chains of up to five sessions on real files, with the drive changed at random between them, and
  each plan carried over, edited, run and undone: about 2,500 plans, 1,900 of them after `--carry`.
  None panicked, stopped or lost a file, and each undo restored every path and mode.
- Ctrl-Z and then `fg`, `bg`, `kill`, `exit` or a closed terminal. A closed terminal with SIGHUP
  ignored, and SIGQUIT. Each kept the work. Resizing down to one cell, and the mouse wheel.
- An output folder that's renamed, removed or replaced in a session, or that has a name or holds one
  that isn't UTF-8. Scripts kept in a folder that their plan merges away, which stop safely.
  An `--out` that's a file isn't noticed at the start, as in the first review's bug 1.
- A listing from `<(…)`. One that's piped to `/dev/stdin` is refused at the start, though the
  message blames the terminal.
- The scripts' check of capitals, in folders with 30 odd names, in dash and bash. Renaming names
  that have control characters. A name that's too long for the drive.
- A script of 400,000 steps starts in under 20 s, and memory stays flat over 125 edits among a
  million paths.

I too didn't try a drive that ignores capitalization, a network drive, or a user other than root.
