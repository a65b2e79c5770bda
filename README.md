# reorg
reorg helps you tidy a cluttered drive by planning before you touch anything. You give it a listing
of the drive's paths, and then move, rename and merge them in an outline that fills the terminal. It
works out a safe order of steps, with temporary names for swaps and the like, and writes two shell
scripts. The plan rearranges the drive, and its undo puts it back. reorg itself never touches the
drive.

It's proved that no edit loses a file from the outline, and that a plan is saved only if its steps
pass a check: none overwrites anything, together they give the edited tree, and the undo's lead
back. It's only tested that the keys do what you ask, that a plan is always found, and that the
scripts do on a real drive what their steps say. The last three sections give the details.

## An example
This merges the folder HR into Staff, swaps the names of two files, and then undoes it all. You need
Stet, and GNU's commands, as Linux has. First build the program, from this project's top folder, and
go to an empty folder to work in.

    stet release -o out/reorg
    export PATH="$PWD/out:$PATH"
    cd "$(mktemp -d)"

Make a small folder called `drive`, and list it.

    mkdir -p drive/HR drive/Staff
    touch drive/HR/pay.xls drive/Staff/list.doc
    echo newer > drive/draft.doc
    echo older > drive/final.doc
    find -H drive -mindepth 1 -type d -printf '%P/\n' -o -printf '%P\n' > listing.txt

Run `reorg listing.txt`, and press these keys.

1. Press ↓ to select HR, and g to pick it up. Press ↓ to select Staff, and g again. The screen says
   "merged HR into Staff".
2. Press /, type `draft` and press Enter, to select draft.doc.
3. Press r to rename it, and Ctrl-U to clear its name. Type `final.doc` and press Enter.
4. The screen says "That name is taken". Press s to swap the two files' names.

The outline now shows where each item came from, and the plan is below it or beside it.

    ▾ ./
      ▾ Staff/
          list.doc
          pay.xls  ← HR/pay.xls
        draft.doc  ← final.doc
        final.doc  ← draft.doc

Press w to write the plan, and q to quit. reorg prints "wrote plan-1.sh and undo-1.sh". Nothing in
`drive` has changed yet. Run the plan, and look at the result.

    sh plan-1.sh drive
    ls -1 drive/Staff
    cat drive/final.doc

Those commands print this.

    1: move HR/pay.xls to Staff/pay.xls
    2: remove HR
    3: move draft.doc to reorg-temp-1
    4: move final.doc to draft.doc
    5: move reorg-temp-1 to final.doc
    list.doc
    pay.xls
    newer

Now undo it.

    sh undo-1.sh drive
    cat drive/final.doc

The undo takes the steps backward, and the drive is as it was.

    1: move final.doc to reorg-temp-1
    2: move draft.doc to final.doc
    3: move reorg-temp-1 to draft.doc
    4: make HR
    5: move Staff/pay.xls to HR/pay.xls
    older

The rest of this page is for reference. To practice the keys, try this project's sample.txt.

## Starting the program
    reorg LISTING [--out FOLDER] [--resume PLAN | --carry PLAN]

A listing has a path on each line, from the top folder, in UTF-8. A path is a folder if it ends in a
slash or has paths below it.

- Plans go in the working folder, or in `--out FOLDER`, which may be a link, and is made if it's
  missing. One that's a file or a broken link, or is below one, is refused at the start. So is a
  link that's inside the folder that it leads to: give the real path for that.
- `--resume PLAN` lets you go on editing another day. Give it the plan's own listing.
- `--carry PLAN` fits a plan to a fresh listing, if the drive has changed since you made it.

## Keys
| Key | What it does |
|-|-|
| ↑ ↓ ← → | Select an item, and close or open a folder. |
| / | Find the next name that contains some text. |
| Space, Esc | Mark an item, or unmark them all. |
| m | Move what's marked into the selected folder. Moving a folder into one below it turns the two inside out. |
| g | Merge the marked folders into the selected folder. |
| r | Rename an item. To swap two names, give one the other's, and choose swap. |
| n, d | Make a folder, or remove an empty one. |
| b | Put back what's marked, or else the selected item, in its old folder and under its old name. |
| u, U | Undo an edit, or redo it. |
| Tab | Go to the plan, to scroll it, and back. |
| c | After `--carry`, list what differed. |
| w, q, ? | Write the plan and its undo, quit, or list the keys. |

With nothing marked, m or g marks the selected item: go to its destination and press the key again.
When a name is taken, in any capitalization, you can merge, keep both, swap, rename either one,
leave the item where it is, or cancel the whole edit.

## Putting an item back
b takes an item to the folder that it was in when the listing was loaded, wherever that folder is
now, and gives it the name that it had. A folder takes along what's in it now. With items marked, b
puts back each of those, even one that's inside another, and unmarks them all. It passes over the
top folder, new folders and whatever has its old folder and name already. It's one edit, and after
`--resume` or `--carry` it goes by the listing that was given then.

- If the old folder has been removed or merged away, it's made again.
- If the old name is taken, you get the usual question. Marked items that only have each other's
  names go back without one.
- A folder can't go back while its old folder is inside it. First put back the folder that you moved
  into it, or mark both.

## Carrying a plan over
If the drive has changed since you listed it, list it again and give `--carry PLAN` in place of
`--resume`. The old listing isn't needed. If you've started to run the plan, undo it first.

1. An item that the plan moves is known by its old path, spelled exactly. It goes into its planned
   folder, under its planned name.
2. If that path is gone, the item is dropped. But a gone folder that something is to go into is made
   again. A folder that's now a file is gone, and the file is new.
3. The plan's new folders are still made, unless the drive has one there that's spelled the same.
4. Everything else stays in its folder, wherever that goes. If the folder was merged away, what's
   new in it follows that merge and any later ones.
5. If the folder, or the one that took it in, was removed another way, the folder is kept for what's
   new in it, and is placed like a new item.

Where two items would end up with one name, you get the usual question, without swap or leave. Then
a list shows what differed. Enter selects a line's item, Esc closes the list and c reopens it. It
begins with a warning if the plan's record is beside the plan.

Carrying over is one edit, so Esc at a question cancels it and u undoes it. Press w to write the new
plan, which can be resumed or carried over in turn. A plan from an earlier version doesn't remember
its merges, so rule 5 applies to the folders that it merged away.

## Running the scripts
    sh plan-1.sh TOP_FOLDER [FIRST_STEP]

If the drive has changed and a step isn't safe, or you press Ctrl-C, a script stops between two
steps, and says how to carry on or go back.

A plan and its undo keep a record in the folder that they're in, such as record-1-5f0c….txt, so they
have to be able to write there. Keep it with them. It says how many steps are in effect on each top
folder, however its path is spelled, and what each removed folder's permissions were.

- The plan runs only if none of its steps is in effect, and the undo only if all are. Otherwise the
  script changes nothing, prints the commands that apply, and exits with 1. With no record, no step
  counts as taken. Giving a first step, as in `sh undo-1.sh drive 1`, overrides this check.
- A run that stops before it has taken a step says why, and then gives the record's count and the
  commands that go with that, whatever first step it was given.
- A move between file systems copies and then removes, so a kill or a full disk can leave both its
  paths on the drive. The scripts then say that the step is half done, and name both. **Compare them
  before you remove either.** Until only one is left, both scripts change nothing and exit with 1,
  even with a first step. The step counts as taken if the one that's left is the new path.
- The undo gives a removed folder its mode back before anything goes into it, and its owner and
  group as far as you may set them. If it doesn't know them or can't set them, it warns and goes on.
- A folder that had an access list, or inherits one as it's made again, comes back with no
  permissions for its group or others. The undo warns, gives the old mode and goes on.
- A script stops before it puts a name beside one that differs only in the capitals A to Z, and
  names both.
- A copy that has lost its end changes nothing, and can't be resumed.
- A running script keeps to the steps that it began with, even if its file is cut short or replaced.
  If it then has to stop, it warns that the file has changed.

Scripts from earlier versions lack some or all of this. For a plan that hasn't been run, `--resume`
and w write a new pair.

## Limits
**Planning**
- A hangup or SIGTERM loses unwritten work if reorg is busy with a long edit, or its terminal is
  stuck. Press w often. Ctrl-C waits for the edit, and then writes.
- An output folder that you may not write to is found only when you write. Press w early, and if it
  fails, change the folder's permissions from another terminal and press it again.
- An `--out` link that's named like a plan, such as plan-x.sh, and leads out of the working folder
  also fails only at w. Give the link another name, or give the real path.
- Merging many folders whose files have the same names is slow: 3 seconds for 500 folders of 100
  files, and over two minutes for 3,000. Merge them into several folders, and not all into one.
- g refuses if a file is marked, even one inside a marked folder. Close the folders before you mark.
- If one line of a CR LF listing ends in just LF, every other name gets a CR, which shows as `?`.
  Use one kind of line end, as `tr -d '\r'` gives.
- To `--carry`, a rename on the drive looks like one item gone and another new.

**Running**
- One pair knows nothing of another pair's runs, and `--resume` doesn't warn that its plan has been
  run. So a swap that has been run is swapped back if it's resumed or carried over and run again.
  Undo the old plan first, or start from a fresh listing.
- A script that's cut within its first few lines does nothing, and exits with 0. It prints no steps,
  so check that a run has printed some.
- A copy of a drive is another drive, even with `cp -a`, so a plan's swaps can be run on it again.
- Moving a relative symbolic link, or what it leads to, can break it with no warning. Make it again.
- The undo doesn't restore a folder's times, access lists or extended attributes. Save those that
  you need first, as with `getfacl -R` and `getfattr -Rd`.
- A file that has since been deleted stops a script, and carrying on from that step stops again. To
  skip it, give the next step's number as the first step.
- For a name that wasn't listed, a script compares only the letters A to Z, so it can put `été`
  beside `Été`. To catch that, list the drive again and `--carry` just before you run it. Nor does a
  script see a name that turns up after it has started, or one in a folder that you may not read.
- A script prints the control characters U+0080 to U+009F as they are, and a terminal may obey them.
  If names may have them, send its output to a file.
- A name that the drive refuses, such as one that's too long, is caught only when a script runs.
- So is a name on the drive with a line break in it. A listing shows that as two paths that don't
  exist, and a script stops at a step that needs the real one.
- The record isn't synced, so after a power cut its count may not match the drive. Nor will it if a
  step moves the record itself to another file system, so keep the scripts out of such a folder.

**Time and memory**
- With a million paths, loading takes about a second, most edits a third of a second, and the
  program about 1 GB of memory. Putting back 45,000 marked files among them takes about a second.
- With 500,000 steps, `--carry` takes about twice as long as `--resume` (test/large_carry.py).
- A script moves 20,000 files in 30 to 35 seconds (slow/many_moves.py). It holds its steps in
  memory, so with 400,000 each takes about twice as long.

## What's proved
Three things hold for all of these proofs.
- None rules out a crash, a hang or a long wait.
- They're about the tree and the steps as reorg sees them, and not about your drive. That it reads
  the listing correctly, and that a shell runs the steps as reorg reads them, is only tested.
- They take reorg's word for which names differ only in capitalization. That's only tested too.

**The tree**
- In every tree, whether on screen or between two steps, no folder holds two names that differ only
  in capitalization.
- No name is empty, is . or .., or has a slash, a line feed or a NUL in it.
- Every file is in a folder that leads up to the top.
- Editing, carrying over, canceling, undoing and redoing never drop a file or add one. That the tree
  begins with the listing's files is only tested.
- If b is refused, the tree and what can be undone or redone stay as they were. When it's refused is
  only tested, and so is that the marks stay.
- Edits are built from moves of one item. Such a move succeeds exactly when its destination exists,
  isn't inside the item, and has the name free. It displaces nothing else, and if it's refused it
  changes nothing. That a key makes the right moves is only tested.

**The outline and the plan beside it**
- After every key, the outline has the top folder, everything in each open folder that it shows, and
  nothing else. Each item has one row, under its own folder and one level in.
- The plan is never out of date, except while an edit waits on a collision. That doesn't prove it
  right: it's put through the check below only when it's written.
- Drawing the rows and the steps as text is only tested.

**The check that a plan has to pass** (src/drive.stet defines these words by paths alone)
- It accepts a list of steps exactly when each is safe in its turn, on a drive that matches the
  listing. What a step moves exists, and isn't the top or going inside itself. Where a step puts
  something, the folder exists and the name is free in every capitalization. What a step removes is
  an empty folder. No plan that's accepted loses a file.
- It accepts a pair of scripts exactly when the plan is safe and gives the edited tree, and the undo
  is then safe and gives the listing. Two trees are the same when every path, spelled exactly, leads
  to the same file in both, or to a folder in both, or to nothing.
- It looks only at a script's steps. The rest of the script is only tested: its own checks, its
  record, its advice on going back, and what it remembers for `--carry`.

**Writing**
- reorg itself changes the disk only by making folders and new files.
- It saves a plan only after its undo, and only if the pair passes that check. That the check is
  given the listing and the tree on screen is only tested.
- A write counts as a success only if the plan has been saved. The files' names and folder are only
  tested, and so is that the screen reports a failure.
- It isn't proved that your work gets written, whether by w, at Ctrl-C or after a hangup.

## What's checked every time a plan is written
The planner itself isn't proved. Its scripts go through the check above, and if they fail it,
nothing is written.

## What's only tested
`stet prove` checks the proofs, and `stet test --scripts` runs the tests that aren't in slow/.

- The planner finds a plan that passes for thousands of random rearrangements, and each is run on a
  plain model of a drive.
- After random edits, both panels are read back from the screen's text, and the plan that's drawn
  has to give the outline that's drawn. A row that's too long for its panel is cut short, and the
  line below the panels shows the end of the selected item's path.
- Reading a listing is compared with a plain set of its paths, and capitalization is tried for each
  letter.
- Tests show that moving, merging, canceling, undo and redo put things where you asked.
- All of "Putting an item back" is tested, with thousands of random marks against a plain model.
  However its questions are answered, what's reported as put back has no step of its own, and u
  gives the tree and the plan from before.
- All of "Carrying a plan over" is tested. Thousands of random plans are carried over to random
  listings, against a plain model, and to their own, where they have to give what `--resume` does.
- A plan is written through a power cut, a crash or a failing disk, and from several runs at once.
  Ctrl-C, or a signal while reorg is idle, has to write the plan, even if more signals follow.
  `--out` has to be written to or refused at the start, for folders, files and links of each kind.
- The scripts are run on real files: with odd names in sh and bash, with a signal at each step, and
  with each kind of step on a drive that has changed so as to make it unsafe. They aren't tried on a
  drive that ignores capitalization, on one that spans file systems, or without GNU's commands.
- All of "Running the scripts" is tested. Scripts are cut at each byte (slow/every_cut.py), changed
  as they run, run in random order, killed, run at once and left short of disk space. They meet
  random permissions, Linux access lists and names that turned up late. A chown that fails stands in
  for a user who may not set an owner. An mv that copies and then removes stands in for a second
  file system, and is cut short at each stage.
- The example at the top of this page is followed, and its commands have to print what it shows
  (test/readme_example.py).
