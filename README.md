# reorg
A staging area for rearranging a file tree. You load a listing of paths, and move, rename and merge
in an outline. reorg works out a safe order of steps, with temporary names for swaps and the like,
and writes two shell scripts: the plan, and one that reverses it. It never touches the drive itself.

    stet release -o out/reorg
    out/reorg sample.txt

For a real folder, here called `drive`:

    find drive -mindepth 1 -type d -printf '%P/\n' -o -printf '%P\n' > listing.txt
    out/reorg listing.txt                       # w writes plan-1.sh and undo-1.sh
    out/reorg listing.txt --resume plan-1.sh    # to go on editing another day
    sh plan-1.sh drive                          # rearranges it
    sh undo-1.sh drive                          # puts it back

A listing has a path on each line, from the top folder, in UTF-8. A path is a folder if it ends in a
slash or has paths below it. Plans go in the working folder, or in `--out FOLDER`. If the drive has
changed and a step isn't safe, the script stops, and says how to carry on or go back.

| Key | |
|-|-|
| ↑ ↓ ← → | Select, and close or open a folder |
| / | Find the next name that contains some text |
| Space, Esc | Mark an item, unmark them all |
| m | Move what's marked into the selected folder. Into a folder below itself turns the two inside out |
| g | Merge the marked folders into the selected folder |
| r | Rename. To swap two names, give one the other's, and choose swap |
| n, d | Make a folder, remove an empty one |
| u, U | Undo, redo |
| Tab | Go to the plan, to scroll it, and back |
| w, q, ? | Write the plan and its undo, quit, list the keys |

With nothing marked, m or g marks the selected item: go to its destination and press the key again.
When a name is taken, in any capitalization, you can merge, keep both, swap, rename either one,
leave the item where it is, or cancel the whole edit.

## What's proved
- In every tree, whether on screen or between two steps, no folder holds two names that collide.
  Which names count as the same apart from capitalization is only tested.
- No change to a tree drops a file, and every file is in a folder that leads up to the top.
- In a tree, a move succeeds exactly when its folder exists, isn't inside what's moving, and has the
  name free. It displaces nothing else, and one that's refused changes nothing.
- The program changes the disk only by making folders and new files. It saves a plan only
  after its undo, and only if both have passed the check below. The files' names are only tested.

## What's checked every time a plan is written
Both scripts' steps are read back and replayed on the original listing. No step may overwrite
anything or use a missing folder, the plan has to give exactly the edited tree, with each file where
it was put, and the undo has to give the listing again. Otherwise nothing is written.

## What's only tested
That check itself, and that the planner always finds a plan that passes it, which is tried on
thousands of random rearrangements against a plain model of a drive. So are reading a listing,
merging, undo and the screen. The scripts are run on real files.

With a million paths, loading takes about a second, an edit a third of a second, and the program
about 1 GB of memory.
