# Notes

## Rules that must always hold
1. No step overwrites anything, or uses a folder that doesn't exist yet.
2. Applying the plan to the listing gives exactly the tree on screen, and applying its undo after
   that gives exactly the listing. For a plan that was carried over, that's the fresh listing. A
   finished run adds only the scripts' record, which is in their own folder and nowhere else.
3. No folder ever holds two names that differ only in capitalization, on screen or between steps.
   A script stops before it puts such a name, in A to Z, beside one that was there as it started.
4. The outline has every file of the listing exactly once, and no other, after any move, merge,
   carrying over, canceling or undoing. No edit removes or replaces a file.
5. Writing a plan never replaces a file, and no plan is written without its undo.
6. A script that has lost its end, at any byte, changes nothing on the drive.
7. Nor does one that's run out of turn without FIRST_STEP. It's the plan's turn when none of its
   steps is in effect on that top folder, and the undo's when all are.
8. A script that exits with 0 has taken exactly the steps that it began with, from FIRST_STEP on.
9. While the record is right, the commands that a script prints carry on or go back from exactly
   where the drive is, and a half-done move is called that.
10. With its record, the undo gives every folder that the plan removed its mode back, before
    anything goes back into it. But it never opens one that had an access list, or inherits one, to
    anyone but its owner.
11. On its own listing, a plan carries over to exactly the tree that --resume gives, with no
    question.
12. Once an item has been put back, the outline shows no old path beside it, and the plan has no
    step that moves it, except along with a folder around it.
13. u after b gives exactly the tree and the plan from before it.

## Other rules
These are the ones that neither SPEC.md nor README.md gives.

**Listings and names**
- A listing is refused whole for a path that's absolute, isn't UTF-8, or has an empty name, . or ..
  in it, and for names that differ only in capitalization, of which each pair is named. A leading
  ./, blank lines and repeats are fine. CR ends a line only if every line ends in CR LF.
- Capitalization follows Unicode's default rules, so ß collides with SS. An accent collides with
  itself whether it's one character or two. Spaces at a name's ends count.

**Editing**
- With a file selected, "the selected folder" is the one that it's in.
- Marks are taken in the order they were made. For m and g, what's inside a marked folder goes along
  with that, so a marked folder inside another isn't merged itself.
- A merge removes each source folder that it empties. A folder can't be merged into one below it.
- To turn Photos/Photos inside out, one of the two has to take another name first.
- Keeping both gives the arriving item a name such as "report (2).doc". If that would be over 255
  bytes, and longer than it was, the part before the number is shortened.
- While an edit waits on a collision, the outline shows it half done, the plan is the one from
  before it, and w does nothing. While carrying over waits, the outline is still the fresh listing.
- An edit's report begins with "partly" if something stayed behind. For b, it counts only the items
  that end up with their old folder and name, and begins with "partly" if any doesn't.

**Putting back**
- Whatever can go back without a question goes first, all at once. So marked items that have each
  other's names or folders go back whatever order they were marked in.
- If one marked folder is refused for holding its old folder, so is the whole edit. The marks stay.
- A folder that's made again comes back empty, in its own old place, with any gone folders around
  it. If its name is taken, you can only keep both, rename either one or cancel, and "for all that
  remain" keeps both.
- An item stays behind if an answer has merged its old folder away, or has left that inside it.
- The first item that went back is selected. If none did, the first of them all is, or the folder
  that it was merged into.

**Planning, writing and resuming**
- A temporary name is reorg-temp-N, in the same folder, with the lowest N that's free. One is used
  only when no remaining step can be taken directly, and a change of capitalization alone always
  takes one, in the plan and in its undo. The planner doesn't search for the best order, so where
  folders go inside each other, another order might save one.
- Each write makes a different pair, with a record of its own, even if its steps are the same. Its
  number is above that of every plan and undo in the output folder, not counting numbers over four
  billion. If another run gets there first, it takes the next.
- Ctrl-C, a hangup or SIGTERM writes a plan that hasn't been written, without any edit that was
  waiting on a collision. Another of them doesn't cut that short, but Ctrl-\ does. q asks first.
- A resumed plan has to fit the listing that it was made from. The new plan starts from that listing
  too, so it replaces the old one and doesn't follow it. Undo doesn't reach earlier sessions.
- A script is whole if it has the number of steps that it states, and ends in a line break. It reads
  its own file to find out, so it can't be piped to a shell. --resume refuses a plan with fewer
  steps or no last line break, even one from an earlier version.

**Carrying over**
- A plan remembers its merges, and which of the items that it moves are folders, in comments above
  its steps. A plan whose merges have changed counts as unwritten, even if its steps haven't.
- A merge counts only if it removed its source. If that folder is made again, what's new stays in
  it, and if it's then removed again, the later removal is the one that counts. A merge is forgotten
  once the folder that took it in is removed by d, or is gone from a fresh listing and isn't made
  again.
- A file that's now a folder still goes where the plan puts it. In a plan from an earlier version,
  so does a folder that's now a file, unless a step shows that it was a folder.
- Only a new folder of the plan's uses one that the drive has in its place. A gone folder that's
  made again collides with it. A folder that the plan moves or removes isn't used, unless it's kept.
- If both items of a collision move, and the plan places both or neither, the one that's arriving
  is the one from a folder that was merged here, or else from the later folder in the listing.
- The question gives the arriving item's path in the fresh listing, and the other's planned path.
  A name that's typed there is refused if anything else is to have it.
- The list counts a gone item as dropped if the plan moved or removed it. One is inside another if
  its old path was. The list says how things stood after carrying over, whatever is edited later.
- The list's warning comes even if the record says that the plan has been undone.
- A plan whose steps contradict each other, as they may if changed by hand, can't be carried over.

**Running a script**
- If a script is reached by a link, its record is beside the script itself, and --carry looks there.
- A top folder that's renamed, or mounted again, is still the same one, though not after both. A
  copy at the same path is another, unless the system doesn't say when a folder was made.
- A script changes nothing while another is running on the same top folder, even with FIRST_STEP.
  That takes the flock command, and without it they aren't kept apart.
- With FIRST_STEP, the steps before it count as taken once that step has been. A run that stops
  sooner leaves the count as it was.
- A script stops before a step whose path goes through a symbolic link, and before its next step if
  its record can no longer be written. A link itself moves like a file.
- SIGTERM stops a script between two steps, as Ctrl-C does. After a hangup, or if its output is
  closed, it goes on to the end, since nobody could be told where it had stopped.
- A script that's killed in a step is counted by whether that step shows on the drive. A move that
  was killed or left half done counts as taken if neither of its paths is left.
- If mv reports a failure, but only the new path is left, the script stops after that step.
- If the undo may not set a folder's owner, it still sets the group if it may, and the mode. A
  folder that it knows nothing of gets the default permissions, as does each that the plan makes.
- A default access list counts as a list, as does anything else that `ls -l` marks with a +. A
  folder that inherits one keeps it, and is closed to its group and others even with no record.
- If a folder's old mode doesn't let the user write to it, the undo stops at the first step into it.
- A script prints an ASCII control character in a name as a question mark.
