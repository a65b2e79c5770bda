# Notes

## Open questions
- **What if the listing already holds names that differ only in capitalization?** The spec calls
  that a collision, and the plan that goes back would have to make it again. So such a listing is
  refused, and every pair is named, to be renamed on the drive first.
- **What form does a plan take?** The spec doesn't say. It's a shell script with a step on each
  line, so that it can be read and also run. The planner itself never touches the drive.

## Rules that must always hold
1. No step overwrites anything, or uses a folder that doesn't exist yet.
2. Applying the plan to the original listing gives exactly the tree on screen.
3. Applying the undo plan after that gives exactly the original listing.
4. No folder ever holds two names that differ only in capitalization, on screen or between steps.
5. No file is ever lost from the outline, however I move, merge, cancel or undo.
6. Writing a plan never replaces a file, and no plan is written without its undo plan.

## Other rules
- A temporary name is used only when no remaining step can be taken directly. The planner doesn't
  search for the best order, so where folders go inside each other, another order might save one.
- A temporary name is reorg-temp-N, in the same folder, with the lowest N that's free.
