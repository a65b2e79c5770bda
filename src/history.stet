// A tree that's being edited, with undo and redo. An edit is any number of relocations, which are
// kept in place of whole trees so that a long session on a large drive stays small.
import ./tree { Id, Place, Tree }

// For each folder that has been merged away, the folder that has its contents now.
pub type Merges = Map<Id, Id>

type Change { id: Id, from: Place?, to: Place?, merged_into: Id? = none }
type Edit { title: Text, changes: List<Change> }

// `open` has the changes of the edit that's in progress.
pub type History {
  pub readonly tree: Tree,
  earlier_merges: Merges,
  open: List<Change> = [],
  done: List<Frozen<Edit>> = [],
  undone: List<Frozen<Edit>> = [],
}
  // However the tree is edited, no file is dropped, and none is added.
  claim every method { has_same_files((old self).tree, @tree) }

spec fn has_same_files(before: Tree, after: Tree) -> Bool {
  after.id_count() >= before.id_count() and every id in 0..after.id_count() {
    (after.kind(id) is :file) == (id < before.id_count() and before.kind(id) is :file)
  }
}

// `earlier_merges` led to this tree, in another session.
pub fn History.new(take tree: Tree, take earlier_merges: Merges = Map()) -> History {
  History { tree, earlier_merges }
}

pub fn History.reserve_folder(edit self) -> Id { @tree.reserve_folder() }

pub fn History.relocate(edit self, id: Id, to: Place?) {
  from = copy @tree.place(id)
  @tree.relocate(id, to)
  if from != to { @open.push(Change { id, from, to }) }
}

// Removes an empty folder, whose contents have gone into `target`.
pub fn History.merge_away(edit self, id: Id, target: Id) {
  from = copy @tree.place(id)
  @tree.relocate(id, none)
  @open.push(Change { id, from, to: none, merged_into: target })
}

// Returns the merges that are in effect, each followed through any later ones. It leaves out one
// that leads to a folder that was removed another way.
pub fn History.merges(self) -> Merges {
  var removals = @earlier_merges.map((source, target) => (source, some(target)))
  for done in @done {
    for change in done.changes {
      if change.to is none { removals.push((change.id, change.merged_into)) }
    }
  }

  // A folder can be made again and removed again. Going back in time, `heirs` says where its next
  // removal takes what's in it.
  var heirs = Map<Id, Id?>(), merges = Merges()
  for (id, merged_into) in reverse removals {
    heir: Id? = if merged_into is some(target) { heirs.get(target) else some(target) } else { none }
    is_gone_for_good = not heirs.has(id) and not @tree.is_present(id)
    if is_gone_for_good and heir is some(target) { merges[id] = target }
    heirs[id] = heir
  }

  merges
}

// Ends the edit in progress. Returns false if it changed nothing, and so can't be undone.
pub fn History.finish(edit self, title: Str) -> Bool {
  if @open.is_empty() { return false }
  @done.push(Frozen.of(Edit { title, changes: replace(edit @open, []) }))
  @undone.clear()
  true
}

pub fn History.cancel(edit self) {
  take_back(edit @tree, @open)
  @open.clear()
}

// Returns the edit's title, or none if there's nothing to undo.
pub fn History.undo(edit self) -> Text? {
  require @open.is_empty()

  latest = try @done.pop()
  take_back(edit @tree, latest.changes)
  @undone.push(latest)
  latest.title
}

pub fn History.redo(edit self) -> Text? {
  require @open.is_empty()

  next = try @undone.pop()
  for change in next.changes { revisit(edit @tree, change.id, change.to) }
  @done.push(next)
  next.title
}

fn take_back(edit tree: Tree, changes: [Change]) {
  for change in reverse changes { revisit(edit tree, change.id, change.from) }
}

fn revisit(edit tree: Tree, id: Id, place: Place?) {
  tree.relocate(id, place) catch refusal {
    panic("the tree has been this way before, but {refusal.message}")
  }
}
