// A tree that's being edited, with undo and redo. An edit is any number of relocations, which are
// kept in place of whole trees so that a long session on a large drive stays small.
import ./tree { Id, Place, Tree }

type Change { id: Id, from: Place?, to: Place? }
type Edit { title: Text, changes: List<Change> }

// `open` has the changes of the edit that's in progress.
pub type History {
  pub readonly tree: Tree,
  open: List<Change> = [],
  done: List<Frozen<Edit>> = [],
  undone: List<Frozen<Edit>> = [],
}

pub fn History.new(take tree: Tree) -> History { History { tree } }

pub fn History.reserve_folder(edit self) -> Id { @tree.reserve_folder() }

pub fn History.relocate(edit self, id: Id, to: Place?) {
  from = copy @tree.place(id)
  @tree.relocate(id, to)
  if from != to { @open.push(Change { id, from, to }) }
}

// Ends the edit in progress. Returns false if it changed nothing, and so can't be undone.
pub fn History.finish(edit self, title: Str) -> Bool {
  if @open.is_empty() { return false }
  @done.push(Frozen.of(Edit { title, changes: replace(edit @open, []) }))
  @undone.clear()
  true
}

pub fn History.cancel(edit self) {
  take_back(edit @tree, @open)
  @open.clear()
}

// Returns the edit's title, or none if there's nothing to undo.
pub fn History.undo(edit self) -> Text? {
  require @open.is_empty()

  latest = try @done.pop()
  take_back(edit @tree, latest.changes)
  @undone.push(latest)
  latest.title
}

pub fn History.redo(edit self) -> Text? {
  require @open.is_empty()

  next = try @undone.pop()
  for change in next.changes { revisit(edit @tree, change.id, change.to) }
  @done.push(next)
  next.title
}

fn take_back(edit tree: Tree, changes: [Change]) {
  for change in reverse changes { revisit(edit tree, change.id, change.from) }
}

fn revisit(edit tree: Tree, id: Id, place: Place?) {
  tree.relocate(id, place) catch refusal {
    panic("the tree has been this way before, but {refusal.message}")
  }
}
