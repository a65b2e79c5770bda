// Which folders are open, the rows that this leaves in sight, and which row is selected.
part proofs/outline

import ./name
import ./tree { Id, Tree, top }

pub data Row { id: Id, depth: Size }

// The first row is always the top folder, so that it can be a destination.
pub type Outline {
  open: Set<Id>,
  pub readonly rows: Frozen<List<Row>>,
  pub readonly selected: Size = 0,
}

pub spec fn Outline.shows(self, tree: Tree) -> Bool { are_rows_of(tree, @open, @rows.value) }

// The rows begin with the top folder, and have just what's in the open ones among them. Each thing
// is there once, and under its own folder.
spec fn are_rows_of(tree: Tree, open: Set<Id>?, rows: [Row]) -> Bool {
  opaque

  rows.size > 0
    and rows[0] == Row { id: top, depth: 0 }
    and rows.all_distinct(row => row.id)
    and every at in 1..rows.size { is_under_its_folder(tree, open, rows[..at], rows[at]) }
    and every row in rows {
      every id in 0..tree.id_count() {
        if tree.place(id)?.folder == row.id and is_among(open, row.id) {
          any other in rows { other.id == id }
        }
      }
    }
}

// Of the rows above it, the nearest that's less indented is its folder, which is open and is one
// level out.
spec fn is_under_its_folder(tree: Tree, open: Set<Id>?, above: [Row], row: Row) -> Bool {
  row.id < tree.id_count() and any at, folder in above {
    tree.place(row.id)?.folder == folder.id
      and is_among(open, folder.id)
      and folder.depth + 1 == row.depth
      and every between in at + 1..above.size { above[between].depth >= row.depth }
  }
}

pub fn Outline.new(tree: Tree) -> Outline {
  claim result.shows(tree)

  var outline = Outline { open: Set.of([top]), rows: Frozen.of([Row { id: top, depth: 0 }]) }
  outline.refresh(tree)
  outline
}

pub fn Outline.selected_id(self) -> Id { @rows[@selected].id }

pub fn Outline.is_open(self, folder: Id) -> Bool { @open.has(folder) }

pub fn Outline.select_row(edit self, row: Size) {
  require row < @rows.size

  @selected = row
}

// Follows a change to the tree. If the selected item is out of sight now, the row's number stays.
pub fn Outline.refresh(edit self, tree: Tree) { @lay_out(tree, @selected_id()) }

// Selects an item, and opens the folders around it.
pub fn Outline.reveal_item(edit self, tree: Tree, id: Id) {
  var at = id
  while tree.place(at) is some(place) {
    @open.add(place.folder)
    at = place.folder
  }

  @lay_out(tree, id)
}

// Selects the next item whose name contains `text`, in any capitalization. It looks in closed
// folders too, and goes round from the end to the start. Returns false if there's none.
pub fn Outline.find_next(edit self, tree: Tree, text: Str) -> Bool {
  (key, selected_id) = (name.key_of(text), @selected_id())
  all = rows_of(tree, none)
  start = all.find_where(row => row.id == selected_id) else panic("the selection is in the tree")
  for offset in 1..=all.size {
    id = all[(start + offset) % all.size].id
    if id != top and tree.name(id).key.contains(key) {
      @reveal_item(tree, id)
      return true
    }
  }

  false
}

pub fn Outline.open_selected(edit self, tree: Tree) {
  if tree.kind(@selected_id()) is :folder and @open.add(@selected_id()) { @refresh(tree) }
}

// If the selected item isn't an open folder, this goes up to its parent.
pub fn Outline.close_selected(edit self, tree: Tree) {
  id = @selected_id()
  if id == top { return }
  was_open = @open.has(id) and not tree.is_empty(id)
  _ = @open.swap_remove(id)
  @lay_out(tree, if was_open { id } else { tree.parent(id) })
}

fn Outline.lay_out(edit self, tree: Tree, selected_id: Id) {
  claim @shows(tree)

  rows = rows_of(tree, @open)
  @selected = rows.find_where(row => row.id == selected_id) else min(@selected, rows.size - 1)
  @rows = Frozen.of(rows)
}

// With none, every folder is open.
fn is_among(open: Set<Id>?, id: Id) -> Bool { open?.has(id) else true }

fn rows_of(tree: Tree, open: Set<Id>?) -> List<Row> {
  claim are_rows_of(tree, open, result)

  var rows = List<Row>(), stack: List<Row> = [Row { id: top, depth: 0 }]
  while stack.pop() is some(row) {
    invariant is_partway(tree, open, rows, stack)

    spec (above, waiting) = (rows, stack)
    rows.push(row)
    children = if is_among(open, row.id) { children_in_order(tree, row.id) } else { [] }
    for at, id in reverse children {
      invariant stack.size == waiting.size + children.size - at and stack[..waiting.size] == waiting
      invariant every i in waiting.size..stack.size {
        stack[i].id == children[children.size - 1 - (i - waiting.size)]
          and stack[i].depth == row.depth + 1
      }

      stack.push(Row { id, depth: row.depth + 1 })
    }

    prove every id in children {
      any i in waiting.size..stack.size { stack[i].id == id }
    } by {
      if children.find(id) is some(at) { prove stack[stack.size - 1 - at].id == id }
    }

    proof row_is_added(tree, open, above, waiting, row, stack[waiting.size..])
    prove stack == waiting + stack[waiting.size..]
  }

  rows
}

// Folders come before files, and then the order is by name.
fn children_in_order(tree: Tree, folder: Id) -> List<Id> {
  claim result.all_distinct(id => id)
  claim every id: Id {
    result.has(id) == (id < tree.id_count() and tree.place(id)?.folder == folder)
  }

  tree.children(folder).sorted_by(id => (tree.kind(id) is :file, tree.name(id).key[..]))
}
