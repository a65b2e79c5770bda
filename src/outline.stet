// Which folders are open, the rows that this leaves in sight, and which row is selected.
import ./name
import ./tree { Id, Tree, top }

pub data Row { id: Id, depth: Size }

// The first row is always the top folder, so that it can be a destination.
pub type Outline {
  open: Set<Id>,
  pub readonly rows: Frozen<List<Row>>,
  pub readonly selected: Size = 0,
}

pub fn Outline.new(tree: Tree) -> Outline {
  var outline = Outline { open: Set.of([top]), rows: Frozen.of([Row { id: top, depth: 0 }]) }
  outline.refresh(tree)
  outline
}

pub fn Outline.selected_id(self) -> Id { @rows[@selected].id }

pub fn Outline.is_open(self, folder: Id) -> Bool { @open.has(folder) }

pub fn Outline.select_row(edit self, row: Size) {
  require row < @rows.size

  @selected = row
}

// Follows a change to the tree. If the selected item is out of sight now, the row's number stays.
pub fn Outline.refresh(edit self, tree: Tree) { @lay_out(tree, @selected_id()) }

// Selects an item, and opens the folders around it.
pub fn Outline.reveal_item(edit self, tree: Tree, id: Id) {
  var at = id
  while tree.place(at) is some(place) {
    @open.add(place.folder)
    at = place.folder
  }

  @lay_out(tree, id)
}

// Selects the next item whose name contains `text`, in any capitalization. It looks in closed
// folders too, and goes round from the end to the start. Returns false if there's none.
pub fn Outline.find_next(edit self, tree: Tree, text: Str) -> Bool {
  (key, selected_id) = (name.key_of(text), @selected_id())
  all = rows_of(tree, _ => true)
  start = all.find_where(row => row.id == selected_id) else panic("the selection is in the tree")
  for offset in 1..=all.size {
    id = all[(start + offset) % all.size].id
    if id != top and tree.name(id).key.contains(key) {
      @reveal_item(tree, id)
      return true
    }
  }

  false
}

pub fn Outline.open_selected(edit self, tree: Tree) {
  if tree.kind(@selected_id()) is :folder and @open.add(@selected_id()) { @refresh(tree) }
}

// If the selected item isn't an open folder, this goes up to its parent.
pub fn Outline.close_selected(edit self, tree: Tree) {
  id = @selected_id()
  if id == top { return }
  was_open = @open.has(id) and not tree.is_empty(id)
  _ = @open.swap_remove(id)
  @lay_out(tree, if was_open { id } else { tree.parent(id) })
}

fn Outline.lay_out(edit self, tree: Tree, selected_id: Id) {
  rows = rows_of(tree, id => @open.has(id))
  @selected = rows.find_where(row => row.id == selected_id) else min(@selected, rows.size - 1)
  @rows = Frozen.of(rows)
}

// In each folder, folders come before files, and then the order is by name.
fn rows_of(tree: Tree, is_open: fn(Id) -> Bool) -> List<Row> {
  var rows = List<Row>(), stack: List<Row> = [Row { id: top, depth: 0 }]
  while stack.pop() is some(row) {
    rows.push(row)
    if not is_open(row.id) { continue }
    children =
      tree.children(row.id).sorted_by(id => (tree.kind(id) is :file, tree.name(id).key[..]))
    for id in reverse children { stack.push(Row { id, depth: row.depth + 1 }) }
  }

  rows
}
