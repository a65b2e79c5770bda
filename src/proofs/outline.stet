// Why the walk in `rows_of` gives the right rows.
part of outline

// `stack` has the rows that are known and still to come, with the next one last.
spec fn is_partway(tree: Tree, open: Set<Id>?, rows: [Row], stack: [Row]) -> Bool {
  if rows.size == 0 { return stack == [Row { id: top, depth: 0 }] }
  rows[0] == Row { id: top, depth: 0 }
    and are_distinct(rows, stack)
    and is_nested(tree, open, rows, stack)
    and lacks_nothing(tree, open, rows, stack)
}

spec fn are_distinct(rows: [Row], stack: [Row]) -> Bool {
  rows.all_distinct(row => row.id) and stack.all_distinct(row => row.id) and every row in rows {
    every next in stack { row.id != next.id }
  }
}

spec fn is_nested(tree: Tree, open: Set<Id>?, rows: [Row], stack: [Row]) -> Bool {
  every at in 1..rows.size { is_under_its_folder(tree, open, rows[..at], rows[at]) }
    and every next in stack { is_under_its_folder(tree, open, rows, next) }
    and every j in 0..stack.size {
      every i in 0..j { stack[i].depth <= stack[j].depth }
    }
}

spec fn lacks_nothing(tree: Tree, open: Set<Id>?, rows: [Row], stack: [Row]) -> Bool {
  every row in rows {
    every id in 0..tree.id_count() {
      if tree.place(id)?.folder == row.id and is_among(open, row.id) {
        has_id(rows, id) or has_id(stack, id)
      }
    }
  }
}

spec fn has_id(rows: [Row], id: Int) -> Bool {
  any row in rows { row.id == id }
}

spec fn are_children(tree: Tree, open: Set<Id>?, row: Row, children: [Row]) -> Bool {
  children.all_distinct(child => child.id)
    and every child in children {
      child.id < tree.id_count()
        and tree.place(child.id)?.folder == row.id
        and child.depth == row.depth + 1
        and is_among(open, row.id)
    }
    and every id in 0..tree.id_count() {
      if tree.place(id)?.folder == row.id and is_among(open, row.id) { has_id(children, id) }
    }
}

proof fn row_is_added(
  tree: Tree,
  open: Set<Id>?,
  rows: [Row],
  stack: [Row],
  row: Row,
  children: [Row],
) {
  require is_partway(tree, open, rows, stack + [row]), are_children(tree, open, row, children)
  claim is_partway(tree, open, rows + [row], stack + children)

  spec (all, waiting) = (rows + [row], stack + [row])

  prove is_nested(tree, open, all, stack + children)
  prove every id in 0..tree.id_count() {
    if has_id(rows, id) or has_id(waiting, id) or has_id(children, id) {
      has_id(all, id) or has_id(stack + children, id)
    }
  }
}
