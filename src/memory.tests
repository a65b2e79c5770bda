import ./samples { id_of, move_path, tree_of }

// Merges a into b, and renames b to c and f to g.
fn edited() -> (Tree, Tree) {
  first = tree_of("a/ b/s/ f")
  var last = first
  last.relocate(id_of(last, "a"), none)
  move_path(edit last, "b", "c")
  move_path(edit last, "f", "g")
  (first, last)
}

test "it has each merge from an old path to a planned one, and the folders that move" {
  var (first, last) = edited()
  merges: Merges = Map.of_pairs([(id_of(first, "a"), id_of(last, "c"))])
  var with_made_folder = copy merges
  with_made_folder[last.reserve_folder()] = id_of(last, "c")

  memory = Memory.of(first, last, with_made_folder)
  expect memory == Memory { merges: [Merge { source: "a", target: "c" }], moved_folders: ["b"] }
  expect by_id(first, last, memory.merges) == merges
}

test "a merge is recalled only from a folder that's removed to one that's there" {
  (first, last) = edited()
  (source, target) = each(("x", "c"), ("a", "b"), ("a", "g"), ("b/s", "c"), ("f", "c"), ("", "c"))
  expect by_id(first, last, [Merge { source, target }]).is_empty()
}
