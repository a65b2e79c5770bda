import ./samples { id_of, move_path, place_of, shown, tree_of }

test "a folder takes its contents along, and they keep their ids" {
  var tree = tree_of("a/b/f c/")
  file = id_of(tree, "a/b/f")
  move_path(edit tree, "a/b", "c/d")
  expect shown(tree) == "a/ c/ c/d/ c/d/f" and tree.path(file) == "c/d/f"
  expect tree.find("a/b") is none and tree.is_empty(id_of(tree, "a"))
}

test "a move that isn't safe is refused, and changes nothing" {
  var tree = tree_of("a/b/ f g")
  expect move_path(edit tree, "f", each("g", "G", "A")) fails Refusal.taken
  expect move_path(edit tree, "f", "g/f") fails Refusal.no_folder
  expect move_path(edit tree, "a", each("a/a", "a/b/a")) fails Refusal.inside_itself
  expect move_path(edit tree, "", "x") fails Refusal.is_top
  expect shown(tree) == "a/ a/b/ f g"
}

test "a name can change its own capitalization, and is found only as it's spelled" {
  var tree = tree_of("a/f")
  move_path(edit tree, "a", "A")
  expect shown(tree) == "A/ A/f" and tree.find("a/f") is none
}

test "only an empty folder can be removed, and then nothing can go in it" {
  var tree = tree_of("a/f b/")
  expect tree.relocate(id_of(tree, "a/f"), none) fails :is_file
  expect tree.relocate(id_of(tree, "a"), none) fails :not_empty
  inside = place_of(tree, "b/f")
  tree.relocate(id_of(tree, "b"), none)
  expect tree.relocate(id_of(tree, "a/f"), inside) fails :no_folder
  expect tree.add(:file, inside) fails :no_folder
  expect shown(tree) == "a/ a/f"
}

test "a reserved folder appears once it has a place" {
  var tree = tree_of("f")
  folder = tree.reserve_folder()
  expect shown(tree) == "f"
  tree.relocate(folder, place_of(tree, "new"))
  expect shown(tree) == "f new/"
}
