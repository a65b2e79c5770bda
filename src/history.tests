import ./samples { id_of, place_of, shown, tree_of }

fn History.move(edit self, from: Str, to: Str) {
  @relocate(id_of(@tree, from), place_of(@tree, to))
}

test "an edit of several changes is undone and redone as one" {
  var history = History(tree_of("a/f"))
  history.relocate(history.reserve_folder(), place_of(history.tree, "b"))
  history.move("a/f", "b/f")
  history.relocate(id_of(history.tree, "a"), none)
  expect history.finish("tidy")
  expect history.undo() == "tidy" and shown(history.tree) == "a/ a/f" and history.undo() is none
  expect history.redo() == "tidy" and shown(history.tree) == "b/ b/f" and history.redo() is none
}

test "only an edit that changes something ends what could be redone" {
  var history = History(tree_of("a"))
  history.move("a", "b")
  _ = history.finish("first")
  _ = history.undo()

  history.move("a", "c")
  history.cancel()
  history.move("a", "a")
  expect not history.finish("nothing") and history.redo() == "first"

  _ = history.undo()
  history.move("a", "d")
  expect history.finish("second") and history.redo() is none and shown(history.tree) == "d"
}
