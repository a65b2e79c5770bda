import ./samples { shown, tree_of }

test "steps are replayed in order, and their undo leads back" {
  first = tree_of("a/f g")
  plan: List<Step> = [:make_folder("b"), :move("a/f", "b/f"), :remove_folder("a")]
  last = replay(first, plan)
  expect shown(last) == "b/ b/f g"
  expect undo_of(plan) == [:make_folder("a"), :move("b/f", "a/f"), :remove_folder("b")]
  expect is_same_layout(replay(last, undo_of(plan)), first)
}

test "a step that isn't safe is refused" {
  cases: List<(Step, Text)> = [
    (:move("g", "a/f"), "a/f is taken"),
    (:move("g", "a/F"), "a/F is taken"),
    (:move("g", "G"), "G is taken"),
    (:make_folder("A"), "A is taken"),
    (:move("g", "b/g"), "b doesn't exist"),
    (:move("g", "A/g"), "A doesn't exist"),
    (:make_folder("b/c"), "b doesn't exist"),
    (:move("h", "i"), "h doesn't exist"),
    (:move("a", "g/a"), "there's no such folder"),
    (:move("a", "a/b"), "a folder can't go inside itself"),
    (:move("g", "/h"), "/h is outside the top folder"),
    (:move("g", "a/.."), "a name can't be . or .."),
    (:remove_folder("a"), "that folder isn't empty"),
    (:remove_folder("g"), "files are never removed"),
  ]

  for (step, reason) in cases {
    expect replay(tree_of("a/f g"), [:make_folder("z"), step]) fails BadStep { number: 2, reason }
  }
}

test "layouts differ by a path, a capital letter, a kind or which file is where" {
  first = tree_of("a/f g e/")
  changes: List<List<Step>> = [
    [:make_folder("a/b")],
    [:remove_folder("e")],
    [:move("g", "a/g")],
    [:move("g", "t"), :move("t", "G")],
    [:move("g", "t"), :move("e", "g"), :move("t", "e")],
    [:move("g", "t"), :move("a/f", "g"), :move("t", "a/f")],
  ]

  for plan in changes {
    last = replay(first, plan)
    expect not is_same_layout(first, last) and not is_same_layout(last, first)
  }
}
