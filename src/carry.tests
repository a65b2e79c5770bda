import ./name { Name }
import ./notation
import ./samples { id_of, place_of, shown, sketch_of, tree_of }
import ./staging { Choice, Outcome, Staging }

// Makes the edits as the keeper would, so that their merges are remembered. Folders that collide
// are merged.
fn planned(paths: Str, edits: [Str]) -> Sketch {
  first = tree_of(paths)
  var staging = Staging(first)
  for line in edits {
    now = copy staging.tree()
    var outcome = match notation.parse(line) {
      :move(from, to) => move_or_rename(edit staging, id_of(now, from), place_of(now, to))
      :merge(source, target) => staging.merge([id_of(now, source)], id_of(now, target))
      :make(path) => staging.make_folder(place_of(now, path))
      :remove(path) => staging.remove_folder(id_of(now, path))
    }

    while outcome == :collided { outcome = staging.settle(:merge) }
  }

  sketch_of(first, staging)
}

fn move_or_rename(edit staging: Staging, id: Id, to: Place) -> Outcome {
  if staging.tree().parent(id) == to.folder { return staging.rename(id, to.name) }
  if staging.tree().name(id) != to.name { panic("no key both moves and renames") }
  staging.move([id], to.folder)
}

// Its collisions have to be settled by exactly these choices.
fn carried(sketch: Sketch, fresh: Str, choices: [Choice] = []) -> Staging {
  var staging = Staging(tree_of(fresh))
  var outcome = staging.carry(sketch)
  for choice in choices {
    expect outcome == :collided
    outcome = staging.settle(choice)
  }

  expect outcome != :collided
  staging
}

fn tree_after(sketch: Sketch, fresh: Str, choices: [Choice] = []) -> Text {
  shown(carried(sketch, fresh, choices).tree())
}

test "what's new stays in its folder, or follows that folder's merge" {
  sketch = planned("HR/pay Old/x Staff/list", ["HR > Staff", "Old Archive"])
  expect tree_after(sketch, "HR/pay HR/new/f Old/x Old/y Staff/list z")
    == "Archive/ Archive/x Archive/y Staff/ Staff/list Staff/new/ Staff/new/f Staff/pay z"
}

test "it follows later merges too, even through a folder that the plan made, or to the top" {
  sketch = planned("a/s/1 b/s/2 c/3", ["+ t", "a > b", "b > t", "t > c", "c > ."])
  expect tree_after(sketch, "a/x a/s/1 a/s/y b/s/2 b/z c/3") == "3 s/ s/1 s/2 s/y x z"
}

test "a gone folder is made again only for something that's to go into it" {
  sketch = planned("p/q/ f", ["f p/q/f", "p P"])
  expect tree_after(sketch, "f") == "P/ P/q/ P/q/f"
  expect tree_after(sketch, "F") == "F"
  expect tree_after(planned("p/", ["+ p/n"]), "") == "p/ p/n/"

  merged = planned("a/ b/", ["a > b"])
  expect tree_after(merged, "a/") == "" and tree_after(merged, "a/new") == "b/ b/new"
}

test "a folder that's now a file is gone, and the file is new" {
  expect tree_after(planned("a/", ["a b"]), "a") == "a"
  expect tree_after(planned("a/", ["- a"]), "a") == "a"
  expect tree_after(planned("a/s/ b/", ["a > b"]), "a/s b/") == "b/ b/s"
  expect tree_after(planned("a/ f", ["f a/f", "a b"]), "a f") == "a b/ b/f"
  expect tree_after(planned("a/ f", ["f a/f"]), "a f", [:keep_both]) == "a a (2)/ a (2)/f"
}

test "a file that's now a folder still moves" {
  expect tree_after(planned("a", ["a b"]), "a/f") == "b/ b/f"
}

test "a new folder uses the drive's, wherever the folder around it goes" {
  sketch = planned("p/ f", ["+ p/n", "+ p/n/m", "f p/n/m/f", "p q"])
  expect tree_after(sketch, "p/n/m/g f") == "q/ q/n/ q/n/m/ q/n/m/f q/n/m/g"
  expect tree_after(planned("a/ f", ["- a", "+ a", "f a/f"]), "a/g f") == "a/ a/f a/g"
}

test "a folder that was removed another way is kept for what's new, and placed like a new item" {
  expect tree_after(planned("a/b/", ["- a/b", "- a"]), "a/b/new") == "a/ a/b/ a/b/new"
  expect tree_after(planned("a/ b/", ["a > b", "- b"]), "a/new b/") == "a/ a/new"
  expect tree_after(planned("a/s/ b/", ["- a/s", "a > b"]), "a/s/new b/") == "b/ b/s/ b/s/new"
}

test "the one that's there doesn't move, or else is the one that the plan places" {
  sketch = planned("a/ b/ F", ["a > b", "F b/F"])
  fresh = each("a/f b/ F", "a/f b/f F")
  choices = List.filled(fresh.count("f"), Choice.keep_both)
  staging = carried(sketch, fresh, choices)
  paths = ["F", "a/f"].map(path => staging.tree().path(id_of(tree_of(fresh), path)))
  expect paths.join(" ") == if choices.size == 1 { "b/F b/f (2)" } else { "b/F (2) b/f (3)" }
}

test "there's no swap or leave, and a name is refused only if something is to have it" {
  var staging = Staging(tree_of("a b c"))
  expect staging.carry(planned("a b", ["a c", "b d"])) == :collided
  expect not staging.allows(each(Choice.swap, :skip, :merge))
  expect not staging.allows(:rename_incoming(Name.parse(each("C", "D"))))
  expect staging.allows(:rename_existing(Name.parse("b")))
}

test "one choice settles the rest" {
  expect tree_after(planned("a/", ["a b"]), "a/f a/s/g b/f b/s/g", [:keep_all])
    == "b/ b/f b/f (2) b/s/ b/s/g b/s/g (2)"
}

test "the plan's merges are kept, and so are those that settle a collision here" {
  (fresh, sketch) = ("a/1 b/ c/2", planned("a/1 b/", ["a > b", "b c"]))
  again = sketch_of(tree_of(fresh), carried(sketch, fresh, [:merge]))
  expect tree_after(again, "{fresh} a/3 b/4") == "c/ c/1 c/2 c/3 c/4"
}

// Each line is followed by the path of the item that it selects.
fn lines_after(sketch: Sketch, fresh: Str, choices: [Choice] = []) -> List<Text> {
  staging = carried(sketch, fresh, choices)
  lines = staging.differences else panic("it has been carried over")
  lines.value.map(line => match line.item {
    some(id) => "{line.text} [{staging.tree().path(id)}]"
    none => line.text
  })
}

test "the list has each dropped item, except inside another" {
  sketch = planned("a/s/f b/g b/h c/i e/ t/", ["a/s/f t/f", "a A", "b/g t/g", "c > t", "- e"])
  expect lines_after(sketch, "") == [
    "a/ is gone, so it's dropped",
    "b/g is gone, so it's dropped",
    "c/ is gone, so it's dropped",
    "e/ is gone, so it's dropped",
  ]
}

test "and each folder that's made again or kept, and each new item that followed a merge" {
  sketch = planned("a/e/ b/x k/ t/ f", ["- a/e", "a > t", "- k", "b/x x", "f b/f", "b c"])
  expect lines_after(sketch, "a/e/1 a/n/2 a/3 k/4 f") == [
    "b/x is gone, so it's dropped",
    "a/e/ is kept for what's new, as t/e/ [t/e]",
    "b/ is made again, as c/ [c]",
    "k/ is kept for what's new [k]",
    "t/ is made again [t]",
    "a/3 followed a merge to t/3 [t/3]",
    "a/n/ followed a merge to t/n/ [t/n]",
  ]
}

test "and each collision, with how it was settled" {
  cases: List<(Choice, Text, Text)> = [
    (:merge, "c/N/ [c/N]", "merged into c/N/ [c/N]"),
    (:keep_all, "c/N/ [c/N]", "merged into c/N/ [c/N]"),
    (:keep_both, "c/n (2)/ [c/n (2)]", "kept both, this one as c/n (2)/ [c/n (2)]"),
    (:rename_incoming(Name.parse("x")), "c/x/ [c/x]", "renamed this one to c/x/ [c/x]"),
    (:rename_existing(Name.parse("x")), "c/n/ [c/n]", "renamed that one to c/x/ [c/x]"),
  ]

  for (choice, where_to, how) in cases {
    expect lines_after(planned("a/ b/", ["a > b", "b c"]), "a/n/1 b/N/2", [choice])
      == ["a/n/ followed a merge to {where_to}", "a/n/ collided with c/N/: {how}"]
  }
}

test "a new item that stays in its folder isn't listed, and nor is a folder that's used" {
  expect lines_after(planned("a/", ["a b", "+ n"]), "a/f n/g h").is_empty()
}
