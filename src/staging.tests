import random
import ./listing
import ./model_drive { Drive }
import ./planner
import ./random_edits {
  edit_at_random, files_of, random_name, reachable, settle_at_random, snapshot, tangled,
}
import ./samples {
  id_of, merge_paths, move_paths, place_of, shown, shown_merges, title_of, tree_of,
}

fn staging_of(paths: Str) -> Staging { Staging(tree_of(paths)) }

fn Staging.id(self, path: Str) -> Id { id_of(@tree(), path) }

fn Staging.shown(self) -> Text { shown(@tree()) }

test "folders are made and removed, and items are renamed and moved" {
  var staging = staging_of("a/f g")
  expect title_of(staging.make_folder(place_of(staging.tree(), "b"))) == "made b"
  expect title_of(staging.rename(staging.id("g"), Name.parse("G"))) == "renamed g to G"
  expect title_of(move_paths(edit staging, "a/f G", "b")) == "moved 2 items into b"
  expect title_of(staging.remove_folder(staging.id("a"))) == "removed a"
  expect staging.shown() == "b/ b/G b/f"
  expect title_of(move_paths(edit staging, "b/f", "b")) is none
  expect staging.make_folder(place_of(staging.tree(), "B")) fails :taken
  expect staging.remove_folder(staging.id("b")) fails :not_empty
}

test "what's inside a moving folder goes along with it" {
  var staging = staging_of("a/b/f c/")
  expect title_of(move_paths(edit staging, "a/b/f a", "c")) == "moved a into c"
  expect staging.shown() == "c/ c/a/ c/a/b/ c/a/b/f"
}

test "each way of settling a collision keeps both files" {
  cases: List<(Choice, Text, Text)> = [
    (:place(:keep_both), "b/f (2).txt", "b/F.txt"),
    (:place(:rename_incoming(Name.parse("new"))), "b/new", "b/F.txt"),
    (:place(:rename_existing(Name.parse("old"))), "b/f.txt", "b/old"),
    (:swap, "b/f.txt", "a/F.txt"),
    (:skip, "a/f.txt", "b/F.txt"),
  ]

  for (choice, incoming_path, existing_path) in cases {
    var staging = staging_of("a/f.txt b/F.txt")
    (incoming, existing) = (staging.id("a/f.txt"), staging.id("b/F.txt"))
    expect move_paths(edit staging, "a/f.txt", "b") == :collided
    expect staging.settle(choice) != :collided
    expect staging.tree().path(incoming) == incoming_path
    expect staging.tree().path(existing) == existing_path
  }
}

test "a rename can be settled by trading names" {
  var staging = staging_of("a/1 b/2")
  expect staging.rename(staging.id("a"), Name.parse("b")) == :collided
  _ = staging.settle(:swap)
  expect staging.shown() == "a/ a/2 b/ b/1"
}

test "a choice that would cause another collision isn't allowed" {
  var staging = staging_of("a/a b")
  expect move_paths(edit staging, "a/a", "") == :collided
  taken = Name.parse(each("A", "B"))
  expect not staging.allows(:place(:rename_incoming(taken)))
    and not staging.allows(:place(:rename_existing(taken)))
  expect not staging.allows(:swap)
}

test "canceling takes back the whole edit" {
  var staging = staging_of("a/1 a/2 a/3 b/2")
  expect move_paths(edit staging, "a/1 a/2 a/3", "b") == :collided
  staging.cancel()
  expect staging.shown() == "a/ a/1 a/2 a/3 b/ b/2" and staging.undo() is none
}

// Returns the tree after a merge whose collisions are settled by exactly these choices.
fn merged(paths: Str, source: Str, target: Str, choices: [Choice]) -> Text {
  var staging = staging_of(paths)
  var outcome = staging.merge([staging.id(source)], staging.id(target))
  for choice in choices {
    expect outcome == :collided
    outcome = staging.settle(choice)
  }

  expect outcome != :collided
  staging.shown()
}

test "a merge asks about each collision, at every depth" {
  expect merged("a/1 a/s/f a/s/g b/2 b/S/f", "a", "b", [:place(:merge), :place(:keep_both)])
    == "b/ b/1 b/2 b/S/ b/S/f b/S/f (2) b/S/g"
}

test "one choice settles the rest, and numbers avoid the names that are still to come" {
  expect merged("a/f a/s/g a/x b/f b/s/g b/x/", "a", "b", [:keep_all])
    == "b/ b/f b/f (2) b/s/ b/s/g b/s/g (2) b/x (2) b/x/"

  var staging = Staging(listing.parse("a/f\na/f (2)\nb/f"))
  _ = staging.merge([staging.id("a")], staging.id("b"))
  expect title_of(staging.settle(:place(:keep_both))) == "merged a into b"
  expect staging.tree().paths() == ["b/", "b/f", "b/f (2)", "b/f (3)"]
}

test "the next edit asks again" {
  var staging = staging_of("a/f b/f c/f")
  _ = move_paths(edit staging, "a/f", "c")
  _ = staging.settle(:keep_all)
  expect move_paths(edit staging, "b/f", "c") == :collided
}

test "a source stays if something in it was skipped" {
  expect merged("a/f a/g b/f", "a", "b", [:skip]) == "a/ a/f b/ b/f b/g"
}

test "a folder can be merged upward, and doesn't collide with its own contents" {
  expect merged("a/a/f a/z", "a", "", []) == "a/ a/f z"
  expect merged("a/a", "a", "", []) == "a"
  expect merged("p/q/p/q p/x", "p/q", "", [:place(:merge)]) == "p/ p/q p/x"
  expect merged("a/a/f a/z z", "a", "", [:skip, :place(:merge)]) == "a/ a/f a/z z"
}

test "marks that overlap go along with their folder, or else are merged in their order" {
  (marks, expected) = each(("a a/b", "b/ b/f b/g"), ("a b", "f g"), ("b a", "b/ b/f g"))
  var staging = staging_of("a/b/f b/g")
  if staging.merge(marks.words().map(path => staging.id(path)), 0) == :collided {
    _ = staging.settle(:keep_all)
  }

  expect staging.shown() == expected
}

test "a merge needs two folders, and can't go downward" {
  var staging = staging_of("a/b/ f")
  expect staging.merge([staging.id("f")], staging.id("a")) fails :not_folder
  expect staging.merge([staging.id("a")], staging.id("f")) fails :not_folder
  expect staging.merge([staging.id("a")], staging.id(each("a", "a/b"))) fails :inside_itself
}

test "moving a folder into one below it turns them inside out" {
  var staging = staging_of("a/1 a/m/b/2")
  expect title_of(move_paths(edit staging, "a", "a/m/b")) == "turned a and b inside out"
  expect staging.shown() == "b/ b/2 b/a/ b/a/1 b/a/m/"
  expect move_paths(edit staging, "b", "b") fails :inside_itself
  expect move_paths(edit staging, "b/2 b/a", "b/a/m") fails :inside_itself
}

test "the inner folder has to come out, even if its name is taken" {
  var staging = staging_of("a/1 a/a/2")
  expect move_paths(edit staging, "a", "a/a") == :collided
  expect not staging.allows(each(Choice.skip, :place(:merge), :swap, :keep_all))
  _ = staging.settle(:place(:rename_existing(Name.parse("old"))))
  expect staging.shown() == "a/ a/2 a/old/ a/old/1"
}

test "the report says what came of an edit, once its collisions are settled" {
  var staging = staging_of("a/b/a/ f g")
  expect move_paths(edit staging, "a", "a/b") == :collided
  expect title_of(staging.settle(:skip)) == "partly turned a and b inside out"
  expect staging.rename(staging.id("f"), Name.parse("g")) == :collided
  expect title_of(staging.settle(:place(:keep_both))) == "renamed f to g (2)"
}

test "merges are remembered, with those that settled a collision, and lead on through later ones" {
  first = tree_of("a/s/f b/s/g c/")
  var staging = Staging(first)
  _ = merge_paths(edit staging, "a", "b")
  _ = staging.settle(each(Choice.place(:merge), :keep_all))
  expect shown_merges(staging, first) == "a/s>b/s a>b"

  if each(false, true) { staging = Staging(staging.tree(), staging.merges()) }
  _ = merge_paths(edit staging, "b", "c")
  expect shown_merges(staging, first) == "a/s>c/s a>c b>c"
  _ = staging.undo()
  expect shown_merges(staging, first) == "a/s>b/s a>b"
  _ = staging.redo()
  expect shown_merges(staging, first) == "a/s>c/s a>c b>c"
}

test "a merge doesn't count if it's canceled, or leaves its source" {
  first = tree_of("a/e/ a/f b/e/ b/f")
  var staging = Staging(first)
  _ = merge_paths(edit staging, "a", "b")
  expect staging.settle(:place(:merge)) == :collided
  staging.cancel()
  expect shown_merges(staging, first) == ""

  _ = merge_paths(edit staging, "a", "b")
  _ = staging.settle(:place(:merge))
  _ = staging.settle(:skip)
  expect shown_merges(staging, first) == "a/e>b/e"
}

test "nor if its target is removed another way" {
  first = tree_of("a/ b/")
  var staging = Staging(first)
  _ = merge_paths(edit staging, "a", "b")
  _ = staging.remove_folder(staging.id("b"))
  expect shown_merges(staging, first) == ""
}

test "a folder that's made again isn't merged away, but what it had taken in still is" {
  first = tree_of("a/ b/ c/")
  var staging = Staging(first)
  _ = merge_paths(edit staging, "a", "b")
  _ = merge_paths(edit staging, "b", "c")
  _ = staging.make_folder(place_of(first, "b"), id_of(first, "b"))
  expect shown_merges(staging, first) == "a>c"
  _ = staging.remove_folder(staging.id("b"))
  expect shown_merges(staging, first) == "a>c"
}

test "however collisions are settled, an edit's report is true of the tree" {
  first = tree_of(tangled)
  folders = reachable(first).filter(id => first.kind(id) is :folder)
  for seed in 0..3000 {
    var rng = random.new(seed), staging = Staging(first)
    (id, folder) = (1 + rng.below(first.id_count() - 1), folders[rng.below(folders.size)])
    started = match seed % 3 {
      0 => staging.rename(id, random_name(edit rng))
      1 => staging.move([id], folder) catch _ { continue }
      else => staging.merge([id], folder) catch _ { continue }
    }

    report = settle_at_random(edit staging, started, edit rng).title else continue
    if report.starts_with("partly ") { continue }

    // A folder that's gone has been merged into the one that had its name.
    place = staging.tree().place(id) else continue
    expect match seed % 3 {
      0 => report.ends_with(" to {place.name.text}")
      1 => place.folder == folder
      else => false
    }
  }
}

test "no edits lose a file, the plan gives what they left, and undo and redo retrace them" {
  set_time_limit(120s)
  for seed in 0..1500 {
    var rng = random.new(seed)
    first = tree_of(tangled)
    var staging = Staging(first), versions: List<List<(Text, Id)>> = [snapshot(first)]
    for _ in 0..8 {
      if edit_at_random(edit staging, edit rng).title is not none {
        versions.push(snapshot(staging.tree()))
      }

      expect versions.last() == snapshot(staging.tree())
        and files_of(staging.tree()) == files_of(first)
      for source, target in staging.merges() {
        expect not staging.tree().is_present(source) and staging.tree().can_hold_items(target)
      }
    }

    expect not staging.shown().contains("reorg-temp")
    var drive = Drive(first.paths())
    drive.run(planner.plan(first, staging.tree()).steps)
    expect drive.paths() == staging.tree().paths()

    for at, version in reverse versions {
      expect snapshot(staging.tree()) == version
      expect (staging.undo() is none) == (at == 0)
    }

    for at, version in versions {
      expect snapshot(staging.tree()) == version
      expect (staging.redo() is none) == (at == versions.size - 1)
    }
  }
}
