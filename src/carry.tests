import random
import ./collision { Choice }
import ./job { Ending }
import ./listing
import ./model_carry { Model }
import ./model_drive { Drive }
import ./notation
import ./planner
import ./random_edits {
  expect_carries_to_its_own_listing, files_of, randomly_edited, reachable, settle_at_random,
  snapshot, tangled,
}
import ./samples { ending_of, id_of, place_of, shown, sketch_of, tree_of }
import ./staging { Outcome, Staging }
import ./steps

// Makes the edits as the keeper would, so that their merges are remembered. Folders that collide
// are merged.
fn planned(paths: Str, edits: [Str]) -> Sketch {
  first = tree_of(paths)
  var staging = Staging(first)
  for line in edits {
    now = copy staging.tree()
    var outcome = match notation.parse(line) {
      :move(from, to) => move_or_rename(edit staging, id_of(now, from), place_of(now, to))
      :merge(source, target) => staging.merge([id_of(now, source)], id_of(now, target))
      :make(path) => staging.make_folder(place_of(now, path))
      :remove(path) => staging.remove_folder(id_of(now, path))
    }

    while outcome == :collided { outcome = staging.settle(:place(:merge)) }
  }

  sketch_of(first, staging)
}

fn move_or_rename(edit staging: Staging, id: Id, to: Place) -> Outcome {
  if staging.tree().parent(id) == to.folder { return staging.rename(id, to.name) }
  if staging.tree().name(id) != to.name { panic("no key both moves and renames") }
  staging.move([id], to.folder)
}

// Its collisions have to be settled by exactly these choices.
fn carried(sketch: Sketch, fresh: Str, choices: [Choice] = []) -> (Staging, Ending) {
  var staging = Staging(tree_of(fresh))
  var outcome = staging.carry(sketch)
  for choice in choices {
    expect outcome == :collided
    outcome = staging.settle(choice)
  }

  (staging, ending_of(outcome))
}

fn tree_after(sketch: Sketch, fresh: Str, choices: [Choice] = []) -> Text {
  shown(carried(sketch, fresh, choices).0.tree())
}

test "what's new stays in its folder, or follows that folder's merge" {
  sketch = planned("HR/pay Old/x Staff/list", ["HR > Staff", "Old Archive"])
  expect tree_after(sketch, "HR/pay HR/new/f Old/x Old/y Staff/list z")
    == "Archive/ Archive/x Archive/y Staff/ Staff/list Staff/new/ Staff/new/f Staff/pay z"
}

test "it follows later merges too, even through a folder that the plan made, or to the top" {
  sketch = planned("a/s/1 b/s/2 c/3", ["+ t", "a > b", "b > t", "t > c", "c > ."])
  expect tree_after(sketch, "a/x a/s/1 a/s/y b/s/2 b/z c/3") == "3 s/ s/1 s/2 s/y x z"
}

test "a gone folder is made again only for something that's to go into it" {
  sketch = planned("p/q/ f", ["f p/q/f", "p P"])
  expect tree_after(sketch, "f") == "P/ P/q/ P/q/f"
  expect tree_after(sketch, "F") == "F"
  expect tree_after(planned("p/", ["+ p/n"]), "") == "p/ p/n/"

  merged = planned("a/ b/", ["a > b"])
  expect tree_after(merged, "a/") == "" and tree_after(merged, "a/new") == "b/ b/new"
}

test "a folder that's now a file is gone, and the file is new" {
  expect tree_after(planned("a/", ["a b"]), "a") == "a"
  expect tree_after(planned("a/", ["- a"]), "a") == "a"
  expect tree_after(planned("a/s/ b/", ["a > b"]), "a/s b/") == "b/ b/s"
  expect tree_after(planned("a/ f", ["f a/f", "a b"]), "a f") == "a b/ b/f"
  expect tree_after(planned("a/ f", ["f a/f"]), "a f", [:place(:keep_both)]) == "a a (2)/ a (2)/f"
}

test "a file that's now a folder still moves" {
  expect tree_after(planned("a", ["a b"]), "a/f") == "b/ b/f"
}

test "a new folder uses the drive's, wherever the folder around it goes" {
  sketch = planned("p/ f", ["+ p/n", "+ p/n/m", "f p/n/m/f", "p q"])
  expect tree_after(sketch, "p/n/m/g f") == "q/ q/n/ q/n/m/ q/n/m/f q/n/m/g"
  expect tree_after(planned("a/ f", ["- a", "+ a", "f a/f"]), "a/g f") == "a/ a/f a/g"
}

test "a folder that was removed another way is kept for what's new, and placed like a new item" {
  expect tree_after(planned("a/b/", ["- a/b", "- a"]), "a/b/new") == "a/ a/b/ a/b/new"
  expect tree_after(planned("a/ b/", ["a > b", "- b"]), "a/new b/") == "a/ a/new"
  expect tree_after(planned("a/s/ b/", ["- a/s", "a > b"]), "a/s/new b/") == "b/ b/s/ b/s/new"
}

test "the one that's there doesn't move, or else is the one that the plan places" {
  sketch = planned("a/ b/ F", ["a > b", "F b/F"])
  fresh = each("a/f b/ F", "a/f b/f F")
  choices = List.filled(fresh.count("f"), Choice.place(:keep_both))
  (staging, _) = carried(sketch, fresh, choices)
  paths = ["F", "a/f"].map(path => staging.tree().path(id_of(tree_of(fresh), path)))
  expect paths.join(" ") == if choices.size == 1 { "b/F b/f (2)" } else { "b/F (2) b/f (3)" }
}

test "there's no swap or leave, and a name is refused only if something is to have it" {
  var staging = Staging(tree_of("a b c"))
  expect staging.carry(planned("a b", ["a c", "b d"])) == :collided
  expect not staging.allows(each(Choice.swap, :skip, :place(:merge)))
  expect not staging.allows(:place(:rename_incoming(Name.parse(each("C", "D")))))
  expect staging.allows(:place(:rename_existing(Name.parse("b"))))
}

test "one choice settles the rest" {
  expect tree_after(planned("a/", ["a b"]), "a/f a/s/g b/f b/s/g", [:keep_all])
    == "b/ b/f b/f (2) b/s/ b/s/g b/s/g (2)"
}

test "the plan's merges are kept, and so are those that settle a collision here" {
  (fresh, sketch) = ("a/1 b/ c/2", planned("a/1 b/", ["a > b", "b c"]))
  again = sketch_of(tree_of(fresh), carried(sketch, fresh, [:place(:merge)]).0)
  expect tree_after(again, "{fresh} a/3 b/4") == "c/ c/1 c/2 c/3 c/4"
}

// Each line is followed by the path of the item that it selects.
fn lines_after(sketch: Sketch, fresh: Str, choices: [Choice] = []) -> List<Text> {
  (staging, ending) = carried(sketch, fresh, choices)
  lines = ending.differences else panic("it has been carried over")
  lines.map(line => match line.item {
    some(id) => "{line.text} [{staging.tree().path(id)}]"
    none => line.text
  })
}

test "the list has each dropped item, except inside another" {
  sketch = planned("a/s/f b/g b/h c/i e/ t/", ["a/s/f t/f", "a A", "b/g t/g", "c > t", "- e"])
  expect lines_after(sketch, "") == [
    "a/ is gone, so it's dropped",
    "b/g is gone, so it's dropped",
    "c/ is gone, so it's dropped",
    "e/ is gone, so it's dropped",
  ]
}

test "and each folder that's made again or kept, and each new item that followed a merge" {
  sketch = planned("a/e/ b/x k/ t/ f", ["- a/e", "a > t", "- k", "b/x x", "f b/f", "b c"])
  expect lines_after(sketch, "a/e/1 a/n/2 a/3 k/4 f") == [
    "b/x is gone, so it's dropped",
    "a/e/ is kept for what's new, as t/e/ [t/e]",
    "b/ is made again, as c/ [c]",
    "k/ is kept for what's new [k]",
    "t/ is made again [t]",
    "a/3 followed a merge to t/3 [t/3]",
    "a/n/ followed a merge to t/n/ [t/n]",
  ]
}

test "and each collision, with how it was settled" {
  cases: List<(Choice, Text, Text)> = [
    (:place(:merge), "c/N/ [c/N]", "merged into c/N/ [c/N]"),
    (:keep_all, "c/N/ [c/N]", "merged into c/N/ [c/N]"),
    (:place(:keep_both), "c/n (2)/ [c/n (2)]", "kept both, this one as c/n (2)/ [c/n (2)]"),
    (:place(:rename_incoming(Name.parse("x"))), "c/x/ [c/x]", "renamed this one to c/x/ [c/x]"),
    (:place(:rename_existing(Name.parse("x"))), "c/n/ [c/n]", "renamed that one to c/x/ [c/x]"),
  ]

  for (choice, where_to, how) in cases {
    expect lines_after(planned("a/ b/", ["a > b", "b c"]), "a/n/1 b/N/2", [choice])
      == ["a/n/ followed a merge to {where_to}", "a/n/ collided with c/N/: {how}"]
  }
}

test "a new item that stays in its folder isn't listed, and nor is a folder that's used" {
  expect lines_after(planned("a/", ["a b", "+ n"]), "a/f n/g h").is_empty()
}

// Takes a few things away, and adds a few. So a name may come back in capitals, or as another kind.
fn relisted(paths: [Text], edit rng: random.Rng) -> Tree {
  var kept = copy paths
  for _ in 0..rng.below(4) {
    gone = (copy rng.choice(kept) else break).trim_suffix("/")
    kept.retain(path => path != gone and not path.starts_with("{gone}/"))
  }

  var fresh = listing.parse(kept.join("\n"))
  for _ in 0..rng.below(12) {
    name = Name.parse(["a", "A", "b", "c", "n", "reorg-temp-1"][rng.below(6)])
    place = Place { folder: rng.below(fresh.id_count()), name }
    _ = fresh.add(if rng.below(2) == 0 { :file } else { :folder }, place) catch _ { continue }
  }

  fresh
}

test "on its own listing, a plan carries over to the tree that it gives, with no question" {
  set_time_limit(120s)
  first = tree_of(tangled)
  for seed in 0..1500 {
    var rng = random.new(seed)
    expect_carries_to_its_own_listing(randomly_edited(first, edit rng), first)
  }
}

// Leaves out what a collision can change: capitalization, and the numbers for keeping both.
fn roughly(path: Str) -> Text {
  path.lower_ascii().split('/').map(part => Text(part.cut(' ').0)).join("/")
}

test "a plan carries over as the model says, and asks only about names that would collide" {
  set_time_limit(120s)
  first = tree_of(tangled)
  for seed in 0..3000 {
    var rng = random.new(seed)
    (planned, fresh) = (randomly_edited(first, edit rng), relisted(first.paths(), edit rng))
    model = Model { first, last: planned.tree(), merges: planned.merges(), fresh }
    var carried = Staging(fresh)
    has_asked = carried.carry(sketch_of(first, planned)) == :collided
    if has_asked {
      collision = carried.question()?.collision else panic("it has collided")
      (arriving, there) = (collision.incoming, collision.existing)
      for id in [arriving, there].filter(id => id < fresh.id_count()) {
        expect model.destination(fresh.path(id)).lower_ascii().ends_with(collision.place.name.key)
      }

      expect arriving != there and carried.settle(:keep_all) != :collided
    }

    expect has_asked or carried.tree().paths() == model.paths()
    for id in files_of(fresh) {
      (found, expected) = (carried.tree().path(id), model.destination(fresh.path(id)))
      expect if has_asked { roughly(found) == roughly(expected) } else { found == expected }
    }
  }
}

test "however carrying over is answered, no file is lost, and its plan leads there and back" {
  set_time_limit(120s)
  first = tree_of(tangled)
  for seed in 0..2000 {
    var rng = random.new(seed)
    (planned, fresh) = (randomly_edited(first, edit rng), relisted(first.paths(), edit rng))
    var carried = Staging(fresh)
    started = carried.carry(sketch_of(first, planned))
    ending = settle_at_random(edit carried, started, edit rng)
    expect files_of(carried.tree()) == files_of(fresh)
    expect reachable(carried.tree()).all(id => {
      is_temporary = id != 0 and carried.tree().name(id).text.starts_with("reorg-temp")
      not is_temporary or fresh.name(id).text == "reorg-temp-1"
    })

    plan = planner.plan(fresh, carried.tree()).steps
    var drive = Drive(fresh.paths())
    drive.run(plan)
    expect drive.paths() == carried.tree().paths()
    drive.run(steps.undo_of(plan))
    expect drive.paths() == fresh.paths()
    expect_carries_to_its_own_listing(carried, fresh)

    (result, merges) = (snapshot(carried.tree()), carried.merges())
    expect (carried.undo() is none) == (ending.title is none)
    expect snapshot(carried.tree()) == snapshot(fresh) and carried.merges().is_empty()
    _ = carried.redo()
    expect snapshot(carried.tree()) == result and carried.merges() == merges
  }
}

// The model is told the merges. This finds out for itself where they lead.
test "a new file ends up where it would have, if it had been listed from the start" {
  set_time_limit(120s)
  first = tree_of(tangled)
  var fresh = first
  for folder in reachable(first).filter(id => first.kind(id) is :folder) {
    _ = fresh.add(:file, Place { folder, name: Name.parse("new {folder}") })
  }

  for seed in 0..1000 {
    var rng = random.new(seed), both = [Staging(first), Staging(fresh)]
    for _ in 0..6 {
      ids = reachable(both[0].tree())
      folders = ids.filter(id => first.kind(id) is :folder)
      (id, folder) = (ids[rng.below(ids.size)], folders[rng.below(folders.size)])
      action = rng.below(6)
      for edit staging in both {
        if action == 0 {
          _ = staging.undo()
          continue
        }

        var outcome = match action {
          1 => staging.move([id], folder) catch _ { continue }
          else => staging.merge([id], folder) catch _ { continue }
        }

        while outcome == :collided {
          outcome = staging.settle(
            if staging.allows(:place(:merge)) { :place(:merge) } else { :place(:keep_both) }
          )
        }
      }
    }

    var carried = Staging(fresh)
    expect carried.carry(sketch_of(first, both[0])) != :collided
    expect snapshot(carried.tree()) == snapshot(both[1].tree())
  }
}
