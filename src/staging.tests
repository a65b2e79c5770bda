import random
import ./listing
import ./memory { Memory }
import ./model_carry { Model }
import ./model_drive { Drive }
import ./model_put_back
import ./notation { edited }
import ./planner
import ./samples { id_of, place_of, shown, sketch_of, tree_of }
import ./steps

fn staging_of(paths: Str) -> Staging { Staging(tree_of(paths)) }

fn Staging.id(self, path: Str) -> Id { id_of(@tree(), path) }

fn Staging.shown(self) -> Text { shown(@tree()) }

fn Staging.move_paths(edit self, paths: Str, folder: Str) -> Outcome {
  @move(paths.words().map(path => @id(path)), @id(folder))
}

test "folders are made and removed, and items are renamed and moved" {
  var staging = staging_of("a/f g")
  expect staging.make_folder(place_of(staging.tree(), "b")) == :done("made b")
  expect staging.rename(staging.id("g"), Name.parse("G")) == :done("renamed g to G")
  expect staging.move_paths("a/f G", "b") == :done("moved 2 items into b")
  expect staging.remove_folder(staging.id("a")) == :done("removed a")
  expect staging.shown() == "b/ b/G b/f"
  expect staging.move_paths("b/f", "b") == :unchanged
  expect staging.make_folder(place_of(staging.tree(), "B")) fails :taken
  expect staging.remove_folder(staging.id("b")) fails :not_empty
}

test "what's inside a moving folder goes along with it" {
  var staging = staging_of("a/b/f c/")
  expect staging.move_paths("a/b/f a", "c") == :done("moved a into c")
  expect staging.shown() == "c/ c/a/ c/a/b/ c/a/b/f"
}

test "each way of settling a collision keeps both files" {
  cases: List<(Choice, Text, Text)> = [
    (:keep_both, "b/f (2).txt", "b/F.txt"),
    (:rename_incoming(Name.parse("new")), "b/new", "b/F.txt"),
    (:rename_existing(Name.parse("old")), "b/f.txt", "b/old"),
    (:swap, "b/f.txt", "a/F.txt"),
    (:skip, "a/f.txt", "b/F.txt"),
  ]

  for (choice, incoming_path, existing_path) in cases {
    var staging = staging_of("a/f.txt b/F.txt")
    (incoming, existing) = (staging.id("a/f.txt"), staging.id("b/F.txt"))
    expect staging.move_paths("a/f.txt", "b") == :collided
    expect staging.settle(choice) != :collided
    expect staging.tree().path(incoming) == incoming_path
    expect staging.tree().path(existing) == existing_path
  }
}

test "a rename can be settled by trading names" {
  var staging = staging_of("a/1 b/2")
  expect staging.rename(staging.id("a"), Name.parse("b")) == :collided
  _ = staging.settle(:swap)
  expect staging.shown() == "a/ a/2 b/ b/1"
}

test "a choice that would cause another collision isn't allowed" {
  var staging = staging_of("a/a b")
  expect staging.move_paths("a/a", "") == :collided
  taken = Name.parse(each("A", "B"))
  expect not staging.allows(:rename_incoming(taken)) and not staging.allows(:rename_existing(taken))
  expect not staging.allows(:swap)
}

test "canceling takes back the whole edit" {
  var staging = staging_of("a/1 a/2 a/3 b/2")
  expect staging.move_paths("a/1 a/2 a/3", "b") == :collided
  staging.cancel()
  expect staging.shown() == "a/ a/1 a/2 a/3 b/ b/2" and staging.undo() is none
}

// Returns the tree after a merge whose collisions are settled by exactly these choices.
fn merged(paths: Str, source: Str, target: Str, choices: [Choice]) -> Text {
  var staging = staging_of(paths)
  var outcome = staging.merge([staging.id(source)], staging.id(target))
  for choice in choices {
    expect outcome == :collided
    outcome = staging.settle(choice)
  }

  expect outcome != :collided
  staging.shown()
}

test "a merge asks about each collision, at every depth" {
  expect merged("a/1 a/s/f a/s/g b/2 b/S/f", "a", "b", [:merge, :keep_both])
    == "b/ b/1 b/2 b/S/ b/S/f b/S/f (2) b/S/g"
}

test "one choice settles the rest, and numbers avoid the names that are still to come" {
  expect merged("a/f a/s/g a/x b/f b/s/g b/x/", "a", "b", [:keep_all])
    == "b/ b/f b/f (2) b/s/ b/s/g b/s/g (2) b/x (2) b/x/"

  var staging = Staging(listing.parse("a/f\na/f (2)\nb/f"))
  _ = staging.merge([staging.id("a")], staging.id("b"))
  expect staging.settle(:keep_both) == :done("merged a into b")
  expect staging.tree().paths() == ["b/", "b/f", "b/f (2)", "b/f (3)"]
}

test "the next edit asks again" {
  var staging = staging_of("a/f b/f c/f")
  _ = staging.move_paths("a/f", "c")
  _ = staging.settle(:keep_all)
  expect staging.move_paths("b/f", "c") == :collided
}

test "a source stays if something in it was skipped" {
  expect merged("a/f a/g b/f", "a", "b", [:skip]) == "a/ a/f b/ b/f b/g"
}

test "a folder can be merged upward, and doesn't collide with its own contents" {
  expect merged("a/a/f a/z", "a", "", []) == "a/ a/f z"
  expect merged("a/a", "a", "", []) == "a"
  expect merged("p/q/p/q p/x", "p/q", "", [:merge]) == "p/ p/q p/x"
  expect merged("a/a/f a/z z", "a", "", [:skip, :merge]) == "a/ a/f a/z z"
}

test "marks that overlap go along with their folder, or else are merged in their order" {
  (marks, expected) = each(("a a/b", "b/ b/f b/g"), ("a b", "f g"), ("b a", "b/ b/f g"))
  var staging = staging_of("a/b/f b/g")
  if staging.merge(marks.words().map(path => staging.id(path)), 0) == :collided {
    _ = staging.settle(:keep_all)
  }

  expect staging.shown() == expected
}

test "a merge needs two folders, and can't go downward" {
  var staging = staging_of("a/b/ f")
  expect staging.merge([staging.id("f")], staging.id("a")) fails :not_folder
  expect staging.merge([staging.id("a")], staging.id("f")) fails :not_folder
  expect staging.merge([staging.id("a")], staging.id(each("a", "a/b"))) fails :inside_itself
}

test "moving a folder into one below it turns them inside out" {
  var staging = staging_of("a/1 a/m/b/2")
  expect staging.move_paths("a", "a/m/b") == :done("turned a and b inside out")
  expect staging.shown() == "b/ b/2 b/a/ b/a/1 b/a/m/"
  expect staging.move_paths("b", "b") fails :inside_itself
  expect staging.move_paths("b/2 b/a", "b/a/m") fails :inside_itself
}

test "the inner folder has to come out, even if its name is taken" {
  var staging = staging_of("a/1 a/a/2")
  expect staging.move_paths("a", "a/a") == :collided
  expect not staging.allows(each(Choice.skip, :merge, :swap, :keep_all))
  _ = staging.settle(:rename_existing(Name.parse("old")))
  expect staging.shown() == "a/ a/2 a/old/ a/old/1"
}

test "the report says what came of an edit, once its collisions are settled" {
  var staging = staging_of("a/b/a/ f g")
  expect staging.move_paths("a", "a/b") == :collided
  expect staging.settle(:skip) == :done("partly turned a and b inside out")
  expect staging.rename(staging.id("f"), Name.parse("g")) == :collided
  expect staging.settle(:keep_both) == :done("renamed f to g (2)")
}

fn Staging.merge_paths(edit self, source: Str, target: Str) -> Outcome {
  @merge([@id(source)], @id(target))
}

// Gives each source by its path in the first tree.
fn Staging.shown_merges(self, first: Tree) -> Text {
  @merges().map((from, to) => "{first.path(from)}>{@tree().path(to)}").sorted().join(" ")
}

test "merges are remembered, with those that settled a collision, and lead on through later ones" {
  first = tree_of("a/s/f b/s/g c/")
  var staging = Staging(first)
  _ = staging.merge_paths("a", "b")
  _ = staging.settle(each(Choice.merge, :keep_all))
  expect staging.shown_merges(first) == "a/s>b/s a>b"

  if each(false, true) { staging = Staging(staging.tree(), staging.merges()) }
  _ = staging.merge_paths("b", "c")
  expect staging.shown_merges(first) == "a/s>c/s a>c b>c"
  _ = staging.undo()
  expect staging.shown_merges(first) == "a/s>b/s a>b"
  _ = staging.redo()
  expect staging.shown_merges(first) == "a/s>c/s a>c b>c"
}

test "a merge doesn't count if it's canceled, or leaves its source" {
  first = tree_of("a/e/ a/f b/e/ b/f")
  var staging = Staging(first)
  _ = staging.merge_paths("a", "b")
  expect staging.settle(:merge) == :collided
  staging.cancel()
  expect staging.shown_merges(first) == ""

  _ = staging.merge_paths("a", "b")
  _ = staging.settle(:merge)
  _ = staging.settle(:skip)
  expect staging.shown_merges(first) == "a/e>b/e"
}

test "nor if its target is removed another way" {
  first = tree_of("a/ b/")
  var staging = Staging(first)
  _ = staging.merge_paths("a", "b")
  _ = staging.remove_folder(staging.id("b"))
  expect staging.shown_merges(first) == ""
}

test "a folder that's made again isn't merged away, but what it had taken in still is" {
  first = tree_of("a/ b/ c/")
  var staging = Staging(first)
  _ = staging.merge_paths("a", "b")
  _ = staging.merge_paths("b", "c")
  _ = staging.make_folder(place_of(first, "b"), id_of(first, "b"))
  expect staging.shown_merges(first) == "a>c"
  _ = staging.remove_folder(staging.id("b"))
  expect staging.shown_merges(first) == "a>c"
}

fn random_name(edit rng: random.Rng) -> Name { Name.parse(["a", "A", "b", "a (2)"][rng.below(4)]) }

// Returns everything that can be reached from the top, and expects no two names to collide.
fn reachable(tree: Tree) -> List<Id> {
  var found: List<Id> = [0], next = 0
  while next < found.size {
    children = tree.children(found[next])
    expect Set.of(children.map(id => tree.name(id).text.lower_ascii())).size == children.size
    found.extend(children)
    next += 1
  }

  found
}

fn files_of(tree: Tree) -> List<Id> {
  reachable(tree).filter(id => tree.kind(id) is :file).sorted()
}

// It has ids as well as paths, so it shows if two files have traded places.
fn snapshot(tree: Tree) -> List<(Text, Id)> {
  reachable(tree).map(id => (tree.path(id), id)).sorted()
}

fn Staging.start_at_random(edit self, edit rng: random.Rng) -> Outcome {
  ids = reachable(@tree())
  folders = ids.filter(id => @tree().kind(id) is :folder)
  (id, folder) = (ids[rng.below(ids.size)], folders[rng.below(folders.size)])
  other_folder = folders[rng.below(folders.size)]
  match rng.below(8) {
    0 => @make_folder(Place { folder, name: random_name(edit rng) })
    1 => @remove_folder(id)
    2 => @rename(id, random_name(edit rng))
    3 | 4 => @move([id], folder)
    5 => @move(Set.of([id, other_folder]).keys(), folder)
    6 => @merge([other_folder], folder)
    else => @merge(Set.of([id, other_folder]).keys(), folder)
  }
}

fn Staging.edit_at_random(edit self, edit rng: random.Rng) -> Outcome {
  outcome = @start_at_random(edit rng) catch Refusal(_) { :unchanged }
  @settle_at_random(outcome, edit rng)
}

fn Staging.settle_at_random(edit self, started: Outcome, edit rng: random.Rng) -> Outcome {
  var outcome = started
  while outcome == :collided {
    if rng.below(20) == 0 {
      @cancel()
      return :unchanged
    }

    to = random_name(edit rng)
    choices: List<Choice> = [
      :merge,
      :merge,
      :keep_both,
      :keep_all,
      :swap,
      :skip,
      :rename_incoming(to),
      :rename_existing(to),
    ]
    choice = choices[rng.below(choices.size)]
    if @allows(choice) { outcome = @settle(choice) }
  }

  outcome
}

const tangled = "a/a/a/a a/a/b/a/ a/b/a/b/a a/b/b b/A/a b/A/b/b b/b/a/b c"

test "however collisions are settled, an edit's report is true of the tree" {
  first = tree_of(tangled)
  folders = reachable(first).filter(id => first.kind(id) is :folder)
  for seed in 0..3000 {
    var rng = random.new(seed), staging = Staging(first)
    (id, folder) = (1 + rng.below(first.id_count() - 1), folders[rng.below(folders.size)])
    started = match seed % 3 {
      0 => staging.rename(id, random_name(edit rng))
      1 => staging.move([id], folder) catch _ { continue }
      else => staging.merge([id], folder) catch _ { continue }
    }

    :done(report) = staging.settle_at_random(started, edit rng) else continue
    if report.starts_with("partly ") { continue }

    // A folder that's gone has been merged into the one that had its name.
    place = staging.tree().place(id) else continue
    expect match seed % 3 {
      0 => report.ends_with(" to {place.name.text}")
      1 => place.folder == folder
      else => false
    }
  }
}

test "no edits lose a file, the plan gives what they left, and undo and redo retrace them" {
  set_time_limit(120s)
  for seed in 0..1500 {
    var rng = random.new(seed)
    first = tree_of(tangled)
    var staging = Staging(first), versions: List<List<(Text, Id)>> = [snapshot(first)]
    for _ in 0..8 {
      if staging.edit_at_random(edit rng) is :done(_) { versions.push(snapshot(staging.tree())) }
      expect versions.last() == snapshot(staging.tree())
        and files_of(staging.tree()) == files_of(first)
      for source, target in staging.merges() {
        expect not staging.tree().is_present(source) and staging.tree().can_hold_items(target)
      }
    }

    expect not staging.shown().contains("reorg-temp")
    var drive = Drive(first.paths())
    drive.run(planner.plan(first, staging.tree()).steps)
    expect drive.paths() == staging.tree().paths()

    for at, version in reverse versions {
      expect snapshot(staging.tree()) == version
      expect (staging.undo() is none) == (at == 0)
    }

    for at, version in versions {
      expect snapshot(staging.tree()) == version
      expect (staging.redo() is none) == (at == versions.size - 1)
    }
  }
}

fn randomly_edited(first: Tree, edit rng: random.Rng) -> Staging {
  var staging = Staging(first)
  for _ in 0..=rng.below(10) {
    if rng.below(8) == 0 { _ = staging.undo() } else { _ = staging.edit_at_random(edit rng) }
  }

  staging
}

// Takes a few things away, and adds a few. So a name may come back in capitals, or as another kind.
fn relisted(paths: [Text], edit rng: random.Rng) -> Tree {
  var kept = copy paths
  for _ in 0..rng.below(4) {
    gone = (copy rng.choice(kept) else break).trim_suffix("/")
    kept.retain(path => path != gone and not path.starts_with("{gone}/"))
  }

  var fresh = listing.parse(kept.join("\n"))
  for _ in 0..rng.below(12) {
    name = Name.parse(["a", "A", "b", "c", "n", "reorg-temp-1"][rng.below(6)])
    place = Place { folder: rng.below(fresh.id_count()), name }
    _ = fresh.add(if rng.below(2) == 0 { :file } else { :folder }, place) catch _ { continue }
  }

  fresh
}

fn Staging.expect_carries_to_its_own_listing(self, first: Tree) {
  plan = planner.plan(first, @tree())
  resumed = steps.replay(first, plan.steps)
  merges = memory.by_path(first, @tree(), @merges())
  for remembered in [Memory {}, Memory.of(first, @tree(), @merges())] {
    var carried = Staging(first)
    expect carried.carry(Sketch(plan.steps, remembered)) != :collided
    expect steps.is_same_layout(carried.tree(), resumed) and carried.differences?.size == 0
    expect planner.plan(first, carried.tree()).steps.size == plan.steps.size
    expect memory.by_path(first, carried.tree(), carried.merges())
      == if remembered.merges.is_empty() { [] } else { merges }
  }
}

test "on its own listing, a plan carries over to the tree that it gives, with no question" {
  set_time_limit(120s)
  first = tree_of(tangled)
  for seed in 0..1500 {
    var rng = random.new(seed)
    randomly_edited(first, edit rng).expect_carries_to_its_own_listing(first)
  }
}

// Leaves out what a collision can change: capitalization, and the numbers for keeping both.
fn roughly(path: Str) -> Text {
  path.lower_ascii().split('/').map(part => Text(part.cut(' ').0)).join("/")
}

test "a plan carries over as the model says, and asks only about names that would collide" {
  set_time_limit(120s)
  first = tree_of(tangled)
  for seed in 0..3000 {
    var rng = random.new(seed)
    (planned, fresh) = (randomly_edited(first, edit rng), relisted(first.paths(), edit rng))
    model = Model { first, last: planned.tree(), merges: planned.merges(), fresh }
    var carried = Staging(fresh)
    has_asked = carried.carry(sketch_of(first, planned)) == :collided
    if has_asked {
      collision = carried.collision else panic("it has collided")
      (arriving, there) = (collision.incoming, collision.existing)
      for id in [arriving, there].filter(id => id < fresh.id_count()) {
        expect model.destination(fresh.path(id)).lower_ascii().ends_with(collision.place.name.key)
      }

      expect arriving != there and carried.settle(:keep_all) != :collided
    }

    expect has_asked or carried.tree().paths() == model.paths()
    for id in files_of(fresh) {
      (found, expected) = (carried.tree().path(id), model.destination(fresh.path(id)))
      expect if has_asked { roughly(found) == roughly(expected) } else { found == expected }
    }
  }
}

test "however carrying over is answered, no file is lost, and its plan leads there and back" {
  set_time_limit(120s)
  first = tree_of(tangled)
  for seed in 0..2000 {
    var rng = random.new(seed)
    (planned, fresh) = (randomly_edited(first, edit rng), relisted(first.paths(), edit rng))
    var carried = Staging(fresh)
    outcome = carried.settle_at_random(carried.carry(sketch_of(first, planned)), edit rng)
    expect files_of(carried.tree()) == files_of(fresh)
    expect reachable(carried.tree()).all(id => {
      is_temporary = id != 0 and carried.tree().name(id).text.starts_with("reorg-temp")
      not is_temporary or fresh.name(id).text == "reorg-temp-1"
    })

    plan = planner.plan(fresh, carried.tree()).steps
    var drive = Drive(fresh.paths())
    drive.run(plan)
    expect drive.paths() == carried.tree().paths()
    drive.run(steps.undo_of(plan))
    expect drive.paths() == fresh.paths()
    carried.expect_carries_to_its_own_listing(fresh)

    (result, merges) = (snapshot(carried.tree()), carried.merges())
    expect (carried.undo() is none) == (outcome == :unchanged)
    expect snapshot(carried.tree()) == snapshot(fresh) and carried.merges().is_empty()
    _ = carried.redo()
    expect snapshot(carried.tree()) == result and carried.merges() == merges
  }
}

// The model is told the merges. This finds out for itself where they lead.
test "a new file ends up where it would have, if it had been listed from the start" {
  set_time_limit(120s)
  first = tree_of(tangled)
  var fresh = first
  for folder in reachable(first).filter(id => first.kind(id) is :folder) {
    _ = fresh.add(:file, Place { folder, name: Name.parse("new {folder}") })
  }

  for seed in 0..1000 {
    var rng = random.new(seed), both = [Staging(first), Staging(fresh)]
    for _ in 0..6 {
      ids = reachable(both[0].tree())
      folders = ids.filter(id => first.kind(id) is :folder)
      (id, folder) = (ids[rng.below(ids.size)], folders[rng.below(folders.size)])
      action = rng.below(6)
      for edit staging in both {
        if action == 0 { _ = staging.undo() }
        var outcome = match action {
          0 => Outcome.unchanged
          1 => staging.move([id], folder) catch _ { continue }
          else => staging.merge([id], folder) catch _ { continue }
        }

        while outcome == :collided {
          outcome = staging.settle(if staging.allows(:merge) { :merge } else { :keep_both })
        }
      }
    }

    var carried = Staging(fresh)
    expect carried.carry(sketch_of(first, both[0])) != :collided
    expect snapshot(carried.tree()) == snapshot(both[1].tree())
  }
}

fn Staging.put_back_paths(edit self, first: Tree, paths: Str) -> Outcome {
  @put_back(first, paths.words().map(path => @id(path)))
}

test "an old folder that's gone is made again, empty, with the gone folders around it" {
  first = tree_of("a/s/f a/s/g a/s/h a/t/ b/s/")
  var staging = Staging(first)
  _ = staging.merge_paths("a", "b")
  _ = staging.settle(:merge)
  if each(false, true) { staging = Staging(staging.tree(), staging.merges()) }

  expect staging.put_back_paths(first, "b/s/f b/s/g") == :done("put back 2 items")
  expect staging.shown() == "a/ a/s/ a/s/f a/s/g b/ b/s/ b/s/h b/t/"
  expect planner.plan(first, staging.tree()).steps == [:move("a/s/h", "b/s/h"), :move("a/t", "b/t")]
  expect staging.shown_merges(first) == ""
  _ = staging.undo()
  expect staging.shown() == "b/ b/s/ b/s/f b/s/g b/s/h b/t/"
  expect staging.shown_merges(first) == "a/s>b/s a>b"
}

test "a folder that's made again is never merged, even when one choice settles the rest" {
  first = tree_of("a/f b/ g")
  var staging = Staging(first)
  _ = staging.merge_paths("a", "b")
  _ = staging.rename(staging.id("b"), Name.parse("a"))
  _ = staging.move_paths("g", "a")
  _ = staging.make_folder(place_of(first, "g"))
  expect staging.put_back_paths(first, "a/g a/f") == :collided
  expect staging.settle(:keep_all) == :done("partly put back 1 of 2 items")
  expect staging.tree().paths() == ["a (2)/", "a (2)/f", "a/", "g (2)", "g/"]
}

test "items that are only in each other's way go back with no question, in any order" {
  cases: List<(Str, List<Str>, Str)> = [
    ("a b", ["a t", "b a", "t b"], "a b"),
    ("a b c", ["c d", "b C", "a b"], "b C d"),
    ("a/b/f", ["a/b b", "a b/a"], "b b/a"),
    ("a/a/f", ["a/a t", "a t/a", "t a"], "a a/a"),
    ("a b reorg-temp-2", ["reorg-temp-2 c", "a t", "b a", "t b"], "a b c"),
  ]

  for (listed, moves, marks) in cases {
    first = tree_of(listed)
    for order in [marks.words().list(), marks.words().list().reversed()] {
      var staging = Staging(edited(first, moves))
      expect staging.put_back_paths(first, order.join(" ")) is :done(_)
      expect snapshot(staging.tree()) == snapshot(first)
    }
  }
}

test "an item that has taken its gone folder's name gives it back" {
  first = tree_of("a/a")
  var staging = Staging(first)
  _ = staging.merge_paths("a", "")
  expect staging.put_back_paths(first, "a") == :done("put back a")
  expect snapshot(staging.tree()) == snapshot(first)
}

test "a folder can't go back into one that's inside it, and then nothing else does" {
  first = tree_of("a/b/ f")
  var staging = Staging(edited(first, ["a/b b", "a b/a", "f g"]))
  expect staging.put_back_paths(first, each("b", "g b")) fails :holds_old_folder
  expect staging.shown() == "b/ b/a/ g" and staging.undo() is none
}

test "an item waits for the one that has its name, and is asked about only if that stays" {
  first = tree_of("a b x")
  var staging = Staging(edited(first, ["b c", "a b", "x a"]))
  expect staging.put_back_paths(first, "c b") == :collided
  if each(false, true) {
    expect staging.settle(:rename_existing(Name.parse("x"))) == :done("put back 2 items")
    expect snapshot(staging.tree()) == snapshot(first)
  } else {
    expect staging.settle(:skip) == :collided and staging.settle(:skip) == :unchanged
  }
}

test "a folder waits for the one that takes its old folder out, and stays if that does" {
  first = tree_of("a/b/ x y")
  var staging = Staging(edited(first, ["a/b b", "a b/a", "x a", "y b/a/b"]))
  expect staging.put_back_paths(first, each("b b/a", "b/a b")) == :collided
  if each(false, true) {
    expect staging.settle(:rename_existing(Name.parse("x"))) == :collided
    expect staging.settle(:rename_existing(Name.parse("y"))) == :done("put back 2 items")
    expect staging.shown() == "a/ a/b/ a/y x"
  } else {
    expect staging.settle(:skip) == :unchanged
  }
}

test "what goes back into a folder follows it when that's merged" {
  first = tree_of("a/f x/")
  var staging = Staging(edited(first, ["a/f f", "a b", "x a"]))
  expect staging.put_back_paths(first, "b f") == :collided
  expect staging.settle(:merge) == :done("partly put back 0 of 2 items")
  expect staging.shown() == "a/ a/f"
}

// Marks a few items or many, in any order.
fn random_marks(tree: Tree, edit rng: random.Rng) -> List<Id> {
  var ids = reachable(tree)
  rng.shuffle(edit ids)
  copy ids.first_items([1, 3, 8, 99][rng.below(4)])
}

test "items go back as the model says, and b asks only if names would collide" {
  set_time_limit(120s)
  first = tree_of(tangled)
  var refusals = 0, questions = 0
  for seed in 0..5000 {
    var rng = random.new(seed), staging = randomly_edited(first, edit rng)
    (before, ids) = (copy staging.tree(), random_marks(staging.tree(), edit rng))
    match model_put_back.verdict(first, before, ids) {
      :nothing_to_do => expect staging.put_back(first, ids) fails :nothing_away
      :inside_itself => {
        expect staging.put_back(first, ids) fails :holds_old_folder
        refusals += 1
      }
      :gives(places) => {
        expect staging.put_back(first, ids) is :done(_)
        expect model_put_back.places_of(staging.tree()) == places
      }
      :collides => {
        expect staging.put_back(first, ids) == :collided
        questions += 1

        // If what's in the way is renamed each time, everything gets back.
        var count = 0
        while staging.settle(:rename_existing(Name.parse("n{count}"))) == :collided { count += 1 }
        expect model_put_back.verdict(first, staging.tree(), ids) == :nothing_to_do
      }
    }
  }

  // The random edits have to reach the hard cases.
  expect refusals >= 20 and questions >= 100
}

// Runs the plan on a model of the listing. Returns the old path of each item that a step names.
fn items_with_steps(first: Tree, last: Tree) -> List<Text> {
  var drive = Drive(first.paths()), found = List<Text>()
  for step in planner.plan(first, last).steps {
    if step is :move(path, _) | :remove_folder(path) {
      found.extend(drive.entries.filter(entry => entry.path == path).filter_map(it => it.origin))
    }

    drive.run([step])
  }

  expect drive.paths() == last.paths()
  found
}

test "however b is answered, what it reports as put back has no step, and u takes it all back" {
  set_time_limit(120s)
  first = tree_of(tangled)
  for seed in 0..3000 {
    var rng = random.new(seed), staging = randomly_edited(first, edit rng)
    (before, merges) = (copy staging.tree(), staging.merges())
    ids = random_marks(before, edit rng)
    started = staging.put_back(first, ids) catch _ { continue }
    if staging.settle_at_random(started, edit rng) is :done(report) {
      after = copy staging.tree()
      expect files_of(after) == files_of(first) and not shown(after).contains("reorg-temp")
      staging.expect_carries_to_its_own_listing(first)

      (had_steps, has_steps) = (items_with_steps(first, before), items_with_steps(first, after))
      away = ids.filter(id => id < first.id_count() and had_steps.has(first.path(id)))
      back = away.filter(id => not has_steps.has(first.path(id)))
      expect back == away.filter(id => after.place(id) == first.place(id))
      expect report.starts_with("partly ") == (back != away)
      expect away.size == 1 or report.contains("put back {back.size} ")
      expect back.is_empty() or staging.to_select == back[0]

      expect staging.undo() == report and staging.redo() == report
      expect snapshot(staging.tree()) == snapshot(after) and staging.undo() == report
    }

    expect snapshot(staging.tree()) == snapshot(before) and staging.merges() == merges
    expect planner.plan(first, staging.tree()) == planner.plan(first, before)
  }
}
