import random
import ./model_drive { Drive }
import ./name { Name }
import ./notation
import ./samples { id_of, move_path, place_of, tree_of }

// Runs the plan and then its undo on the model, and follows every file and folder through them.
fn expect_right(first: Tree, last: Tree, found: Plan) {
  var drive = Drive(first.paths())
  drive.run(found.steps)
  expect drive.paths() == last.paths()
  for id in 1..first.id_count() {
    expected = if last.is_present(id) { some(last.path(id)) } else { none }
    expect drive.path_of(first.path(id)) == expected
  }

  drive.run(steps.undo_of(found.steps))
  expect drive.paths() == first.paths()
  expect drive.entries.all(entry => entry.is_folder or entry.origin == entry.path)
}

// Returns the steps in the same notation as the edits.
fn plan_after(paths: Str, edits: [Str]) -> List<Text> {
  first = tree_of(paths)
  last = notation.edited(first, edits)
  found = plan(first, last)
  expect_right(first, last, found)
  found.steps.map(step => match step {
    :make_folder(path) => "+ {path}"
    :remove_folder(path) => "- {path}"
    :move(from, to) => "{from} {to}"
  })
}

test "only the first and the last tree matter" {
  expect plan_after("a/f", ["a b", "+ c", "b/f c/f", "c/f b/f", "- c", "b a"]).is_empty()
  expect plan_after("a/f a/g", ["a b", "b c"]) == ["a c"]
}

test "a chain of renames starts at its free end" {
  expect plan_after("1 2 3", ["1 t", "2 u", "3 4", "t 2", "u 3"]) == ["3 4", "2 3", "1 2"]
}

test "a swap or a longer ring takes one temporary name" {
  expect plan_after("a b", ["a t", "b a", "t b"]) == ["a reorg-temp-1", "b a", "reorg-temp-1 b"]
  expect plan_after("a b c", ["a t", "c a", "b c", "t b"])
    == ["a reorg-temp-1", "c a", "b c", "reorg-temp-1 b"]
}

test "a change of capitalization goes by a temporary name" {
  expect plan_after("d/a", ["d/a d/A"]) == ["d/a d/reorg-temp-1", "d/reorg-temp-1 d/A"]
}

test "a temporary name avoids names that are there at first or at last" {
  expect plan_after("a x REORG-TEMP-1", ["a A", "x reorg-temp-2"])
    == ["x reorg-temp-2", "a reorg-temp-3", "reorg-temp-3 A"]
}

test "a folder is turned inside out, with a temporary name only if it trades names too" {
  expect plan_after("a/b/f", ["a/b b", "a b/a"]) == ["a/b b", "a b/a"]
  expect plan_after("a/b/f", ["a/b t", "a t/b", "t a"])
    == ["a reorg-temp-1", "reorg-temp-1/b a", "reorg-temp-1 a/b"]
}

test "something takes the name of the folder that it was in, or is wrapped in one" {
  expect plan_after("a/a/f", ["a/a t", "- a", "t a"])
    == ["a reorg-temp-1", "reorg-temp-1/a a", "- reorg-temp-1"]
  expect plan_after("a", ["a t", "+ a", "t a/a"]) == ["a reorg-temp-1", "+ a", "reorg-temp-1 a/a"]
}

test "folders are made from the outside in, and removed from the inside out" {
  expect plan_after("a/b/f", ["+ y", "+ x", "y x/y", "a/b/f x/y/f", "- a/b", "- a"])
    == ["+ x", "+ x/y", "a/b/f x/y/f", "- a/b", "- a"]
}

// The outer folder waits on every folder of the chain. They're renamed one by one, which doesn't
// free it, while the innermost is held up by a ring of its own.
test "a deep folder is turned inside out in good time, even if all that's between is renamed" {
  var paths = "1 y z", chain = "a"
  var edits: List<Text> = ["1 t", "+ 1", "t 1/1", "y t", "+ y", "t y/y"]
  var renamed = "a"
  for level in 10..40 {
    paths.add(" {chain}/c")
    edits.extend(["{renamed}/c 1/{level}", "{renamed}/b {renamed}/c"])
    chain.add("/b")
    renamed.add("/c")
  }

  edits.extend(["z y/z", "{renamed}/inner z", "a z/a"])
  expect plan_after("{paths} {chain}/inner/", edits.map(change => change[..])).size == edits.size
}

// There are few names, so that they're often in each other's way.
fn random_place(edit rng: random.Rng, tree: Tree) -> Place {
  names = ["a", "A", "b", "c", "reorg-temp-1"]
  Place { folder: rng.below(tree.id_count()), name: Name.parse(names[rng.below(names.size)]) }
}

fn random_trees(seed: Int, size: Int) -> (Tree, Tree) {
  var rng = random.new(seed), first = Tree.new()
  for _ in 0..size {
    place = random_place(edit rng, first)
    _ = first.add(if rng.below(4) == 0 { :file } else { :folder }, place) catch _ { continue }
  }

  var last = first
  for _ in 0..rng.below(3) { _ = last.reserve_folder() }
  for _ in 0..rng.below(10 * size) {
    to = if rng.below(6) == 0 { none } else { some(random_place(edit rng, last)) }
    last.relocate(rng.below(last.id_count()), to) catch _ {}
  }

  (first, last)
}

test "any rearrangement is planned safely, with a step for each change and temporary name" {
  for seed in 0..3000 {
    (first, last) = random_trees(seed, 2 + seed % 24)
    found = plan(first, last)
    expect_right(first, last, found)

    var changes = 0
    for id in 0..last.id_count() {
      was = if id < first.id_count() { first.place(id) } else { none }
      if was != last.place(id) { changes += 1 }
    }

    expect found.steps.size == changes + found.temporary_names
  }
}

fn can_go_directly(current: Tree, last: Tree, id: Id) -> Bool {
  goal = last.place(id)
  is_free = if goal is some(place) { current.occupant(place) is none } else { true }
  current.place(id) != goal and is_free and current.refusal(id, goal) is none
}

test "a temporary name is used only when nothing can go straight to its last place" {
  for seed in 0..3000 {
    (first, last) = random_trees(seed, 2 + seed % 24)
    var current = copy first
    while current.id_count() < last.id_count() { _ = current.reserve_folder() }
    ids = List.filled_by(last.id_count(), id => id)
    for step in plan(first, last).steps {
      match step {
        :remove_folder(path) => current.relocate(id_of(current, path), none)
        :make_folder(path) => {
          place = place_of(current, path)
          current.relocate(last.occupant(place) else panic("{path} isn't wanted"), place)
        }
        :move(from, to) => {
          if last.place(id_of(current, from)) != place_of(current, to) {
            expect not ids.any(id => can_go_directly(current, last, id))
          }

          move_path(edit current, from, to)
        }
      }
    }
  }
}
