import random
import ./model_drive { Drive }
import ./model_put_back
import ./name { Name }
import ./notation { edited }
import ./planner
import ./random_edits {
  expect_carries_to_its_own_listing, files_of, randomly_edited, reachable, settle_at_random,
  snapshot, tangled,
}
import ./samples {
  id_of, merge_paths, move_paths, place_of, shown, shown_merges, title_of, tree_of,
}
import ./staging { Outcome, Staging }

fn Staging.put_back_paths(edit self, first: Tree, paths: Str) -> Outcome {
  @put_back(first, paths.words().map(path => id_of(@tree(), path)))
}

test "an old folder that's gone is made again, empty, with the gone folders around it" {
  first = tree_of("a/s/f a/s/g a/s/h a/t/ b/s/")
  var staging = Staging(first)
  _ = merge_paths(edit staging, "a", "b")
  _ = staging.settle(:place(:merge))
  if each(false, true) { staging = Staging(staging.tree(), staging.merges()) }

  expect title_of(staging.put_back_paths(first, "b/s/f b/s/g")) == "put back 2 items"
  expect shown(staging.tree()) == "a/ a/s/ a/s/f a/s/g b/ b/s/ b/s/h b/t/"
  expect planner.plan(first, staging.tree()).steps == [:move("a/s/h", "b/s/h"), :move("a/t", "b/t")]
  expect shown_merges(staging, first) == ""
  _ = staging.undo()
  expect shown(staging.tree()) == "b/ b/s/ b/s/f b/s/g b/s/h b/t/"
  expect shown_merges(staging, first) == "a/s>b/s a>b"
}

test "a folder that's made again is never merged, even when one choice settles the rest" {
  first = tree_of("a/f b/ g")
  var staging = Staging(first)
  _ = merge_paths(edit staging, "a", "b")
  _ = staging.rename(id_of(staging.tree(), "b"), Name.parse("a"))
  _ = move_paths(edit staging, "g", "a")
  _ = staging.make_folder(place_of(first, "g"))
  expect staging.put_back_paths(first, "a/g a/f") == :collided
  expect title_of(staging.settle(:keep_all)) == "partly put back 1 of 2 items"
  expect staging.tree().paths() == ["a (2)/", "a (2)/f", "a/", "g (2)", "g/"]
}

test "items that are only in each other's way go back with no question, in any order" {
  cases: List<(Str, List<Str>, Str)> = [
    ("a b", ["a t", "b a", "t b"], "a b"),
    ("a b c", ["c d", "b C", "a b"], "b C d"),
    ("a/b/f", ["a/b b", "a b/a"], "b b/a"),
    ("a/a/f", ["a/a t", "a t/a", "t a"], "a a/a"),
    ("a b reorg-temp-2", ["reorg-temp-2 c", "a t", "b a", "t b"], "a b c"),
  ]

  for (listed, moves, marks) in cases {
    first = tree_of(listed)
    for order in [marks.words().list(), marks.words().list().reversed()] {
      var staging = Staging(edited(first, moves))
      expect title_of(staging.put_back_paths(first, order.join(" "))) is not none
      expect snapshot(staging.tree()) == snapshot(first)
    }
  }
}

test "an item that has taken its gone folder's name gives it back" {
  first = tree_of("a/a")
  var staging = Staging(first)
  _ = merge_paths(edit staging, "a", "")
  expect title_of(staging.put_back_paths(first, "a")) == "put back a"
  expect snapshot(staging.tree()) == snapshot(first)
}

test "a folder can't go back into one that's inside it, and then nothing else does" {
  first = tree_of("a/b/ f")
  var staging = Staging(edited(first, ["a/b b", "a b/a", "f g"]))
  expect staging.put_back_paths(first, each("b", "g b")) fails :holds_old_folder
  expect shown(staging.tree()) == "b/ b/a/ g" and staging.undo() is none
}

test "an item waits for the one that has its name, and is asked about only if that stays" {
  first = tree_of("a b x")
  var staging = Staging(edited(first, ["b c", "a b", "x a"]))
  expect staging.put_back_paths(first, "c b") == :collided
  if each(false, true) {
    expect title_of(staging.settle(:place(:rename_existing(Name.parse("x"))))) == "put back 2 items"
    expect snapshot(staging.tree()) == snapshot(first)
  } else {
    expect staging.settle(:skip) == :collided and title_of(staging.settle(:skip)) is none
  }
}

test "a folder waits for the one that takes its old folder out, and stays if that does" {
  first = tree_of("a/b/ x y")
  var staging = Staging(edited(first, ["a/b b", "a b/a", "x a", "y b/a/b"]))
  expect staging.put_back_paths(first, each("b b/a", "b/a b")) == :collided
  if each(false, true) {
    expect staging.settle(:place(:rename_existing(Name.parse("x")))) == :collided
    expect title_of(staging.settle(:place(:rename_existing(Name.parse("y"))))) == "put back 2 items"
    expect shown(staging.tree()) == "a/ a/b/ a/y x"
  } else {
    expect title_of(staging.settle(:skip)) is none
  }
}

test "what goes back into a folder follows it when that's merged" {
  first = tree_of("a/f x/")
  var staging = Staging(edited(first, ["a/f f", "a b", "x a"]))
  expect staging.put_back_paths(first, "b f") == :collided
  expect title_of(staging.settle(:place(:merge))) == "partly put back 0 of 2 items"
  expect shown(staging.tree()) == "a/ a/f"
}

// Marks a few items or many, in any order.
fn random_marks(tree: Tree, edit rng: random.Rng) -> List<Id> {
  var ids = reachable(tree)
  rng.shuffle(edit ids)
  copy ids.first_items([1, 3, 8, 99][rng.below(4)])
}

test "items go back as the model says, and b asks only if names would collide" {
  set_time_limit(120s)
  first = tree_of(tangled)
  var refusals = 0, questions = 0
  for seed in 0..5000 {
    var rng = random.new(seed), staging = randomly_edited(first, edit rng)
    (before, ids) = (copy staging.tree(), random_marks(staging.tree(), edit rng))
    match model_put_back.verdict(first, before, ids) {
      :nothing_to_do => expect staging.put_back(first, ids) fails :nothing_away
      :inside_itself => {
        expect staging.put_back(first, ids) fails :holds_old_folder
        refusals += 1
      }
      :gives(places) => {
        expect title_of(staging.put_back(first, ids)) is not none
        expect model_put_back.places_of(staging.tree()) == places
      }
      :collides => {
        expect staging.put_back(first, ids) == :collided
        questions += 1

        // If what's in the way is renamed each time, everything gets back.
        var count = 0
        while staging.settle(:place(:rename_existing(Name.parse("n{count}")))) == :collided {
          count += 1
        }

        expect model_put_back.verdict(first, staging.tree(), ids) == :nothing_to_do
      }
    }
  }

  // The random edits have to reach the hard cases.
  expect refusals >= 20 and questions >= 100
}

// Runs the plan on a model of the listing. Returns the old path of each item that a step names.
fn items_with_steps(first: Tree, last: Tree) -> List<Text> {
  var drive = Drive(first.paths()), found = List<Text>()
  for step in planner.plan(first, last).steps {
    if step is :move(path, _) | :remove_folder(path) {
      found.extend(drive.entries.filter(entry => entry.path == path).filter_map(it => it.origin))
    }

    drive.run([step])
  }

  expect drive.paths() == last.paths()
  found
}

test "however b is answered, what it reports as put back has no step, and u takes it all back" {
  set_time_limit(120s)
  first = tree_of(tangled)
  for seed in 0..3000 {
    var rng = random.new(seed), staging = randomly_edited(first, edit rng)
    (before, merges) = (copy staging.tree(), staging.merges())
    ids = random_marks(before, edit rng)
    started = staging.put_back(first, ids) catch _ { continue }
    ending = settle_at_random(edit staging, started, edit rng)
    if ending.title is some(report) {
      after = copy staging.tree()
      expect files_of(after) == files_of(first) and not shown(after).contains("reorg-temp")
      expect_carries_to_its_own_listing(staging, first)

      (had_steps, has_steps) = (items_with_steps(first, before), items_with_steps(first, after))
      away = ids.filter(id => id < first.id_count() and had_steps.has(first.path(id)))
      back = away.filter(id => not has_steps.has(first.path(id)))
      expect back == away.filter(id => after.place(id) == first.place(id))
      expect report.starts_with("partly ") == (back != away)
      expect away.size == 1 or report.contains("put back {back.size} ")
      expect back.is_empty() or ending.to_select == back[0]

      expect staging.undo() == report and staging.redo() == report
      expect snapshot(staging.tree()) == snapshot(after) and staging.undo() == report
    }

    expect snapshot(staging.tree()) == snapshot(before) and staging.merges() == merges
    expect planner.plan(first, staging.tree()) == planner.plan(first, before)
  }
}
