// The steps of a plan, and what they do to a tree. Steps go by path, as they will on the drive, so
// replaying them checks the planner without trusting its ids.
import ./drive
import ./name { Name }
import ./tree {
  Id, Place, Refusal, Route, Tree, begins_with_a_child, found_is_present, is_within_by_path,
  names_of, prefix_by_last, top,
}

pub type Step = make_folder(path: Text) | move(from: Text, to: Text) | remove_folder(path: Text)

// Steps are numbered from 1.
pub data BadStep { number: Int, reason: Text }

type Unsafe { reason: Text }

pub fn Step.inverse(self) -> Step {
  match self {
    :make_folder(path) => :remove_folder(path)
    :move(from, to) => :move(to, from)
    :remove_folder(path) => :make_folder(path)
  }
}

pub fn undo_of(steps: [Step]) -> List<Step> { steps.reversed().map(step => step.inverse()) }

// Returns the tree that the steps leave, or fails at the first one that isn't safe.
pub fn replay(take tree: Tree, steps: [Step]) -> Tree {
  claim succeeds == drive.is_safe(old tree, steps)
  claim if succeeds { drive.after(old tree, steps).matches(result) }

  // Whatever the rules for a step say, no plan that's accepted loses a file.
  claim if succeeds {
    every id in 0..(old tree).id_count() {
      if (old tree).kind(id) is :file { drive.after(old tree, steps).has_file(id) }
    }
  }

  for index, step in steps {
    // The steps so far were safe, and the tree is the drive that they leave.
    invariant drive.is_safe(old tree, steps[..index])
    invariant drive.after(old tree, steps[..index]).matches(tree)

    proof drive.step_goes_by_paths(
      drive.after(old tree, steps[..index]),
      drive.after(tree, []),
      step,
    )
    apply(edit tree, step) catch e {
      reason: Text = match e {
        Unsafe(problem) => problem.reason
        name.Problem(problem) => problem.message
        Refusal(refusal) => refusal.message
      }

      fail BadStep { number: index + 1, reason }
    }
  }

  proof drive.has_every_file(drive.after(old tree, steps), tree)
  tree
}

fn apply(edit tree: Tree, step: Step) {
  claim succeeds == drive.after(old tree, []).allows(step)
  claim if succeeds { drive.after(old tree, [step]).matches(tree) }

  match step {
    :make_folder(path) => make_folder(edit tree, path)
    :move(from, to) => move(edit tree, from, to)
    :remove_folder(path) => remove_folder(edit tree, path)
  }
}

fn make_folder(edit tree: Tree, path: Text) {
  claim succeeds == drive.after(old tree, []).has_room_for(names_of(path))
  claim if succeeds { drive.after(old tree, [:make_folder(path)]).matches(tree) }

  place = free_place(tree, path)
  _id = tree.add(:folder, place)
  proof drive.step_is_taken(old tree, :make_folder(path), _id, tree)
}

fn move(edit tree: Tree, from: Text, to: Text) {
  claim succeeds == drive.after(old tree, []).allows(:move(from, to))
  claim if succeeds { drive.after(old tree, [:move(from, to)]).matches(tree) }

  (id, place) = (existing(tree, from), free_place(tree, to))
  spec folder = names_of(to)[..names_of(to).size - 1]
  proof found_is_present(tree, names_of(from))
  proof found_is_present(tree, folder)
  proof is_within_by_path(tree, folder, names_of(from))
  proof prefix_by_last(names_of(from), names_of(to))
  tree.relocate(id, place)
  proof drive.step_is_taken(old tree, :move(from, to), id, tree)
}

fn remove_folder(edit tree: Tree, path: Text) {
  claim succeeds == drive.after(old tree, []).allows(:remove_folder(path))
  claim if succeeds { drive.after(old tree, [:remove_folder(path)]).matches(tree) }

  id = existing(tree, path)
  proof drive.empty_has_no_children(tree, names_of(path), id)
  tree.relocate(id, none)
  proof drive.step_is_taken(old tree, :remove_folder(path), id, tree)
}

fn existing(tree: Tree, path: Str) -> Id {
  tree.find(path) else fail Unsafe { reason: "{path} doesn't exist" }
}

// A step can't even change a name's own capitalization, since some drives see that as an overwrite.
fn free_place(tree: Tree, path: Str) -> Place {
  spec names = names_of(path)
  claim if succeeds {
    names.size > 0
      and tree.id_at(top, names[..names.size - 1]) == result.folder
      and names[names.size - 1] == result.name.text.bytes
      and tree.id_at(top, names) is none
      and tree.occupant(result) is none
  }

  claim drive.after(tree, []).has_room_for(names)
    == (succeeds and tree.entry_of(result.folder) is :folder)

  proof drive.splits_at_last_slash(path)
  if path.starts_with("/") {
    proof begins_with_a_child(tree, top, names[..names.size - 1])
    fail Unsafe { reason: "{path} is outside the top folder" }
  }

  place = match path.cut_last('/') {
    (folder, some(last)) => Place { folder: existing(tree, folder), name: Name.parse(last) }
    (_, none) => Place { folder: top, name: Name.parse(path) }
  }

  proof drive.room_is_a_free_key(tree, names, place)
  if tree.occupant(place) is not none { fail Unsafe { reason: "{path} is taken" } }
  place
}

// Returns true if both trees have the same paths, with the same file at each. So two files that
// have traded names make a difference.
pub fn is_same_layout(one: Tree, other: Tree) -> Bool {
  claim result == every route: Route { one.entry(route.names) == other.entry(route.names) }

  spec is_same = tree.is_alike_below(one, top, other, top)
  prove is_same == every route: Route { one.entry(route.names) == other.entry(route.names) }
  var folders: List<(Id, Id)> = [(top, top)]
  while folders.pop() is some((folder, twin_folder)) {
    invariant are_folders(one, other, folders)
    invariant is_same == are_alike(one, other, folders)

    proof tree.alike_by_count(one, folder, other, twin_folder)
    spec earlier = folders
    children = one.children(folder)
    if children.size != other.children(twin_folder).size { return false }
    for at, child in children {
      invariant are_folders(one, other, folders)
      invariant are_alike(one, other, folders)
        == (are_alike(one, other, earlier)
          and every i in 0..at { tree.has_twin(one, children[i], other, twin_folder) })

      child_name = one.name(child)
      prove if is_same { tree.has_twin(one, child, other, twin_folder) }
      twin = other.occupant(Place { folder: twin_folder, name: child_name }) else return false
      proof tree.files_are_alike(one, child, other, twin)
      if other.name(twin) != child_name or other.kind(twin) != one.kind(child) { return false }
      prove other.child_named(twin_folder, child_name.text.bytes) == twin
      prove tree.has_twin(one, child, other, twin_folder)
        == tree.is_alike_below(one, child, other, twin)
      prove if is_same { one.entry_of(child) == other.entry_of(twin) }
      match one.kind(child) {
        :file => if child != twin { return false }
        :folder => folders.push((child, twin))
      }
    }
  }

  true
}

spec fn are_folders(one: Tree, other: Tree, pairs: [(Id, Id)]) -> Bool {
  every pair in pairs {
    pair.0 < one.id_count()
      and pair.1 < other.id_count()
      and one.entry_of(pair.0) is :folder
      and other.entry_of(pair.1) is :folder
  }
}

spec fn are_alike(one: Tree, other: Tree, pairs: [(Id, Id)]) -> Bool {
  every pair in pairs { tree.is_alike_below(one, pair.0, other, pair.1) }
}
