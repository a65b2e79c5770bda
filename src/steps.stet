// The steps of a plan, and what they do to a tree. Steps go by path, as they will on the drive, so
// replaying them checks the planner without trusting its ids.
import ./name { Name }
import ./tree { Id, Place, Refusal, Route, Tree, top }

pub type Step = make_folder(path: Text) | move(from: Text, to: Text) | remove_folder(path: Text)

// Steps are numbered from 1.
pub data BadStep { number: Int, reason: Text }

type Unsafe { reason: Text }

pub fn Step.inverse(self) -> Step {
  match self {
    :make_folder(path) => :remove_folder(path)
    :move(from, to) => :move(to, from)
    :remove_folder(path) => :make_folder(path)
  }
}

pub fn undo_of(steps: [Step]) -> List<Step> { steps.reversed().map(step => step.inverse()) }

// Returns the tree that the steps leave, or fails at the first one that isn't safe.
pub fn replay(take tree: Tree, steps: [Step]) -> Tree {
  for index, step in steps {
    apply(edit tree, step) catch e {
      reason: Text = match e {
        Unsafe(problem) => problem.reason
        name.Problem(problem) => problem.message
        Refusal(refusal) => refusal.message
      }

      fail BadStep { number: index + 1, reason }
    }
  }

  tree
}

fn apply(edit tree: Tree, step: Step) {
  match step {
    :make_folder(path) => _ = tree.add(:folder, free_place(tree, path))
    :move(from, to) => tree.relocate(existing(tree, from), free_place(tree, to))
    :remove_folder(path) => tree.relocate(existing(tree, path), none)
  }
}

fn existing(tree: Tree, path: Str) -> Id {
  tree.find(path) else fail Unsafe { reason: "{path} doesn't exist" }
}

// A step can't even change a name's own capitalization, since some drives see that as an overwrite.
fn free_place(tree: Tree, path: Str) -> Place {
  if path.starts_with("/") { fail Unsafe { reason: "{path} is outside the top folder" } }
  place = match path.cut_last('/') {
    (folder, some(last)) => Place { folder: existing(tree, folder), name: Name.parse(last) }
    (_, none) => Place { folder: top, name: Name.parse(path) }
  }

  if tree.occupant(place) is not none { fail Unsafe { reason: "{path} is taken" } }
  place
}

// Returns true if both trees have the same paths, with the same file at each. So two files that
// have traded names make a difference.
pub fn is_same_layout(one: Tree, other: Tree) -> Bool {
  claim result == every route: Route { one.entry(route.names) == other.entry(route.names) }

  spec is_same = tree.is_alike_below(one, top, other, top)
  prove is_same == every route: Route { one.entry(route.names) == other.entry(route.names) }
  var folders: List<(Id, Id)> = [(top, top)]
  while folders.pop() is some((folder, twin_folder)) {
    invariant are_folders(one, other, folders)
    invariant is_same == are_alike(one, other, folders)

    proof tree.alike_by_count(one, folder, other, twin_folder)
    spec earlier = folders
    children = one.children(folder)
    if children.size != other.children(twin_folder).size { return false }
    for at, child in children {
      invariant are_folders(one, other, folders)
      invariant are_alike(one, other, folders)
        == (are_alike(one, other, earlier)
          and every i in 0..at { tree.has_twin(one, children[i], other, twin_folder) })

      child_name = one.name(child)
      prove if is_same { tree.has_twin(one, child, other, twin_folder) }
      twin = other.occupant(Place { folder: twin_folder, name: child_name }) else return false
      proof tree.files_are_alike(one, child, other, twin)
      if other.name(twin) != child_name or other.kind(twin) != one.kind(child) { return false }
      prove other.child_named(twin_folder, child_name.text.bytes) == twin
      prove tree.has_twin(one, child, other, twin_folder)
        == tree.is_alike_below(one, child, other, twin)
      prove if is_same { one.entry_of(child) == other.entry_of(twin) }
      match one.kind(child) {
        :file => if child != twin { return false }
        :folder => folders.push((child, twin))
      }
    }
  }

  true
}

spec fn are_folders(one: Tree, other: Tree, pairs: [(Id, Id)]) -> Bool {
  every pair in pairs {
    pair.0 < one.id_count()
      and pair.1 < other.id_count()
      and one.entry_of(pair.0) is :folder
      and other.entry_of(pair.1) is :folder
  }
}

spec fn are_alike(one: Tree, other: Tree, pairs: [(Id, Id)]) -> Bool {
  every pair in pairs { tree.is_alike_below(one, pair.0, other, pair.1) }
}
