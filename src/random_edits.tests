// Random edits and answers, and the checks that any tree which they leave has to pass. The tests of
// editing, carrying over and putting back share these.
import random
import ./collision { Choice }
import ./job { Ending }
import ./memory { Memory }
import ./name { Name }
import ./planner
import ./samples { ending_of }
import ./sketch { Sketch }
import ./staging { Outcome, Staging }
import ./steps
import ./tree { Id, Place, Refusal, Tree }

// A listing with few names, so that they often collide.
pub const tangled = "a/a/a/a a/a/b/a/ a/b/a/b/a a/b/b b/A/a b/A/b/b b/b/a/b c"

pub fn random_name(edit rng: random.Rng) -> Name {
  Name.parse(["a", "A", "b", "a (2)"][rng.below(4)])
}

// Returns everything that can be reached from the top, and expects no two names to collide.
pub fn reachable(tree: Tree) -> List<Id> {
  var found: List<Id> = [0], next = 0
  while next < found.size {
    children = tree.children(found[next])
    expect Set.of(children.map(id => tree.name(id).text.lower_ascii())).size == children.size
    found.extend(children)
    next += 1
  }

  found
}

pub fn files_of(tree: Tree) -> List<Id> {
  reachable(tree).filter(id => tree.kind(id) is :file).sorted()
}

// It has ids as well as paths, so it shows if two files have traded places.
pub fn snapshot(tree: Tree) -> List<(Text, Id)> {
  reachable(tree).map(id => (tree.path(id), id)).sorted()
}

fn start_at_random(edit staging: Staging, edit rng: random.Rng) -> Outcome {
  ids = reachable(staging.tree())
  folders = ids.filter(id => staging.tree().kind(id) is :folder)
  (id, folder) = (ids[rng.below(ids.size)], folders[rng.below(folders.size)])
  other_folder = folders[rng.below(folders.size)]
  match rng.below(8) {
    0 => staging.make_folder(Place { folder, name: random_name(edit rng) })
    1 => staging.remove_folder(id)
    2 => staging.rename(id, random_name(edit rng))
    3 | 4 => staging.move([id], folder)
    5 => staging.move(Set.of([id, other_folder]).keys(), folder)
    6 => staging.merge([other_folder], folder)
    else => staging.merge(Set.of([id, other_folder]).keys(), folder)
  }
}

// An edit that's refused or canceled counts as one that changed nothing.
pub fn edit_at_random(edit staging: Staging, edit rng: random.Rng) -> Ending {
  outcome = start_at_random(edit staging, edit rng) catch Refusal(_) {
    return Ending { title: none }
  }

  settle_at_random(edit staging, outcome, edit rng)
}

pub fn settle_at_random(edit staging: Staging, started: Outcome, edit rng: random.Rng) -> Ending {
  var outcome = started
  while outcome == :collided {
    if rng.below(20) == 0 {
      staging.cancel()
      return Ending { title: none }
    }

    to = random_name(edit rng)
    choices: List<Choice> = [
      :place(:merge),
      :place(:merge),
      :place(:keep_both),
      :keep_all,
      :swap,
      :skip,
      :place(:rename_incoming(to)),
      :place(:rename_existing(to)),
    ]
    choice = choices[rng.below(choices.size)]
    if staging.allows(choice) { outcome = staging.settle(choice) }
  }

  ending_of(outcome)
}

pub fn randomly_edited(first: Tree, edit rng: random.Rng) -> Staging {
  var staging = Staging(first)
  for _ in 0..=rng.below(10) {
    if rng.below(8) == 0 { _ = staging.undo() } else { _ = edit_at_random(edit staging, edit rng) }
  }

  staging
}

pub fn expect_carries_to_its_own_listing(staging: Staging, first: Tree) {
  plan = planner.plan(first, staging.tree())
  resumed = steps.replay(first, plan.steps)
  merges = memory.by_path(first, staging.tree(), staging.merges())
  for remembered in [Memory {}, Memory.of(first, staging.tree(), staging.merges())] {
    var carried = Staging(first)
    ending = ending_of(carried.carry(Sketch(plan.steps, remembered)))
    expect steps.is_same_layout(carried.tree(), resumed) and ending.differences?.size == 0
    expect planner.plan(first, carried.tree()).steps.size == plan.steps.size
    expect memory.by_path(first, carried.tree(), carried.merges())
      == if remembered.merges.is_empty() { [] } else { merges }
  }
}
