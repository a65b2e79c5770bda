// Helpers that the tests share.
import ./job { Ending }
import ./listing
import ./memory { Memory }
import ./name { Name }
import ./planner
import ./sketch { Sketch }
import ./staging { Outcome, Staging }
import ./tree { Id, Place, Tree }

// The paths have spaces between them.
pub fn tree_of(paths: Str) -> Tree { listing.parse(paths.replace(" ", "\n")) }

pub fn shown(tree: Tree) -> Text { tree.paths().join(" ") }

pub fn id_of(tree: Tree, path: Str) -> Id { tree.find(path) else panic("there's no {path}") }

pub fn place_of(tree: Tree, path: Str) -> Place {
  (folder, some(last)) = path.cut_last('/') else return Place { folder: 0, name: Name.parse(path) }
  Place { folder: id_of(tree, folder), name: Name.parse(last) }
}

pub fn move_path(edit tree: Tree, from: Str, to: Str) {
  tree.relocate(id_of(tree, from), place_of(tree, to))
}

// What --carry would read from the plan for these edits.
pub fn sketch_of(first: Tree, staging: Staging) -> Sketch {
  plan = planner.plan(first, staging.tree())
  Sketch(plan.steps, Memory.of(first, staging.tree(), staging.merges()))
}

pub fn move_paths(edit staging: Staging, paths: Str, folder: Str) -> Outcome {
  ids = paths.words().map(path => id_of(staging.tree(), path))
  staging.move(ids, id_of(staging.tree(), folder))
}

pub fn merge_paths(edit staging: Staging, source: Str, target: Str) -> Outcome {
  staging.merge([id_of(staging.tree(), source)], id_of(staging.tree(), target))
}

// Gives each source by its path in the first tree.
pub fn shown_merges(staging: Staging, first: Tree) -> Text {
  merges = staging.merges().map((from, to) => "{first.path(from)}>{staging.tree().path(to)}")
  merges.sorted().join(" ")
}

pub fn ending_of(outcome: Outcome) -> Ending {
  :ended(ending) = outcome else panic("the edit is still waiting on a collision")
  ending
}

// Returns none if the edit changed nothing.
pub fn title_of(outcome: Outcome) -> Text? { ending_of(outcome).title }
