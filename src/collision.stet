// Two items that want one name, and the ways in which the keeper can settle that.
import ./name { Name }
import ./tree { Id, Place, Tree }

// `incoming` is headed for `place`, where `existing` has that name already.
pub data Collision { incoming: Id, existing: Id, place: Place, must_arrive: Bool }

// The ways to settle a collision in which both items end up in its folder.
pub type Placement = merge | keep_both | rename_incoming(Name) | rename_existing(Name)

pub type Choice =
  | place(Placement)
  // For this collision and the rest of the edit's: merges two folders, and otherwise keeps both.
  | keep_all
  // The existing item goes to where the incoming one was.
  | swap
  // The incoming item stays where it is.
  | skip

// What the keeper is told about a collision. The paths are those of `Collision.paths`.
pub data Question {
  collision: Collision,
  arriving_path: Text,
  existing_path: Text,
  existing_name: Name,
  // The name that keeping both would give the incoming item.
  numbered_name: Name,
  can_swap: Bool = false,
  can_skip: Bool = false,
}

pub fn Collision.can_merge(self, tree: Tree) -> Bool {
  not @must_arrive and tree.kind(@incoming) is :folder and tree.kind(@existing) is :folder
}

// What `keep_all` does with it.
pub fn Collision.usual_placement(self, tree: Tree) -> Placement {
  if @can_merge(tree) { :merge } else { :keep_both }
}

// Returns where the incoming item is in the tree, or is to be made, and where the other is to be.
// `planned_path` gives the path that an item is to have.
pub fn Collision.paths(self, tree: Tree, planned_path: fn(Id) -> Text) -> (Text, Text) {
  arriving: Text = if tree.is_present(@incoming) {
    tree.path(@incoming)
  } else {
    "{planned_path(@place.folder)}/{@place.name.text}".trim_prefix("/")
  }

  (arriving + tree.slash(@incoming), planned_path(@existing) + tree.slash(@existing))
}
