// Moves, renames and merges, made in the tree one item at a time. They're a stack of tasks, which
// runs until it's done or meets a collision. Nothing here can replace or remove a file.
import ./collision { Collision, Placement, Question }
import ./history { History }
import ./name { Name }
import ./tree { Id, Place, Tree }

pub type Task =
  // The item keeps the name that it has when its turn comes.
  | move(id: Id, folder: Id)
  // A move that the next task depends on, so the item has to arrive, and as itself.
  | lift(id: Id, folder: Id)
  | rename(id: Id, to: Name)
  | merge(source: Id, target: Id)
  // Removes the source, if nothing has stayed behind in it.
  | end_merge(source: Id, target: Id)
  // Ends a rename's title. A collision may have given the item another name than was asked for.
  | report_name(id: Id, asked: Name)

pub type Moves {
  title: Text,
  // The next one is last.
  tasks: List<Task>,
  // Something that was to be moved or merged has stayed behind.
  is_partial: Bool = false,
}

pub fn Moves.new(take title: Text = "", tasks: [Task] = []) -> Moves {
  Moves { title, tasks: tasks.reversed() }
}

// Goes on until a collision has to be settled. Returns none once every task is done.
pub fn Moves.next_collision(edit self, edit history: History) -> Collision? {
  while @tasks.pop() is some(task) {
    if @perform(edit history, task) is some(collision) { return collision }
  }

  none
}

fn Moves.perform(edit self, edit history: History, task: Task) -> Collision? {
  match task {
    :move(id, folder) | :lift(id, folder) => {
      place = Place { folder, name: history.tree.name(id) }
      return @put(edit history, id, place, must_arrive: task is :lift(_, _))
    }
    :rename(id, to) => {
      place = Place { folder: history.tree.parent(id), name: to }
      return @put(edit history, id, place)
    }
    :merge(source, target) => @push_merge(history.tree, source, target)
    :end_merge(source, target) => if history.tree.is_empty(source) {
      history.merge_away(source, target) catch _ { panic("an empty folder can be removed") }
    } else {
      @is_partial = true
    }
    :report_name(id, asked) => {
      has_arrived = history.tree.is_present(id) and not @is_partial
      @title.add(" to {if has_arrived { history.tree.name(id).text } else { asked.text }}")
    }
  }

  none
}

pub fn Moves.report(self) -> Text {
  if @is_partial { "partly {@title}" } else { @title }
}

// If the target is above the source, one child may collide with a folder around itself. That child
// goes last, when the folder may have nothing else left.
fn Moves.push_merge(edit self, tree: Tree, source: Id, target: Id) {
  children = tree.children(source).sorted_by(child => {
    place = Place { folder: target, name: tree.name(child) }
    (tree.occupant(place) is some(other) and tree.is_within(source, other), place.name.key)
  })

  @tasks.push(:end_merge(source, target))
  for child in reverse children { @tasks.push(:move(child, target)) }
}

// Gives the item this place, or else returns the collision that's in its way.
pub fn Moves.put(
  self,
  edit history: History,
  id: Id,
  take place: Place,
  must_arrive: Bool = false,
) -> Collision? {
  if history.tree.occupant(place) is some(existing) and existing != id {
    if not @goes_away_without(history.tree, existing, id) {
      return Collision { incoming: id, existing, place, must_arrive }
    }

    step_aside(edit history, existing)
  }

  relocate(edit history, id, place)
  none
}

// Returns true if this folder is being merged away, and `inner` is all that's left in it.
fn Moves.goes_away_without(self, tree: Tree, folder: Id, inner: Id) -> Bool {
  if not tree.is_within(inner, folder) { return false }
  var at = inner
  while at != folder {
    at = tree.parent(at)
    if tree.child_count(at) > 1 or not @is_being_merged(at) { return false }
  }

  true
}

fn Moves.is_being_merged(self, folder: Id) -> Bool {
  @tasks.any(task => task is :end_merge(source, _) and source == folder)
}

pub fn question(tree: Tree, collision: Collision) -> Question {
  Collision { incoming, existing, must_arrive, .. } = collision
  (arriving_path, existing_path) = collision.paths(tree, id => tree.path(id))
  Question {
    collision,
    arriving_path,
    existing_path,
    existing_name: tree.name(existing),
    numbered_name: numbered_name(tree, collision),
    can_swap: not must_arrive and not tree.is_within(incoming, existing),
    can_skip: not must_arrive,
  }
}

pub fn Moves.settle(edit self, edit history: History, collision: Collision, placement: Placement) {
  Collision { incoming, existing, place, .. } = collision
  match placement {
    :merge => @tasks.push(:merge(incoming, existing))
    :keep_both => {
      numbered = numbered_name(history.tree, collision)
      relocate(edit history, incoming, Place { ..place, name: numbered })
    }
    :rename_incoming(to) => relocate(edit history, incoming, Place { ..place, name: to })
    :rename_existing(to) => {
      relocate(edit history, existing, Place { ..place, name: to })
      relocate(edit history, incoming, place)
    }
  }
}

pub fn Moves.note_skipped(edit self) { @is_partial = true }

// The incoming item takes the existing one's place, and that goes to where the incoming one was.
pub fn trade_places(edit history: History, collision: Collision) {
  Collision { incoming, existing, place, .. } = collision
  vacated = Place {
    folder: history.tree.parent(incoming),
    name: name_after_swap(history.tree, collision),
  }

  step_aside(edit history, existing)
  relocate(edit history, incoming, place)
  relocate(edit history, existing, vacated)
}

// After a rename the two trade names. After a move, each keeps its own capitalization.
fn name_after_swap(tree: Tree, collision: Collision) -> Name {
  (vacated, own) = (tree.name(collision.incoming), tree.name(collision.existing))
  if own.key == vacated.key { own } else { vacated }
}

// It also avoids the names beside the incoming item, since they may be about to follow it.
fn numbered_name(tree: Tree, collision: Collision) -> Name {
  source = tree.place(collision.incoming)?.folder else collision.place.folder
  collision.place.name.numbered(tree.kind(collision.incoming) is :file, candidate => {
    is_free(tree, collision.place.folder, candidate) and is_free(tree, source, candidate)
  })
}

pub fn is_free(tree: Tree, folder: Id, candidate: Name) -> Bool {
  tree.occupant(Place { folder, name: candidate }) is none
}

fn step_aside(edit history: History, id: Id) {
  folder = history.tree.parent(id)
  spare = name.temporary(candidate => is_free(history.tree, folder, candidate))
  relocate(edit history, id, Place { folder, name: spare })
}

// The caller has to have made sure that the place is safe.
pub fn relocate(edit history: History, id: Id, to: Place) {
  history.relocate(id, to) catch refusal { panic("the edit was checked, but {refusal.message}") }
}
