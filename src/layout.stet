// Gives many of a listing's items new places at once. The tree stays as it is until every collision
// has been settled, so names collide only if they'd end up together, and never on the way there.
//
// It works down from the top, a folder at a time. So a folder's own place is certain, and all
// that's to be merged into it has been, before anything is put in it.
import ./collision { Collision, Placement }
import ./history { History }
import ./name { Name }
import ./tree { Id, Place, Tree, top }

// Why an item is going to a folder.
pub type Reason = planned | new_folder | follows_merge

type Arrival { id: Id, name: Name, reason: Reason }

pub type Layout {
  // Whatever isn't here stays in its folder, under its name.
  leaving: Set<Id> = Set(),
  // What's headed for each folder that hasn't been visited yet.
  arrivals: Map<Id, List<Arrival>> = Map(),
  // Each folder that goes, with the one that it's merged into, if any.
  removed: Map<Id, Id?> = Map(),
  // A folder comes before all that's in it.
  placed: Map<Id, Place> = Map(),
  to_visit: List<Id> = [top],
  visit: Visit = Visit { folder: top },
}

// `names` has what has been put in the folder, by key. `colliding` has the rest, the next one last.
type Visit { folder: Id, names: Map<Text, Id> = Map(), colliding: List<Arrival> = [] }

pub fn Layout.new() -> Layout { Layout {} }

// `id` may be a folder that has no place yet.
pub fn Layout.send(edit self, id: Id, to: Place, reason: Reason) {
  @leaving.add(id)
  @arrivals.get_or_insert(to.folder, []).push(Arrival { id, name: to.name, reason })
}

pub fn Layout.staying_in(self, tree: Tree, folder: Id) -> List<Id> {
  tree.children(folder).filter(child => not @leaving.has(child))
}

// Nothing may be left in the folder by the end.
pub fn Layout.remove(edit self, folder: Id, merged_into: Id? = none) {
  @leaving.add(folder)
  @removed[folder] = merged_into
}

// What's staying in the source, or is headed for it, goes to the target.
pub fn Layout.merge(edit self, tree: Tree, source: Id, target: Id) {
  arrivals = @take_arrivals(tree, source)
  @arrivals.get_or_insert(target, []).append(arrivals)
  for child in @staying_in(tree, source) {
    @send(child, Place { folder: target, name: tree.name(child) }, :follows_merge)
  }

  @remove(source, target)
}

// A new folder doesn't have to arrive if one is there already, and is spelled the same.
fn Layout.take_arrivals(edit self, tree: Tree, folder: Id) -> List<Arrival> {
  var remaining = List<Arrival>()
  for arrival in take (@arrivals.swap_remove(folder) else []) {
    if arrival.reason is :new_folder
        and @resident(tree, Place { folder, name: arrival.name }) is some(other)
        and tree.kind(other) is :folder
        and tree.name(other) == arrival.name {
      @merge(tree, arrival.id, other)
    } else {
      remaining.push(arrival)
    }
  }

  remaining
}

// Returns what has this name in the tree, if it's staying there.
fn Layout.resident(self, tree: Tree, place: Place) -> Id? {
  id = try tree.occupant(place)
  if @leaving.has(id) { none } else { id }
}

// Returns what's to have this name in the folder that's being visited.
pub fn Layout.occupant(self, tree: Tree, wanted: Name) -> Id? {
  @visit.names.get(wanted.key) else @resident(tree, Place { folder: @visit.folder, name: wanted })
}

// Goes on until a collision has to be settled. Returns none once everything has a place.
pub fn Layout.next_collision(edit self, tree: Tree) -> Collision? {
  while @visit.colliding.is_empty() { @visit_folder(tree, try @to_visit.pop()) }

  arrival = @visit.colliding.pop() else panic("the loop has found one")
  Collision {
    incoming: arrival.id,
    existing: @occupant(tree, arrival.name) else panic("a name that's taken stays taken"),
    place: Place { folder: @visit.folder, name: arrival.name },
    must_arrive: false,
  }
}

// Whatever can have its name gets it first, so no answer to a collision can cause another here.
fn Layout.visit_folder(edit self, tree: Tree, folder: Id) {
  @visit = Visit { folder }
  var arrivals = @take_arrivals(tree, folder)
  @to_visit.extend(@staying_in(tree, folder).filter(child => tree.kind(child) is :folder))

  // A name goes to an item that doesn't move, or else to one that the plan places.
  arrivals.sort_by(arrival => {
    is_home = tree.place(arrival.id) is some(place)
      and place.folder == folder
      and place.name == arrival.name
    (not is_home, arrival.reason is :follows_merge)
  })

  for arrival in take arrivals {
    if @occupant(tree, arrival.name) is none {
      @admit(tree, arrival.id, arrival.name)
    } else {
      @visit.colliding.push(arrival)
    }
  }

  @visit.colliding.reverse()
}

fn Layout.admit(edit self, tree: Tree, id: Id, given: Name) {
  @give_name(id, given)
  if tree.kind(id) is :folder { @to_visit.push(id) }
}

fn Layout.give_name(edit self, id: Id, given: Name) {
  @leaving.add(id)
  @visit.names[given.key] = id
  @placed[id] = Place { folder: @visit.folder, name: given }
}

pub fn Layout.numbered_name(self, tree: Tree, collision: Collision) -> Name {
  is_file = tree.kind(collision.incoming) is :file
  collision.place.name.numbered(is_file, candidate => @occupant(tree, candidate) is none)
}

pub fn Layout.settle(edit self, tree: Tree, collision: Collision, placement: Placement) {
  Collision { incoming, existing, place, .. } = collision
  match placement {
    :merge => @merge(tree, incoming, existing)
    :keep_both => @admit(tree, incoming, @numbered_name(tree, collision))
    :rename_incoming(to) => @admit(tree, incoming, to)
    :rename_existing(to) => {
      @give_name(existing, to)
      @admit(tree, incoming, place.name)
    }
  }
}

// Returns the item itself, or the folder that it has been merged into in the end.
pub fn Layout.successor(self, id: Id) -> Id {
  var at = id
  while @removed.get(at) is some(some(target)) { at = target }
  at
}

fn Layout.place(self, tree: Tree, id: Id) -> read Place? {
  if @placed.has(id) { @placed.get(id) } else { tree.place(id) }
}

pub fn Layout.name(self, tree: Tree, id: Id) -> Name {
  @place(tree, id)?.name else panic("only what has a place has a name")
}

// Returns the path that an item is to have, once its folder has been visited.
pub fn Layout.path(self, tree: Tree, id: Id) -> Text {
  var names = List<Str>(), at = id
  while @place(tree, at) is some(place) {
    names.push(place.name.text)
    at = place.folder
  }

  names.reversed().join("/")
}

pub fn Layout.paths_of(self, tree: Tree, collision: Collision) -> (Text, Text) {
  collision.paths(tree, id => @path(tree, id))
}

// Changes the tree, once no collision is left. If any folder is to be removed, the tree has to be a
// listing's, in which an item's id is above its folder's.
pub fn Layout.apply(self, edit history: History) {
  {
    for id, place in @placed {
      if history.tree.occupant(place) is some(other) and other != id {
        // Its own turn is still to come. With its id for a number, a free name is quick to find.
        spare = name.temporary(lowest: other, candidate => {
          history.tree.occupant(Place { ..place, name: candidate }) is none
        })

        history.relocate(other, Place { ..place, name: spare })
      }

      history.relocate(id, place)
    }

    for id in reverse @removed.keys().sorted() {
      if not history.tree.is_present(id) { continue }
      match @removed[id] {
        some(target) => history.merge_away(id, @successor(target))
        none => history.relocate(id, none)
      }
    }
  } catch refusal {
    panic("every collision was settled, but {refusal.message}")
  }
}
