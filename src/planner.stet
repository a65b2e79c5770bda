// Works out the steps that turn the first tree into the last.
//
// Whatever has another place in the last tree takes one step, as soon as nothing is in its way. If
// all that's left is waiting for something else, there's a ring of waits, and one member of the
// ring steps aside to a temporary name.
import ./name
import ./steps { Step }
import ./tree { Id, Place, Tree }

pub data Plan { steps: List<Step>, temporary_names: Int }

type Obstacle =
  | name_held_by(Id)
  // One of these has to take its own step first. There's at least one.
  | step_of(List<Id>)

fn Obstacle.blockers(self) -> List<Id> {
  match self {
    :name_held_by(holder) => [holder]
    :step_of(others) => others
  }
}

// `current` is the tree after the plan so far. `waiting` says who's to try again when an item
// moves.
type Planner {
  current: Tree,
  last: read Tree,
  plan: Plan = Plan { steps: [], temporary_names: 0 },
  waiting: Map<Id, Set<Id>> = Map(),
  tried: Set<Id> = Set(),
}

// `last` has to be `first` after some relocations, of its own items or of reserved folders.
pub fn plan(first: Tree, last: Tree) -> Plan {
  var planner = Planner { current: first, last }
  while planner.current.id_count() < last.id_count() { _ = planner.current.reserve_folder() }

  pending = planner.pending()
  planner.advance(pending.reversed())
  for id in pending {
    while not planner.is_settled(id) { planner.step_aside(planner.name_holder_in_ring(id)) }
  }

  take planner.plan
}

fn Planner.is_settled(self, id: Id) -> Bool { @current.place(id) == @last.place(id) }

// Returns what has to change, in the order of the last tree's paths and with removals at the end.
fn Planner.pending(self) -> List<Id> {
  var found = List<(Bool, Text, Id)>()
  for id in 0..@last.id_count() {
    if @is_settled(id) { continue }
    is_removed = not @last.is_present(id)
    found.push((is_removed, if is_removed { @current.path(id) } else { @last.path(id) }, id))
  }

  found.sorted().map(entry => entry.2)
}

// The name is looked at last, so that whoever waits for a name needs nothing else.
fn Planner.obstacle(self, id: Id) -> Obstacle? {
  goal = @last.place(id) else return :step_of([try @current.any_child(id)])
  if not @current.is_present(goal.folder) { return :step_of([goal.folder]) }
  if @current.is_within(goal.folder, id) { return :step_of(@unsettled_between(goal.folder, id)) }
  :name_held_by(try @current.occupant(goal))
}

// Returns the folders that could lift `inner` out of `outer`, from the innermost outward.
fn Planner.unsettled_between(self, inner: Id, outer: Id) -> List<Id> {
  var found = List<Id>(), at = inner
  while at != outer {
    if not @is_settled(at) { found.push(at) }
    at = @current.parent(at)
  }

  found
}

// Takes every step that can be taken. What's in an item's way is tried next, which keeps related
// steps together.
fn Planner.advance(edit self, take stack: List<Id>) {
  while stack.pop() is some(id) {
    if @is_settled(id) { continue }
    @tried.add(id)
    obstacle = @obstacle(id) else {
      stack.append(@take_step(id, copy @last.place(id)))
      continue
    }

    for blocker in obstacle.blockers() {
      @waiting.get_or_insert(blocker, Set()).add(id)
      if not @tried.has(blocker) { stack.push(blocker) }
    }
  }
}

// Returns those that were waiting for this item, with the one that has waited longest at the end.
fn Planner.take_step(edit self, id: Id, to: Place?) -> List<Id> {
  from = if @current.is_present(id) { some(@current.path(id)) } else { none }
  @current.relocate(id, to) catch refusal { panic("nothing was in the way, but {refusal.message}") }
  @plan.steps.push(match (from, to) {
    (none, _) => :make_folder(@current.path(id))
    (some(path), none) => :remove_folder(path)
    (some(path), some(_)) => :move(path, @current.path(id))
  })

  (@waiting.swap_remove(id) else Set()).keys().reversed()
}

// Follows the waits from `start` until they go round, and returns a member of that ring whose name
// is wanted. There always is one: the other waits lead up the last tree, or down from a folder
// that's being removed, so they can't close a ring by themselves.
fn Planner.name_holder_in_ring(self, start: Id) -> Id {
  var seen = Set<Id>(), at = start
  loop {
    is_in_ring = not seen.add(at)
    match @obstacle(at) else panic("every step that could be taken has been") {
      :name_held_by(holder) if is_in_ring => return holder
      :name_held_by(holder) => at = holder
      :step_of(others) => at = others[0]
    }
  }
}

// Frees an item's name by giving it one that nothing in its folder has, or is going to have.
fn Planner.step_aside(edit self, id: Id) {
  folder = @current.parent(id)
  spare = name.temporary(candidate => {
    place = Place { folder, name: candidate }
    @current.occupant(place) is none and @last.occupant(place) is none
  })

  @plan.temporary_names += 1
  @advance(@take_step(id, Place { folder, name: spare }))
}
