// Fits a plan to a fresh listing, by the rules for where things go in README.md.
import ./collision { Collision, Placement, Question }
import ./differences { Difference, Finding }
import ./history { History }
import ./layout { Layout }
import ./name { Name }
import ./sketch { Sketch }
import ./tree { Id, Place, Tree, top }

// A plan that's being carried over, and what has been found to differ so far.
pub type Carry { layout: Layout, findings: List<Finding> }

// For each of the sketch's items, `twins` has its id in the fresh tree, or none if it's gone. A
// folder that's to be made gets one when it's first needed.
type Fitting {
  sketch: read Sketch,
  twins: List<Id?>,
  layout: Layout = Layout(),
  kept: Set<Id> = Set(),
  findings: List<Finding> = [],
}

// The history's tree has to be the fresh listing. This only reserves folders in it.
pub fn Carry.new(sketch: Sketch, edit history: History) -> Carry {
  var fitting = Fitting { sketch, twins: twins_in(history.tree, sketch) }
  fitting.place_planned_items(edit history)
  fitting.remove_folders(edit history)
  fitting.follow_merges(history.tree)
  fitting.note_dropped_items()
  Carry { layout: take fitting.layout, findings: take fitting.findings }
}

// Goes on until a collision has to be settled. Returns none once everything has a place.
pub fn Carry.next_collision(edit self, fresh: Tree) -> Collision? { @layout.next_collision(fresh) }

// Returns true if nothing is to have this name in the folder of the latest collision.
pub fn Carry.is_name_free(self, fresh: Tree, name: Name) -> Bool {
  @layout.occupant(fresh, name) is none
}

// It offers neither swap nor skip, since an item's old place may be going to another.
pub fn Carry.question(self, fresh: Tree, collision: Collision) -> Question {
  (arriving_path, existing_path) = @layout.paths_of(fresh, collision)
  Question {
    collision,
    arriving_path,
    existing_path,
    existing_name: @layout.name(fresh, collision.existing),
    numbered_name: @layout.numbered_name(fresh, collision),
  }
}

pub fn Carry.settle(edit self, fresh: Tree, collision: Collision, placement: Placement) {
  (arriving, there) = @layout.paths_of(fresh, collision)
  @findings.push(:collided(arriving, there, collision, placement))
  @layout.settle(fresh, collision, placement)
}

// Changes the tree, once no collision is left.
pub fn Carry.finish(self, edit history: History) -> List<Difference> {
  found = differences.describe(@findings, @layout, history.tree)
  @layout.apply(edit history)
  found
}

fn twins_in(fresh: Tree, sketch: Sketch) -> List<Id?> {
  var twins: List<Id?> = [top]
  for id in 1..sketch.first.id_count() { twins.push(twin_of(fresh, sketch, twins, id)) }
  twins
}

// An item is known by its old path, spelled exactly. A folder that's now a file is gone.
fn twin_of(fresh: Tree, sketch: Sketch, twins: [Id?], id: Id) -> Id? {
  was = try sketch.first.place(id)
  found = try fresh.occupant(Place { folder: try twins[was.folder], name: was.name })
  is_same_kind = fresh.kind(found) is :folder or not sketch.is_known_folder(id)
  if fresh.name(found) == was.name and is_same_kind { found } else { none }
}

fn Fitting.place_planned_items(edit self, edit history: History) {
  // Only those that are in the listing, and not a folder that's made again along the way.
  moving = List
    .filled_by(@twins.size, id => id)
    .filter(id => @sketch.change(id) is :moves and @twins[id] is not none)
  for id in moving {
    @layout.send(@twin(id), @planned_place(edit history, id), :planned)
  }

  for id in 0..@twins.size {
    if @sketch.change(id) is :is_made { _ = @needed_folder(edit history, id) }
  }
}

fn Fitting.twin(self, id: Id) -> Id { @twins[id] else panic("it was found, or has been made") }

fn Fitting.planned_place(edit self, edit history: History, id: Id) -> Place {
  folder = @needed_folder(edit history, @sketch.last.parent(id))
  Place { folder, name: @sketch.last.name(id) }
}

// Returns a folder's twin. If it's new or gone, it's made in its planned place.
fn Fitting.needed_folder(edit self, edit history: History, id: Id) -> Id {
  if @twins[id] is some(twin) { return twin }
  place = @planned_place(edit history, id)
  made = history.reserve_folder()
  @twins[id] = made
  if @sketch.change(id) is :is_made {
    @layout.send(made, place, :new_folder)
  } else {
    @layout.send(made, place, :planned)
    @findings.push(:made_again("{@sketch.first.path(id)}/", made))
  }

  made
}

// Inner folders go first, since one that's kept counts as new in the folder around it.
fn Fitting.remove_folders(edit self, edit history: History) {
  for id in reverse 0..@twins.size {
    if @sketch.change(id) is not :is_removed { continue }
    folder = @twins[id] else continue
    if not @layout.staying_in(history.tree, folder).is_empty() {
      target = @sketch.merges.get(id) else {
        // It stays in its folder, as a new item does.
        @kept.add(folder)
        @findings.push(:kept(folder))
        continue
      }

      _ = @needed_folder(edit history, target)
    }

    @layout.remove(folder)
  }
}

fn Fitting.follow_merges(edit self, fresh: Tree) {
  var merges = List<(Id, Id)>()
  for source, target in @sketch.merges {
    if (@twins[source], @twins[target]) is (some(from), some(to)) { merges.push((from, to)) }
  }

  for (source, target) in merges.sorted() {
    for id in @layout.staying_in(fresh, source) {
      if not @kept.has(id) { @findings.push(:followed_merge(id)) }
    }

    @layout.merge(fresh, source, target)
  }
}

// Leaves out an item that was inside another that's dropped.
fn Fitting.note_dropped_items(edit self) {
  var is_accounted_for = List.filled(@twins.size, false)
  for id in 0..@twins.size {
    was = @sketch.first.place(id) else continue
    is_dropped = @twins[id] is none and @sketch.change(id) is not :stays
    is_accounted_for[id] = is_dropped or is_accounted_for[was.folder]
    if is_dropped and not is_accounted_for[was.folder] {
      slash = if @sketch.is_known_folder(id) { "/" } else { "" }
      @findings.push(:dropped(@sketch.first.path(id) + slash))
    }
  }
}
