// As much of a plan's first and last trees as the plan itself shows, without its listing. That's
// whatever its steps and merges name, and the folders around those.
import ./history { Merges }
import ./memory { Memory }
import ./name { Name }
import ./steps { BadStep, Step }
import ./tree { Id, Place, Tree, top }

// An item has one id in both trees, and in `first` that's above its folder's. Both trees take
// everything for a folder, so `folders` has the ones that are known to be.
pub type Sketch {
  pub readonly first: Tree = Tree.new(),
  pub readonly last: Tree = Tree.new(),
  pub readonly merges: Merges = Map(),
  folders: Set<Id> = Set(),
}

// Fails at a step that wouldn't be safe on any listing.
pub fn Sketch.new(plan: [Step], remembered: Memory) -> Sketch {
  var sketch = Sketch {}
  for index, step in plan {
    sketch.discover_paths_of(step)
    sketch.last = steps.replay(replace(edit sketch.last, Tree.new()), [step]) catch bad {
      fail BadStep { ..bad, number: index + 1 }
    }

    if step is :make_folder(_) { _ = sketch.first.reserve_folder() }
  }

  for merge in remembered.merges { sketch.discover_folder(merge.target) }
  sketch.merges = memory.by_id(sketch.first, sketch.last, remembered.merges)
  sketch.folders.extend(remembered.moved_folders.filter_map(path => sketch.first.find(path)))
  sketch
}

pub fn Sketch.is_known_folder(self, id: Id) -> Bool { @folders.has(id) }

pub type Change = stays | moves | is_made | is_removed

pub fn Sketch.change(self, id: Id) -> Change {
  if @first.place(id) == @last.place(id) { return :stays }
  if not @first.is_present(id) { return :is_made }
  if @last.is_present(id) { :moves } else { :is_removed }
}

fn Sketch.discover_paths_of(edit self, step: Step) {
  match step {
    :make_folder(path) => @discover_folder(folder_of(path))
    :remove_folder(path) => @discover_folder(path)
    :move(from, to) => {
      _ = @discover(from)
      @discover_folder(folder_of(to))
    }
  }
}

fn folder_of(path: Str) -> Str {
  if path.cut_last('/') is (folder, some(_)) { folder } else { "" }
}

fn Sketch.discover_folder(edit self, path: Str) {
  if @discover(path) is some(id) { @folders.add(id) }
}

// Returns what's at this path after the steps so far. Whatever they haven't named must have been in
// its folder from the start, so it's added to both trees.
fn Sketch.discover(edit self, path: Str) -> Id? {
  if path.is_empty() { return top }
  var id: Id = top
  for part in path.split('/') {
    @folders.add(id)
    place = Place { folder: id, name: Name.parse(part) catch _ { return none } }
    id = @last.occupant(place) else try @add_to_both(place)
  }

  id
}

// Returns none if a step has made the folder, or has taken away what had this name.
fn Sketch.add_to_both(edit self, place: Place) -> Id? {
  _ = @first.add(:folder, place) catch _ { return none }
  @last.add(:folder, place) catch refusal { panic("the place was free, but {refusal.message}") }
}
