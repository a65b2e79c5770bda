// What a plan means: what's at each path of a drive after some steps, and which steps are safe.
// Only claims use this. Apart from the listing that it starts with, it knows nothing of trees or
// ids.
part proofs/drive

import ./name { Name }
import ./steps { Step }
import ./tree { Entry, Route, Tree, names_of }

// The drive that was listed, after the steps that are done.
pub spec data Drive { listed: Tree, done: List<Step> }

pub spec fn after(listed: Tree, done: [Step]) -> Drive { Drive { listed, done } }

pub spec fn Drive.entry(self, path: [[u8]]) -> Entry {
  decreases @done.size

  step = @done.last() else return @listed.entry(path)
  before = after(@listed, @done[..@done.size - 1])
  match step {
    :make_folder(made) => if path == names_of(made) { :folder } else { before.entry(path) }
    :remove_folder(gone) => if path == names_of(gone) { :nothing } else { before.entry(path) }
    :move(from, to) => if names_of(to).is_prefix_of(path) {
      before.entry(names_of(from) + path[names_of(to).size..])
    } else if names_of(from).is_prefix_of(path) {
      :nothing
    } else {
      before.entry(path)
    }
  }
}

// The path is in a folder that exists, and ends in a proper name, which nothing there has in any
// capitalization.
pub spec fn Drive.has_room_for(self, path: [[u8]]) -> Bool {
  last = path.last() else return false
  folder = path[..path.size - 1]
  @entry(folder) is :folder
    and name.is_proper(last)
    and every wanted: Name, held: Name {
      if wanted.text.bytes == last and held.key == wanted.key {
        @entry(folder + [held.text.bytes]) is :nothing
      }
    }
    and @entry(path) is :nothing
}

pub spec fn Drive.is_empty_folder(self, path: [[u8]]) -> Bool {
  @entry(path) is :folder and every held: Name { @entry(path + [held.text.bytes]) is :nothing }
}

pub spec fn Drive.allows(self, step: Step) -> Bool {
  match step {
    :make_folder(made) => @has_room_for(names_of(made))
    :remove_folder(gone) => gone != "" and @is_empty_folder(names_of(gone))
    :move(from, to) => @entry(names_of(from)) is not :nothing
      and @has_room_for(names_of(to))
      and not names_of(from).is_prefix_of(names_of(to))
  }
}

// Each step is allowed when its turn comes.
pub spec fn is_safe(listed: Tree, plan: [Step]) -> Bool {
  every at, step in plan { after(listed, plan[..at]).allows(step) }
}

pub spec fn Drive.matches(self, tree: Tree) -> Bool {
  every route: Route { @entry(route.names) == tree.entry(route.names) }
}

pub spec fn Drive.has_file(self, id: Int) -> Bool {
  any route: Route { @entry(route.names) is :file(found) and found == id }
}

// The plan is safe on the first tree, and leaves exactly the last.
pub spec fn leads(first: Tree, plan: [Step], last: Tree) -> Bool {
  is_safe(first, plan) and after(first, plan).matches(last)
}
