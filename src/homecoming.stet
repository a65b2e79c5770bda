// Works out how items get back to the places that they have in the listing. Those that are only in
// each other's way go at once, so that the keeper is asked just about names that would stay taken.
import ./layout { Layout }
import ./listing { was_listed }
import ./tree { Id, Place, Refusal, Tree }

// An item, and its place in the listing. A folder that's gone has to be made again.
pub data Home { id: Id, place: Place, is_gone: Bool }

fn Home.new(first: Tree, tree: Tree, id: Id) -> Home {
  place = first.place(id) else panic("only the top folder has no place in a listing")
  Home { id, place, is_gone: not tree.is_present(id) }
}

// Passes over the top folder, new folders, and whatever has its old folder and name already.
pub fn homes_of(first: Tree, tree: Tree, ids: [Id]) -> List<Home> {
  ids
    .filter(id => was_listed(first, id) and first.place(id) != tree.place(id))
    .map(id => Home(first, tree, id))
}

type Sorter { first: read Tree, tree: read Tree, at_once: Set<Id>, in_turn: List<Home> = [] }

// Returns a layout with no collision, and the rest of the items in the order of their turns. Each
// of those has a collision, or waits on one that does. Fails if a folder would end up inside
// itself.
pub fn sort_out(first: Tree, tree: Tree, homes: [Home]) -> (Layout, List<Home>) {
  going = with_gone_folders(first, tree, homes)
  ids = Set.of(going.map(home => home.id))
  var sorter = Sorter { first, tree, at_once: ids }
  if going.any(home => sorter.ends_inside_itself(home.id)) { fail Refusal.holds_old_folder }

  for home in going {
    if tree.occupant(home.place) is some(other) and not ids.has(other) { sorter.hold_back(home.id) }
  }

  loop {
    blocked = going.filter(home => sorter.at_once.has(home.id) and sorter.lacks_folder(home))
    if blocked.is_empty() { break }
    for home in blocked { sorter.hold_back(home.id) }
  }

  var at_once = Layout()
  for home in going {
    if sorter.at_once.has(home.id) { at_once.send(home.id, home.place, :planned) }
  }

  (at_once, take sorter.in_turn)
}

// An item keeps its name while it waits, so whichever is to have that name waits behind it.
fn Sorter.hold_back(edit self, id: Id) {
  var next = id
  while @at_once.swap_remove(next) {
    @in_turn.push(Home(@first, @tree, next))
    held = @tree.place(next) else return
    if not was_listed(@first, held.folder) { return }
    next = @first.occupant(held) else return
  }
}

// Returns true if its old folder won't be there, or will be inside it, until others take a turn.
fn Sorter.lacks_folder(self, home: Home) -> Bool {
  folder = home.place.folder
  not (@tree.is_present(folder) or @at_once.has(folder)) or @ends_inside_itself(home.id)
}

// Goes up through the folders as they'd be after everything in `at_once` had gone back.
fn Sorter.ends_inside_itself(self, id: Id) -> Bool {
  var seen = Set<Id>(), at = id
  while seen.add(at) {
    at = if @at_once.has(at) {
      @first.parent(at)
    } else {
      @tree.place(at)?.folder else return false
    }
  }

  at == id
}

// Puts before each item the gone folders that it needs, from the outermost inward.
fn with_gone_folders(first: Tree, tree: Tree, homes: [Home]) -> List<Home> {
  var needed = Set<Id>(), all = List<Home>()
  for home in homes {
    var chain: List<Home> = [home], folder = home.place.folder
    while not tree.is_present(folder) and needed.add(folder) {
      chain.push(Home(first, tree, folder))
      folder = first.parent(folder)
    }

    all.append(chain.reversed())
  }

  all
}
