// Works out how items get back to the places that they have in the listing.
import ./tree { Id, Place, Tree }

// An item, and its place in the listing. A folder that's gone has to be made again.
pub data Home { id: Id, place: Place, is_gone: Bool }

fn Home.new(first: Tree, tree: Tree, id: Id) -> Home {
  place = first.place(id) else panic("only the top folder has no place in a listing")
  Home { id, place, is_gone: not tree.is_present(id) }
}

// Passes over the top folder, new folders, and whatever has its old folder and name already.
pub fn homes_of(first: Tree, tree: Tree, ids: [Id]) -> List<Home> {
  ids
    .filter(id => id < first.id_count() and first.place(id) != tree.place(id))
    .map(id => Home(first, tree, id))
}

// Puts before each item the gone folders that it needs, from the outermost inward.
pub fn with_gone_folders(first: Tree, tree: Tree, homes: [Home]) -> List<Home> {
  var needed = Set<Id>(), all = List<Home>()
  for home in homes {
    var chain: List<Home> = [home], folder = home.place.folder
    while not tree.is_present(folder) and needed.add(folder) {
      chain.push(Home(first, tree, folder))
      folder = first.parent(folder)
    }

    all.append(chain.reversed())
  }

  all
}
