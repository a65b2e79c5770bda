// Works out how items get back to the places that they have in the listing.
import ./tree { Id, Place, Tree }

// An item, and its place in the listing.
pub data Home { id: Id, place: Place }

// Passes over the top folder, new folders, and whatever has its old folder and name already.
pub fn homes_of(first: Tree, tree: Tree, ids: [Id]) -> List<Home> {
  ids
    .filter(id => id < first.id_count() and first.place(id) != tree.place(id))
    .filter_map(id => Home { id, place: try first.place(id) })
}
