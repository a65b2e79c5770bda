// A slow, plain model of putting items back. It follows "Putting an item back" in README.md and
// "Putting back" in NOTES.md, on a table of places, and only reads the program's trees. Its names
// have to be ASCII.
import ./tree { Id, Place, Tree }

pub type Verdict = nothing_to_do | inside_itself | collides | gives(List<Place?>)

pub fn places_of(tree: Tree) -> List<Place?> {
  List.filled_by(tree.id_count(), id => copy tree.place(id))
}

pub fn verdict(first: Tree, tree: Tree, ids: [Id]) -> Verdict {
  var places = places_of(tree)
  for id in ids.filter(id => id != 0 and id < first.id_count()) { places[id] = first.place(id) }
  if places == places_of(tree) { return :nothing_to_do }

  while places.filter_map(place => place?.folder).first_where(id => id != 0 and places[id] is none)
      is some(gone) {
    places[gone] = first.place(gone)
  }

  for id in 0..places.size {
    var at = id
    for _ in places { at = places[at]?.folder else 0 }
    if at != 0 { return :inside_itself }
  }

  names = places.filter_map(place => place.map(it => (it.folder, it.name.text.lower_ascii())))
  if Set.of(names).size < names.size { :collides } else { :gives(places) }
}
