// A tree of files and folders. Each has an id that stays the same wherever it goes, which is how
// the planner tells what has moved.
import ./name { Name }

pub type Id = Size
pub type Kind = file | folder
pub data Place { folder: Id, name: Name }

// The folder that the listing was made in.
pub const top: Id = 0

// `children` goes by each name's key, so it has no room for two names that collide.
type Item { kind: Kind, place: Place? = none, children: Map<Text, Id> = Map() }

// Copies of a tree share their items, since the screen copies its state at every key.
pub type Tree { items: List<Frozen<Item>> }

pub table Refusal | message: Str {
  taken           | "that name is taken"
  no_folder       | "there's no such folder"
}

pub fn Tree.new() -> Tree { Tree { items: [Frozen.of(Item { kind: :folder })] } }

// Ids run from 0 up to this.
pub fn Tree.id_count(self) -> Size { @items.size }

pub fn Tree.kind(self, id: Id) -> Kind { @items[id].kind }

pub fn Tree.place(self, id: Id) -> read Place? { @items[id].place }

pub fn Tree.children(self, folder: Id) -> List<Id> { @items[folder].children.values() }

// Returns whatever has this name in the folder, in any capitalization.
pub fn Tree.occupant(self, place: Place) -> Id? {
  @items[place.folder].children.get(place.name.key)
}

// Returns a path such as a/b, or "" for the top.
pub fn Tree.path(self, id: Id) -> Text {
  var names = List<Str>(), at = id
  while @place(at) is some(place) {
    names.push(place.name.text)
    at = place.folder
  }

  names.reversed().join("/")
}

// Returns the paths of everything in the tree, sorted, with a slash after each folder.
pub fn Tree.paths(self) -> List<Text> {
  var paths = List<Text>()
  for id, item in @items {
    if item.place is none { continue }
    paths.push(@path(id) + if item.kind is :folder { "/" } else { "" })
  }

  paths.sorted()
}

pub fn Tree.add(edit self, kind: Kind, place: Place) -> Id {
  if @kind(place.folder) is :file { fail Refusal.no_folder }
  if @occupant(place) is not none { fail Refusal.taken }
  id = @items.size
  @items.push(Frozen.of(Item { kind, place }))
  @items[place.folder].edit_value(folder => folder.children[place.name.key] = id)
  id
}
