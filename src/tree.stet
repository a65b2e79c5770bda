// A tree of files and folders. Each has an id that stays the same wherever it goes, which is how
// the planner tells what has moved.
part proofs/tree

import ./name { Name }

pub type Id = Size
pub type Kind = file | folder
pub data Place { folder: Id, name: Name }

// The folder that the listing was made in.
pub const top: Id = 0

// A folder that has been removed, or not made yet, has no place. `children` goes by each name's
// key, so it has no room for two names that collide.
type Item { kind: Kind, place: Place? = none, children: Map<Text, Id> = Map() }

// An item's rank is above its folder's, which shows that no folder is inside itself.
spec data Ranks { of: List<Int> }

pub type Tree { items: List<Item>, ranks: ProofOnly<Ranks> }
  claim @items.size > 0 and @items[top].kind is :folder and @items[top].place is none

  // Every file is somewhere.
  claim every item in @items {
    if item.kind is :file { item.place is not none }
  }

  // Whatever has a place is in a folder that exists, and that folder lists it by its name.
  claim every id, item in @items {
    if item.place is some(place) {
      is_standing_folder(@items, place.folder)
        and @items[place.folder].children.get(place.name.key) == id
    }
  }

  // A folder lists nothing else.
  claim every folder, item in @items {
    every key, child in item.children {
      child < @items.size
        and @items[child].place is some(place)
        and place.folder == folder
        and place.name.key == key
    }
  }

  claim is_ranked(@items, @ranks.of)

  // No file is ever dropped, or turned into a folder.
  claim every method {
    @items.size >= (old self).items.size
      and every id, item in (old self).items { @items[id].kind == item.kind }
  }

spec fn is_ranked(items: [Item], ranks: [Int]) -> Bool {
  ranks.size == items.size and every id, item in items {
    ranks[id] >= 0
      and if item.place is some(place) {
        place.folder < items.size and ranks[place.folder] < ranks[id]
      }
  }
}

// Going up from `id`, a folder at a time, leads to `folder`.
spec fn leads_to(items: [Item], ranks: [Int], id: Int, folder: Int) -> Bool {
  decreases max(ranks.get(id) else 0, 0)

  if id == folder { return true }
  place = items.get(id)?.place else return false
  (rank, above) = (ranks.get(id) else 0, ranks.get(place.folder) else 0)
  0 <= above < rank and leads_to(items, ranks, place.folder, folder)
}

// Nothing is ever cut off: from whatever has a place, the folders around it lead up to the top.
pub proof fn nothing_is_cut_off(tree: Tree, id: Id) {
  require id < tree.items.size
  require id == top or tree.items[id].kind is :file or tree.items[id].place is not none
  decreases tree.ranks.of[id]

  claim leads_to(tree.items, tree.ranks.of, id, top)

  if tree.items[id].place is some(place) { nothing_is_cut_off(tree, place.folder) }
}

// Raises the ranks of an item and all that's in it above that of its new folder.
spec fn raised(items: [Item], ranks: [Int], id: Int, floor: Int) -> [Int] {
  range_list(0, ranks.size).map(at => {
    if leads_to(items, ranks, at, id) { ranks[at] + floor + 1 } else { ranks[at] }
  })
}

spec fn is_standing_folder(items: [Item], id: Int) -> Bool {
  0 <= id < items.size and items[id].kind is :folder and (id == top or items[id].place is not none)
}

spec fn is_safe_place(items: [Item], ranks: [Int], id: Int, place: Place) -> Bool {
  is_standing_folder(items, place.folder)
    and not leads_to(items, ranks, place.folder, id)
    and every other, item in items {
      if other != id and item.place is some(held) {
        held.folder != place.folder or held.name.key != place.name.key
      }
    }
}

// No folder holds two names that differ only in capitalization.
pub proof fn names_never_collide(tree: Tree, one: Id, other: Id) {
  require one < tree.id_count() and other < tree.id_count() and one != other

  claim if tree.place(one) is some(first) and tree.place(other) is some(second) {
    first.folder != second.folder or name.key_of(first.name.text) != name.key_of(second.name.text)
  }
}

// What's at a path. One folder is as good as another, but each file is itself.
pub spec type Entry = nothing | folder | file(id: Int)

// The names on the way to something, so that a claim can speak of every path.
pub spec data Route { names: List<List<u8>> }

pub spec fn names_of(path: [u8]) -> [[u8]] {
  if path.size == 0 { [] } else { path.parts('/') }
}

// Goes by each item's own place and spelling, and not by the keys in `children`.
pub spec fn Tree.child_named(self, folder: Int, text: [u8]) -> Int? {
  opaque

  claim if result is some(id) { 0 < id < @items.size and is_named(@items[id], folder, text) }
  claim every id, item in @items {
    if is_named(item, folder, text) { result == id }
  }

  @items.find_where(item => is_named(item, folder, text))
}

spec fn is_named(item: Item, folder: Int, text: [u8]) -> Bool {
  item.place is some(place) and place.folder == folder and place.name.text.bytes == text
}

// Goes down from `start`, a name at a time.
pub spec fn Tree.id_at(self, start: Int, names: [[u8]]) -> Int? {
  decreases names.size

  if names.size == 0 { return start }
  @child_named(try @id_at(start, names[..names.size - 1]), names[names.size - 1])
}

pub spec fn Tree.entry_of(self, found: Int?) -> Entry {
  id = found else return :nothing
  if @items.get(id)?.kind == :file { :file(id) } else { :folder }
}

pub spec fn Tree.entry(self, names: [[u8]]) -> Entry { @entry_of(@id_at(top, names)) }

// Every path leads to the same file in both trees, or to a folder in both, or to nothing.
pub spec fn is_alike_below(one: Tree, folder: Int, other: Tree, twin: Int) -> Bool {
  every route: Route {
    one.entry_of(one.id_at(folder, route.names)) == other.entry_of(other.id_at(twin, route.names))
  }
}

pub table Refusal  | message: Str {
  taken            | "that name is taken"
  no_folder        | "there's no such folder"
  inside_itself    | "a folder can't go inside itself"
  is_top           | "the top folder stays as it is"
  is_file          | "files are never removed"
  not_folder       | "only folders can be merged"
  not_empty        | "that folder isn't empty"
  nothing_away     | "there's nothing to put back"
  holds_old_folder | "a folder can't go back while its old folder is inside it"
}

pub fn Tree.new() -> Tree {
  Tree { items: [Item { kind: :folder }], ranks: proof_only(Ranks { of: [0] }) }
}

// Ids run from 0 up to this.
pub fn Tree.id_count(self) -> Size { @items.size }

pub fn Tree.kind(self, id: Id) -> Kind { @items[id].kind }

pub fn Tree.place(self, id: Id) -> read Place? { @items[id].place }

pub fn Tree.name(self, id: Id) -> read Name {
  place = @place(id) else panic("only what has a place has a name")
  place.name
}

pub fn Tree.parent(self, id: Id) -> Id {
  @place(id)?.folder else panic("only what has a place has a parent")
}

pub fn Tree.is_present(self, id: Id) -> Bool { id == top or @place(id) is not none }

// A file can't, and nor can a folder that has been removed or not made yet.
pub fn Tree.can_hold_items(self, id: Id) -> Bool { @kind(id) is :folder and @is_present(id) }

pub fn Tree.child_count(self, folder: Id) -> Size { @items[folder].children.size }

pub fn Tree.is_empty(self, folder: Id) -> Bool { @child_count(folder) == 0 }

pub fn Tree.children(self, folder: Id) -> List<Id> { @items[folder].children.values() }

pub fn Tree.any_child(self, folder: Id) -> Id? {
  if @is_empty(folder) { none } else { @items[folder].children.value_at(0) }
}

// Returns whatever has this name in the folder, in any capitalization.
pub fn Tree.occupant(self, place: Place) -> Id? {
  @items[place.folder].children.get(place.name.key)
}

// Returns true if `id` is `folder`, or is anywhere below it.
pub fn Tree.is_within(self, id: Id, folder: Id) -> Bool {
  claim result == leads_to(@items, @ranks.of, id, folder)

  var at = id
  while at != folder {
    decreases @ranks.of.get(at) else 0

    place = @place(at) else return false
    at = place.folder
  }

  true
}

// Returns a path such as a/b, or "" for the top.
pub fn Tree.path(self, id: Id) -> Text {
  var names = List<Str>(), at = id
  while @place(at) is some(place) {
    names.push(place.name.text)
    at = place.folder
  }

  names.reversed().join("/")
}

// What comes after an item's path, to show if it's a folder.
pub fn Tree.slash(self, id: Id) -> Str {
  if @kind(id) is :folder { "/" } else { "" }
}

// Returns the paths of everything in the tree, sorted, with a slash after each folder.
pub fn Tree.paths(self) -> List<Text> {
  var paths = List<Text>()
  for id, item in @items {
    if item.place is none { continue }
    paths.push(@path(id) + @slash(id))
  }

  paths.sorted()
}

pub fn Tree.add(edit self, kind: Kind, place: Place) -> Id {
  if not @can_hold_items(place.folder) { fail Refusal.no_folder }
  if @occupant(place) is not none { fail Refusal.taken }
  id = @items.size
  @items.push(Item { kind, place })
  @ranks = proof_only(Ranks { of: @ranks.of + [@ranks.of[place.folder] + 1] })
  @items[place.folder].children[place.name.key] = id
  id
}

// Returns the id of a new folder that has no place yet.
pub fn Tree.reserve_folder(edit self) -> Id {
  @items.push(Item { kind: :folder })
  @ranks = proof_only(Ranks { of: @ranks.of + [0] })
  @items.size - 1
}

// Returns why `relocate` would fail, or none if it wouldn't.
pub fn Tree.refusal(self, id: Id, to: Place?) -> Refusal? {
  if id == top { return :is_top }
  place = to else {
    if @kind(id) is :file { return :is_file }
    return if @is_empty(id) { none } else { :not_empty }
  }

  if not @can_hold_items(place.folder) { return :no_folder }
  if @is_within(place.folder, id) { return :inside_itself }
  if @occupant(place) is some(other) and other != id { return :taken }
  none
}

// Gives a file or folder a new place, or with none removes an empty folder. Every rearrangement, by
// the keeper or by the planner, is made of these.
pub fn Tree.relocate(edit self, id: Id, to: Place?) {
  claim if fails { identical(self, old self) }
  claim if succeeds { @items[id].place == to }

  // It goes anywhere that's safe, and nowhere else.
  claim if to is some(place) {
    succeeds == (id != top and is_safe_place((old self).items, (old self).ranks.of, id, place))
  }

  // Nothing else is displaced.
  claim @items.size == (old self).items.size
  claim every other, item in @items { other == id or item.place == (old self).items[other].place }

  if @refusal(id, to) is some(reason) { fail reason }
  if to is some(place) {
    @ranks = proof_only(Ranks { of: raised(@items, @ranks.of, id, @ranks.of[place.folder]) })
  }

  previous = replace(edit @items[id].place, to)
  if previous is some(from) { @items[from.folder].children.swap_remove(from.name.key) }

  if to is some(place) { @items[place.folder].children[place.name.key] = id }
}

// Returns what's at this path, which has to be spelled exactly as it is in the tree.
pub fn Tree.find(self, path: Str) -> Id? {
  claim result == @id_at(top, names_of(path))

  if path.is_empty() { return top }
  var id: Id = top
  spec var left = names_of(path)
  for part in path.split('/') {
    invariant @id_at(top, names_of(path)) == @id_at(id, left)
    invariant left == _rest.remaining()

    proof begins_with_a_child(self, id, left)
    spec left = left[1..]
    id = try @items[id].children.get(name.key_of(part))
    if @place(id)?.name.text != part { return none }
  }

  id
}
