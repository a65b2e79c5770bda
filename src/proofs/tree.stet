// Lemmas about what's at each path of a tree.
part of tree

pub proof fn goes_on_from(tree: Tree, start: Int, head: [[u8]], tail: [[u8]]) {
  decreases tail.size
  claim tree.id_at(start, head + tail)
    == if tree.id_at(start, head) is some(id) { tree.id_at(id, tail) } else { none }

  if tail.size > 0 {
    goes_on_from(tree, start, head, tail[..tail.size - 1])
    prove (head + tail)[..head.size + tail.size - 1] == head + tail[..tail.size - 1]
  }
}

pub proof fn begins_with_a_child(tree: Tree, start: Int, names: [[u8]]) {
  claim if names.size > 0 {
    tree.id_at(start, names)
      == if tree.child_named(start, names[0]) is some(id) {
        tree.id_at(id, names[1..])
      } else {
        none
      }
  }

  if names.size > 0 {
    goes_on_from(tree, start, names[..1], names[1..])
    prove names[..1] + names[1..] == names
  }
}

// Two folders are alike just if each name leads to the same thing in both.
pub proof fn alike_by_children(one: Tree, folder: Int, other: Tree, twin: Int) {
  require one.entry_of(folder) == other.entry_of(twin)
  claim is_alike_below(one, folder, other, twin)
    == every spelling: Spelling { is_alike_at(one, folder, other, twin, spelling.text) }

  if is_alike_below(one, folder, other, twin) {
    prove every spelling: Spelling { is_alike_at(one, folder, other, twin, spelling.text) } by {
      alike_at_each_name(one, folder, other, twin, spelling.text)
    }
  }

  if every spelling: Spelling { is_alike_at(one, folder, other, twin, spelling.text) } {
    prove every route: Route {
      one.entry_of(one.id_at(folder, route.names)) == other.entry_of(other.id_at(twin, route.names))
    } by {
      begins_with_a_child(one, folder, route.names)
      begins_with_a_child(other, twin, route.names)
      if route.names.size > 0 {
        prove is_alike_at(one, folder, other, twin, Spelling { text: route.names[0] }.text)
        spec rest = Route { names: route.names[1..] }
        prove rest.names == route.names[1..]
      }
    }
  }
}

spec data Spelling { text: List<u8> }

spec fn is_alike_at(one: Tree, folder: Int, other: Tree, twin: Int, text: [u8]) -> Bool {
  match (one.child_named(folder, text), other.child_named(twin, text)) {
    (some(child), some(its_twin)) => is_alike_below(one, child, other, its_twin)
    (none, none) => true
    else => false
  }
}

proof fn alike_at_each_name(one: Tree, folder: Int, other: Tree, twin: Int, text: [u8]) {
  require is_alike_below(one, folder, other, twin)
  claim is_alike_at(one, folder, other, twin, text)

  alike_at(one, folder, other, twin, [text])
  if one.child_named(folder, text) is some(child)
      and other.child_named(twin, text) is some(its_twin) {
    prove every route: Route {
      one.entry_of(one.id_at(child, route.names))
        == other.entry_of(other.id_at(its_twin, route.names))
    } by {
      alike_at(one, folder, other, twin, [text] + route.names)
      goes_on_from(one, folder, [text], route.names)
      goes_on_from(other, twin, [text], route.names)
    }
  }
}

pub proof fn alike_at(one: Tree, folder: Int, other: Tree, twin: Int, names: [[u8]]) {
  require is_alike_below(one, folder, other, twin)
  claim one.entry_of(one.id_at(folder, names)) == other.entry_of(other.id_at(twin, names))

  spec route = Route { names }
  prove one.entry_of(one.id_at(folder, route.names))
    == other.entry_of(other.id_at(twin, route.names))
}

// Says whether `child`, which is in one folder, has its like in the folder `twin`.
pub spec fn has_twin(one: Tree, child: Int, other: Tree, twin: Int) -> Bool {
  one.items.get(child)?.place is some(place)
    and other.child_named(twin, place.name.text.bytes) is some(its_twin)
    and is_alike_below(one, child, other, its_twin)
}

// If each child has a twin, and there are as many on both sides, nothing is left over.
pub proof fn alike_by_count(one: Tree, folder: Id, other: Tree, twin: Id) {
  require folder < one.items.size and twin < other.items.size
  require one.entry_of(folder) == other.entry_of(twin)
  claim is_alike_below(one, folder, other, twin)
    == (one.items[folder].children.size == other.items[twin].children.size
      and every _, child in one.items[folder].children { has_twin(one, child, other, twin) })

  spec ours = one.items[folder].children
  spec theirs = other.items[twin].children
  if is_alike_below(one, folder, other, twin) {
    prove every key, child in ours { has_twin(one, child, other, twin) and theirs.has(key) } by {
      if one.items[child].place is some(place) {
        alike_at_each_name(one, folder, other, twin, place.name.text.bytes)
      }
    }

    prove every key, child in theirs { ours.has(key) } by {
      if other.items[child].place is some(place) {
        alike_at_each_name(one, folder, other, twin, place.name.text.bytes)
      }
    }

    pigeonhole(ours.keys(), key => key, theirs.keys())
    pigeonhole(theirs.keys(), key => key, ours.keys())
  }

  if ours.size == theirs.size and every _, child in ours { has_twin(one, child, other, twin) } {
    prove every key, child in ours { theirs.has(key) }
    pigeonhole(ours.keys(), key => key, theirs.keys())
    prove every key, _ in theirs { ours.has(key) }
    prove every spelling: Spelling { is_alike_at(one, folder, other, twin, spelling.text) } by {
      if one.child_named(folder, spelling.text) is some(child) {
        prove has_twin(one, child, other, twin)
      } else if other.child_named(twin, spelling.text) is some(extra)
          and other.items[extra].place is some(place) {
        prove theirs.has(place.name.key)
        prove has_twin(one, ours[place.name.key], other, twin)
      }
    }

    alike_by_children(one, folder, other, twin)
  }
}

// Nothing is below a file.
pub proof fn files_are_alike(one: Tree, id: Int, other: Tree, twin: Int) {
  claim if is_alike_below(one, id, other, twin) { one.entry_of(id) == other.entry_of(twin) }
  claim if one.entry_of(id) is :file(_) and one.entry_of(id) == other.entry_of(twin) {
    is_alike_below(one, id, other, twin)
  }

  if is_alike_below(one, id, other, twin) { alike_at(one, id, other, twin, []) }
  if one.entry_of(id) is :file(_) and one.entry_of(id) == other.entry_of(twin) {
    alike_by_children(one, id, other, twin)
  }
}
