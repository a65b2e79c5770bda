// Lemmas about what's at each path of a tree.
part of tree

pub proof fn goes_on_from(tree: Tree, start: Int, head: [[u8]], tail: [[u8]]) {
  decreases tail.size
  claim tree.id_at(start, head + tail)
    == if tree.id_at(start, head) is some(id) { tree.id_at(id, tail) } else { none }

  if tail.size > 0 { goes_on_from(tree, start, head, tail[..tail.size - 1]) }
}

pub proof fn begins_with_a_child(tree: Tree, start: Int, names: [[u8]]) {
  claim if names.size > 0 {
    tree.id_at(start, names)
      == if tree.child_named(start, names[0]) is some(id) {
        tree.id_at(id, names[1..])
      } else {
        none
      }
  }
}

// Two folders are alike just if each name leads to the same thing in both.
pub proof fn alike_by_children(one: Tree, folder: Int, other: Tree, twin: Int) {
  require one.entry_of(folder) == other.entry_of(twin)
  claim is_alike_below(one, folder, other, twin)
    == every spelling: Spelling { is_alike_at(one, folder, other, twin, spelling.text) }

  if is_alike_below(one, folder, other, twin) {
    prove every spelling: Spelling { is_alike_at(one, folder, other, twin, spelling.text) } by {
      alike_at_each_name(one, folder, other, twin, spelling.text)
    }
  }

  if every spelling: Spelling { is_alike_at(one, folder, other, twin, spelling.text) } {
    prove every route: Route {
      one.entry_of(one.id_at(folder, route.names)) == other.entry_of(other.id_at(twin, route.names))
    } by {
      // A path is a first name, and then a path below that child.
      begins_with_a_child(one, folder, route.names)
      begins_with_a_child(other, twin, route.names)
    }
  }
}

spec data Spelling { text: List<u8> }

spec fn is_alike_at(one: Tree, folder: Int, other: Tree, twin: Int, text: [u8]) -> Bool {
  match (one.child_named(folder, text), other.child_named(twin, text)) {
    (some(child), some(its_twin)) => is_alike_below(one, child, other, its_twin)
    (none, none) => true
    else => false
  }
}

proof fn alike_at_each_name(one: Tree, folder: Int, other: Tree, twin: Int, text: [u8]) {
  require is_alike_below(one, folder, other, twin)
  claim is_alike_at(one, folder, other, twin, text)

  alike_at(one, folder, other, twin, [text])
  if one.child_named(folder, text) is some(child)
      and other.child_named(twin, text) is some(its_twin) {
    prove every route: Route {
      one.entry_of(one.id_at(child, route.names))
        == other.entry_of(other.id_at(its_twin, route.names))
    } by {
      goes_on_from(one, folder, [text], route.names)
      goes_on_from(other, twin, [text], route.names)
    }
  }
}

pub proof fn alike_at(one: Tree, folder: Int, other: Tree, twin: Int, names: [[u8]]) {
  require is_alike_below(one, folder, other, twin)
  claim one.entry_of(one.id_at(folder, names)) == other.entry_of(other.id_at(twin, names))
}

// Says whether `child`, which is in one folder, has its like in the folder `twin`.
pub spec fn has_twin(one: Tree, child: Int, other: Tree, twin: Int) -> Bool {
  one.items.get(child)?.place is some(place)
    and other.child_named(twin, place.name.text.bytes) is some(its_twin)
    and is_alike_below(one, child, other, its_twin)
}

// If each child has a twin, and there are as many on both sides, nothing is left over.
pub proof fn alike_by_count(one: Tree, folder: Id, other: Tree, twin: Id) {
  require folder < one.items.size and twin < other.items.size
  require one.entry_of(folder) == other.entry_of(twin)
  claim is_alike_below(one, folder, other, twin)
    == (one.items[folder].children.size == other.items[twin].children.size
      and every _, child in one.items[folder].children { has_twin(one, child, other, twin) })

  spec ours = one.items[folder].children
  spec theirs = other.items[twin].children
  if is_alike_below(one, folder, other, twin) {
    prove every key, child in ours { has_twin(one, child, other, twin) and theirs.has(key) } by {
      if one.items[child].place is some(place) {
        alike_at_each_name(one, folder, other, twin, place.name.text.bytes)
      }
    }

    prove every key, child in theirs { ours.has(key) } by {
      if other.items[child].place is some(place) {
        alike_at_each_name(one, folder, other, twin, place.name.text.bytes)
      }
    }

    pigeonhole(ours.keys(), key => key, theirs.keys())
    pigeonhole(theirs.keys(), key => key, ours.keys())
  }

  if ours.size == theirs.size and every _, child in ours { has_twin(one, child, other, twin) } {
    prove every key, child in ours { theirs.has(key) }
    pigeonhole(ours.keys(), key => key, theirs.keys())
    prove every key, _ in theirs { ours.has(key) }
    prove every spelling: Spelling { is_alike_at(one, folder, other, twin, spelling.text) } by {
      if other.child_named(twin, spelling.text) is some(extra)
          and other.items[extra].place is some(place) {
        prove has_twin(one, ours[place.name.key], other, twin)
      }
    }

    alike_by_children(one, folder, other, twin)
  }
}

// Nothing is below a file.
pub proof fn files_are_alike(one: Tree, id: Int, other: Tree, twin: Int) {
  claim if is_alike_below(one, id, other, twin) { one.entry_of(id) == other.entry_of(twin) }
  claim if one.entry_of(id) is :file(_) and one.entry_of(id) == other.entry_of(twin) {
    is_alike_below(one, id, other, twin)
  }

  if is_alike_below(one, id, other, twin) { alike_at(one, id, other, twin, []) }
  if one.entry_of(id) is :file(_) and one.entry_of(id) == other.entry_of(twin) {
    alike_by_children(one, id, other, twin)
  }
}

// Whatever is found exists, and is in a folder.
pub proof fn found_is_present(tree: Tree, names: [[u8]]) {
  claim if tree.id_at(top, names) is some(id) {
    0 <= id < tree.items.size
      and (id == top) == (names.size == 0)
      and (id == top or tree.items[id].place is not none)
  }
}

pub proof fn has_one_path(tree: Tree, one: [[u8]], other: [[u8]]) {
  decreases one.size
  claim if tree.id_at(top, one) is some(id) and tree.id_at(top, other) == id { one == other }

  if one.size > 0 and other.size > 0 {
    has_one_path(tree, one[..one.size - 1], other[..other.size - 1])
  }
}

// One thing is inside another just if its path begins with the other's.
pub proof fn is_within_by_path(tree: Tree, inner: [[u8]], outer: [[u8]]) {
  decreases inner.size
  claim if tree.id_at(top, inner) is some(id) and tree.id_at(top, outer) is some(folder) {
    leads_to(tree.items, tree.ranks.of, id, folder) == outer.is_prefix_of(inner)
  }

  has_one_path(tree, inner, outer)
  if inner.size > 0 { is_within_by_path(tree, inner[..inner.size - 1], outer) }
}

pub proof fn prefix_by_last(head: [[u8]], path: [[u8]]) {
  require path.size > 0
  claim head.is_prefix_of(path) == (head == path or head.is_prefix_of(path[..path.size - 1]))
}

// Only `id` has another place, or is new.
pub spec fn differs_only_in(before: Tree, after: Tree, id: Int) -> Bool {
  0 < id < after.items.size
    and after.items.size == max(before.items.size, id + 1)
    and id <= before.items.size
    and every other, item in before.items {
      after.items[other].kind == item.kind
        and (other == id or after.items[other].place == item.place)
    }
}

// `id` has the place that `to` stood for in the tree before, where it was free.
pub spec fn has_arrived(before: Tree, after: Tree, id: Int, to: [[u8]]) -> Bool {
  to.size > 0
    and before.id_at(top, to[..to.size - 1]) is some(folder)
    and before.id_at(top, to) is none
    and after.child_named(folder, to[to.size - 1]) == id
}

proof fn child_after(before: Tree, after: Tree, id: Int, folder: Int, text: [u8]) {
  require differs_only_in(before, after, id)
  claim after.child_named(folder, text)
    == if is_named(after.items[id], folder, text) {
      some(id)
    } else if before.child_named(folder, text) == id {
      none
    } else {
      before.child_named(folder, text)
    }
}

pub proof fn after_a_move(
  before: Tree,
  after: Tree,
  id: Int,
  from: [[u8]],
  to: [[u8]],
  path: [[u8]],
) {
  require differs_only_in(before, after, id), before.id_at(top, from) == id
  require has_arrived(before, after, id, to), not from.is_prefix_of(to)
  decreases path.size
  claim after.id_at(top, path)
    == if to.is_prefix_of(path) {
      before.id_at(top, from + path[to.size..])
    } else if from.is_prefix_of(path) {
      none
    } else {
      before.id_at(top, path)
    }

  if path.size > 0 {
    spec up = path[..path.size - 1]
    spec last = path[path.size - 1]
    spec target = to[..to.size - 1]
    after_a_move(before, after, id, from, to, up)
    prefix_by_last(to, path)
    if after.id_at(top, up) is some(folder) { child_after(before, after, id, folder, last) }
    if to.is_prefix_of(up) {
      spec source = from + up[to.size..]
      has_one_path(before, source, target)
      has_one_path(before, source + [last], from)
    } else if path != to {
      has_one_path(before, up, target)
      has_one_path(before, path, from)
    }
  }
}

pub proof fn after_making(before: Tree, after: Tree, id: Int, made: [[u8]], path: [[u8]]) {
  require differs_only_in(before, after, id), id == before.items.size
  require has_arrived(before, after, id, made)
  decreases path.size
  claim after.id_at(top, path) == if path == made { some(id) } else { before.id_at(top, path) }

  if path.size > 0 {
    spec up = path[..path.size - 1]
    spec last = path[path.size - 1]
    after_making(before, after, id, made, up)
    if after.id_at(top, up) is some(folder) { child_after(before, after, id, folder, last) }
    has_one_path(before, up, made[..made.size - 1])
  }
}

pub proof fn after_removing(before: Tree, after: Tree, id: Int, gone: [[u8]], path: [[u8]]) {
  require differs_only_in(before, after, id), before.id_at(top, gone) == id
  require after.items[id].place is none
  decreases path.size
  claim after.id_at(top, path) == if path == gone { none } else { before.id_at(top, path) }

  if path.size > 0 {
    spec up = path[..path.size - 1]
    spec last = path[path.size - 1]
    after_removing(before, after, id, gone, up)
    if before.id_at(top, up) is some(folder) { child_after(before, after, id, folder, last) }
    has_one_path(before, path, gone)
  }
}

// Whatever has a place is at some path.
pub spec fn route_to(tree: Tree, id: Id) -> Route {
  require id < tree.items.size
  decreases tree.ranks.of[id]
  claim if id == top or tree.items[id].place is not none { tree.id_at(top, result.names) == id }

  place = tree.items[id].place else return Route { names: [] }
  Route { names: route_to(tree, place.folder).names + [place.name.text.bytes] }
}
