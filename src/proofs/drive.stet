// Lemmas that tie a tree's changes to what its steps mean on a drive.
part of drive

// A path is its folder's names, and one more.
pub proof fn splits_at_last_slash(path: Str) {
  claim if path.starts_with("/") { names_of(path).size > 1 and names_of(path)[0].size == 0 }
  claim if not path.starts_with("/") and path.cut_last('/') is (folder, some(last)) {
    names_of(path) == names_of(folder) + [last]
  }

  claim if path != "" and path.cut_last('/') is (_, none) { names_of(path) == [path.bytes] }

  if path.cut_last('/') is (folder, some(last)) { prove path.bytes == folder.bytes + ['/'] + last }
}

pub proof fn room_is_a_free_key(listed: Tree, path: [[u8]], place: tree.Place) {
  require path.size > 0 and path[path.size - 1] == place.name.text.bytes
  require listed.id_at(tree.top, path[..path.size - 1]) == place.folder
  claim after(listed, []).has_room_for(path)
    == (listed.entry_of(place.folder) is :folder and listed.occupant(place) is none)

  spec folder = path[..path.size - 1]
  prove every held: Name {
    after(listed, []).entry(folder + [held.text.bytes])
      == listed.entry_of(listed.child_named(place.folder, held.text.bytes))
  }

  if listed.occupant(place) is some(id) and listed.place(id) is some(held) {
    prove listed.child_named(place.folder, held.name.text.bytes) == id
    prove after(listed, []).entry(folder + [held.name.text.bytes]) is not :nothing
  }
}

pub proof fn empty_has_no_children(listed: Tree, path: [[u8]], id: tree.Id) {
  require listed.id_at(tree.top, path) == id
  claim after(listed, []).is_empty_folder(path)
    == (listed.entry_of(id) is :folder and listed.is_empty(id))

  prove every held: Name {
    after(listed, []).entry(path + [held.text.bytes])
      == listed.entry_of(listed.child_named(id, held.text.bytes))
  }

  tree.found_is_present(listed, path)
}

// How one item's change of place shows at every path.
pub proof fn step_is_taken(before: Tree, step: Step, id: Int, next: Tree) {
  require tree.differs_only_in(before, next, id)
  require match step {
    :make_folder(made) => id == before.id_count()
      and next.entry_of(id) is :folder
      and tree.has_arrived(before, next, id, names_of(made))
    :remove_folder(gone) => before.id_at(tree.top, names_of(gone)) == id and next.place(id) is none
    :move(from, to) => before.id_at(tree.top, names_of(from)) == id
      and tree.has_arrived(before, next, id, names_of(to))
      and not names_of(from).is_prefix_of(names_of(to))
  }

  claim after(before, [step]).matches(next)

  prove every route: Route {
    after(before, [step]).entry(route.names) == next.entry(route.names)
  } by {
    tree.found_is_present(before, route.names)
    match step {
      :make_folder(made) => tree.after_making(before, next, id, names_of(made), route.names)
      :remove_folder(gone) => tree.after_removing(before, next, id, names_of(gone), route.names)
      :move(from, to) => {
        tree.after_a_move(before, next, id, names_of(from), names_of(to), route.names)
        if names_of(to).is_prefix_of(route.names) {
          tree.found_is_present(before, names_of(from) + route.names[names_of(to).size..])
        }
      }
    }
  }
}

pub spec fn Drive.is_like(self, other: Drive) -> Bool {
  every route: Route { @entry(route.names) == other.entry(route.names) }
}

// What a step may do, and what it does, depend only on what's at each path.
pub proof fn step_goes_by_paths(one: Drive, other: Drive, step: Step) {
  require one.is_like(other)
  claim one.allows(step) == other.allows(step)
  claim after(one.listed, one.done + [step]).is_like(after(other.listed, other.done + [step]))

  if step is :make_folder(made) { room_goes_by_paths(one, other, names_of(made)) }
  prove (one.done + [step])[..one.done.size] == one.done
}

proof fn room_goes_by_paths(one: Drive, other: Drive, path: [[u8]]) {
  require one.is_like(other)
  claim one.has_room_for(path) == other.has_room_for(path)
}

pub proof fn plan_goes_by_paths(one: Tree, other: Tree, plan: [Step]) {
  require every route: Route { one.entry(route.names) == other.entry(route.names) }
  decreases plan.size
  claim is_safe(one, plan) == is_safe(other, plan)
  claim after(one, plan).is_like(after(other, plan))

  if plan.last() is some(step) {
    spec done = plan[..plan.size - 1]
    plan_goes_by_paths(one, other, done)

    // The drives are alike before the last step, so they are after it.
    step_goes_by_paths(after(one, done), after(other, done), step)
  }
}

pub proof fn has_every_file(drive: Drive, same: Tree) {
  require drive.matches(same)
  claim every id in 0..same.id_count() {
    if same.kind(id) is :file { drive.has_file(id) }
  } by {
    spec route = tree.route_to(same, id)
    prove drive.entry(route.names) == same.entry(route.names)
  }
}
