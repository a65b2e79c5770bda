// Puts items back in the places that they have in the listing. Those that are only in each other's
// way go at once, so that the keeper is asked just about names that would stay taken.
import ./collision { Collision }
import ./history { History }
import ./layout { Layout }
import ./listing { was_listed }
import ./moves { Moves }
import ./tree { Id, Place, Refusal, Tree }

// An item, and its place in the listing. A folder that's gone has to be made again.
data Home { id: Id, place: Place, is_gone: Bool }

fn Home.new(first: Tree, tree: Tree, id: Id) -> Home {
  place = first.place(id) else panic("only the top folder has no place in a listing")
  Home { id, place, is_gone: not tree.is_present(id) }
}

// An edit that puts items back.
pub type Homecoming {
  homes: List<Home>,
  // Those whose turn is still to come, with the next one last.
  waiting: List<Home>,
  // It puts each of those in its place, and does the merges that settle collisions.
  pub moves: Moves = Moves(),
}

// `first` is the listing. This already puts back whatever can go without a question.
pub fn Homecoming.new(first: Tree, ids: [Id], edit history: History) -> Homecoming {
  claim if fails { identical(history, old history) }

  homes = homes_of(first, history.tree, ids)
  if homes.is_empty() { fail Refusal.nothing_away }
  var (at_once, in_turn) = sort_out(first, history.tree, homes)
  if at_once.next_collision(history.tree) is not none { panic("whatever collides takes its turn") }
  at_once.apply(edit history)
  Homecoming { homes, waiting: in_turn.reversed() }
}

// Goes on until a collision has to be settled. Returns none once each item has had its turn.
pub fn Homecoming.next_collision(edit self, edit history: History) -> Collision? {
  if @moves.next_collision(edit history) is some(collision) { return collision }
  while @waiting.pop() is some(home) {
    if @send_home(edit history, home) is some(collision) { return collision }
  }

  none
}

fn Homecoming.send_home(edit self, edit history: History, home: Home) -> Collision? {
  Home { id, place, is_gone } = home

  // An answer to an earlier collision may have merged it away.
  if not is_gone and not history.tree.is_present(id) { return none }
  if history.tree.is_present(place.folder) and not history.tree.is_within(place.folder, id) {
    return @moves.put(edit history, id, place, must_arrive: is_gone)
  }

  @postpone(history.tree, home)
  none
}

// It stays behind, unless one whose turn is to come makes its folder, or takes that out of it.
fn Homecoming.postpone(edit self, tree: Tree, home: Home) {
  folder = home.place.folder
  turn = @waiting.find_last_where(other => {
    if not tree.is_present(folder) { return other.id == folder }
    tree.is_within(folder, other.id) and tree.is_within(other.id, home.id)
  }) else return

  earlier = @waiting.remove(turn)
  @waiting.extend([home, earlier])
}

// Returns the edit's title, and the item to select. A collision may have kept some items away.
pub fn Homecoming.report(self, tree: Tree) -> (Text, Id?) {
  back = @homes.filter(home => tree.place(home.id) == home.place)
  is_partial = back.size < @homes.size
  what: Text = match @homes {
    [only] => only.place.name.text
    _ if is_partial => "{back.size} of {@homes.size} items"
    else => "{@homes.size} items"
  }

  // A folder that's gone has been merged into the one that has its place.
  chosen = back.first() else @homes[0]
  to_select: Id? = if tree.is_present(chosen.id) { chosen.id } else { tree.occupant(chosen.place) }
  (if is_partial { "partly put back {what}" } else { "put back {what}" }, to_select)
}

// Passes over the top folder, new folders, and whatever has its old folder and name already.
fn homes_of(first: Tree, tree: Tree, ids: [Id]) -> List<Home> {
  ids
    .filter(id => was_listed(first, id) and first.place(id) != tree.place(id))
    .map(id => Home(first, tree, id))
}

type Sorter { first: read Tree, tree: read Tree, at_once: Set<Id>, in_turn: List<Home> = [] }

// Returns a layout with no collision, and the rest of the items in the order of their turns. Each
// of those has a collision, or waits on one that does. Fails if a folder would end up inside
// itself.
fn sort_out(first: Tree, tree: Tree, homes: [Home]) -> (Layout, List<Home>) {
  going = with_gone_folders(first, tree, homes)
  ids = Set.of(going.map(home => home.id))
  var sorter = Sorter { first, tree, at_once: ids }
  if going.any(home => sorter.ends_inside_itself(home.id)) { fail Refusal.holds_old_folder }

  for home in going {
    if tree.occupant(home.place) is some(other) and not ids.has(other) { sorter.hold_back(home.id) }
  }

  loop {
    blocked = going.filter(home => sorter.at_once.has(home.id) and sorter.lacks_folder(home))
    if blocked.is_empty() { break }
    for home in blocked { sorter.hold_back(home.id) }
  }

  var at_once = Layout()
  for home in going {
    if sorter.at_once.has(home.id) { at_once.send(home.id, home.place, :planned) }
  }

  (at_once, take sorter.in_turn)
}

// An item keeps its name while it waits, so whichever is to have that name waits behind it.
fn Sorter.hold_back(edit self, id: Id) {
  var next = id
  while @at_once.swap_remove(next) {
    @in_turn.push(Home(@first, @tree, next))
    held = @tree.place(next) else return
    if not was_listed(@first, held.folder) { return }
    next = @first.occupant(held) else return
  }
}

// Returns true if its old folder won't be there, or will be inside it, until others take a turn.
fn Sorter.lacks_folder(self, home: Home) -> Bool {
  folder = home.place.folder
  not (@tree.is_present(folder) or @at_once.has(folder)) or @ends_inside_itself(home.id)
}

// Goes up through the folders as they'd be after everything in `at_once` had gone back.
fn Sorter.ends_inside_itself(self, id: Id) -> Bool {
  var seen = Set<Id>(), at = id
  while seen.add(at) {
    at = if @at_once.has(at) {
      @first.parent(at)
    } else {
      @tree.place(at)?.folder else return false
    }
  }

  at == id
}

// Puts before each item the gone folders that it needs, from the outermost inward.
fn with_gone_folders(first: Tree, tree: Tree, homes: [Home]) -> List<Home> {
  var needed = Set<Id>(), all = List<Home>()
  for home in homes {
    var chain: List<Home> = [home], folder = home.place.folder
    while not tree.is_present(folder) and needed.add(folder) {
      chain.push(Home(first, tree, folder))
      folder = first.parent(folder)
    }

    all.append(chain.reversed())
  }

  all
}
