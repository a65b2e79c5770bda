// The keeper's edits. One edit is a stack of tasks, which runs until it's done or meets a
// collision, and goes on when he has settled that. Nothing here can replace or remove a file.
import ./carry { Carry }
import ./collision { Choice, Collision, Placement, Question }
import ./differences { Difference }
import ./history { History, Merges }
import ./homecoming { Home }
import ./name { Name }
import ./sketch { Sketch }
import ./tree { Id, Place, Refusal, Tree }

type Task =
  // The item keeps the name that it has when its turn comes.
  | move(id: Id, folder: Id)
  // A move that the next task depends on, so the item has to arrive, and as itself.
  | lift(id: Id, folder: Id)
  | rename(id: Id, to: Name)
  | merge(source: Id, target: Id)
  // Removes the source, if nothing has stayed behind in it.
  | end_merge(source: Id, target: Id)
  // Ends a rename's title. A collision may have given the item another name than was asked for.
  | report_name(id: Id, asked: Name)
  // Goes on to the next collision of a plan that's being carried over, or else changes the tree.
  | carry
  | put_back(Home)
  // Makes the title for putting these back. A collision may have kept some of them away.
  | report_put_back(List<Home>)

// What came of an edit.
pub data Ending {
  // It's none if nothing changed, and then there's nothing to undo.
  title: Text?,
  // The item to select, after putting back.
  to_select: Id? = none,
  // What differed, after carrying over.
  differences: List<Difference>? = none,
}

pub type Outcome = ended(Ending) | collided

pub type Staging {
  history: History,
  title: Text = "",
  tasks: List<Task> = [],
  keeps_all: Bool = false,
  // Something that the edit was to move or merge has stayed behind.
  is_partial: Bool = false,
  pub readonly question: Question? = none,
  // While a plan is being carried over, its collisions are in here and not in the tree.
  carrying: Carry? = none,
}

pub fn Staging.new(take tree: Tree, take earlier_merges: Merges = Map()) -> Staging {
  Staging { history: History(tree, earlier_merges) }
}

pub fn Staging.tree(self) -> read Tree { @history.tree }

pub fn Staging.merges(self) -> Merges { @history.merges() }

pub fn Staging.undo(edit self) -> Text? { @history.undo() }

pub fn Staging.redo(edit self) -> Text? { @history.redo() }

// `removed` is a folder to bring back, in place of making another.
pub fn Staging.make_folder(edit self, place: Place, removed: Id? = none) -> Outcome {
  claim if fails { identical(self, old self) }

  if @tree().occupant(place) is not none { fail Refusal.taken }
  if not @tree().can_hold_items(place.folder) { fail Refusal.no_folder }
  @relocate(removed else @history.reserve_folder(), place)
  @start("made {place.name.text}", [])
}

pub fn Staging.remove_folder(edit self, id: Id) -> Outcome {
  title = "removed {@describe([id])}"
  @history.relocate(id, none)
  @start(title, [])
}

pub fn Staging.rename(edit self, id: Id, to: Name) -> Outcome {
  if id == tree.top { fail Refusal.is_top }
  @start("renamed {@describe([id])}", [:rename(id, to), :report_name(id, to)])
}

// Moving one folder into a folder below it turns the two inside out.
pub fn Staging.move(edit self, ids: [Id], folder: Id) -> Outcome {
  roots = @outermost(ids)
  if roots is [outer]
      and outer != tree.top
      and outer != folder
      and @tree().is_within(folder, outer) {
    title = "turned {@describe([outer])} and {@describe([folder])} inside out"
    return @start(title, [:lift(folder, @tree().parent(outer)), :move(outer, folder)])
  }

  if ids.any(id => @tree().is_within(folder, id)) { fail Refusal.inside_itself }
  moving = roots.filter(id => @tree().parent(id) != folder)
  title = "moved {@describe(moving)} into {@describe([folder])}"
  @start(title, moving.map(id => :move(id, folder)))
}

// Moves the contents of each source into the target, and removes the sources that end up empty.
pub fn Staging.merge(edit self, ids: [Id], target: Id) -> Outcome {
  if (ids + [target]).any(id => @tree().kind(id) is :file) { fail Refusal.not_folder }
  if ids.any(id => @tree().is_within(target, id)) { fail Refusal.inside_itself }
  sources = @outermost(ids)
  title = "merged {@describe(sources)} into {@describe([target])}"
  @start(title, sources.map(source => :merge(source, target)))
}

// Gives each item the folder and the name that it has in `first`, which is the listing.
pub fn Staging.put_back(edit self, first: Tree, ids: [Id]) -> Outcome {
  claim if fails { identical(self, old self) }

  homes = homecoming.homes_of(first, @tree(), ids)
  if homes.is_empty() { fail Refusal.nothing_away }
  var (at_once, in_turn) = homecoming.sort_out(first, @tree(), homes)
  if at_once.next_collision(@tree()) is not none { panic("whatever collides takes its turn") }
  at_once.apply(edit @history)
  @start("", in_turn.map(home => Task.put_back(home)) + [:report_put_back(homes)])
}

// The tree has to be a listing that hasn't been edited.
pub fn Staging.carry(edit self, sketch: Sketch) -> Outcome {
  @carrying = Carry(sketch, edit @history)
  @start("carried the plan over", [:carry])
}

// Leaves out whatever is inside another of these, since it goes along with that.
fn Staging.outermost(self, ids: [Id]) -> List<Id> {
  all = Set.of(ids)
  ids.filter(id => {
    var at = id
    while @tree().place(at) is some(place) {
      if all.has(place.folder) { return false }
      at = place.folder
    }

    true
  })
}

fn Staging.describe(self, ids: [Id]) -> Text {
  [id] = ids else return "{ids.size} items"
  if id == tree.top { "the top folder" } else { @tree().name(id).text }
}

fn Staging.start(edit self, take title: Text, tasks: [Task]) -> Outcome {
  require @question is none

  @title = title
  @tasks = tasks.reversed()
  @keeps_all = false
  @is_partial = false
  @run()
}

fn Staging.run(edit self) -> Outcome {
  var ending = Ending { title: none }
  while @tasks.pop() is some(task) {
    match task {
      :move(id, folder) => @put(id, Place { folder, name: @tree().name(id) })
      :lift(id, folder) => @put(id, Place { folder, name: @tree().name(id) }, must_arrive: true)
      :rename(id, to) => @put(id, Place { folder: @tree().parent(id), name: to })
      :merge(source, target) => @push_merge(source, target)
      :end_merge(source, target) => if @tree().is_empty(source) {
        @history.merge_away(source, target) catch _ { panic("an empty folder can be removed") }
      } else {
        @is_partial = true
      }
      :report_name(id, asked) => {
        has_arrived = @tree().is_present(id) and not @is_partial
        @title.add(" to {if has_arrived { @tree().name(id).text } else { asked.text }}")
      }
      :carry => ending.differences = @carry_on()
      :put_back(home) => @send_home(home)
      :report_put_back(homes) => ending.to_select = @report_put_back(homes)
    }

    if @question is not none { return :collided }
  }

  if @is_partial { @title = "partly {@title}" }
  if @history.finish(@title) { ending.title = @title }
  :ended(ending)
}

// Returns what differed, once no collision is left.
fn Staging.carry_on(edit self) -> List<Difference>? {
  edit carry = @carrying else panic("that task comes with a plan to carry over")
  if carry.layout.next_collision(@history.tree) is some(collision) {
    @tasks.push(:carry)
    @meet(collision)
    return none
  }

  found = carry.finish(edit @history)
  @carrying = none
  found
}

fn Staging.send_home(edit self, home: Home) {
  Home { id, place, is_gone } = home

  // An answer to an earlier collision may have merged it away.
  if not is_gone and not @tree().is_present(id) { return }
  if @tree().is_present(place.folder) and not @tree().is_within(place.folder, id) {
    return @put(id, place, must_arrive: is_gone)
  }

  // It stays behind, unless one whose turn is to come makes its folder, or takes that out of it.
  turn = @tasks.find_last_where(task => {
    :put_back(other) = task else return false
    if not @tree().is_present(place.folder) { return other.id == place.folder }
    @tree().is_within(place.folder, other.id) and @tree().is_within(other.id, id)
  }) else return

  earlier = @tasks.remove(turn)
  @tasks.extend([:put_back(home), earlier])
}

// Returns the item to select.
fn Staging.report_put_back(edit self, homes: [Home]) -> Id? {
  back = homes.filter(home => @tree().place(home.id) == home.place)
  @is_partial = back.size < homes.size
  @title = match homes {
    [only] => "put back {only.place.name.text}"
    _ if @is_partial => "put back {back.size} of {homes.size} items"
    else => "put back {homes.size} items"
  }

  // A folder that's gone has been merged into the one that has its place.
  chosen = back.first() else homes[0]
  if @tree().is_present(chosen.id) { chosen.id } else { @tree().occupant(chosen.place) }
}

// If the target is above the source, one child may collide with a folder around itself. That child
// goes last, when the folder may have nothing else left.
fn Staging.push_merge(edit self, source: Id, target: Id) {
  children = @tree().children(source).sorted_by(child => {
    place = Place { folder: target, name: @tree().name(child) }
    (@tree().occupant(place) is some(other) and @tree().is_within(source, other), place.name.key)
  })

  @tasks.push(:end_merge(source, target))
  for child in reverse children { @tasks.push(:move(child, target)) }
}

fn Staging.put(edit self, id: Id, place: Place, must_arrive: Bool = false) {
  existing = @tree().occupant(place) else return @relocate(id, place)
  collision = Collision { incoming: id, existing, place, must_arrive }
  if existing == id {
    @relocate(id, place)
  } else if @goes_away_without(existing, id) {
    @step_aside(existing)
    @relocate(id, place)
  } else {
    @meet(collision)
  }
}

fn Staging.meet(edit self, collision: Collision) {
  if @keeps_all { @apply(collision, :keep_all) } else { @question = @question_about(collision) }
}

// Returns true if this folder is being merged away, and `inner` is all that's left in it.
fn Staging.goes_away_without(self, folder: Id, inner: Id) -> Bool {
  if not @tree().is_within(inner, folder) { return false }
  var at = inner
  while at != folder {
    at = @tree().parent(at)
    if @tree().child_count(at) > 1 or not @is_being_merged(at) { return false }
  }

  true
}

fn Staging.is_being_merged(self, folder: Id) -> Bool {
  @tasks.any(task => task is :end_merge(source, _) and source == folder)
}

fn Staging.relocate(edit self, id: Id, to: Place?) {
  @history.relocate(id, to) catch refusal { panic("the edit was checked, but {refusal.message}") }
}

// Takes back all of the edit that's waiting on a collision.
pub fn Staging.cancel(edit self) {
  @history.cancel()
  @tasks.clear()
  @question = none
  @carrying = none
}

pub fn Staging.allows(self, choice: Choice) -> Bool {
  question = @question else return false
  collision = question.collision
  match choice {
    :place(:keep_both) => true
    :place(:merge) => collision.can_merge(@tree())
    :place(:rename_incoming(to) | :rename_existing(to)) => @is_free(collision.place.folder, to)
    :keep_all => not collision.must_arrive
    :swap => question.can_swap
    :skip => question.can_skip
  }
}

pub fn Staging.settle(edit self, choice: Choice) -> Outcome {
  require @allows(choice)

  question = @question.take() else panic("it allows the choice")
  @apply(question.collision, choice)
  @run()
}

fn Staging.apply(edit self, collision: Collision, choice: Choice) {
  Collision { incoming, existing, place, .. } = collision
  match choice {
    :place(placement) => @place(collision, placement)
    :keep_all => {
      @keeps_all = true
      @place(collision, collision.usual_placement(@tree()))
    }
    :swap => {
      vacated = Place { folder: @tree().parent(incoming), name: @name_after_swap(collision) }
      @step_aside(existing)
      @relocate(incoming, place)
      @relocate(existing, vacated)
    }
    :skip => @is_partial = true
  }
}

fn Staging.place(edit self, collision: Collision, placement: Placement) {
  if edit @carrying is some(carry) { return carry.settle(@history.tree, collision, placement) }

  Collision { incoming, existing, place, .. } = collision
  match placement {
    :merge => @tasks.push(:merge(incoming, existing))
    :keep_both => @relocate(incoming, Place { ..place, name: @numbered_name(collision) })
    :rename_incoming(to) => @relocate(incoming, Place { ..place, name: to })
    :rename_existing(to) => {
      @relocate(existing, Place { ..place, name: to })
      @relocate(incoming, place)
    }
  }
}

fn Staging.is_free(self, folder: Id, candidate: Name) -> Bool {
  if @carrying is some(carry) { return carry.layout.occupant(@tree(), candidate) is none }
  @tree().occupant(Place { folder, name: candidate }) is none
}

// It also avoids the names beside the incoming item, since they may be about to follow it.
fn Staging.numbered_name(self, collision: Collision) -> Name {
  source = @tree().place(collision.incoming)?.folder else collision.place.folder
  collision.place.name.numbered(@tree().kind(collision.incoming) is :file, candidate => {
    @is_free(collision.place.folder, candidate) and @is_free(source, candidate)
  })
}

fn Staging.question_about(self, collision: Collision) -> Question {
  if @carrying is some(carry) { return carry.question(@tree(), collision) }
  Collision { incoming, existing, must_arrive, .. } = collision
  (arriving_path, existing_path) = collision.paths(@tree(), id => @tree().path(id))
  Question {
    collision,
    arriving_path,
    existing_path,
    existing_name: @tree().name(existing),
    numbered_name: @numbered_name(collision),
    can_swap: not must_arrive and not @tree().is_within(incoming, existing),
    can_skip: not must_arrive,
  }
}

// After a rename the two trade names. After a move, each keeps its own capitalization.
fn Staging.name_after_swap(self, collision: Collision) -> Name {
  (vacated, own) = (@tree().name(collision.incoming), @tree().name(collision.existing))
  if own.key == vacated.key { own } else { vacated }
}

fn Staging.step_aside(edit self, id: Id) {
  folder = @tree().parent(id)
  @relocate(id, Place { folder, name: name.temporary(candidate => @is_free(folder, candidate)) })
}
