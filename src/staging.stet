// The keeper's edits. One edit is a stack of tasks, which runs until it's done or meets a
// collision, and goes on when he has settled that. Nothing here can replace or remove a file.
import ./history { History }
import ./name { Name }
import ./tree { Id, Place, Refusal, Tree }

// With no `name`, the item keeps the one that it has when its turn comes.
type Task { id: Id, folder: Id, name: Name? = none }

// `incoming` is headed for `place`, where `existing` has that name already.
pub data Collision { incoming: Id, existing: Id, place: Place }

pub type Choice =
  | keep_both
  | rename_incoming(Name)
  | rename_existing(Name)
  // The existing item goes to where the incoming one was.
  | swap
  // The incoming item stays where it is.
  | skip

pub type Outcome = done(title: Text) | unchanged | collided

pub type Staging {
  history: History,
  title: Text = "",
  tasks: List<Task> = [],
  pub readonly collision: Collision? = none,
}

pub fn Staging.new(take tree: Tree) -> Staging { Staging { history: History(tree) } }

pub fn Staging.tree(self) -> read Tree { @history.tree }

pub fn Staging.undo(edit self) -> Text? { @history.undo() }

pub fn Staging.redo(edit self) -> Text? { @history.redo() }

pub fn Staging.make_folder(edit self, place: Place) -> Outcome {
  if @tree().occupant(place) is not none { fail Refusal.taken }
  @history.relocate(@history.reserve_folder(), place)
  @start("made {place.name.text}", [])
}

pub fn Staging.remove_folder(edit self, id: Id) -> Outcome {
  title = "removed {@describe([id])}"
  @history.relocate(id, none)
  @start(title, [])
}

pub fn Staging.rename(edit self, id: Id, to: Name) -> Outcome {
  if id == tree.top { fail Refusal.is_top }
  task = Task { id, folder: @tree().parent(id), name: to }
  @start("renamed {@describe([id])} to {to.text}", [task])
}

pub fn Staging.move(edit self, ids: [Id], folder: Id) -> Outcome {
  if ids.any(id => @tree().is_within(folder, id)) { fail Refusal.inside_itself }
  moving = @outermost(ids).filter(id => @tree().parent(id) != folder)
  title = "moved {@describe(moving)} into {@describe([folder])}"
  @start(title, moving.map(id => Task { id, folder }))
}

// Leaves out whatever is inside another of these, since it goes along with that.
fn Staging.outermost(self, ids: [Id]) -> List<Id> {
  all = Set.of(ids)
  ids.filter(id => {
    var at = id
    while @tree().place(at) is some(place) {
      if all.has(place.folder) { return false }
      at = place.folder
    }

    true
  })
}

fn Staging.describe(self, ids: [Id]) -> Text {
  [id] = ids else return "{ids.size} items"
  if id == tree.top { "the top folder" } else { @tree().name(id).text }
}

fn Staging.start(edit self, take title: Text, tasks: [Task]) -> Outcome {
  require @collision is none

  @title = title
  @tasks = tasks.reversed()
  @run()
}

fn Staging.run(edit self) -> Outcome {
  while @tasks.pop() is some(task) {
    @put(task)
    if @collision is not none { return :collided }
  }

  if @history.finish(@title) { :done(@title) } else { :unchanged }
}

fn Staging.put(edit self, task: Task) {
  place = Place { folder: task.folder, name: task.name else @tree().name(task.id) }
  if @tree().occupant(place) is some(existing) and existing != task.id {
    @collision = Collision { incoming: task.id, existing, place }
  } else {
    @relocate(task.id, place)
  }
}

fn Staging.relocate(edit self, id: Id, to: Place?) {
  @history.relocate(id, to) catch refusal { panic("the edit was checked, but {refusal.message}") }
}

// Takes back all of the edit that's waiting on a collision.
pub fn Staging.cancel(edit self) {
  @history.cancel()
  @tasks.clear()
  @collision = none
}

pub fn Staging.allows(self, choice: Choice) -> Bool {
  collision = @collision else return false
  match choice {
    :keep_both | :skip => true
    :rename_incoming(to) | :rename_existing(to) => @is_free(collision.place.folder, to)
    :swap => not @tree().is_within(collision.incoming, collision.existing)
  }
}

pub fn Staging.settle(edit self, choice: Choice) -> Outcome {
  require @allows(choice)

  @apply(@collision.take() else panic("it allows the choice"), choice)
  @run()
}

fn Staging.apply(edit self, collision: Collision, choice: Choice) {
  Collision { incoming, existing, place } = collision
  match choice {
    :keep_both => @relocate(incoming, Place { ..place, name: @numbered_name(collision) })
    :rename_incoming(to) => @relocate(incoming, Place { ..place, name: to })
    :rename_existing(to) => {
      @relocate(existing, Place { ..place, name: to })
      @relocate(incoming, place)
    }
    :swap => {
      vacated = Place { folder: @tree().parent(incoming), name: @name_after_swap(collision) }
      @step_aside(existing)
      @relocate(incoming, place)
      @relocate(existing, vacated)
    }
    :skip => {}
  }
}

fn Staging.is_free(self, folder: Id, candidate: Name) -> Bool {
  @tree().occupant(Place { folder, name: candidate }) is none
}

// It also avoids the names beside the incoming item, since they may be about to follow it.
pub fn Staging.numbered_name(self, collision: Collision) -> Name {
  source = @tree().parent(collision.incoming)
  collision.place.name.numbered(@tree().kind(collision.incoming) is :file, candidate => {
    @is_free(collision.place.folder, candidate) and @is_free(source, candidate)
  })
}

// After a rename the two trade names. After a move, each keeps its own capitalization.
fn Staging.name_after_swap(self, collision: Collision) -> Name {
  (vacated, own) = (@tree().name(collision.incoming), @tree().name(collision.existing))
  if own.key == vacated.key { own } else { vacated }
}

fn Staging.step_aside(edit self, id: Id) {
  folder = @tree().parent(id)
  @relocate(id, Place { folder, name: name.temporary(candidate => @is_free(folder, candidate)) })
}
