// The keeper's edits, one at a time. This checks that an edit may begin, runs it as a job, and
// keeps that job waiting while he's asked about a collision.
import ./carry { Carry }
import ./collision { Choice, Question }
import ./history { History, Merges }
import ./homecoming { Homecoming }
import ./job { Ending, Job }
import ./moves { Moves, Task }
import ./name { Name }
import ./sketch { Sketch }
import ./tree { Id, Place, Refusal, Tree }

pub type Outcome = ended(Ending) | collided

type Waiting { job: Job, question: Question }

pub type Staging { history: History, waiting: Waiting? = none }

pub fn Staging.new(take tree: Tree, take earlier_merges: Merges = Map()) -> Staging {
  Staging { history: History(tree, earlier_merges) }
}

pub fn Staging.tree(self) -> read Tree { @history.tree }

pub fn Staging.merges(self) -> Merges { @history.merges() }

// Returns none unless an edit is waiting on a collision.
pub fn Staging.question(self) -> read Question? { @waiting?.question }

pub fn Staging.undo(edit self) -> Text? { @history.undo() }

pub fn Staging.redo(edit self) -> Text? { @history.redo() }

// `removed` is a folder to bring back, in place of making another.
pub fn Staging.make_folder(edit self, place: Place, removed: Id? = none) -> Outcome {
  claim if fails { identical(self, old self) }

  if @tree().occupant(place) is not none { fail Refusal.taken }
  if not @tree().can_hold_items(place.folder) { fail Refusal.no_folder }
  folder = removed else @history.reserve_folder()
  moves.relocate(edit @history, folder, place)
  @start("made {place.name.text}", [])
}

pub fn Staging.remove_folder(edit self, id: Id) -> Outcome {
  title = "removed {@describe([id])}"
  @history.relocate(id, none)
  @start(title, [])
}

pub fn Staging.rename(edit self, id: Id, to: Name) -> Outcome {
  if id == tree.top { fail Refusal.is_top }
  @start("renamed {@describe([id])}", [:rename(id, to), :report_name(id, to)])
}

// Moving one folder into a folder below it turns the two inside out.
pub fn Staging.move(edit self, ids: [Id], folder: Id) -> Outcome {
  roots = @outermost(ids)
  if roots is [outer]
      and outer != tree.top
      and outer != folder
      and @tree().is_within(folder, outer) {
    title = "turned {@describe([outer])} and {@describe([folder])} inside out"
    return @start(title, [:lift(folder, @tree().parent(outer)), :move(outer, folder)])
  }

  if ids.any(id => @tree().is_within(folder, id)) { fail Refusal.inside_itself }
  moving = roots.filter(id => @tree().parent(id) != folder)
  title = "moved {@describe(moving)} into {@describe([folder])}"
  @start(title, moving.map(id => :move(id, folder)))
}

// Moves the contents of each source into the target, and removes the sources that end up empty.
pub fn Staging.merge(edit self, ids: [Id], target: Id) -> Outcome {
  if (ids + [target]).any(id => @tree().kind(id) is :file) { fail Refusal.not_folder }
  if ids.any(id => @tree().is_within(target, id)) { fail Refusal.inside_itself }
  sources = @outermost(ids)
  title = "merged {@describe(sources)} into {@describe([target])}"
  @start(title, sources.map(source => :merge(source, target)))
}

// Gives each item the folder and the name that it has in `first`, which is the listing.
pub fn Staging.put_back(edit self, first: Tree, ids: [Id]) -> Outcome {
  claim if fails { identical(self, old self) }

  homecoming = Homecoming(first, ids, edit @history)
  @run(:putting_back(homecoming))
}

// The tree has to be a listing that hasn't been edited.
pub fn Staging.carry(edit self, sketch: Sketch) -> Outcome {
  carry = Carry(sketch, edit @history)
  @run(:carrying(carry))
}

// Leaves out whatever is inside another of these, since it goes along with that.
fn Staging.outermost(self, ids: [Id]) -> List<Id> {
  all = Set.of(ids)
  ids.filter(id => {
    var at = id
    while @tree().place(at) is some(place) {
      if all.has(place.folder) { return false }
      at = place.folder
    }

    true
  })
}

fn Staging.describe(self, ids: [Id]) -> Text {
  [id] = ids else return "{ids.size} items"
  if id == tree.top { "the top folder" } else { @tree().name(id).text }
}

fn Staging.start(edit self, take title: Text, tasks: [Task]) -> Outcome {
  @run(:moving(Moves(title, tasks)))
}

// Runs the job to its end, or to the next collision that the keeper has to be asked about.
fn Staging.run(edit self, take job: Job, keeps_all: Bool = false) -> Outcome {
  require @waiting is none

  while job.next_collision(edit @history) is some(collision) {
    if not keeps_all {
      question = job.question(@tree(), collision)
      @waiting = Waiting { job, question }
      return :collided
    }

    job.settle(edit @history, collision, collision.usual_placement(@tree()))
  }

  :ended(job.finish(edit @history))
}

pub fn Staging.allows(self, choice: Choice) -> Bool {
  Waiting { job, question } = @waiting else return false
  collision = question.collision
  match choice {
    :place(:keep_both) => true
    :place(:merge) => collision.can_merge(@tree())
    :place(:rename_incoming(to) | :rename_existing(to)) => job.is_name_free(@tree(), collision, to)
    :keep_all => not collision.must_arrive
    :swap => question.can_swap
    :skip => question.can_skip
  }
}

pub fn Staging.settle(edit self, choice: Choice) -> Outcome {
  require @allows(choice)

  var Waiting { job, question } = @waiting.take() else panic("it allows the choice")
  collision = question.collision
  match choice {
    :place(placement) => job.settle(edit @history, collision, placement)
    :keep_all => job.settle(edit @history, collision, collision.usual_placement(@tree()))
    :swap => moves.trade_places(edit @history, collision)
    :skip => job.note_skipped()
  }

  @run(job, keeps_all: choice is :keep_all)
}

// Takes back all of the edit that's waiting on a collision.
pub fn Staging.cancel(edit self) {
  @history.cancel()
  @waiting = none
}
