// An edit that has begun. Each kind goes on until it meets a collision, and again once that has
// been settled. The work of each is in its own module, and this one only passes the calls on.
import ./carry { Carry }
import ./collision { Collision, Placement, Question }
import ./differences { Difference }
import ./history { History }
import ./homecoming { Homecoming }
import ./moves { Moves }
import ./name { Name }
import ./tree { Id, Tree }

// The first two change the tree as they go. Carrying over leaves it as it is until the end.
pub type Job = moving(Moves) | putting_back(Homecoming) | carrying(Carry)

// What came of an edit.
pub data Ending {
  // It's none if nothing changed, and then there's nothing to undo.
  title: Text?,
  // The item to select, after putting back.
  to_select: Id? = none,
  // What differed, after carrying over.
  differences: List<Difference>? = none,
}

// Returns none once no collision is left.
pub fn Job.next_collision(edit self, edit history: History) -> Collision? {
  match edit self {
    :moving(work) => work.next_collision(edit history)
    :putting_back(work) => work.next_collision(edit history)
    :carrying(work) => work.next_collision(history.tree)
  }
}

pub fn Job.question(self, tree: Tree, collision: Collision) -> Question {
  match self {
    :moving(_) | :putting_back(_) => moves.question(tree, collision)
    :carrying(work) => work.question(tree, collision)
  }
}

// Returns true if either item of the latest collision could take this name.
pub fn Job.is_name_free(self, tree: Tree, collision: Collision, name: Name) -> Bool {
  match self {
    :moving(_) | :putting_back(_) => moves.is_free(tree, collision.place.folder, name)
    :carrying(work) => work.is_name_free(tree, name)
  }
}

pub fn Job.settle(edit self, edit history: History, collision: Collision, placement: Placement) {
  match edit self {
    :moving(work) => work.settle(edit history, collision, placement)
    :putting_back(work) => work.moves.settle(edit history, collision, placement)
    :carrying(work) => work.settle(history.tree, collision, placement)
  }
}

// Putting back sees for itself what has stayed behind, and carrying over skips nothing.
pub fn Job.note_skipped(edit self) {
  if edit self is :moving(work) { work.note_skipped() }
}

// Ends the edit, once no collision is left.
pub fn Job.finish(self, edit history: History) -> Ending {
  match self {
    :moving(work) => Ending { title: close(edit history, work.report()) }
    :putting_back(work) => {
      (report, to_select) = work.report(history.tree)
      Ending { title: close(edit history, report), to_select }
    }
    :carrying(work) => {
      found = work.finish(edit history)
      Ending { title: close(edit history, "carried the plan over"), differences: found }
    }
  }
}

// Returns the title, unless the edit changed nothing.
fn close(edit history: History, title: Str) -> Text? {
  if history.finish(title) { title } else { none }
}
