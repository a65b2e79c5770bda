// The list of what differed between a plan and the listing that it was carried over to.
import ./collision { Collision, Placement }
import ./layout { Layout }
import ./tree { Id, Tree }

// A folder's path ends in a slash.
pub type Finding =
  | dropped(path: Text)
  | made_again(path: Text, id: Id)
  | kept(Id)
  | followed_merge(Id)
  | collided(arriving: Text, there: Text, collision: Collision, placement: Placement)

// One line of the list, and the item that it's about.
pub data Difference { text: Text, item: Id? = none }

pub const started_warning =
  "Warning: this plan has been started, and should be undone before the drive is listed"

// The layout has to be settled, and not applied yet. Lines of a kind come together.
pub fn describe(findings: [Finding], layout: Layout, fresh: Tree) -> List<Difference> {
  var lines = findings.map(finding => (finding.rank(), finding.describe(layout, fresh)))
  lines.sort_by(line => (line.0, line.1.text[..]))
  lines.map(line => line.1)
}

fn Finding.rank(self) -> Int {
  match self {
    :dropped(_) => 0
    :made_again(_, _) | :kept(_) => 1
    :followed_merge(_) => 2
    :collided(_, _, _, _) => 3
  }
}

fn Finding.item(self) -> Id? {
  match self {
    :dropped(_) => none
    :made_again(_, id) | :kept(id) | :followed_merge(id) => id
    :collided(_, _, collision, :rename_existing(_)) => collision.existing
    :collided(_, _, collision, _) => collision.incoming
  }
}

fn Finding.describe(self, layout: Layout, fresh: Tree) -> Difference {
  item = @item().map(id => layout.successor(id))
  now: Text = if item is some(id) { layout.path(fresh, id) + fresh.slash(id) } else { "" }
  text: Text = match self {
    :dropped(path) => "{path} is gone, so it's dropped"
    :made_again(path, _) => "{path} is made again{if_moved(path, now)}"
    :kept(id) => "{fresh.path(id)}/ is kept for what's new{if_moved("{fresh.path(id)}/", now)}"
    :followed_merge(id) => "{fresh.path(id)}{fresh.slash(id)} followed a merge to {now}"
    :collided(arriving, there, _, placement) =>
      "{arriving} collided with {there}: {how(placement)} {now}"
  }

  Difference { text, item }
}

fn if_moved(was: Str, now: Str) -> Text {
  if was == now { "" } else { ", as {now}" }
}

fn how(placement: Placement) -> Str {
  match placement {
    :merge => "merged into"
    :keep_both => "kept both, this one as"
    :rename_incoming(_) => "renamed this one to"
    :rename_existing(_) => "renamed that one to"
  }
}
