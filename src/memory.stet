// What a plan remembers beside its steps, so that it can be carried over to a fresh listing.
import ./history { Merges }
import ./listing { was_listed }
import ./tree { Tree }

// `source` is a path in the listing, and `target` is one in the planned tree.
pub data Merge { source: Text, target: Text }

// `moved_folders` has paths in the listing. A step doesn't say if it moves a file or a folder.
pub data Memory { merges: List<Merge> = [], moved_folders: List<Text> = [] }

pub fn Memory.of(first: Tree, last: Tree, merges: Merges) -> Memory {
  var moved_folders = List<Text>()
  for id in 0..first.id_count() {
    if first.kind(id) is :folder and last.is_present(id) and first.place(id) != last.place(id) {
      moved_folders.push(first.path(id))
    }
  }

  Memory { merges: by_path(first, last, merges), moved_folders }
}

// Leaves out a source that was made in the outline, since nothing can turn up in it on the drive.
pub fn by_path(first: Tree, last: Tree, merges: Merges) -> List<Merge> {
  var found = List<Merge>()
  for source, target in merges {
    if was_listed(first, source) {
      found.push(Merge { source: first.path(source), target: last.path(target) })
    }
  }

  found.sorted_by(merge => merge.source[..])
}

// A plan's steps may have been changed by hand, or may fit a listing that lacks a merge's target.
// So this leaves out any merge that these trees don't bear out.
pub fn by_id(first: Tree, last: Tree, merges: [Merge]) -> Merges {
  var found = Merges()
  for merge in merges {
    source = first.find(merge.source) else continue
    target = last.find(merge.target) else continue
    if not last.is_present(source) and last.kind(target) is :folder { found[source] = target }
  }

  found
}
