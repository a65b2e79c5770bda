// A slow, plain account of where things go when a plan is carried over. It follows the five
// rules under "Carrying a plan over" in README.md, by paths. It only reads the program's trees, and
// unlike the program, it has the old listing to look at.
import ./history { Merges }
import ./tree { Tree }

// `last` and `merges` are what the keeper made of `first`.
pub data Model { first: Tree, last: Tree, merges: Merges, fresh: Tree }

// Returns the old listing's item for this fresh path, or none if it's new.
fn Model.old_item(self, path: Str) -> Int? {
  id = try @first.find(path)
  is_now_file = @fresh.kind(try @fresh.find(path)) is :file
  if @first.kind(id) is :folder and is_now_file { none } else { id }
}

// Says where a fresh path ends up, if nothing collides.
pub fn Model.destination(self, path: Str) -> Text {
  if @old_item(path) is some(id) and @last.is_present(id) { return @last.path(id) }
  (folder, some(name)) = path.cut_last('/') else return path
  home = if @old_item(folder) is some(id) and @merges.get(id) is some(target) {
    @last.path(target)
  } else {
    @destination(folder)
  }

  "{home}/{name}".trim_prefix("/")
}

// Returns all that's left in the end, if nothing collides, with a slash after each folder.
pub fn Model.paths(self) -> List<Text> {
  var paths = Set<Text>()
  for listed in @fresh.paths() {
    path = listed.trim_suffix("/")
    if @old_item(path) is some(id) and not @last.is_present(id) { continue }
    paths.add(@destination(path) + listed[path.size..])
  }

  for id in @first.id_count()..@last.id_count() {
    if @last.is_present(id) { paths.add("{@last.path(id)}/") }
  }

  // Any other folder is there only if something is in it.
  for path in paths.keys() {
    for at, byte in path.bytes {
      if byte == '/' { paths.add(path[..=at]) }
    }
  }

  paths.keys().sorted()
}
