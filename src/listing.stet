// Reads a listing, which has a path on each line. A path is a folder if it ends in a slash or has
// other paths below it.
import ./name { Name }
import ./tree { Id, Kind, Place, Refusal, Tree, top }

pub data Problem { line_number: Int, message: Text }

// Has every mistake, so that they can all be mended at once.
pub data Invalid { problems: List<Problem> }

type BadLine { message: Text }

// `path` has no ./ before it and no slash after it.
type Entry { line_number: Int, path: Str, has_slash: Bool }

pub fn parse(listing: [u8]) -> Tree {
  // Unless every line ends in one, a CR is part of a name, as it is in the Icon files that Macs
  // leave behind.
  is_crlf = not has_bare_line_feed(listing)
  var entries = List<Entry>(), problems = List<Problem>(), line_number = 0
  for line in (listing.strip_prefix("\u{feff}") else listing).split('\n') {
    line_number += 1
    bytes = if is_crlf { line.strip_suffix("\r") else line } else { line }
    text = bytes.utf8() else {
      problems.push(Problem { line_number, message: "the path isn't UTF-8" })
      continue
    }

    path = text.trim_prefix("./")
    if path == "" or path == "." { continue }
    entries.push(Entry { line_number, path: path.trim_suffix("/"), has_slash: path.ends_with("/") })
  }

  folders = folders_of(entries)
  var tree = Tree.new(), reported = Set<Text>()
  for entry in entries {
    kind: Kind = if folders.has(entry.path) { :folder } else { :file }
    add_path(edit tree, entry.path, kind) catch e {
      message: Text = match e {
        // One mistake in a folder's path would otherwise be reported for all that's in it.
        BadLine(bad) => if reported.add(bad.message) { bad.message } else { continue }
        name.Problem(problem) => problem.message
        Refusal(refusal) => panic("add_path looks before it adds, but {refusal.message}")
      }

      problems.push(Problem { line_number: entry.line_number, message })
    }
  }

  if not problems.is_empty() {
    fail Invalid { problems: problems.sorted_by(p => p.line_number) }
  }

  tree
}

// `first` is the listing's tree. A folder that's made while editing gets an id above all of its
// own.
pub fn was_listed(first: Tree, id: Id) -> Bool { id < first.id_count() }

fn has_bare_line_feed(listing: [u8]) -> Bool {
  for at, byte in listing {
    if byte == '\n' and listing.get(at - 1) != '\r' { return true }
  }

  false
}

fn folders_of(entries: [Entry]) -> Set<Text> {
  var folders = Set<Text>()
  for entry in entries {
    if entry.has_slash { folders.add(entry.path) }
    var path = entry.path
    while path.cut_last('/') is (parent, some(_)) and not folders.has(parent) {
      folders.add(parent)
      path = parent
    }
  }

  folders
}

// Adds the path and the folders above it, apart from those that are already there.
fn add_path(edit tree: Tree, path: Str, kind: Kind) {
  if path.is_empty() or path.starts_with("/") {
    fail BadLine { message: "a path has to start at the drive's top folder, with no slash first" }
  }

  parts = path.split('/').list()
  var folder: Id = top
  for depth, part in parts {
    place = Place { folder, name: Name.parse(part) }
    part_kind: Kind = if depth == parts.size - 1 { kind } else { :folder }
    known = tree.occupant(place) else {
      folder = tree.add(part_kind, place)
      continue
    }

    if tree.place(known) != place {
      fail BadLine { message: "{parts[..=depth].join("/")} collides with {tree.path(known)}" }
    }

    folder = known
  }
}
