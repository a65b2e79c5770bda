// A slow, plain drive to try plans on. It follows the spec's words, and calls none of the program's
// code. Its names have to be ASCII.
import ./steps { Step }

// `origin` is the path that the entry had at first, or none for a folder that a step made.
pub data Entry { path: Text, is_folder: Bool, origin: Text? }
pub data Drive { entries: List<Entry> }

// Each folder's path ends in a slash.
pub fn Drive.new(paths: [Text]) -> Drive {
  Drive {
    entries: paths.map(line => {
      path = line.trim_suffix("/")
      Entry { path, is_folder: line.ends_with("/"), origin: path }
    }),
  }
}

pub fn Drive.paths(self) -> List<Text> {
  @entries.map(entry => entry.path + if entry.is_folder { "/" } else { "" }).sorted()
}

pub fn Drive.path_of(self, origin: Str) -> Text? {
  @entries.first_where(entry => entry.origin == origin)?.path
}

fn Drive.has_folder(self, path: Str) -> Bool {
  @entries.any(entry => entry.is_folder and entry.path == path)
}

fn Drive.expect_room_for(self, path: Str) {
  expect @entries.all(entry => entry.path.lower_ascii() != path.lower_ascii())
  if path.cut_last('/') is (folder, some(_)) { expect @has_folder(folder) }
}

pub fn Drive.run(edit self, steps: [Step]) {
  for step in steps {
    match step {
      :make_folder(path) => {
        @expect_room_for(path)
        @entries.push(Entry { path, is_folder: true, origin: none })
      }
      :remove_folder(path) => {
        expect @has_folder(path) and @entries.all(entry => not entry.path.starts_with("{path}/"))
        @entries.retain(entry => entry.path != path)
      }
      :move(from, to) => {
        @expect_room_for(to)
        expect @entries.any(entry => entry.path == from) and not to.starts_with("{from}/")
        for edit entry in @entries {
          if entry.path == from or entry.path.starts_with("{from}/") {
            entry.path = to + entry.path[from.size..]
          }
        }
      }
    }
  }
}
