// The tests' one way of writing an edit, by paths from the top folder.
//
//     a/f b/g    moves or renames a/f, so that its path is b/g
//     + a        makes the folder a
//     - a        removes the folder a
//     a > b      merges the folder a into b, which is . for the top folder
import ./samples { id_of, move_path, place_of }
import ./tree { Tree }

pub type Edit =
  | move(from: Text, to: Text)
  | make(path: Text)
  | remove(path: Text)
  | merge(source: Text, target: Text)

pub fn parse(line: Str) -> Edit {
  match line.words().list() {
    ["+", path] => :make(path)
    ["-", path] => :remove(path)
    [from, to] => :move(from, to)
    [source, ">", "."] => :merge(source, "")
    [source, ">", target] => :merge(source, target)
    else => panic("{line} isn't an edit")
  }
}

// Makes the edits one after another, each by the paths as they are at the time.
pub fn edited(first: Tree, lines: [Str]) -> Tree {
  var last = first
  for line in lines {
    match parse(line) {
      :move(from, to) => move_path(edit last, from, to)
      :make(path) => last.relocate(last.reserve_folder(), place_of(last, path))
      :remove(path) => last.relocate(id_of(last, path), none)
      :merge(_, _) => panic("only a Staging can merge")
    }
  }

  last
}
