import ./memory { Merge }
import ./samples { id_of, shown }

fn Sketch.fate(self, old_path: Str) -> (Change, Text) {
  id = id_of(@first, old_path)
  (@change(id), @last.path(id))
}

fn Sketch.known_folders(self) -> List<Text> {
  @folders.keys().filter(id => @first.place(id) is not none).map(id => @first.path(id)).sorted()
}

test "an item is known by its old path, even if a step names it after its folder has moved" {
  plan: List<Step> = [
    :move("a", "b"),
    :make_folder("c/n"),
    :move("b/s/f", "c/n/g"),
    :remove_folder("b/s"),
  ]

  sketch = Sketch(plan, Memory {})
  expect shown(sketch.first) == "a/ a/s/ a/s/f/ c/" and shown(sketch.last) == "b/ c/ c/n/ c/n/g/"
  expect sketch.fate("a") == (:moves, "b") and sketch.fate("a/s/f") == (:moves, "c/n/g")
  expect sketch.fate("c") == (:stays, "c") and sketch.fate("a/s").0 == :is_removed
  expect sketch.change(id_of(sketch.last, "c/n")) == :is_made
  expect sketch.known_folders() == ["a", "a/s", "c"]
}

test "a temporary name leaves no trace" {
  sketch = Sketch([:move("a", "t"), :move("b", "a"), :move("t", "b")], Memory {})
  expect shown(sketch.first) == "a/ b/" and shown(sketch.last) == "a/ b/"
  expect sketch.fate("a") == (:moves, "b") and sketch.fate("b") == (:moves, "a")
}

test "what the plan remembers adds folders that its steps don't show" {
  remembered = Memory { merges: [Merge { source: "e", target: "c/s" }], moved_folders: ["x"] }
  sketch = Sketch([:move("b", "c"), :move("x", "y"), :remove_folder("e")], remembered)
  expect sketch.merges == Map.of_pairs([(id_of(sketch.first, "e"), id_of(sketch.first, "b/s"))])
  expect sketch.known_folders() == ["b", "b/s", "e", "x"]
}

test "a step that fits no listing is refused" {
  wrong: List<Step> = [
    :move("a", "x"),
    :move("B", "x"),
    :move("x", "B"),
    :move("x", "a/x"),
    :move("b", "b/b"),
    :move("n/f", "x"),
    :move("../f", "x"),
    :move("x", "/x"),
    :make_folder("N"),
    :remove_folder(""),
  ]

  for step in wrong {
    plan: List<Step> = [:move("a", "b"), :make_folder("n"), step]
    expect Sketch(plan, Memory {}) fails BadStep { number: 3, .. }
  }
}
