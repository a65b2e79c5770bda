import ./notation
import ./samples { id_of, place_of, shown, tree_of }

// The edits are all made at once, so each goes by the folders' paths as they are at first. Returns
// the tree after collisions that are settled by exactly these placements.
fn laid_out(paths: Str, edits: [Str], placements: [Placement]) -> Text {
  first = tree_of(paths)
  var history = History(first), layout = Layout()
  for line in edits {
    match notation.parse(line) {
      :make(to) => layout.send(history.reserve_folder(), place_of(first, to), :new_folder)
      :move(from, to) => layout.send(id_of(first, from), place_of(first, to), :planned)
      :remove(_) | :merge(_, _) => panic("these tests only send items")
    }
  }

  for placement in placements {
    collision = layout.next_collision(history.tree) else panic("there's no collision left")
    layout.settle(history.tree, collision, placement)
  }

  expect layout.next_collision(history.tree) is none
  layout.apply(edit history)
  shown(history.tree)
}

test "names that are in each other's way only for a while don't collide" {
  expect laid_out("a/1 b/2", ["a b", "b a"], []) == "a/ a/2 b/ b/1"
  expect laid_out("a/1 a/b/2", ["a a/b/b", "a/b a"], []) == "a/ a/2 a/b/ a/b/1"
  expect laid_out("a b c/", ["b a", "c reorg-temp-1", "a b"], []) == "a b reorg-temp-1/"
}

test "each way of settling a collision keeps what's in both folders" {
  cases: List<(Placement, Text)> = [
    (:merge, "B/ B/1 B/2"),
    (:keep_both, "B/ B/2 b (2)/ b (2)/1"),
    (:rename_incoming(Name.parse("a")), "B/ B/2 a/ a/1"),
    (:rename_existing(Name.parse("a")), "a/ a/2 b/ b/1"),
  ]

  for (placement, expected) in cases {
    expect laid_out("a/1 B/2", ["a b"], [placement]) == expected
  }
}

test "what's headed for a folder follows it when it's merged or renamed" {
  expect laid_out("a/ b/ f", ["a b", "f a/f"], [:merge]) == "b/ b/f"
  expect laid_out("a/ b/ f", ["a b", "f b/f"], [:rename_existing(Name.parse("c"))]) == "b/ c/ c/f"
  expect laid_out("a/s/1 b/s/2 f", ["a b", "f a/s/f"], [:merge, :merge])
    == "b/ b/s/ b/s/1 b/s/2 b/s/f"
}

test "a number avoids the names that are still to come" {
  first = tree_of("a b c")
  var layout = Layout()
  layout.send(id_of(first, "a"), place_of(first, "c"), :planned)
  layout.send(id_of(first, "b"), place_of(first, "c (2)"), :follows_merge)
  collision = layout.next_collision(first) else panic("c is taken")
  expect layout.numbered_name(first, collision).text == "c (3)"
}

test "an item that ends up where it was is the one that's there" {
  expect laid_out("a/ b/f g", ["a b", "g b/F", "b/f a/f"], [:merge, :keep_both]) == "b/ b/F (2) b/f"
}

test "a new folder gives way only to one that's staying there, and is spelled the same" {
  expect laid_out("n/f", ["+ n"], []) == "n/ n/f"
  expect laid_out("n/f", ["+ n", "n m"], []) == "m/ m/f n/"
  expect laid_out("N/f", ["+ n"], [:keep_both]) == "N/ N/f n (2)/"
  expect laid_out("n", ["+ n"], [:keep_both]) == "n n (2)/"
  expect laid_out(each("a/n/f b/", "a/ b/n/f"), ["a b", "+ a/n"], [:merge]) == "b/ b/n/ b/n/f"
}
