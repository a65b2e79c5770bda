// Tests of the outline, the plan and the ordinary edits, as the screen shows them.
import random
import ./model_drive { Drive, Entry }
import ./samples { shown, tree_of }
import ./screen { Screen, clear, down, escape, left, right, up }
import ./screen_reader

// Returns the outline's rows, without their arrows or indents.
fn Screen.rows(self) -> List<Text> {
  cells = @text.cut_text("Plan: ").0.lines().filter_map(line => line.split_text("│").get(1))
  cells.map(cell => Text(cell.replace("▾", "").replace("▸", "").trim())).filter(row => row != "")
}

test "folders come first, and open and close with the arrows" {
  var screen = Screen("a Z/f b/c/g")
  expect screen.rows() == ["./", "b/", "Z/", "a"]
  screen.press("{down}{right}{down}\r{down}")
  expect screen.rows() == ["./", "b/", "c/", "g", "Z/", "a"] and screen.selection == "g"
  screen.press(left)
  expect screen.selection == "▾ c/"
  screen.press(left.repeat(3))
  expect screen.rows() == ["./", "b/", "Z/", "a"] and screen.selection == "▸ b/"
}

test "an empty listing has just the top folder" {
  var screen = Screen("")
  screen.press("{down}{right}{left}")
  expect screen.rows() == ["./"]
}

test "renamed and new items say so, and can be undone and redone" {
  var screen = Screen("a/ f")
  screen.press("{down}{down}r{clear}quad\rnsub\r")
  expect screen.rows() == ["./", "a/", "sub/  (new)", "quad  ← f"]
  expect screen.selection == "sub/  (new)" and not screen.session.has_quit()
  screen.press("uu")
  expect screen.rows() == ["./", "a/", "f"] and screen.text.contains("undone: renamed f to quad")
  screen.press("u")
  expect screen.text.contains("nothing to undo")
  screen.press("U")
  expect shown(screen.app.tree()) == "a/ quad"
}

test "a name that's refused stays in the prompt, with the reason" {
  var screen = Screen("a")
  screen.press("nA\r")
  expect screen.text.contains("that name is taken")
  screen.press("/b\r")
  expect screen.text.contains("can't contain a slash") and screen.text.contains("A/b")
  screen.press(escape)
  expect screen.app.prompt is none and shown(screen.app.tree()) == "a"
}

test "only an empty folder is removed" {
  var screen = Screen("a/ b/f c")
  screen.press("{down}dd")
  expect screen.text.contains("that folder isn't empty")
  screen.press("{down}d")
  expect screen.text.contains("files are never removed") and screen.rows() == ["./", "b/", "c"]
}

test "a collision offers only what's possible, and each key settles it" {
  (keys, expected) = each(
    ("k", "B (2) b"),
    ("s", "B a"),
    ("l", "a b"),
    ("r2\r", "B2 b"),
    ("e\r2\r", "B b2"),
    ("g{escape}", "a b"),
  )

  var screen = Screen("a b")
  screen.press("{down}r{clear}B\r")
  expect screen.text.contains("There now: b") and not screen.text.contains("merge the two")
  screen.press(keys)
  expect shown(screen.app.tree()) == expected and not screen.text.contains("name is taken")
}

test "every prompt to rename something begins with that item's own name" {
  (arriving, there) = each(("f", "F"), ("F", "f"), ("ß", "SS"), ("e\u{301}", "\u{e9}"))
  (keys, expected) = each(
    ("r", "a/ a/{arriving}2 b/ b/{there}"),
    ("m{down}mr", "a/ b/ b/{arriving}2 b/{there}"),
    ("m{down}me", "a/ b/ b/{arriving} b/{there}2"),
  )

  var screen = Screen("a/{arriving} b/{there}")
  screen.press("{down}{right}{down}{keys}2\r")
  expect shown(screen.app.tree()) == shown(tree_of(expected))
}

test "one key picks an item up and puts it down" {
  var screen = Screen("a/x f")
  screen.press("{down}{down}m")
  expect screen.text.contains("select the folder to move it into")
    and screen.text.contains("1 marked")
  screen.press("{up}m")
  expect screen.rows() == ["./", "a/", "f  ← f", "x"] and screen.app.marks.is_empty()
}

test "marks last while a folder is made for them" {
  var screen = Screen("1 2 3")
  screen.press("{down} {down} nnew\rm")
  expect shown(screen.app.tree()) == "2 new/ new/1 new/3"
}

test "a merge asks about collisions, and canceling gives the marks back" {
  var screen = Screen("a/f a/g a/h b/g b/h")
  screen.press("{down}g{down}gk")
  expect screen.text.contains("Arriving:  a/h") and screen.text.contains("this one as h (2)")
  screen.press(escape)
  expect shown(screen.app.tree()) == "a/ a/f a/g a/h b/ b/g b/h" and screen.app.marks.size == 1
  screen.press("ga")
  expect shown(screen.app.tree()) == "b/ b/f b/g b/g (2) b/h b/h (2)"
    and screen.app.marks.is_empty()
}

test "while a collision waits, no key writes, undoes or starts another edit" {
  var screen = Screen("a/f a/g b/g")
  screen.press("nnew\r\x1b[H{down}g{down}g")
  screen.press(each("w", "u", "U", "d", "m", "n", "b", "q"))
  expect screen.text.contains("Arriving:  a/g") and screen.app.last_written() is none
  expect shown(screen.app.tree()) == "a/ a/g b/ b/f b/g new/"
  expect screen.app.plan.steps == [:make_folder("new")]
}

test "a move that's refused keeps the marks, and Esc clears them" {
  var screen = Screen("a/")
  screen.press("{down}mm")
  expect screen.text.contains("can't go inside itself") and screen.app.marks.size == 1
  screen.press(escape)
  expect screen.app.marks.is_empty()
}

test "unmarking one item leaves the others in the order they were marked" {
  var screen = Screen("1 2 3")
  screen.press("{down}   {up}{up} ")
  expect screen.app.marks.keys().map(id => screen.app.tree().path(id)) == ["2", "3"]
}

test "a mark goes when its folder does" {
  var screen = Screen("a/")
  screen.press("{down} d")
  expect screen.app.marks.is_empty()
}

test "the plan follows each edit, below the outline or beside it" {
  var screen = Screen("a/1 b/2")
  screen.session.resize((each(80, 120), 24))
  screen.press("{down}r{clear}b\rs")
  expect screen.text.contains("Plan: 3 steps, 1 temporary name")
  expect screen.text.contains("1 move   a → reorg-temp-1") and screen.text.contains("b/  ← a")
  screen.press("u")
  expect screen.text.contains("Plan: 0 steps")
}

test "whatever keys are pressed, the plan gives the tree in memory" (choices: List<u8>) {
  var screen = Screen("a/a/x a/x b/X b/a/ x")
  for choice in choices.first_items(60) {
    events = screen.session.active_events()
    screen.session.send_event(events[choice % events.size])
    screen.press("")
    if screen.app.staging.question() is not none { continue }
    var drive = Drive(screen.app.first.paths())
    drive.run(screen.app.plan.steps)
    expect drive.paths() == screen.app.tree().paths()
  }
}

// A sorted listing that names every folder, so that the model can start from it too.
const cluttered = ".git/ .git/.keep .x a/ a/a/ a/a/b/ a/a/b/c/ a/a/b/c/x a/a/x a/x b/ b/X b/a/ e/ x"

fn Screen.large(paths: Str) -> Screen {
  var screen = Screen(paths)
  screen.session.resize((260, 48))
  screen.press("")
  screen
}

fn Screen.open_all(edit self) {
  @press("\x1b[H")
  while @text.contains("▸") { @press("{down}{right}".repeat(8)) }
}

// Runs the plan that's drawn on a model of the listing. The outline that's drawn has to show each
// thing on that drive once, with its true origin, unless it's in a folder that's drawn closed.
fn Screen.expect_plan_gives_outline(self, listing: Str) {
  var drive = Drive(listing.words().map(path => Text(path)))
  drive.run(screen_reader.read_plan(@text))

  rows = screen_reader.read_outline(@text)
  closed = rows.filter(row => row.fold is :closed).map(row => row.entry)
  in_sight = drive.entries.filter(entry => not closed.any(folder => is_below(entry, folder)))
  expect rows.map(row => row.entry).sorted_by(entry => entry.path[..])
    == in_sight.sorted_by(entry => entry.path[..])

  for row in rows {
    expect (row.fold is :has_nothing) == not drive.entries.any(entry => is_below(entry, row.entry))
  }
}

fn is_below(entry: Entry, folder: Entry) -> Bool { entry.path.starts_with("{folder.path}/") }

test "every path is drawn at its depth, even one whose name begins with a dot" {
  var screen = Screen.large(cluttered)
  screen.open_all()
  drawn = screen_reader.read_outline(screen.text).map(row => row.entry)
  expect Drive { entries: drawn }.paths().join(" ") == cluttered
}

test "the plan that's drawn follows an undo and a redo" {
  var screen = Screen.large("a")
  screen.press("{down}r2\r")
  expect screen_reader.read_plan(screen.text) == [:move("a", "a2")]
  screen.press("u")
  expect screen_reader.read_plan(screen.text).is_empty()
  screen.press("U")
  expect screen_reader.read_plan(screen.text) == [:move("a", "a2")]
}

fn Screen.select_at_random(edit self, edit rng: random.Rng) {
  @app.select_row(rng.below(@app.outline.rows.size))
}

// Makes a whole edit, since single keys at random seldom add up to one.
fn Screen.edit_at_random(edit self, edit rng: random.Rng) {
  typed = "{clear}{["a", "A", "b", "x", ".x"][rng.below(5)]}\r"
  @select_at_random(edit rng)
  match rng.below(14) {
    0 | 1 => @press("r{typed}")
    2 => @press("n{typed}")
    3 => @press("d")
    4 => @press(left)
    5 | 6 => @press("u")
    7 => @press("U")
    8 | 9 => {
      if rng.below(2) == 0 { @press("    ") }
      @press("b")
    }
    else => {
      @press(" ")
      @select_at_random(edit rng)
      @press(if rng.below(3) == 0 { "g" } else { "m" })
    }
  }

  loop {
    if @app.prompt is not none { @press(escape) }
    if @app.staging.question() is none { break }
    answers: List<Text> = ["g", "k", "s", "l", "a", "r2\r", "e3\r", escape]
    @press(answers[rng.below(answers.size)])
  }

  if rng.below(2) == 0 { @press(escape) }
}

test "after any edits, the plan that's drawn gives the outline that's drawn" {
  set_time_limit(120s)
  for seed in 0..30 {
    var rng = random.new(seed), screen = Screen.large(cluttered)
    screen.open_all()
    for _ in 0..24 {
      screen.edit_at_random(edit rng)
      screen.expect_plan_gives_outline(cluttered)
    }

    screen.open_all()
    screen.expect_plan_gives_outline(cluttered)
  }
}

test "q asks first only if the plan on screen hasn't been written" {
  (keys, quits) = each(("", false), ("w", true), ("u", true), ("wr3\r", false), ("wr3\ru", true))
  var screen = Screen("a")
  screen.press("{down}r2\r{keys}q")
  expect screen.session.has_quit() == quits and screen.text.contains("hasn't been written") != quits
}

test "the same steps are unwritten if their merges have changed" {
  (keys, quits) = each(("g{down}g", false), ("d", true))
  var screen = Screen("a/ b/")
  screen.press("{down}dwu\x1b[H{down}{keys}q")
  expect screen.app.plan.steps == [:remove_folder("a")] and screen.session.has_quit() == quits
}

test "/ finds each match in turn, even in a closed folder" {
  var screen = Screen("a/b/Tax1 c/x tax2")
  screen.press("/TAX\r")
  expect screen.selection == "Tax1"
  screen.press("/\r")
  expect screen.selection == "tax2"
  screen.press("/\r/3\r")
  expect screen.selection == "Tax1" and screen.text.contains("no name contains TAX3")
}

test "? lists the keys, and none of them is cut off" {
  var screen = Screen("a")
  expect screen.text.contains("? help  q quit")
  screen.press("?")
  expect screen.text.contains("remove an empty folder") and not screen.text.contains("…")
  expect screen.text.contains("b        put back what's marked")
  screen.press("q")
  expect not screen.text.contains("Keys") and not screen.session.has_quit()
}

test "a folder that's removed and made again needs no steps" {
  var screen = Screen("a/")
  screen.press("{down}dna\r")
  expect screen.rows() == ["./", "a/"] and screen.app.plan.steps.is_empty()
}

test "it works on a tiny screen" {
  var screen = Screen("a b")
  screen.session.resize(each((1, 1), (12, 4), (200, 2)))
  screen.press("??/a\rr{clear}b\rk")
  expect shown(screen.app.tree()) == "b b (2)"
}

test "two long names that differ only at their ends can be told apart" {
  stem = "Minutes_of_the_quarterly_meeting_of_the_board,_final_version_"
  var screen = Screen("{stem}1.doc {stem}2.doc")
  screen.session.resize((120, 24))
  screen.press("{down}{down}")
  expect screen.text.contains("version_2.doc")
}

test "the selected item's name is on screen, at any depth and in either layout" {
  columns = each(40, 80, 109, 110, 160)
  name = "first{each("n", "文").repeat(each(0, 14, (columns - 10) / 2))}last"
  var screen = Screen("{"folder/".repeat(each(0, 10, 30, 90))}{name}")
  screen.session.resize((columns, 24))
  screen.press("/first\r")
  expect screen.text.contains(name)
}

test "the top folder can't be marked, renamed, moved, merged or removed" {
  var screen = Screen("a")
  screen.press(each(" ", "r", "m", "g", "d"))
  expect screen.text.contains("the top folder stays as it is") and screen.app.marks.is_empty()
  screen.press("U")
  expect screen.text.contains("nothing to redo")
}

test "a selected file stands for its folder, Delete is d, and Esc goes back from quitting" {
  var screen = Screen("Docs/a Old/ b")
  screen.press_on("b", "m")
  screen.press_on("Docs/a", "m")
  screen.press_on("Docs/a", "nNew\r")
  screen.press_on("Old", "\x1b[3~")
  plan: List<steps.Step> = [:make_folder("Docs/New"), :move("b", "Docs/b"), :remove_folder("Old")]
  expect screen.app.plan.steps == plan

  screen.press("q")
  expect screen.text.contains("hasn't been written")
  screen.press(escape)
  expect not screen.text.contains("hasn't been written") and not screen.session.has_quit()
  expect screen.app.plan.steps == plan and screen.app.last_written() is none
}

test "g refuses a marked file inside a marked folder, and m takes it along" {
  var screen = Screen("A/f A/g B/")
  screen.mark("A A/f")
  screen.press_on("B", "g")
  expect screen.text.contains("only folders can be merged") and screen.app.marks.size == 2
  screen.press("m")
  expect screen.text.contains("moved A into B") and screen.app.plan.steps.size == 1
}

test "Tab goes to the plan and back, and each panel keeps its place" {
  files = List.filled_by(40, number => "f{number.zero_pad(2)}").join(" ")
  var screen = Screen("A/ {files}")
  screen.move(files, "A")
  expect screen.text.contains(" 1 move") and not screen.text.contains("40 move")
  screen.press("\t\x1b[F")
  expect screen.text.contains("40 move") and not screen.text.contains(" 1 move")
  expect screen.selected_path() == "A"
  screen.press("\t{down}")
  expect screen.selected_path() == "A/f00" and screen.text.contains("40 move")
}
