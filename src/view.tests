// A Session runs the view with no terminal.
import ./samples { tree_of }

const down = "\x1b[B"
const right = "\x1b[C"
const left = "\x1b[D"

type Screen { app: App, session: ui.Session, text: Text = "", selection: Text = "" }

fn Screen.new(paths: Str) -> Screen {
  var screen = Screen { app: App(tree_of(paths)), session: ui.Session.new((80, 24)) }
  screen.press("")
  screen
}

fn Screen.press(edit self, keys: Str) {
  @session.send_keys(keys)
  frame = @session.render((edit provider) => with ui.View = edit provider { show(edit @app) })
  @text = frame.text()
  @selection = ui.highlighted_text(frame).trim()
}

// Returns the outline's rows, without their arrows or indents.
fn Screen.rows(self) -> List<Text> {
  cells = @text.lines().filter_map(line => line.split_text("│").get(1))
  cells.map(cell => Text(cell.replace("▾", "").replace("▸", "").trim())).filter(row => row != "")
}

test "folders come first, and open and close with the arrows" {
  var screen = Screen("a Z/f b/c/g")
  expect screen.rows() == ["./", "b/", "Z/", "a"]
  screen.press("{down}{right}{down}\r{down}")
  expect screen.rows() == ["./", "b/", "c/", "g", "Z/", "a"] and screen.selection == "g"
  screen.press(left)
  expect screen.selection == "▾ c/"
  screen.press(left.repeat(3))
  expect screen.rows() == ["./", "b/", "Z/", "a"] and screen.selection == "▸ b/"
}

test "an empty listing has just the top folder" {
  var screen = Screen("")
  screen.press("{down}{right}{left}")
  expect screen.rows() == ["./"]
}
