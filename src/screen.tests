// The view on a screen of 80 columns and 24 rows, with no terminal, for the tests to type into.
import extra/term_ui as ui
import ./app { App }
import ./samples { id_of, shown, tree_of }
import ./view

pub const up = "\x1b[A"
pub const down = "\x1b[B"
pub const right = "\x1b[C"
pub const left = "\x1b[D"
pub const escape = "\x1b"
pub const clear = "\x15"

pub data Screen { app: App, session: ui.Session, text: Text = "", selection: Text = "" }

pub fn Screen.new(paths: Str) -> Screen {
  var screen = Screen {
    app: App(tree_of(paths), tree_of(paths)),
    session: ui.Session.new((80, 24)),
  }

  screen.press("")
  screen
}

pub fn Screen.press(edit self, keys: Str) {
  @session.send_keys(keys)
  frame = @session.render((edit provider) => with ui.View = edit provider {
    view.show(edit @app, (edit app) => app.note_written("written"))
  })

  @text = frame.text()
  @selection = ui.highlighted_text(frame).trim()
}

// Selects the item at this path, and then presses the keys.
pub fn Screen.press_on(edit self, path: Str, keys: Str) {
  @app.select_item(id_of(@app.tree(), path))
  @press(keys)
}

pub fn Screen.mark(edit self, paths: Str) {
  for path in paths.words() { @press_on(path, " ") }
}

pub fn Screen.move(edit self, paths: Str, folder: Str) {
  @mark(paths)
  @press_on(folder, "m")
}

pub fn Screen.rename(edit self, path: Str, to: Str) { @press_on(path, "r{clear}{to}\r") }

pub fn Screen.selected_path(self) -> Text { @app.tree().path(@app.outline.selected_id()) }

pub fn Screen.expect_plan(self, tree: Str, step_count: Int) {
  expect shown(@app.tree()) == tree and @app.plan.steps.size == step_count
}
