// What the screen shows, and what each key does.
import extra/term_ui as ui
import ./app { App }

pub fn show(edit app: App) {
  ui.panel("Outline", () => {
    app.selected = ui.list("outline", app.paths.size, app.selected, row => ui.label(app.paths[row]))
  })

  if ui.is_pressed(:char('q'), help: "quit") { ui.quit() }
  ui.key_help()
}
