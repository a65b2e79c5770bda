// What the screen shows, and what each key does.
import extra/term_ui as ui
import extra/tui { Run, Style }
import ./app { App }
import ./outline { Row }
import ./tree { top }

pub fn show(edit app: App) {
  outline_panel(edit app)
  if ui.is_pressed(:char('q'), help: "quit") { ui.quit() }
  ui.key_help()
}

fn outline_panel(edit app: App) {
  ui.panel("Outline", () => {
    rows = copy app.outline.rows
    selected = ui.list("outline", rows.size, app.outline.selected, at => outline_row(app, rows[at]))
    app.outline.select_row(selected)
    if ui.is_pressed(:right) or ui.is_pressed(:enter) { app.open_selected() }
    if ui.is_pressed(:left) { app.close_selected() }
  })
}

fn outline_row(app: App, row: Row) {
  tree = app.tree()
  is_folder = tree.kind(row.id) is :folder
  arrow = if tree.is_empty(row.id) { " " } else if app.outline.is_open(row.id) { "▾" } else { "▸" }
  name: Str = if row.id == top { "." } else { tree.name(row.id).text }
  runs: List<Run> = [
    Run { text: "{"  ".repeat(row.depth)}{arrow} " },
    Run { text: if is_folder { "{name}/" } else { name }, style: Style { bold: is_folder } },
  ]

  ui.styled_text(runs, wraps: false)
}
