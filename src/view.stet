// What the screen shows, and what each key does.
import unicode
import extra/term_ui as ui
import extra/tui { Run, Style }
import ./app { App }
import ./dialogs
import ./listing { was_listed }
import ./outline { Row }
import ./planner { Plan }
import ./steps { Step }
import ./tree { Id, top }

// On a narrower screen, the plan goes below the outline.
const side_by_side_columns = 110

// `write` writes the plan out, and leaves a notice of how that went.
pub fn show(edit app: App, write: fn(edit App)) {
  ui.with_size((columns, _) => {
    if columns >= side_by_side_columns {
      ui.row(() => {
        outline_panel(edit app)
        plan_panel(app.plan.value, height: :fill)
      })
    } else {
      outline_panel(edit app)
      plan_panel(app.plan.value, height: :percent(33))
    }

    // The panel cuts off the end of a long or deep row, so this keeps the end of its path.
    path = app.tree().path(app.outline.selected_id())
    ui.label(unicode.truncate_start(path, columns), style: ui.theme().muted)
  })

  color: tui.Color = if app.notice.is_problem { :red } else { :green }
  ui.label(app.notice.text, style: Style { color })
  handle_keys(edit app, write)
  ui.key_help()
  dialogs.show(edit app, write)
}

fn handle_keys(edit app: App, write: fn(edit App)) {
  if ui.is_pressed(:right) or ui.is_pressed(:enter) { app.open_selected() }
  if ui.is_pressed(:left) { app.close_selected() }
  if ui.is_pressed(:char(' '), help: "mark") { app.toggle_mark() }
  if ui.is_pressed(:escape) { app.clear_marks() }
  if ui.is_pressed(:char('m'), help: "move") { app.transfer(:move) }
  if ui.is_pressed(:char('g'), help: "merge") { app.transfer(:merge) }
  if ui.is_pressed(:char('r'), help: "rename") { app.ask(:rename) }
  if ui.is_pressed(:char('n'), help: "new") { app.ask(:new_folder) }
  if ui.is_pressed(:char('d')) or ui.is_pressed(:delete) { app.remove_selected() }
  if ui.is_pressed(:char('b')) { app.put_back() }
  if ui.is_pressed(:char('u'), help: "undo") { app.undo() }
  if ui.is_pressed(:char('U')) { app.redo() }
  if ui.is_pressed(:char('w'), help: "write") { write(edit app) }
  if ui.is_pressed(:char('/')) { app.ask(:find) }
  if ui.is_pressed(:char('c')) { app.reopen_differences() }
  if ui.is_pressed(:char('?'), help: "help") { app.is_showing_help = true }
  if ui.is_pressed(:char('q'), help: "quit") {
    if app.has_unwritten_plan() { app.is_confirming_quit = true } else { ui.quit() }
  }
}

fn outline_panel(edit app: App) {
  title = if app.marks.is_empty() { "Outline" } else { "Outline: {app.marks.size} marked" }
  ui.panel(title, () => {
    rows = copy app.outline.rows
    selected = ui.list("outline", rows.size, app.outline.selected, at => outline_row(app, rows[at]))
    app.select_row(selected)
  })
}

fn outline_row(app: App, row: Row) {
  tree = app.tree()
  is_folder = tree.kind(row.id) is :folder
  arrow = if tree.is_empty(row.id) { " " } else if app.outline.is_open(row.id) { "▾" } else { "▸" }
  name: Str = if row.id == top { "." } else { tree.name(row.id).text }
  is_marked = app.marks.has(row.id)
  style = Style { bold: is_folder, color: if is_marked { :magenta } else { :usual } }
  runs: List<Run> = [
    Run { text: if is_marked { "*" } else { " " }, style },
    Run { text: "{"  ".repeat(row.depth)}{arrow} " },
    Run { text: if is_folder { "{name}/" } else { name }, style },
    Run { text: origin(app, row.id), style: Style { color: :yellow } },
  ]

  ui.styled_text(runs, wraps: false)
}

// Says where an item was at first, if that has changed.
fn origin(app: App, id: Id) -> Text {
  if not was_listed(app.first.value, id) { return "  (new)" }
  if app.first.place(id) == app.tree().place(id) { "" } else { "  ← {app.first.path(id)}" }
}

fn plan_panel(plan: Plan, height: ui.Length) {
  var title = "Plan: {plan.steps.size.with_noun("step", "steps")}"
  if plan.temporary_names > 0 {
    title.add(", {plan.temporary_names.with_noun("temporary name", "temporary names")}")
  }

  ui.panel(title, width: :fill, height: height, () => {
    ui.scroll_list("plan", plan.steps.size, at => step_row(at + 1, plan.steps[at]))
  })
}

fn step_row(number: Int, step: Step) {
  (verb, paths) = match step {
    :make_folder(path) => ("make", "{path}/")
    :move(from, to) => ("move", "{from} → {to}")
    :remove_folder(path) => ("remove", "{path}/")
  }

  ui.row(gap: 1, () => {
    ui.label("{number}".pad_start(3), style: ui.theme().muted)
    ui.label(verb, style: Style { color: :cyan }, width: :fixed(6))
    ui.text(paths, width: :fill)
  })
}
