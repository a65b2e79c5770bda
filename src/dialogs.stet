// The questions that are asked on top of the outline.
import unicode
import extra/term_ui as ui
import extra/tui { Run, Style }
import ./app { App }
import ./collision { Choice, Question }
import ./tree { Id }

const width = 70

pub fn show(edit app: App, write: fn(edit App)) {
  if app.prompt is not none {
    prompt_dialog(edit app)
  } else if app.staging.question() is some(question) {
    collision_dialog(edit app, copy question)
  } else if app.is_confirming_quit {
    quit_dialog(edit app, write)
  } else if app.is_showing_help {
    help_dialog(edit app)
  } else if app.differences?.is_open == true {
    differences_dialog(edit app)
  }
}

const help: List<(Text, Text)> = [
  ("↑ ↓ ← →", "select, and close or open a folder"),
  ("/", "find the next name that contains some text"),
  ("Space", "mark an item, or unmark it. Esc unmarks them all"),
  ("m", "move what's marked into the selected folder. Moving a"),
  ("", "folder into one below it turns the two inside out"),
  ("g", "merge the marked folders into the selected folder"),
  ("r", "rename. To swap two names, give one the other's"),
  ("n", "make a folder in the selected folder"),
  ("d", "remove an empty folder"),
  ("b", "put back what's marked, or else the selected item, in"),
  ("", "its old folder and under its old name"),
  ("u U", "undo, redo"),
  ("Tab", "go to the plan, to scroll it, and back"),
  ("c", "list what differed, after --carry"),
  ("w", "write the plan and its undo"),
  ("q", "quit"),
]

fn help_dialog(edit app: App) {
  ui.dialog("help", "Keys", width: :fixed(width), () => {
    for (key, text) in help { key_line(key, text, key_width: 9) }
    ui.label("Nothing here touches the drive. Esc closes this.", style: ui.theme().muted)
    if ui.is_pressed(:escape) or ui.is_pressed(:char('?')) or ui.is_pressed(:char('q')) {
      app.is_showing_help = false
    }
  })
}

fn differences_dialog(edit app: App) {
  edit list = app.differences else return
  lines = copy list.lines
  var chosen: Id? = none
  ui.dialog("differences", "What differed", width: :percent(95), height: :percent(80), () => {
    list.selected = ui.list("lines", lines.size, list.selected, at => ui.text(lines[at].text))
    ui.label("Enter select its item   Esc close   c reopens this", style: ui.theme().muted)
    if ui.is_pressed(:enter) { (chosen, list.is_open) = (lines[list.selected].item, false) }
    if ui.is_pressed(:escape) { list.is_open = false }
  })

  if chosen is some(id) { app.select_item(id) }
}

fn quit_dialog(edit app: App, write: fn(edit App)) {
  ui.dialog("quit", "This plan hasn't been written", () => {
    if offer('w', "write it and quit") {
      app.is_confirming_quit = false
      write(edit app)
      if not app.has_unwritten_plan() { ui.quit() }
    }

    if offer('x', "throw it away and quit") { ui.quit() }
    key_line("Esc", "keep working")
    if ui.is_pressed(:escape) { app.is_confirming_quit = false }
  })
}

fn prompt_dialog(edit app: App) {
  edit prompt = app.prompt else return
  var is_submitted = false, is_canceled = false
  ui.dialog("prompt", prompt.kind.title, width: :fixed(width), () => {
    is_submitted = ui.text_input("answer", edit prompt.text)
    if ui.has_changed("answer", prompt.text) { prompt.problem = "" }
    if prompt.problem.is_empty() {
      ui.label("Enter accept   Esc cancel   Ctrl-U clear", style: ui.theme().muted)
    } else {
      ui.label(prompt.problem, style: ui.theme().error)
    }

    is_canceled = ui.is_pressed(:escape)
  })

  if is_submitted { app.submit_prompt() }
  if is_canceled { app.prompt = none }
}

fn collision_dialog(edit app: App, question: Question) {
  offers: List<(Char, Choice, Text)> = [
    ('g', :place(:merge), "merge the two folders"),
    ('k', :place(:keep_both), "keep both, this one as {question.numbered_name.text}"),
    ('s', :swap, "swap them, so that each takes the other's place"),
    ('l', :skip, "leave it where it is"),
    ('a', :keep_all, "for all that remain: merge folders, and keep both of the rest"),
  ]

  ui.dialog("collision", "That name is taken", width: :fixed(width), () => {
    ui.label("Arriving:  {short_path(question.arriving_path)}")
    ui.label("There now: {short_path(question.existing_path)}")
    ui.label("")
    var chosen: Choice? = none
    for (key, choice, text) in offers {
      if app.staging.allows(choice) and offer(key, text) { chosen = choice }
    }

    if offer('r', "rename the one that's arriving") { app.ask(:rename_incoming) }
    if offer('e', "rename the one that's there") { app.ask(:rename_existing) }
    key_line("Esc", "cancel this whole edit")
    if ui.is_pressed(:escape) { app.cancel_edit() }
    if chosen is some(choice) { app.settle(choice) }
  })
}

// Keeps the end of the path, which has the name that collides.
fn short_path(path: Str) -> Text { unicode.truncate_start(path, width - 15) }

// Lists a key, and returns true when it's pressed.
fn offer(key: Char, text: Str) -> Bool {
  key_line("{key}", text)
  ui.is_pressed(:char(key))
}

fn key_line(key: Str, text: Str, key_width: Int = 5) {
  key_run = Run { text: unicode.pad_end(key, key_width), style: Style { color: :cyan, bold: true } }
  ui.styled_text([key_run, Run { text }], wraps: false)
}
