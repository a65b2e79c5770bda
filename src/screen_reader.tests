// Reads the outline and the plan back from the text of a screen, as the keeper would. It calls none
// of the program's code. The two panels have to be side by side, with room for all of their rows.
import ./model_drive { Entry }
import ./steps { Step }

// What the arrow before a name says.
pub type Fold = open | closed | has_nothing

pub data DrawnRow { entry: Entry, fold: Fold }

// Returns the lines inside a panel. The left one is number 0.
fn panel_lines(screen: Str, panel: Int) -> List<Text> {
  cells = screen.lines().filter_map(line => line.split_text("│").get(1 + 2 * panel))
  cells.map(cell => Text(cell.trim_end())).filter(cell => cell != "")
}

fn joined(folder: Str, name: Str) -> Text {
  if folder == "" { name } else { "{folder}/{name}" }
}

// Returns the rows below the top folder. Each one's path comes from the indents alone. Its origin
// is what the row says, or else follows from its folder's.
pub fn read_outline(screen: Str) -> List<DrawnRow> {
  lines = panel_lines(screen, 0)
  expect lines[0] == " ▾ ./"

  var rows = List<DrawnRow>()
  var around: List<Entry> = [Entry { path: "", is_folder: true, origin: "" }]
  for line in lines[1..] {
    fold: Fold = if line.contains("▾") {
      :open
    } else if line.contains("▸") {
      :closed
    } else {
      :has_nothing
    }

    // The first column is for the mark. Each level takes two more, and so does the arrow.
    indented = line[1..].replace("▾", " ").replace("▸", " ")
    label = indented.trim_start()
    depth = (indented.size - label.size) / 2 - 1
    expect 1 <= depth <= around.size
    around.truncate(depth)
    folder = copy around[depth - 1]

    (shown_name, note) = label.cut_text("  ")
    name = shown_name.trim_suffix("/")
    origin: Text? = match note {
      none => joined(folder.origin else panic("{name} has moved, and doesn't say so"), name)
      some("(new)") => none
      some(text) => text.strip_prefix("← ") else panic("{text} isn't an origin")
    }

    entry = Entry { path: joined(folder.path, name), is_folder: shown_name.ends_with("/"), origin }
    around.push(entry)
    rows.push(DrawnRow { entry, fold })
  }

  rows
}

pub fn read_plan(screen: Str) -> List<Step> {
  var plan = List<Step>()
  for line in panel_lines(screen, 1) {
    (number, some(rest)) = line.trim_start().cut(' ') else panic("{line} has no number")
    expect number.to_int() == plan.size + 1
    (verb, some(padded)) = rest.cut(' ') else panic("{line} has no path")
    plan.push(match (verb, padded.trim_start().cut_text(" → ")) {
      ("make", (path, none)) => :make_folder(path.trim_suffix("/"))
      ("remove", (path, none)) => :remove_folder(path.trim_suffix("/"))
      ("move", (from, some(to))) => :move(from, to)
      else => panic("{line} isn't a step")
    })
  }

  expect screen.contains("Plan: {plan.size} step")
  plan
}
