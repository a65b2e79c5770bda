// Writes a plan and its undo. Each pair gets a new number, since an earlier plan may have been run,
// and then its undo is the only way back.
import clock
import file_details
import io
import system { Setting }
import ./memory { Memory }
import ./script { Pair, Scripts }
import ./steps { Step }
import ./tree { Tree }

pub type NeedsRealPath {}

// Fails unless this is a folder that the limits let `write` use, or it could make one there.
pub fn check_folder(folder: Setting) {
  names = folder.split_settings("/")
  var so_far: Setting = if folder.starts_with("/") { "/" } else { "." }
  for at, name in names {
    so_far = so_far.join_path(name)
    path: Path = "{so_far}"

    // What's missing is made, unless the path goes back out of it.
    if not io.exists(path) and not names[at..].any(later => later == "..") { return }
    stat = io.stat(path) else fail io.error(path, :missing)
    if stat.kind is not :folder { fail io.error(path, :not_folder) }
  }

  // The limits list the working folder's plans by name, so any way to those will do.
  if not io.is_same_file("{folder}", ".") and follows_link_in("{folder}", folder) {
    fail NeedsRealPath {}
  }
}

// The limits don't trust a link that's inside the very folder that it leads to.
fn follows_link_in(folder: Path, path: Str) -> Bool {
  var above: Text = if path.starts_with("/") { "/" } else { "./" }
  for name in path.split('/') {
    if name is "" | "." { continue }
    item = system.any_path("{above}{name}")
    if io.stat_no_follow(item)?.kind is some(:link) {
      if io.is_within(system.any_path(above), folder) { return true }
      target = file_details.link_target(item).utf8_lossy()
      onward: Text = if target.starts_with("/") { target } else { "{above}{target}" }
      if follows_link_in(folder, onward) { return true }
    }

    above.add("{name}/")
  }

  false
}

// Returns the pair's number.
pub fn write(folder: Path, first: Tree, last: Tree, plan: [Step], memory: Memory) -> Int {
  // Nothing is saved but a safe plan that gives the last tree, and a safe undo that gives the
  // first.
  claim before save_pair(_, _, scripts) { script.are_right(scripts, first, last) }
  claim never uses io.save_new except [save_pair]

  // It reports a number only if it has saved that pair.
  claim if succeeds { save_pair(number: result) returned _ }

  io.make_folders(folder)
  id = clock.random_id(Int.max_value())
  var number = next_number(io.list_names(folder))
  loop {
    // Another run may have taken this number since the folder was listed.
    scripts = script.make(first, last, plan, Pair { number, id }, memory)
    save_pair(folder, number, scripts) catch io.Error { reason: :exists, .. } {
      number += 1
      continue
    }

    return number
  }
}

// The undo goes first, so that a plan is never there without it.
fn save_pair(folder: Path, number: Int, scripts: Scripts) {
  claim before io.save_new(_, text, _) {
    text == scripts.undo.bytes
      or (text == scripts.plan.bytes
        and any io.save_new(_, saved, _) returned _ { saved == scripts.undo.bytes })
  }

  claim if succeeds {
    any io.save_new(_, saved, _) returned _ { saved == scripts.plan.bytes }
  }

  io.save_new("{folder}/{script.undo_name(number)}", scripts.undo)
  io.save_new("{folder}/{script.plan_name(number)}", scripts.plan)
}

fn next_number(names: [Text]) -> Int { Int(names.filter_map(number_in).max() else 0) + 1 }

// The folder may be on a drive that ignores capitalization.
fn number_in(file_name: Text) -> u32? {
  lower = file_name.lower_ascii()
  rest = try (lower.strip_prefix("plan-") else lower.strip_prefix("undo-"))
  u32.of(try (try rest.strip_suffix(".sh")).to_int())
}

expect next_number([]) == 1
expect next_number(["Plan-3.SH"]) == 4
expect next_number(["plan-2.sh", "undo-10.sh", "plan-99.txt", "plan-x.sh", "notes"]) == 11
