// Checks the folder that --out names, before there's any work to lose. It has to suit the system,
// and also the `may edit` line in package.stet, which is enforced only when a file is written.
import file_details
import io
import system { Setting }

pub type NeedsRealPath {}

// Fails unless `output.write` may use this folder, or could make one there.
pub fn check(folder: Setting) {
  names = folder.split_settings("/")
  var so_far: Setting = if folder.starts_with("/") { "/" } else { "." }
  for at, name in names {
    so_far = so_far.join_path(name)
    path: Path = "{so_far}"

    // What's missing is made, unless the path goes back out of it.
    if not io.exists(path) and not names[at..].any(later => later == "..") { return }
    stat = io.stat(path) else fail io.error(path, :missing)
    if stat.kind is not :folder { fail io.error(path, :not_folder) }
  }

  // package.stet lists the working folder's plans by name, so any way to those will do.
  if not io.is_same_file("{folder}", ".") and is_reached_from_inside(folder) {
    fail NeedsRealPath {}
  }
}

// A `may edit` line doesn't trust a link that's inside the very folder that it leads to. So the
// folder is both the place that a link mustn't be in, and the first route to look along.
fn is_reached_from_inside(folder: Setting) -> Bool { follows_link_in("{folder}", route: folder) }

// Returns true if the route, or that of any link on it, goes through a link inside the folder.
fn follows_link_in(folder: Path, route: Str) -> Bool {
  var above: Text = if route.starts_with("/") { "/" } else { "./" }
  for name in route.split('/') {
    if name is "" | "." { continue }
    item = system.any_path("{above}{name}")
    if io.stat_no_follow(item)?.kind is some(:link) {
      if io.is_within(system.any_path(above), folder) { return true }
      target = file_details.link_target(item).utf8_lossy()
      onward: Text = if target.starts_with("/") { target } else { "{above}{target}" }
      if follows_link_in(folder, onward) { return true }
    }

    above.add("{name}/")
  }

  false
}
