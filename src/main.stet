// reorg LISTING [--out FOLDER] [--resume PLAN | --carry PLAN]
//
// Plans how to rearrange the files in a listing, without touching them.
import cli
import io
import screen_io { ScreenIo }
import sockets
import system
import terminal
import unix { SignalKind }
import extra/term_ui as ui
import ./app { App }
import ./listing
import ./memory { Memory }
import ./output
import ./output_folder
import ./script { SavedPlan }
import ./sketch { Sketch }
import ./steps
import ./tree { Tree }
import ./view

// Plans how to rearrange the files and folders in LISTING, which has a path on each line.
data Options {
  listing: cli.File,
  out: cli.File?,     // write plans here, and not in the working folder
  resume: cli.File?,  // go on editing a plan that was written for this listing
  carry: cli.File?,   // fit a plan that was written for an earlier listing to this one
} where resume is none or carry is none, "--resume and --carry can't be given together"

Options is cli.Cli {
  listing as "LISTING", out as "--out FOLDER", resume as "--resume PLAN", carry as "--carry PLAN"
}

// Why the program can't go on, in a line or more.
type Failure { lines: List<Text> }

// The program changes no file but by making new ones, and only `output.write` does that.
claim never uses files except [files.read, io.make_folders, io.save_new]
claim never uses io.save_new except [output.write]

// The limits can't name the folder that a plan is in, so this says what may read instead.
claim never uses files.read except [load, read_plan, is_beside, output_folder.check, output.write]

// How long the view has to end after a signal such as SIGTERM.
const time_to_stop = 5s

fn write_plan(edit app: App, folder: Path) {
  remembered = Memory.of(app.first.value, app.tree(), app.staging.merges())
  number = output.write(folder, app.first.value, app.tree(), app.plan.steps, remembered) catch e {
    reason: Text = match e {
      io.Error(problem) => "{problem}"
      script.FailedCheck(_) => "it failed its check, which is a bug in this program"
    }

    fail Failure { lines: ["can't write the plan: {reason}"] }
  }

  app.note_written("wrote {script.plan_name(number)} and {script.undo_name(number)}")
}

fn write_on_screen(edit app: App, folder: Path) {
  if app.plan.steps.is_empty() { return app.refuse("nothing has changed, so there's no plan") }
  write_plan(edit app, folder) catch failure { app.refuse(failure.lines.join(" ")) }
}

// Takes over the terminal, runs the view until it ends, and then puts the terminal back. If a
// signal ended it, this returns that too.
fn run_on_screen(edit app: App, folder: Path) -> (ui.Ending, SignalKind?) {
  terminal.full_screen(time_to_stop, screen => with ScreenIo = screen.io() {
    ui.run(edit app, (edit draft, edit provider) => with ui.View = edit provider {
      view.show(edit draft, (edit current) => write_on_screen(edit current, folder))
    })
  }) catch e {
    fail Failure { lines: ["can't use the terminal: {e}"] }
  }
}

// Ctrl-C or a dropped connection shouldn't cost an afternoon's work.
fn keep_work(edit app: App, folder: Path) {
  app.cancel_edit()
  if app.has_unwritten_plan() { write_plan(edit app, folder) }
}

fn load(path: Path) -> Tree {
  bytes = io.read(path) catch e { fail Failure { lines: ["can't read the listing: {e}"] } }
  listing.parse(bytes) catch invalid {
    fail Failure {
      lines: invalid.problems.map(problem => "line {problem.line_number}: {problem.message}"),
    }
  }
}

// `action` is what it's read for, in a message's words.
fn read_plan(path: Path, action: Str) -> SavedPlan {
  SavedPlan(io.read_text(path)) catch e {
    reason: Text = match e {
      io.Error(problem) => "{problem}"
      script.NotAPlan(_) => "that file isn't a plan"
      script.Incomplete(_) => "that plan is incomplete"
    }

    fail Failure { lines: ["can't {action}: {reason}"] }
  }
}

// A plan is also the record of a session's work, so nothing else has to be saved.
fn resume(take first: Tree, path: Path) -> App {
  plan = read_plan(path, "resume")
  last = steps.replay(first, plan.steps) catch bad {
    fail Failure {
      lines: [
        "can't resume: step {bad.number} doesn't fit this listing: {bad.reason}",
        "to fit the plan to this listing, give --carry in place of --resume",
      ],
    }
  }

  merges = memory.by_id(first, last, plan.memory.merges)
  App(first, last, merges)
}

// If the plan is reached by a link, this looks beside the plan itself, as the script does.
fn is_beside(plan: Path, name: Str) -> Bool {
  // A pipe isn't in any folder.
  real_path = io.real_path(plan) catch io.Error { reason: :missing, .. } { return false }
  folder = system.any_path("{real_path.cut_last('/').0}/")
  io.exists("{folder}/{name}")
}

fn carry(take fresh: Tree, path: Path) -> App {
  plan = read_plan(path, "carry over")
  sketch = Sketch(plan.steps, plan.memory) catch bad {
    fail Failure { lines: ["can't carry over: step {bad.number} fits no listing: {bad.reason}"] }
  }

  was_started = (plan.record_name is some(name) and is_beside(path, name)) catch e {
    fail Failure { lines: ["can't look for the plan's record: {e}"] }
  }

  var app = App(fresh, fresh)
  app.carry(sketch, was_started)
  app
}

// No key chooses another folder, so a bad one has to be found before there's work to lose.
fn check_out(out: cli.File) {
  output_folder.check(out.setting()) catch e {
    reason: Text = match e {
      io.Error(problem) => "{problem}"
      output_folder.NeedsRealPath(_) =>
        "it's reached by a link that's inside it, so give its real path"
    }

    fail Failure { lines: ["can't write plans in {out.text()}: {reason}"] }
  }
}

fn open(options: Options) -> App {
  first = load(options.listing.path())
  if options.resume is some(plan) { return resume(first, plan.path()) }
  if options.carry is some(plan) { return carry(first, plan.path()) }
  App(first, first)
}

fn run(options: Options) -> u8 {
  // Asking to exit by a signal starts a countdown, which a write to a slow disk might not beat.
  claim before output.write(_, _, _, _, _) { Signals.exit_with_signal never called }

  if options.out is some(out) { check_out(out) }
  var app = open(options)
  folder: Path = options.out?.path() else "."

  // The screen catches these signals itself. Any that come after it would cut the last write short.
  (ending, received) = sockets.ignore_signals([:int, :term, :hup], () => {
    stop = run_on_screen(edit app, folder)
    if stop.0 is :interrupted { keep_work(edit app, folder) }
    stop
  })

  // If a signal stopped the program, it exits by that signal once main has returned.
  if received is some(signal) { Signals.exit_with_signal(signal) }
  if app.last_written() is some(report) { Console.print(report) }
  match ending {
    :quit => 0
    :interrupted => 130  // as a shell reports Ctrl-C
  }
}

fn main() -> u8 {
  options = cli.read<Options>("reorg") catch e { return cli.report(e) }
  run(options) catch failure {
    for line in failure.lines { Log.line("reorg: {system.unquoted_line(line)}") }
    1
  }
}
