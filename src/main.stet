// reorg LISTING
//
// Plans how to rearrange the files in a listing, without touching them.
import cli
import io
import screen_io { ScreenIo }
import system
import terminal
import extra/term_ui as ui
import ./app { App }
import ./listing
import ./tree { Tree }
import ./view

// Plans how to rearrange the files and folders in LISTING, which has a path on each line.
data Options { listing: cli.File }

Options is cli.Cli { listing as "LISTING" }

// Why the program can't go on, in a line or more.
type Failure { lines: List<Text> }

// How long the program has to finish after a signal such as SIGTERM.
const time_to_stop = 5s

// Takes over the terminal, runs the view until it ends, and then puts the terminal back.
fn run_on_screen(edit app: App) -> ui.Ending {
  (ending, received) = terminal.full_screen(time_to_stop, screen => with ScreenIo = screen.io() {
    ui.run(edit app, (edit draft, edit provider) => with ui.View = edit provider {
      view.show(edit draft)
    })
  })

  // If a signal stopped the program, it exits by that signal once main has returned.
  if received is some(signal) { Signals.exit_with_signal(signal) }
  ending
}

fn load(path: Path) -> Tree {
  bytes = io.read(path) catch e { fail Failure { lines: ["can't read the listing: {e}"] } }
  listing.parse(bytes) catch invalid {
    fail Failure {
      lines: invalid.problems.map(problem => "line {problem.line_number}: {problem.message}"),
    }
  }
}

fn run(options: Options) -> u8 {
  var app = App.new(load(options.listing.path()))
  ending = run_on_screen(edit app) catch e {
    fail Failure { lines: ["can't use the terminal: {e}"] }
  }

  match ending {
    :quit => 0
    :interrupted => 130  // as a shell reports Ctrl-C
  }
}

fn main() -> u8 {
  options = cli.read<Options>("reorg") catch e { return cli.report(e) }
  run(options) catch failure {
    for line in failure.lines { Log.line("reorg: {system.unquoted_line(line)}") }
    1
  }
}
