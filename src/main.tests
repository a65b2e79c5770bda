// These tests run the real main on a fake terminal and disk. Time is simulated.
import sockets { FakeSignals }
import system { FakeDisk, FakeEnv, FakeLog, FakeStdin, FakeStdout }
import unix { FakeTerminal }

fn disk_with_listing() -> FakeDisk {
  var disk = FakeDisk.new()
  disk.files["drive.txt"] = copy "Photos/cat.jpg\nnotes.txt\n".bytes
  disk
}

with Env = FakeEnv { vars: Map(), arguments: ["drive.txt"] },
  Fs, Disk, FileInfo, FileControl = disk_with_listing(),
  Log = FakeLog.new(),
  Signals = FakeSignals.new(),
  Stdin = FakeStdin { input: [], stays_open: true },
  Stdout, Console = FakeStdout.new(),
  Terminal = FakeTerminal.new()

test "it shows the listing, and q puts the terminal back" {
  run_as_written()  // If the q were lost, the program would rightly keep running.
  Stdin.after(1s, "q")
  expect main() == 0 and Terminal.mode is :normal
  expect Stdout.out.contains("notes.txt")
}

test "Ctrl-C isn't a success" {
  run_as_written()
  Stdin.after(1s, "\x03")
  expect main() == 130
}

test "the terminal is put back after SIGTERM" {
  run_as_written()
  Signals.after(1s, :term)
  _ = main()
  expect Terminal.mode is :normal and Signals.exit_signal == :term
}

test "it says so if there's no terminal" {
  Terminal.attached = false
  expect main() == 1 and Log.lines.any(line => line.contains("can't use the terminal"))
}

test "a listing that's wrong or missing is reported" {
  run_as_written()
  Fs.files["drive.txt"] = copy "a\nA\n".bytes
  expect main() == 1 and Log.lines == ["reorg: line 2: A collides with a"]
  Fs.files.clear()
  expect main() == 1 and Log.lines[1].contains("can't read the listing")
}
