// These tests run the real main on a fake terminal and disk. Time is simulated.
import sockets { FakeSignals }
import system { FakeDisk, FakeEnv, FakeLog, FakeStdin, FakeStdout }
import unix { FakeTerminal }
import ./samples { shown }
import ./steps { Step }

fn disk_with_listing() -> FakeDisk {
  var disk = FakeDisk.new()
  disk.files["drive.txt"] = copy "Photos/cat.jpg\nnotes.txt\n".bytes
  disk
}

with Env = FakeEnv { vars: Map(), arguments: ["drive.txt"] },
  Fs, Disk, FileInfo, FileControl = disk_with_listing(),
  Log = FakeLog.new(),
  Signals = FakeSignals.new(),
  Stdin = FakeStdin { input: [], stays_open: true },
  Stdout, Console = FakeStdout.new(),
  Terminal = FakeTerminal.new()

test "it shows the listing, and q puts the terminal back" {
  run_as_written()  // If the q were lost, the program would rightly keep running.
  Stdin.after(1s, "q")
  expect main() == 0 and Terminal.mode is :normal
  expect Stdout.out.contains("notes.txt")
}

test "Ctrl-C isn't a success" {
  run_as_written()
  Stdin.after(1s, "\x03")
  expect main() == 130
}

test "the terminal is put back after SIGTERM" {
  run_as_written()
  Signals.after(1s, :term)
  _ = main()
  expect Terminal.mode is :normal and Signals.exit_signal == :term
}

test "it says so if there's no terminal" {
  Terminal.attached = false
  expect main() == 1 and Log.lines.any(line => line.contains("can't use the terminal"))
}

test "a listing that's wrong or missing is reported" {
  run_as_written()
  Fs.files["drive.txt"] = copy "a\nA\n".bytes
  expect main() == 1 and Log.lines == ["reorg: line 2: A collides with a"]
  Fs.files.clear()
  expect main() == 1 and Log.lines[1].contains("can't read the listing")
}

// Moves notes.txt into Photos.
const an_edit = "\x1b[B\x1b[Bm\x1b[Am"
const its_plan: List<Step> = [:move("notes.txt", "Photos/notes.txt")]

fn steps_in(path: Str) -> List<Step> { script.parse(Fs.files[path].utf8_lossy()) }

test "w writes a plan and its undo, and leaves earlier ones alone" {
  run_as_written()
  Fs.files["undo-1.sh"] = copy "precious".bytes
  Stdin.after(1s, "w{an_edit}wq")
  expect main() == 0 and Stdout.out.ends_with("wrote plan-2.sh and undo-2.sh\n")
  expect steps_in("plan-2.sh") == its_plan
  expect steps_in("undo-2.sh") == [:move("Photos/notes.txt", "notes.txt")]
  expect Fs.files["undo-1.sh"] == "precious" and Fs.files.size == 4
}

test "with nothing changed, w writes nothing, and q doesn't ask" {
  run_as_written()
  Stdin.after(1s, "w")
  Stdin.after(2s, "q")
  expect main() == 0 and Stdout.out.contains("nothing has changed, so there's no plan")
  expect Fs.files.size == 1
}

test "on quitting, the plan is written to --out or thrown away" {
  run_as_written()
  Env.arguments = ["drive.txt", "--out", "plans"]
  Stdin.after(1s, "{an_edit}qx")
  expect main() == 0 and Fs.files.size == 1
  Stdin.after(1s, "{an_edit}qw")
  expect main() == 0 and steps_in("plans/plan-1.sh") == its_plan
}

test "an --out that's a file, or is below one, is refused at the start" {
  run_as_written()
  out = each("drive.txt", "drive.txt/plans")
  Env.arguments = ["drive.txt", "--out", out]
  expect main() == 1 and Stdout.out == ""
  expect Log.lines == ["reorg: can't write plans in {out}: \"./drive.txt\": it isn't a folder"]
}

test "a plan that can't be written keeps the program open" {
  run_as_written()
  Fs.free_bytes = 0
  Stdin.after(1s, "{an_edit}qw")
  Stdin.after(2s, "\x03")
  expect main() == 1 and Stdout.out.contains("can't write the plan") and Fs.files.size == 1
}

test "a hangup writes the plan, without the edit that was waiting on a collision" {
  run_as_written()
  Fs.files["drive.txt"] = copy "Photos/b\nnotes.txt\nz/a\nz/b".bytes
  Stdin.after(1s, "\x1b[Fm\x1b[H\x1b[Bm\x1b[Fg\x1b[H\x1b[Bg")
  Signals.after(2s, :hup)
  _ = main()
  expect Stdout.out.contains("That name is taken") and steps_in("plan-1.sh") == its_plan
}

test "a resumed plan can be added to, and still starts from the listing" {
  run_as_written()
  Stdin.after(1s, "{an_edit}\x1b[Hnnew\rwq")
  expect main() == 0

  Env.arguments = ["drive.txt", "--resume", "plan-1.sh"]
  Stdin.after(1s, "q")
  expect main() == 0 and not Fs.files.has("plan-2.sh")
  Stdin.after(1s, "\x1b[Bdr2\rwq")
  expect main() == 0
  expect steps_in("plan-2.sh")
    == [:move("Photos", "Photos2"), :move("notes.txt", "Photos2/notes.txt")]

  Fs.files["drive.txt"] = copy "Photos/".bytes
  expect main() == 1
  expect Log.lines == [
    "reorg: can't resume: step 1 doesn't fit this listing: notes.txt doesn't exist",
    "reorg: to fit the plan to this listing, give --carry in place of --resume",
  ]
}

test "a file that isn't a plan can't be resumed" {
  run_as_written()
  Env.arguments = ["drive.txt", "--resume", "drive.txt"]
  expect main() == 1 and Log.lines == ["reorg: can't resume: that file isn't a plan"]
}

test "nor can a plan that has lost its end" {
  run_as_written()
  Stdin.after(1s, "{an_edit}wq")
  expect main() == 0

  Fs.files["cut.sh"] = copy Fs.files["plan-1.sh"].utf8_lossy().trim_suffix("es.txt\n").bytes
  Env.arguments = ["drive.txt", "--resume", "cut.sh"]
  Stdin.after(1s, "q")
  expect main() == 1 and Log.lines == ["reorg: can't resume: that plan is incomplete"]
}

fn merges_in(path: Str) -> List<Text> {
  merges = SavedPlan(Fs.files[path].utf8_lossy()).memory.merges
  merges.map(merge => "{merge.source}>{merge.target}")
}

const merge_first_into_second = "\x1b[H\x1b[Bg\x1b[Bg"

fn list_drive(paths: Str) { Fs.files["drive.txt"] = copy paths.replace(" ", "\n").bytes }

// Runs the program on this listing, and types the keys. Returns its exit code.
fn carry_to(paths: Str, plan: Str, keys: Str) -> u8 {
  list_drive(paths)
  Env.arguments = ["drive.txt", "--carry", plan]
  Stdout.out.clear()
  Stdin.after(1s, keys)
  main()
}

fn tree_after(plan: Str) -> Text {
  shown(steps.replay(listing.parse(Fs.files["drive.txt"]), steps_in(plan)))
}

test "a plan remembers its merges, and keeps them when it's resumed or carried over" {
  run_as_written()
  list_drive("A/2019/a B/2019/b C/c")
  Stdin.after(1s, "{merge_first_into_second}gwq")
  expect main() == 0 and merges_in("plan-1.sh") == ["A>B", "A/2019>B/2019"]

  Env.arguments = ["drive.txt", "--resume", "plan-1.sh"]
  Stdin.after(1s, "q")
  expect main() == 0
  Stdin.after(1s, "{merge_first_into_second}wq")
  expect main() == 0 and merges_in("plan-2.sh") == ["A>C", "A/2019>C/2019", "B>C"]

  fresh = "A/2019/a B/2019/b C/c A/n1 A/2019/n2"
  result = "C/ C/2019/ C/2019/a C/2019/b C/2019/n2 C/c C/n1"
  expect carry_to(fresh, "plan-2.sh", "\rwq") == 0 and tree_after("plan-3.sh") == result
  expect carry_to("{fresh} A/n3", "plan-3.sh", "\rqw") == 0
  expect tree_after("plan-4.sh") == "{result} C/n3"

  Env.arguments = ["drive.txt", "--resume", "plan-4.sh"]
  Stdin.after(1s, "wq")
  expect main() == 0 and merges_in("plan-5.sh") == merges_in("plan-2.sh")
}

fn save_earlier_plan(lines: [Str]) {
  head = "#!/bin/sh\nname=plan-1.sh opposite=undo-1.sh step_count={lines.size}\n"
  Fs.files["plan-1.sh"] = copy "{head}\n# The steps\n{lines.join("\n")}\n".bytes
}

test "a plan from an earlier version carries over with no merges known" {
  run_as_written()
  save_earlier_plan(["move Tmp/a Keep/a", "remove_folder Tmp"])
  expect carry_to("Keep/ Tmp/a Tmp/b", "plan-1.sh", "\rwq") == 0
  expect steps_in("plan-2.sh") == [:move("Tmp/a", "Keep/a")] and Stdout.out.contains("Tmp/ is kept")
}

test "Ctrl-C writes a plan that has been carried over, but not one that's waiting on a question" {
  run_as_written()
  save_earlier_plan(["move a.doc Archive/a.doc", "move b.doc Archive/b.doc"])
  expect carry_to("Archive/B.DOC a.doc b.doc", "plan-1.sh", "\x03") == 130 and Fs.files.size == 2
  expect carry_to("Archive/B.DOC a.doc b.doc", "plan-1.sh", "k\x03") == 130
  expect tree_after("plan-2.sh") == "Archive/ Archive/B.DOC Archive/a.doc Archive/b (2).doc"
}

test "a plan that's incomplete, or that fits no listing, can't be carried over" {
  run_as_written()
  Stdin.after(1s, "{an_edit}wq")
  expect main() == 0
  _ = Fs.files["plan-1.sh"].pop()
  expect carry_to("notes.txt", "plan-1.sh", "") == 1 and Stdout.out == ""

  save_earlier_plan(["move a b", "move a c"])
  expect carry_to("a", "plan-1.sh", "") == 1 and Stdout.out == ""
  expect Log.lines == [
    "reorg: can't carry over: that plan is incomplete",
    "reorg: can't carry over: step 2 fits no listing: a doesn't exist",
  ]
}

test "a plan can't be both resumed and carried over" {
  run_as_written()
  save_earlier_plan(["move notes.txt a"])
  Env.arguments = ["drive.txt", "--resume", "plan-1.sh", "--carry", "plan-1.sh"]
  expect main() == 2 and Stdout.out == ""
}

test "only the plan's own record, beside it, brings the warning" {
  run_as_written()
  Env.arguments = ["drive.txt", "--out", "plans"]
  Stdin.after(1s, "{an_edit}wq")
  expect main() == 0

  own = SavedPlan(Fs.files["plans/plan-1.sh"].utf8_lossy()).record_name else panic("it has one")
  record = each("plans/{own}", own, "plans/record-1-0000000000000000.txt")
  Fs.files[record] = []
  expect carry_to("Photos/ notes.txt", "plans/plan-1.sh", "\rqx") == 0
  expect Stdout.out.contains("has been started") == (record == "plans/{own}")
}

// A plan as it was written before its shell code was rearranged. Of that code, this has just the
// lines that could be mistaken for the script's settings.
const plan_with_earlier_code = """
  #!/bin/sh
  # Rearranges a folder in 2 steps, which are listed at the end.
  # undo-1.sh reverses it. To run it: sh plan-1.sh TOP_FOLDER [FIRST_STEP]
  name=plan-1.sh opposite=undo-1.sh step_count=2
  is_undo=false record_name=record-1-5f0c1d2e3a4b6978.txt
    print_copy | LC_ALL=C grep -Fx "is_undo=$is_undo record_name=$record_name" >/dev/null &&
    run_awk -v step="$first" -v step_count="$step_count" '

  # For reorg --carry
  # merged HR Staff

  # The steps
  move HR/pay.xls Staff/pay.xls
  remove_folder HR

  """

test "a plan with earlier shell code is resumed, and carried over with its merges and its record" {
  run_as_written()
  Fs.files["plan-1.sh"] = copy plan_with_earlier_code.bytes
  Fs.files["record-1-5f0c1d2e3a4b6978.txt"] = []
  list_drive("HR/pay.xls Staff/list.doc")
  Env.arguments = ["drive.txt", "--resume", "plan-1.sh"]
  Stdin.after(1s, "q")
  expect main() == 0 and Stdout.out.contains("Plan: 2 steps")

  expect carry_to("HR/pay.xls Staff/list.doc HR/new.doc", "plan-1.sh", "\rwq") == 0
  expect steps_in("plan-2.sh").size == 3
  drawn = Stdout.out.utf8_lossy()
  (_, some(below)) = drawn.cut_text("has been started") else panic("there's no warning")
  expect below.contains("HR/new.doc followed a merge to Staff/new.doc")
}

test "b goes by the listing that was given with --resume or --carry" {
  run_as_written()
  list_drive("Archive/ a.doc b.doc")
  Stdin.after(1s, "/a.doc\r  \x1b[H\x1b[Bmwq")
  expect main() == 0 and steps_in("plan-1.sh").size == 2

  // If q didn't ask first, w would come too late.
  Env.arguments = ["drive.txt", "--resume", "plan-1.sh"]
  Stdin.after(1s, "/b.doc\rbqw")
  expect main() == 0 and steps_in("plan-2.sh") == [:move("a.doc", "Archive/a.doc")]

  expect carry_to("Archive/ a.doc b.doc c.doc", "plan-1.sh", "/b.doc\rbwq") == 0
  expect tree_after("plan-3.sh") == "Archive/ Archive/a.doc b.doc c.doc"
  expect steps_in("plan-3.sh").size == 1
}
