import sim
import system { FakeDisk }
import tasks
import ./samples { move_path, tree_of }

fn disk_with_earlier_plan() -> FakeDisk {
  var disk = FakeDisk.new()
  for name in ["plan-1.sh", "undo-1.sh"] { disk.files["plans/{name}"] = copy "precious".bytes }
  disk
}

with Fs, Disk, FileInfo, FileControl = disk_with_earlier_plan()

// Writes a plan that renames "a".
fn write_rename(to: Str) -> Int {
  first = tree_of("a")
  var last = copy first
  move_path(edit last, "a", to)
  write("plans", first, last, [:move("a", to)], Memory {})
}

fn steps_in(name: Str) -> List<Step>? {
  script.parse((try Fs.files.get("plans/{name}")).utf8_lossy())
}

// The earlier pair is as it was, and each later plan is whole and has its own undo beside it.
fn expect_only_pairs() {
  expect Fs.files["plans/plan-1.sh"] == "precious" and Fs.files["plans/undo-1.sh"] == "precious"
  for number in 2..20 {
    plan = steps_in("plan-{number}.sh") else continue
    [:move("a", to)] = plan else panic("plan {number} isn't one that was written")
    expect steps_in("undo-{number}.sh") == [:move(to, "a")]
  }
}

test "a power cut never leaves a plan without its undo" {
  Disk.power_loss_after = each(0..14)
  was_written = (write_rename("b") == 2) catch _ { false }
  Disk.restart(each(0..10))
  expect_only_pairs()
  if was_written { expect steps_in("plan-2.sh") == [:move("a", "b")] }
}

test "nor does a crash or a failing disk" {
  simulate(() => sim.with_crashes(() => {
    _ = write_rename("b") catch _ { 0 }
  }))

  expect_only_pairs()
}

test "runs that write to one folder at once each get a pair of their own" {
  names: List<Text> = ["b", "c", "d"]
  numbers = simulate(only: [], () => tasks.map(names, to => write_rename(to)))

  expect_only_pairs()
  for at, number in numbers {
    expect steps_in("plan-{number}.sh") == [:move("a", names[at])]
  }
}

test "no file that's in the folder already keeps a plan from being written" {
  Fs.ignores_case = each(false, true)
  other = "plans/{each("plan", "undo", "PLAN", "UNDO")}-{each("2", "02", "4294967295", "x")}.sh"
  Fs.files[other] = copy "precious".bytes
  for to in ["b", "c"] {
    number = write_rename(to)
    expect steps_in("plan-{number}.sh") == [:move("a", to)]
    expect steps_in("undo-{number}.sh") == [:move(to, "a")]
  }

  expect Fs.files[other] == "precious"
}

test "two runs that are stopped at the same moment both keep their work" {
  names: List<Text> = ["b", "c"]
  expect simulate(only: [], () => tasks.map(names, to => write_rename(to))).sorted() == [2, 3]
}
