import ./name { Name }
import ./samples { move_path, tree_of }

const a_pair = Pair { number: 1, id: 0 }

fn moved() -> (Tree, Tree) {
  first = tree_of("a/f g")
  var last = first
  move_path(edit last, "g", "a/it's here")
  (first, last)
}

test "a script names its opposite and their record, and ends in its steps" {
  (first, last) = moved()
  scripts = make(first, last, [:move("g", "a/it's here")], Pair { number: 3, id: 255 })
  expect scripts.plan.contains("\nname=plan-3.sh opposite=undo-3.sh step_count=1\n")
  expect scripts.undo.contains("\nname=undo-3.sh opposite=plan-3.sh step_count=1\n")
  expect scripts.plan.contains("\nis_undo=false record_name=record-3-00000000000000ff.txt\n")
  expect scripts.undo.contains("\nis_undo=true record_name=record-3-00000000000000ff.txt\n")
  expect SavedPlan(scripts.plan).record_name == "record-3-00000000000000ff.txt"
  expect scripts.plan.ends_with("# The steps\nmove g {shlex.quote("a/it's here")}\n")
  expect scripts.undo.ends_with("# The steps\nmove {shlex.quote("a/it's here")} g\n")
}

test "no script is made of a plan that's unsafe, or that leads somewhere else" {
  (first, last) = moved()
  wrong: List<List<Step>> = [
    [],
    [:move("g", "a/f")],
    [:move("g", "a/It's here")],
    [:move("a/f", "a/it's here"), :move("g", "a/f")],
  ]

  for plan in wrong { expect make(first, last, plan, a_pair) fails FailedCheck {} }
}

test "the check looks at the undo script too" {
  (first, last) = moved()
  scripts = make(first, last, [:move("g", "a/it's here")], a_pair)
  expect not leads_there_and_back(
    Scripts { ..scripts, undo: render([], a_pair, :undo) },
    first,
    last,
  )
}

fn expect_read_back(path: Str) {
  plan: List<Step> = [:make_folder(path), :move(path, "x/{path}"), :remove_folder(path)]
  memory = Memory {
    merges: [Merge { source: path, target: "" }, Merge { source: "x", target: path }],
    moved_folders: [path],
  }

  script = render(plan, a_pair, :plan, memory)
  expect parse(script) == plan and SavedPlan(script).memory == memory
}

test "any name is read back as it was written" (text: Text) {
  valid = Name.parse(text) catch _ { return }
  expect_read_back(valid.text)
}

test "so are names that mean something to a shell" {
  expect_read_back(each("#a", "$'x'", "a\\", "Icon\r", " ", "# The steps", "`x`; \"y\""))
}

test "other text isn't a plan" {
  expect parse(
    each("", "move a b\n", "\n# The steps\nrm a\n", "\n# The steps\nmove 'a b\n")
  ) fails NotAPlan {}
}

fn expect_only_whole_is_read(script: Str, plan: [Step]) {
  expect parse(script) == plan
  for size in 0..script.size { expect parse(script.first_bytes(size)) fails _ }
}

test "no script is read once it has lost its end, wherever it was cut" {
  path = each("a", "it's é", "a # b", "step_count=0")
  plan: List<Step> = [:make_folder(path), :move("b", "{path}/b"), :remove_folder("c")]
  count = each(1..=3)
  memory = Memory { merges: [Merge { source: "c", target: path }], moved_folders: ["b"] }
  script = render(plan[..count], a_pair, :plan, each(Memory {}, memory))
  expect_only_whole_is_read(script, plan[..count])
}

test "a plan from an earlier version is read if it's whole" {
  earlier = """
    #!/bin/sh
    # Rearranges a folder in 3 steps, which are listed at the end.
    # undo-1.sh reverses it. To run it: sh plan-1.sh TOP_FOLDER [FIRST_STEP]
    name=plan-1.sh opposite=undo-1.sh step_count=3
    set -u

    # The steps
    move a reorg-temp-1
    move b a
    move reorg-temp-1 b

    """

  expect SavedPlan(earlier).memory == Memory {} and SavedPlan(earlier).record_name is none
  expect_only_whole_is_read(earlier, [
    :move("a", "reorg-temp-1"),
    :move("b", "a"),
    :move("reorg-temp-1", "b"),
  ])
}
