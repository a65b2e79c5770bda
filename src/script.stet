// A plan as a shell script, with one step on each line. The drive may have changed since it was
// listed, so the script looks before each step, and stops at one that isn't safe.
import shlex
import ./drive
import ./memory { Memory, Merge }
import ./steps { Step }
import ./tree { Tree }

const prologue: [u8] = embed "prologue.sh"

// What a plan remembers comes before its steps, so a plan that has all of those has all of that.
const memory_heading = "\n# For reorg --carry\n"
const steps_heading = "\n# The steps\n"

pub data Scripts { plan: Text, undo: Text }

// A plan and its undo. A later pair may get the same number, so their record goes by the id too.
pub data Pair { number: Int, id: Int }

// All that --resume and --carry read from a plan. One from an earlier version may remember nothing,
// and keep no record.
pub data SavedPlan { steps: List<Step>, memory: Memory, record_name: Text? }

type Role = plan | undo

pub type NotAPlan {}
pub type Incomplete {}
pub type FailedCheck {}

pub fn plan_name(number: Int) -> Text { "plan-{number}.sh" }

pub fn undo_name(number: Int) -> Text { "undo-{number}.sh" }

// As `parse` reads them, the plan safely gives the last tree, and the undo safely gives the first.
pub spec fn are_right(scripts: Scripts, first: Tree, last: Tree) -> Bool {
  parse(scripts.plan) returns plan
    and parse(scripts.undo) returns undo
    and drive.leads(first, plan, last)
    and drive.leads(last, undo, first)
}

// Both scripts are read back and replayed, so a fault in the planner can't reach the drive.
pub fn make(
  first: Tree,
  last: Tree,
  plan: [Step],
  pair: Pair,
  memory: Memory = Memory {},
) -> Scripts {
  claim if succeeds { are_right(result, first, last) }

  scripts = Scripts {
    plan: render(plan, pair, :plan, memory),
    undo: render(steps.undo_of(plan), pair, :undo),
  }

  if not leads_there_and_back(scripts, first, last) { fail FailedCheck {} }
  scripts
}

fn leads_there_and_back(scripts: Scripts, first: Tree, last: Tree) -> Bool {
  claim result == are_right(scripts, first, last)

  there = steps.replay(first, parse(scripts.plan)) catch _ { return false }
  if not steps.is_same_layout(there, last) { return false }
  undo = parse(scripts.undo) catch _ { return false }
  proof drive.plan_goes_by_paths(there, last, undo)
  back = steps.replay(there, undo) catch _ { return false }
  steps.is_same_layout(back, first)
}

fn render(plan: [Step], pair: Pair, role: Role, memory: Memory = Memory {}) -> Text {
  (name, opposite) = match role {
    :plan => (plan_name(pair.number), undo_name(pair.number))
    :undo => (undo_name(pair.number), plan_name(pair.number))
  }

  var text = """
    #!/bin/sh
    # Rearranges a folder in {plan.size.with_noun("step", "steps")}, which are listed at the end.
    # {opposite} reverses it. To run it: sh {name} TOP_FOLDER [FIRST_STEP]
    name={name} opposite={opposite} step_count={plan.size}
    is_undo={role is :undo} record_name=record-{pair.number}-{pair.id.hex(16)}.txt

    """

  text.add(prologue.utf8() else panic("prologue.sh is ASCII"))
  if memory != Memory {} { text.add(memory_heading) }
  for merge in memory.merges {
    text.add("# merged {shlex.quote(merge.source)} {shlex.quote(merge.target)}\n")
  }

  for path in memory.moved_folders { text.add("# folder {shlex.quote(path)}\n") }
  text.add(steps_heading)
  for step in plan {
    text.add(match step {
      :make_folder(path) => "make_folder {shlex.quote(path)}\n"
      :move(from, to) => "move {shlex.quote(from)} {shlex.quote(to)}\n"
      :remove_folder(path) => "remove_folder {shlex.quote(path)}\n"
    })
  }

  text
}

// A script's text, cut apart. All but the steps comes from its head, which is what's above them.
type Sections {
  // Every version of this program has written the count. A list that was written by hand has none.
  step_count: Int?,
  record_name: Str?,
  memory_lines: Str,
  step_lines: Str,
}

fn Sections.new(script: Str) -> Sections {
  (head, some(step_lines)) = script.cut_text(steps_heading) else fail NotAPlan {}
  step_count = setting(head, "step_count")?.to_int()
  if step_count is not none and not script.ends_with("\n") { fail Incomplete {} }
  Sections {
    step_count,
    record_name: setting(head, "record_name"),
    memory_lines: head.cut_text(memory_heading).1 else "",
    step_lines,
  }
}

// Returns the value of a variable that `render` sets at the end of a line.
fn setting(head: Str, variable: Str) -> Str? {
  (_, rest) = head.cut_text(" {variable}=")
  (try rest).cut('\n').0
}

fn Sections.steps(self) -> List<Step> {
  var plan = List<Step>()
  for line in @step_lines.split('\n') {
    words = shlex.split(line, skip_comments: true) else fail NotAPlan {}
    match words {
      [] => {}
      ["make_folder", path] => plan.push(:make_folder(path))
      ["move", from, to] => plan.push(:move(from, to))
      ["remove_folder", path] => plan.push(:remove_folder(path))
      else => fail NotAPlan {}
    }
  }

  if @step_count is some(stated) and plan.size < stated { fail Incomplete {} }
  plan
}

fn Sections.memory(self) -> Memory {
  var memory = Memory {}
  for line in @memory_lines.split('\n') {
    words = shlex.split(line) else continue
    match words {
      ["#", "merged", source, target] => memory.merges.push(Merge { source, target })
      ["#", "folder", path] => memory.moved_folders.push(path)
      else => {}  // It's an ordinary comment.
    }
  }

  memory
}

// Reads just the steps, which are all that the check before writing looks at.
pub fn parse(script: Str) -> List<Step> { Sections(script).steps() }

pub fn SavedPlan.new(script: Str) -> SavedPlan {
  sections = Sections(script)
  SavedPlan {
    steps: sections.steps(),
    memory: sections.memory(),
    record_name: sections.record_name,
  }
}
