// Writes a plan and its undo. Each pair gets a new number, since an earlier plan may have been run,
// and then its undo is the only way back.
import clock
import io
import ./memory { Memory }
import ./script { Pair, Scripts }
import ./steps { Step }
import ./tree { Tree }

// Returns the pair's number.
pub fn write(folder: Path, first: Tree, last: Tree, plan: [Step], memory: Memory) -> Int {
  // Nothing is saved but a safe plan that gives the last tree, and a safe undo that gives the
  // first.
  claim before save_pair(_, _, scripts) { script.are_right(scripts, first, last) }
  claim never uses io.save_new except [save_pair]

  // It reports a number only if it has saved that pair.
  claim if succeeds { save_pair(number: result) returned _ }

  io.make_folders(folder)
  id = clock.random_id(Int.max_value())
  var number = next_number(io.list_names(folder))
  loop {
    // Another run may have taken this number since the folder was listed.
    scripts = script.make(first, last, plan, Pair { number, id }, memory)
    save_pair(folder, number, scripts) catch io.Error { reason: :exists, .. } {
      number += 1
      continue
    }

    return number
  }
}

// The undo goes first, so that a plan is never there without it.
fn save_pair(folder: Path, number: Int, scripts: Scripts) {
  claim before io.save_new(_, text, _) {
    text == scripts.undo.bytes
      or (text == scripts.plan.bytes
        and any io.save_new(_, saved, _) returned _ { saved == scripts.undo.bytes })
  }

  claim if succeeds {
    any io.save_new(_, saved, _) returned _ { saved == scripts.plan.bytes }
  }

  io.save_new("{folder}/{script.undo_name(number)}", scripts.undo)
  io.save_new("{folder}/{script.plan_name(number)}", scripts.plan)
}

fn next_number(names: [Text]) -> Int { Int(names.filter_map(number_in).max() else 0) + 1 }

// The folder may be on a drive that ignores capitalization.
fn number_in(file_name: Text) -> u32? {
  lower = file_name.lower_ascii()
  rest = try (lower.strip_prefix("plan-") else lower.strip_prefix("undo-"))
  u32.of(try (try rest.strip_suffix(".sh")).to_int())
}

expect next_number([]) == 1
expect next_number(["Plan-3.SH"]) == 4
expect next_number(["plan-2.sh", "undo-10.sh", "plan-99.txt", "plan-x.sh", "notes"]) == 11
