// The state of the interface, and what the keeper can do to it. It knows nothing about the screen.
import ./collision { Choice, Placement }
import ./differences { Difference }
import ./history { Merges }
import ./job { Ending }
import ./listing { was_listed }
import ./memory { Merge }
import ./name { Name }
import ./outline { Outline }
import ./planner { Plan }
import ./sketch { Sketch }
import ./staging { Outcome, Staging }
import ./tree { Id, Place, Refusal, Tree, top }

pub data Notice { text: Text = "", is_problem: Bool = false }

pub table PromptKind | title: Str {
  rename             | "Rename"
  new_folder         | "New folder"
  find               | "Find a name"
  rename_incoming    | "Rename the one that's arriving"
  rename_existing    | "Rename the one that's there"
}

// `problem` says why the last answer was refused.
pub data Prompt { kind: PromptKind, text: Text, problem: Text = "" }

pub data DifferenceList {
  lines: Frozen<List<Difference>>,
  selected: Size = 0,
  is_open: Bool = false,
}

// The plan that was written last, and a line that says where, if that was in this session.
type Written { plan: Frozen<Plan>, merges: Frozen<List<Merge>>, report: Text? = none }

// The screen copies this at every key, so whatever grows with the listing is frozen.
pub type App {
  pub readonly first: Frozen<Tree>,
  pub readonly staging: Frozen<Staging>,
  // While an edit waits on a collision, this is still the plan from before it.
  pub readonly plan: Frozen<Plan>,
  written: Written,
  pub readonly outline: Outline,
  pub readonly marks: Set<Id> = Set(),
  // The marks that the edit in progress is using.
  used_marks: Set<Id> = Set(),
  pub prompt: Prompt? = none,
  last_search: Text = "",
  // It's none until a plan has been carried over.
  pub differences: DifferenceList? = none,
  is_carrying_started_plan: Bool = false,
  pub is_showing_help: Bool = false,
  pub is_confirming_quit: Bool = false,
  pub notice: Notice = Notice {},
}
  // Neither the rows nor the plan can fall behind the tree.
  claim @outline.shows(@staging.tree())
  claim if @staging.question() is none {
    @plan.value == planner.plan(@first.value, @staging.tree())
  }

// `last` is `first`, or what an earlier session's plan makes of it, with these merges.
pub fn App.new(take first: Tree, take last: Tree, take merges: Merges = Map()) -> App {
  plan = Frozen.of(planner.plan(first, last))
  written = Written { plan, merges: Frozen.of(memory.by_path(first, last, merges)) }
  outline = Outline(last)
  App { first: Frozen.of(first), staging: Frozen.of(Staging(last, merges)), plan, written, outline }
}

pub fn App.tree(self) -> read Tree { @staging.tree() }

pub fn App.select_row(edit self, row: Size) { @outline.select_row(row) }

pub fn App.open_selected(edit self) { @outline.open_selected(@staging.tree()) }

pub fn App.close_selected(edit self) { @outline.close_selected(@staging.tree()) }

// The selected folder, or the one that the selected file is in.
fn App.current_folder(self) -> Id {
  id = @outline.selected_id()
  if @tree().kind(id) is :folder { id } else { @tree().parent(id) }
}

pub fn App.refuse(edit self, reason: Str) { @notice = Notice { text: reason, is_problem: true } }

// Every change to the tree goes through here, so that the rows, the plan and the marks follow it.
inline fn App.change_tree<R: Owned, E>(
  edit self,
  action: nonblocking fn(edit Staging) -> R fails E,
) -> R {
  answer = @staging.edit_value(action)
  follow_tree(edit @outline, edit @plan, @first.value, @staging.value)
  @unmark_removed_folders()
  answer
}

// It takes the fields, since an App that has fallen behind can't be passed to anything.
fn follow_tree(edit outline: Outline, edit plan: Frozen<Plan>, first: Tree, staging: Staging) {
  outline.refresh(staging.tree())
  if staging.question() is none { plan = Frozen.of(planner.plan(first, staging.tree())) }
}

fn App.unmark_removed_folders(edit self) { @marks.retain(id => @staging.tree().is_present(id)) }

// Runs an edit, or the next part of one.
inline fn App.stage<E>(edit self, action: nonblocking fn(edit Staging) -> Outcome fails E) {
  match @change_tree(action) {
    :collided => @notice = Notice {}
    :ended(ending) => @end_edit(ending)
  }
}

// Starts an edit that uses up the marks. They come back if it's refused or canceled.
inline fn App.stage_with_marks(
  edit self,
  action: nonblocking fn(edit Staging) -> Outcome fails Refusal,
) {
  @used_marks = replace(edit @marks, Set())
  @stage(action) catch refusal {
    @restore_marks()
    fail refusal
  }
}

fn App.restore_marks(edit self) { @marks.add_all(replace(edit @used_marks, Set())) }

// Each edit that isn't refused or canceled ends here, after the answer to its last question.
fn App.end_edit(edit self, take ending: Ending) {
  Ending { title, to_select, differences: found } = take ending
  @used_marks.clear()
  @notice = Notice { text: title else "nothing changed" }
  if to_select is some(id) { @select_item(id) }
  if take found is some(lines) { @show_differences(lines) }
}

// Goes on to the next row, so that holding the key marks a run of items.
pub fn App.toggle_mark(edit self) {
  id = @outline.selected_id()
  if id == top { return @refuse(Refusal.is_top.message) }
  if not @marks.add(id) { @marks.retain(marked => marked != id) }
  if @outline.selected + 1 < @outline.rows.size { @outline.select_row(@outline.selected + 1) }
  @notice = Notice {}
}

pub fn App.clear_marks(edit self) {
  @marks.clear()
  @notice = Notice {}
}

pub type Transfer = move | merge

// Takes what's marked to the current folder. If nothing is marked, it marks the selected item, so
// that one key both picks up and puts down.
pub fn App.transfer(edit self, how: Transfer) {
  if @marks.is_empty() { return @pick_up(how) }
  (ids, folder) = (@marks.keys(), @current_folder())
  @stage_with_marks(staging => match how {
    :move => staging.move(ids, folder)
    :merge => staging.merge(ids, folder)
  }) catch refusal {
    return @refuse(refusal.message)
  }

  @outline.reveal_item(@staging.tree(), folder)
  @open_selected()
}

fn App.pick_up(edit self, how: Transfer) {
  id = @outline.selected_id()
  if id == top { return @refuse(Refusal.is_top.message) }
  if how is :merge and @tree().kind(id) is :file { return @refuse(Refusal.not_folder.message) }
  @marks.add(id)
  @notice = Notice { text: "select the folder to {how.name} it into, and press the same key again" }
}

pub fn App.remove_selected(edit self) {
  id = @outline.selected_id()
  @stage(staging => staging.remove_folder(id)) catch refusal { @refuse(refusal.message) }
}

// Puts back what's marked, or else the selected item.
pub fn App.put_back(edit self) {
  ids: List<Id> = if @marks.is_empty() { [@outline.selected_id()] } else { @marks.keys() }
  first = copy @first
  @stage_with_marks(staging => staging.put_back(first.value, ids)) catch refusal {
    @refuse(refusal.message)
  }
}

// With nothing to undo or redo, failing with this spares working out the plan again.
type NoEdit {}

pub fn App.undo(edit self) {
  title = @change_tree(staging => staging.undo() else fail NoEdit {}) catch _ {
    return @refuse("nothing to undo")
  }

  @notice = Notice { text: "undone: {title}" }
}

pub fn App.redo(edit self) {
  title = @change_tree(staging => staging.redo() else fail NoEdit {}) catch _ {
    return @refuse("nothing to redo")
  }

  @notice = Notice { text: "redone: {title}" }
}

pub fn App.settle(edit self, choice: Choice) {
  // allow(slow-guard): it only walks up from one item, once for each key.
  @stage(staging => staging.settle(choice))
}

// This has to be the first edit of the listing.
pub fn App.carry(edit self, sketch: Sketch, was_started: Bool) {
  @is_carrying_started_plan = was_started
  @stage(staging => staging.carry(sketch))
}

fn App.show_differences(edit self, take lines: List<Difference>) {
  summary: Str = if lines.is_empty() { "nothing differed" } else { "c lists what differed" }
  @notice = Notice { text: "carried the plan over, and {summary}" }
  if @is_carrying_started_plan {
    lines.insert(0, Difference { text: differences.started_warning })
  }

  is_open = not lines.is_empty()
  @differences = DifferenceList { lines: Frozen.of(lines), is_open }
}

pub fn App.reopen_differences(edit self) {
  edit list = @differences else return
  if list.lines.is_empty() {
    @notice = Notice { text: "nothing differed" }
  } else {
    list.is_open = true
  }
}

// Does nothing if the item isn't in the tree now.
pub fn App.select_item(edit self, id: Id) {
  if @tree().is_present(id) { @outline.reveal_item(@staging.tree(), id) }
}

pub fn App.cancel_edit(edit self) {
  @restore_marks()
  @change_tree(staging => staging.cancel())
  @notice = Notice { text: "canceled, so nothing changed" }
}

pub fn App.ask(edit self, kind: PromptKind) {
  id = @outline.selected_id()
  text: Text = match kind {
    :rename if id == top => return @refuse(Refusal.is_top.message)
    :rename => @tree().name(id).text
    :new_folder => ""
    :find => @last_search
    :rename_incoming | :rename_existing => {
      question = @staging.question() else panic("only a collision asks this")
      is_incoming = kind is :rename_incoming
      if is_incoming { question.collision.place.name.text } else { question.existing_name.text }
    }
  }

  @prompt = Prompt { kind, text }
}

// If the answer is refused, the prompt stays, and says why.
pub fn App.submit_prompt(edit self) {
  prompt = @prompt.take() else return
  @answer(prompt.kind, prompt.text) catch e {
    problem: Text = match e {
      name.Problem(problem) => problem.message
      Refusal(refusal) => refusal.message
    }

    @prompt = Prompt { ..prompt, problem }
  }
}

fn App.answer(edit self, kind: PromptKind, text: Str) {
  match kind {
    :rename => {
      (id, to) = (@outline.selected_id(), Name.parse(text))
      @stage(staging => staging.rename(id, to))
    }
    :new_folder => {
      place = Place { folder: @current_folder(), name: Name.parse(text) }
      removed = @removed_folder_at(place)
      @stage(staging => staging.make_folder(place, removed))
      made = @tree().occupant(place) else panic("it has just been made")
      @outline.reveal_item(@staging.tree(), made)
    }
    :find => {
      @last_search = text
      @notice = Notice {}
      if not @outline.find_next(@staging.tree(), text) { @refuse("no name contains {text}") }
    }
    :rename_incoming => @settle_by_name(:rename_incoming(Name.parse(text)))
    :rename_existing => @settle_by_name(:rename_existing(Name.parse(text)))
  }
}

// Returns the listing's folder that had this place, if it has been removed. Bringing that back
// spares the plan from removing a folder only to make it again.
fn App.removed_folder_at(self, place: Place) -> Id? {
  if not was_listed(@first.value, place.folder) { return none }
  id = try @first.occupant(place)
  if @tree().is_present(id) { none } else { id }
}

fn App.settle_by_name(edit self, placement: Placement) {
  if not @staging.allows(:place(placement)) { fail Refusal.taken }
  @settle(:place(placement))
}

fn App.merges(self) -> List<Merge> { memory.by_path(@first.value, @tree(), @staging.merges()) }

pub fn App.has_unwritten_plan(self) -> Bool {
  not @plan.steps.is_empty() and (@written.plan != @plan or @written.merges.value != @merges())
}

pub fn App.note_written(edit self, report: Str) {
  @written = Written { plan: @plan, merges: Frozen.of(@merges()), report }
  @notice = Notice { text: report }
}

pub fn App.last_written(self) -> Text? { @written.report }
