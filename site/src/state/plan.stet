// The voyage that's on the desk, and the logbook that it's saved in.
import storage
import extra/undo
import widgets/dialog
import widgets/toasts
import ../rules/errands { Errand }
import ../rules/journal { journal }
import ../rules/logbook { Logbook, Plan, SetAside }
import ../rules/marks { marks }
import ../rules/rig { Kind, Part, Rig, most_parts }
import ../rules/scale { Scale }
import ../rules/voyage { Start, Voyage }

live saved = storage.slot("logbook", Logbook(), on.outside_change: forget_stale_steps())
pub live logbook = @saved.value

// The slot keeps the unreadable text, and moves it to "logbook.unread" at the next save.
task report_unreadable {
  run while @saved.is_unreadable

  toasts.show(
    "Your saved logbook couldn't be read, so a new one has been started.",
    kind: :warning,
    duration: 0s,
  )
}

// Each tab turns to its own errand, but an errand's draft is the same in every tab.
pub var errand = @logbook.last_errand

// The plan that the duck was launched with, which no change to the logbook can reach.
var at_sea: Plan? = none
pub live is_launched = @at_sea is not none
pub live draft = @at_sea else @logbook.draft_for(@errand)

// Whether the duck at sea has been logged. Its last day may be shown again, after a later voyage.
var is_logged = false

var history = undo.History<Plan>.new()
pub live can_undo = @history.can_undo()
pub live can_redo = @history.can_redo()

// The draft that the history leads up to.
var last_saved: Plan? = none

// Whether the latest step of the history is a slider's drag that's still going on.
pub var is_sliding = false

pub live rig = @draft.rig
pub live start = @draft.start
pub live voyage = Voyage(@rig, @start)
pub live entries = journal(@voyage)
pub live chart_marks = marks(@voyage)
pub live scale = Scale(@voyage)
pub live has_room = @rig.parts.size < most_parts

pub live puzzle = @errand.puzzle()
pub live goal = @puzzle?.goal
pub live meets_goal = @goal is some(wanted) and wanted.is_met_by(@voyage)

pub fn cast_off() { @at_sea = @draft }

pub fn call_back() { (@at_sea, @is_logged) = (none, false) }

pub fn turn_to(chosen: Errand) {
  @errand = chosen
  forget_steps()
  @saved.change(book => book.last_errand = chosen)
}

pub fn add_part(kind: Kind) {
  if @has_room { refit(@rig.with_part(Part { kind })) }
}

pub fn remove_part(at: Int) { refit(@rig.without(at)) }

pub fn replace_part(at: Int, part: Part) { refit(@rig.with_replaced(at, part)) }

// However many days a slider passes through, Undo takes it back in one step.
pub fn slide_part(at: Int, part: Part) {
  if not @is_sliding { @history.record(@draft) }
  @is_sliding = true
  save_draft(Plan { start: @start, rig: @rig.with_replaced(at, part) })
}

pub fn finish_sliding() { @is_sliding = false }

pub fn refit(new_rig: Rig) { redraft(Plan { start: @start, rig: new_rig }) }

pub fn start_from(new_start: Start) { redraft(Plan { start: new_start, rig: @rig }) }

fn redraft(plan: Plan) {
  record_step_to(plan)
  save_draft(plan)
}

// This is the only way for another file to put a whole plan on the desk.
pub fn swap_in(plan: Plan) {
  record_step_to(plan)
  current = @errand
  @last_saved = plan
  if @saved.change(book => book.swap_in(current, plan)) {
    toasts.show("The rig that was here has been set aside, at the back of the album.")
  }
}

pub action ask_to_discard(unwanted: SetAside) {
  skip if running

  is_sure = await dialog.confirm(
    "Discard this rig for good?",
    detail: "{unwanted.in_words()}.",
    accept: "Discard it",
    decline: "Keep it",
    is_destructive: true,
  )
  if is_sure { @saved.change(book => book.discard(unwanted)) }
}

pub fn undo_change() {
  var plan = copy @draft
  if @history.undo(edit plan) { save_draft(plan) }
  finish_sliding()
}

pub fn redo_change() {
  var plan = copy @draft
  if @history.redo(edit plan) { save_draft(plan) }
  finish_sliding()
}

fn record_step_to(plan: Plan) {
  if plan != @draft { @history.record(@draft) }
  finish_sliding()
}

fn forget_steps() {
  @history.clear()
  finish_sliding()
}

// Once another tab has changed this draft, Undo would erase that tab's work.
fn forget_stale_steps() {
  if @last_saved != @logbook.draft_for(@errand) { forget_steps() }
}

fn save_draft(plan: Plan) {
  current = @errand
  @last_saved = plan
  @saved.change(book => book.revise(current, plan))
}

pub fn log_arrival() {
  if @is_logged { return }
  @is_logged = true
  (current, plan, beach, met_goal) = (@errand, @draft, @voyage.beach, @meets_goal)
  @saved.change(book => book.log_arrival(current, plan, beach, met_goal))
}
