// The voyage that's on the desk, and the logbook that it's saved in.
import storage
import widgets/dialog
import widgets/toasts
import ../rules/errands { Errand }
import ../rules/journal { journal }
import ../rules/logbook { Logbook, Plan, SetAside }
import ../rules/marks { marks }
import ../rules/rig { Kind, Part, Rig, most_parts }
import ../rules/scale { Scale }
import ../rules/voyage { Start, Voyage }
import ./history { Way }

live saved = storage.slot("logbook", Logbook(), on.outside_change: forget_stale_steps())
pub live logbook = @saved.value

// The slot keeps the unreadable text, and moves it to "logbook.unread" at the next save.
task report_unreadable {
  run while @saved.is_unreadable

  toasts.show(
    "Your saved logbook couldn't be read, so a new one has been started.",
    kind: :warning,
    duration: 0s,
  )
}

// Each tab turns to its own errand, but an errand's draft is the same in every tab.
pub var errand = @logbook.last_errand

// The plan that the duck was launched with, which no change to the logbook can reach.
var at_sea: Plan? = none
pub live is_launched = @at_sea is not none
pub live draft = @at_sea else @logbook.draft_for(@errand)

// Whether the duck at sea has been logged. Its last day may be shown again, after a later voyage.
var is_logged = false

pub live rig = @draft.rig
pub live start = @draft.start
pub live voyage = Voyage(@rig, @start)
pub live entries = journal(@voyage)
pub live chart_marks = marks(@voyage)
pub live scale = Scale(@voyage)
pub live has_room = @rig.parts.size < most_parts

pub live puzzle = @errand.puzzle()
pub live goal = @puzzle?.goal
pub live meets_goal = @goal is some(wanted) and wanted.is_met_by(@voyage)

pub fn cast_off() { @at_sea = @draft }

pub fn call_back() { (@at_sea, @is_logged) = (none, false) }

pub fn turn_to(chosen: Errand) {
  @errand = chosen
  history.forget()
  @saved.change(book => book.last_errand = chosen)
}

pub fn add_part(kind: Kind) {
  if @has_room { refit(@rig.with_part(Part { kind })) }
}

pub fn remove_part(at: Int) { refit(@rig.without(at)) }

pub fn replace_part(at: Int, part: Part) { refit(@rig.with_replaced(at, part)) }

pub fn slide_part(at: Int, part: Part) {
  plan = Plan { start: @start, rig: @rig.with_replaced(at, part) }
  history.record_slide(@draft, plan)
  save_draft(plan)
}

pub fn refit(new_rig: Rig) { redraft(Plan { start: @start, rig: new_rig }) }

pub fn start_from(new_start: Start) { redraft(Plan { start: new_start, rig: @rig }) }

fn redraft(plan: Plan) {
  history.record(@draft, plan)
  save_draft(plan)
}

// This is the only way for another file to put a whole plan on the desk.
pub fn swap_in(plan: Plan) {
  history.record(@draft, plan)
  current = @errand
  if @saved.change(book => book.swap_in(current, plan)) {
    toasts.show("The rig that was here has been set aside, at the back of the album.")
  }
}

pub action ask_to_discard(unwanted: SetAside) {
  skip if running

  is_sure = await dialog.confirm(
    "Discard this rig for good?",
    detail: "{unwanted.in_words()}.",
    accept: "Discard it",
    decline: "Keep it",
    is_destructive: true,
  )
  if is_sure { @saved.change(book => book.discard(unwanted)) }
}

pub fn undo_change() { retrace(:back) }

pub fn redo_change() { retrace(:forward) }

fn retrace(way: Way) {
  if history.retrace(way, @draft) is some(plan) { save_draft(plan) }
}

fn forget_stale_steps() { history.forget_unless_at(@logbook.draft_for(@errand)) }

fn save_draft(plan: Plan) {
  current = @errand
  @saved.change(book => book.revise(current, plan))
}

pub fn log_arrival() {
  if @is_logged { return }
  @is_logged = true
  (current, plan, beach, met_goal) = (@errand, @draft, @voyage.beach, @meets_goal)
  @saved.change(book => book.log_arrival(current, plan, beach, met_goal))
}
