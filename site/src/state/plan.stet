// The voyage that's on the desk, and the logbook that it's saved in.
import storage
import extra/undo
import ../rules/errands { Errand }
import ../rules/journal { journal }
import ../rules/logbook { Logbook, Plan }
import ../rules/marks { marks }
import ../rules/rig { Kind, Part, Rig, most_parts }
import ../rules/voyage { Start, Voyage }

live saved = storage.slot("logbook", Logbook {})
pub live logbook = @saved.value

// These belong to this tab, so that another tab can't change the rig of a duck that's at sea.
pub var errand = @logbook.last_errand
pub var draft = @logbook.draft_for(@errand)

var history = undo.History<Plan>.new()
pub live can_undo = @history.can_undo()
pub live can_redo = @history.can_redo()

// Whether the latest step of the history is a slider's drag that's still going on.
var is_sliding = false

pub live rig = @draft.rig
pub live start = @draft.start
pub live voyage = Voyage(@rig, @start)
pub live entries = journal(@voyage)
pub live chart_marks = marks(@voyage)
pub live has_room = @rig.parts.size < most_parts

pub live puzzle = @errand.puzzle()
pub live goal = @puzzle?.goal
pub live meets_goal = @goal is some(wanted) and wanted.is_met_by(@voyage)

pub fn turn_to(chosen: Errand) {
  @errand = chosen
  @draft = @logbook.draft_for(chosen)
  @history.clear()
  @is_sliding = false
  @saved.change(book => book.last_errand = chosen)
}

pub fn add_part(kind: Kind) {
  if @has_room { refit(@rig.with_part(Part { kind })) }
}

pub fn remove_part(at: Int) { refit(@rig.without(at)) }

pub fn replace_part(at: Int, part: Part) { refit(@rig.with_replaced(at, part)) }

// However many days a slider passes through, Undo takes it back in one step.
pub fn slide_part(at: Int, part: Part) {
  if not @is_sliding { @history.record(@draft) }
  @is_sliding = true
  @draft.rig = @rig.with_replaced(at, part)
  save_draft()
}

pub fn finish_sliding() { @is_sliding = false }

pub fn refit(new_rig: Rig) { redraft(Plan { start: @start, rig: new_rig }) }

pub fn start_from(new_start: Start) { redraft(Plan { start: new_start, rig: @rig }) }

pub fn redraft(plan: Plan) {
  @history.change(edit @draft, it => it = plan)
  finish_sliding()
  save_draft()
}

pub fn undo_change() {
  @history.undo(edit @draft)
  finish_sliding()
  save_draft()
}

pub fn redo_change() {
  @history.redo(edit @draft)
  finish_sliding()
  save_draft()
}

fn save_draft() {
  (current, plan) = (@errand, @draft)
  @saved.change(book => book.drafts[current] = plan)
}

pub fn log_arrival() {
  (current, plan, beach, met_goal) = (@errand, @draft, @voyage.beach, @meets_goal)
  @saved.change(book => book.log_arrival(current, plan, beach, met_goal))
}
