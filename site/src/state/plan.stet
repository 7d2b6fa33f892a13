// The plan that the page shows, all that follows from it, and the ways to change it.
import ../rules/journal { journal }
import ../rules/logbook { Plan }
import ../rules/marks { marks }
import ../rules/rig { Kind, Part, Rig, most_parts }
import ../rules/scale { Scale }
import ../rules/voyage { Start, Voyage }
import ./desk
import ./history { Way }
import ./sailing

// A duck at sea keeps its own plan, whatever another tab saves.
pub live draft = sailing.launched_plan else desk.draft

pub live rig = @draft.rig
pub live start = @draft.start
pub live voyage = Voyage(@rig, @start)
pub live entries = journal(@voyage)
pub live chart_marks = marks(@voyage)
pub live scale = Scale(@voyage)
pub live has_room = @rig.parts.size < most_parts

pub live puzzle = desk.errand.puzzle()
pub live goal = @puzzle?.goal
pub live meets_goal = @goal is some(wanted) and wanted.is_met_by(@voyage)

pub fn add_part(kind: Kind) {
  if @has_room { refit(@rig.with_part(Part { kind })) }
}

pub fn remove_part(at: Int) { refit(@rig.without(at)) }

pub fn replace_part(at: Int, part: Part) { refit(@rig.with_replaced(at, part)) }

pub fn slide_part(at: Int, part: Part) {
  plan = Plan { start: @start, rig: @rig.with_replaced(at, part) }
  history.record_slide(@draft, plan)
  desk.save_draft(plan)
}

pub fn refit(new_rig: Rig) { redraft(Plan { start: @start, rig: new_rig }) }

pub fn start_from(new_start: Start) { redraft(Plan { start: new_start, rig: @rig }) }

fn redraft(plan: Plan) {
  history.record(@draft, plan)
  desk.save_draft(plan)
}

// A plan from a link, the album or an errand's answer comes this way, so that the old one is kept.
pub fn swap_in(plan: Plan) {
  history.record(@draft, plan)
  desk.save_setting_aside(plan)
}

pub fn undo_change() { retrace(:back) }

pub fn redo_change() { retrace(:forward) }

fn retrace(way: Way) {
  if history.retrace(way, @draft) is some(plan) { desk.save_draft(plan) }
}
