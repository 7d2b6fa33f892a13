// Undo and Redo, which go through the plans that this tab has had on its desk.
import extra/undo
import ../rules/logbook { Plan }

var steps = undo.History<Plan>.new()
pub live can_undo = @steps.can_undo()
pub live can_redo = @steps.can_redo()

// The plan that the steps lead up to, and whether a slider is still making the last of them.
// Whatever changes the steps replaces this whole, and so ends any slide but its own.
data Latest { plan: Plan, is_sliding: Bool = false }

var latest: Latest? = none
pub live is_sliding = @latest?.is_sliding == true

pub fn record(from: Plan, to: Plan) {
  if to != from { @steps.record(from) }
  @latest = Latest { plan: to }
}

// However many days a slider passes through, Undo takes it back in one step.
pub fn record_slide(from: Plan, to: Plan) {
  if not @is_sliding { @steps.record(from) }
  @latest = Latest { plan: to, is_sliding: true }
}

pub fn finish_sliding() {
  if edit @latest is some(step) { step.is_sliding = false }
}

pub type Way = back | forward

// Returns the plan that's a step away, if there is one.
pub fn retrace(way: Way, from: Plan) -> Plan? {
  var plan = copy from
  has_moved = match way {
    :back => @steps.undo(edit plan)
    :forward => @steps.redo(edit plan)
  }

  @latest = Latest { plan }
  if has_moved { plan } else { none }
}

pub fn forget() {
  @steps.clear()
  @latest = none
}

// Once another tab has changed the plan, Undo would erase that tab's work.
pub fn forget_unless_at(saved: Plan) {
  if @latest?.plan != saved { forget() }
}
