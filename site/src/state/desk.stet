// The logbook that the browser saves, and the errand that this tab has it open at.
import storage
import widgets/dialog
import widgets/toasts
import ../rules/errands { Errand }
import ../rules/logbook { Logbook, Plan, SetAside }
import ../rules/places { Beach }
import ./history

live saved = storage.slot("logbook", Logbook(), on.outside_change: forget_stale_steps())
pub live logbook = @saved.value

// The slot keeps the unreadable text, and moves it to "logbook.unread" at the next save.
task report_unreadable {
  run while @saved.is_unreadable

  toasts.show(
    "Your saved logbook couldn't be read, so a new one has been started.",
    kind: :warning,
    duration: 0s,
  )
}

// Each tab turns to its own errand, but an errand's draft is the same in every tab.
pub var errand = @logbook.last_errand
pub live draft = @logbook.draft_for(@errand)

fn forget_stale_steps() { history.forget_unless_at(@draft) }

pub fn open_at(chosen: Errand) {
  @errand = chosen
  history.forget()
  @saved.change(book => book.last_errand = chosen)
}

pub fn save_draft(plan: Plan) {
  current = @errand
  @saved.change(book => book.revise(current, plan))
}

// Saves a draft that came from somewhere else, and keeps the one that it displaces.
pub fn save_setting_aside(plan: Plan) {
  current = @errand
  if @saved.change(book => book.swap_in(current, plan)) {
    toasts.show("The rig that was here has been set aside, at the back of the album.")
  }
}

pub fn save_arrival(plan: Plan, beach: Beach?, met_goal: Bool) {
  current = @errand
  @saved.change(book => book.log_arrival(current, plan, beach, met_goal))
}

pub action ask_to_discard(unwanted: SetAside) {
  skip if running

  is_sure = await dialog.confirm(
    "Discard this rig for good?",
    detail: "{unwanted.in_words()}.",
    accept: "Discard it",
    decline: "Keep it",
    is_destructive: true,
  )
  if is_sure { @saved.change(book => book.discard(unwanted)) }
}
