// Which moment of the voyage is being shown, and whether the duck has been launched.
import ../rules/errands { Errand }
import ../rules/logbook { Plan }
import ./desk
import ./plan

// Until the launch, the voyage is only a pencilled plan. After it, the rig is out of reach.
pub live is_launched = plan.is_launched
pub var is_playing = false

// In days since the launch. A change of plan may have ended the voyage sooner than this.
var chosen_time = 0.0
pub live time = min(@chosen_time, F64(plan.voyage.last_day()))
pub live day = @time.floor().to_int_clamped()
pub live date = plan.voyage.date_on(@day)
pub live grip = plan.voyage.gear_on(@day).grip()
pub live has_arrived = @is_launched and @day == plan.voyage.last_day()

pub fn launch() {
  plan.cast_off()
  @chosen_time = 0.0
  @is_playing = true
}

pub fn back_to_planning() {
  plan.call_back()
  @chosen_time = 0.0
  @is_playing = false
}

pub fn turn_to(errand: Errand) {
  back_to_planning()
  desk.open_at(errand)
}

pub fn take_to(errand: Errand, crossing: Plan) {
  turn_to(errand)
  plan.swap_in(crossing)
}

pub fn pause_or_resume() { @is_playing = not @is_playing }

pub fn go_to(day: Int) {
  @chosen_time = F64(day)
  @is_playing = false
}

// Whether the timeline's cursor is held, and whether it's passing days too fast for them to be
// read.
pub var is_dragging = false
pub var is_rushing = false

pub fn begin_drag() { @is_dragging = true }

pub fn drag_to(day: Int) {
  if day != @day {
    @is_rushing = settle.running
    settle()
  }

  go_to(day)
}

action settle() {
  restart if running

  await sleep(120ms)
  @is_rushing = false
}

pub fn end_drag() { (@is_dragging, @is_rushing) = (false, false) }

task play {
  run while @is_playing

  var last_frame = await Window.next_frame()
  while not @has_arrived {
    now = await Window.next_frame()

    // A hidden tab gets no frames, so a long gap counts as a short one.
    @chosen_time = @time + days_a_second() * min(now - last_frame, 250.0) / 1000.0
    last_frame = now
  }

  @is_playing = false
}

task log_arrival {
  run while @has_arrived

  plan.log_arrival()
}

// Time slows after each postcard, so that it can be read. A long voyage hurries between them.
fn days_a_second() -> F64 {
  is_fresh = plan.entries.any(entry => 0 <= @day - entry.day < 5)
  if is_fresh { 2.5 } else { max(16.0, F64(plan.voyage.last_day()) / 15.0) }
}
