// Which moment of the voyage is being shown.
import ./plan

pub var is_playing = false

// In days since the launch. A change of plan may have ended the voyage sooner than this.
var chosen_time = 0.0
pub live time = min(@chosen_time, F64(plan.voyage.last_day()))
pub live day = @time.floor().to_int_clamped()
pub live date = plan.voyage.date_on(@day)
pub live grip = plan.voyage.gear_on(@day).grip()
pub live is_at_end = @day == plan.voyage.last_day()

pub fn play_from_start() {
  @chosen_time = 0.0
  @is_playing = true
}

pub fn pause_or_resume() { @is_playing = not @is_playing }

pub fn go_to(day: Int) {
  @chosen_time = F64(day)
  @is_playing = false
}

// Whether the timeline's cursor is held, and whether it's passing days too fast for them to be
// read.
pub var is_dragging = false
pub var is_rushing = false

pub fn begin_drag() { @is_dragging = true }

pub fn drag_to(day: Int) {
  if day != @day {
    @is_rushing = settle.running
    settle()
  }

  go_to(day)
}

action settle() {
  restart if running

  await sleep(120ms)
  @is_rushing = false
}

pub fn end_drag() { (@is_dragging, @is_rushing) = (false, false) }

task play {
  run while @is_playing

  var last_frame = await Window.next_frame()
  while not @is_at_end {
    now = await Window.next_frame()

    // A hidden tab gets no frames, so a long gap counts as a short one.
    @chosen_time = @time + days_a_second() * min(now - last_frame, 250.0) / 1000.0
    last_frame = now
  }

  @is_playing = false
}

// Time slows after each postcard, so that it can be read. A long voyage hurries between them.
fn days_a_second() -> F64 {
  is_fresh = plan.entries.any(entry => 0 <= @day - entry.day < 5)
  if is_fresh { 2.5 } else { max(16.0, F64(plan.voyage.last_day()) / 15.0) }
}
