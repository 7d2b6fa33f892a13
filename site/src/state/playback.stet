// Which moment of the voyage is being shown.
import ./plan

// In days since the launch. A change of plan may have ended the voyage sooner than this.
var chosen_time = 0.0
pub live time = min(@chosen_time, F64(plan.voyage.last_day()))
pub live day = @time.floor().to_int_clamped()
pub live date = plan.voyage.date_on(@day)
pub live grip = plan.voyage.gear_on(@day).grip()

pub fn go_to(day: Int) { @chosen_time = F64(day) }
