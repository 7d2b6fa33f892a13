// The launch, and all that ends it. Until then the voyage is only a pencilled plan, and from then
// on the rig is out of reach.
import ../rules/errands { Errand }
import ../rules/logbook { Plan }
import ./desk
import ./plan
import ./playback

data AtSea {
  plan: Plan,
  // The last day may be shown again after a later voyage, which it mustn't overwrite in the album.
  is_logged: Bool = false,
}

var at_sea: AtSea? = none
pub live launched_plan = @at_sea?.plan
pub live is_launched = @at_sea is not none
pub live has_arrived = @is_launched and playback.is_at_end

pub fn launch() {
  @at_sea = AtSea { plan: desk.draft }
  playback.play_from_start()
}

pub fn back_to_planning() {
  @at_sea = none
  playback.go_to(0)
}

pub fn turn_to(errand: Errand) {
  back_to_planning()
  desk.open_at(errand)
}

pub fn take_to(errand: Errand, crossing: Plan) {
  turn_to(errand)
  plan.swap_in(crossing)
}

task log_first_arrival {
  run while @has_arrived

  if @at_sea is some(duck) and not duck.is_logged {
    @at_sea = AtSea { ..duck, is_logged: true }
    desk.save_arrival(plan.draft, plan.voyage.beach, plan.meets_goal)
  }
}
