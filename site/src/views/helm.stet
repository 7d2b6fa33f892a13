// Where the voyage is expected to end, and the buttons that launch and follow it.
import browser
import icons { Icon }
import ../state/desk
import ../state/history
import ../state/plan
import ../state/playback
import ../state/presses
import ../state/sailing

pub view Helm() {
  <footer class="helm">
    <p class="forecast" role="status">{status()}</p>
    <div class="buttons">
      if sailing.is_launched {
        <HelmButton on.press={sailing.back_to_planning()}>
          <Icon name={icons.wrench}/>"Refit"
        </HelmButton>
        if not sailing.has_arrived {
          <HelmButton on.press={playback.go_to(plan.voyage.last_day())}>
            "Skip to the end"
          </HelmButton>
        }
      } else {
        <button
          class="icon"
          aria-label="Undo"
          data-tip="Undo"
          disabled={not history.can_undo}
          on.click={plan.undo_change()}
        >
          <Icon name={icons.undo_2}/>
        </button>
        <button
          class="icon"
          aria-label="Redo"
          data-tip="Redo"
          disabled={not history.can_redo}
          on.click={plan.redo_change()}
        >
          <Icon name={icons.redo_2}/>
        </button>
      }
      // This is one button throughout, so that it keeps the keyboard's focus.
      <HelmButton class="lead" on.press={take_step(@next_step)}>{@next_step.label}</HelmButton>
    </div>
  </footer>
}

table Step | label: Str {
  launch   | "Launch the duck"
  pause    | "Pause"
  resume   | "Sail on"
  onward   | "Next errand"
  replay   | "Watch again"
}

live next_step: Step = match (sailing.is_launched, sailing.has_arrived, playback.is_playing) {
  (false, _, _) => :launch
  (true, true, _) if plan.meets_goal => :onward
  (true, true, _) => :replay
  (true, false, true) => :pause
  (true, false, false) => :resume
}

fn take_step(step: Step) {
  match step {
    :launch => sailing.launch()
    :replay => playback.play_from_start()
    :onward => sailing.turn_to(desk.errand.next())
    :pause | :resume => playback.pause_or_resume()
  }
}

fn status() -> Text {
  if sailing.is_launched and not sailing.has_arrived { return "The duck is at sea." }
  day = plan.voyage.last_day()
  match (plan.voyage.beach, sailing.has_arrived) {
    (some(beach), true) => "Washed up at {beach.title} on day {day}."
    (some(beach), false) => "On course for {beach.title}, day {day}."
    (none, true) => "Still at sea after three years."
    (none, false) => "This course finds no beach in three years."
  }
}

// These buttons change under the pointer, so the second half of a double click is ignored.
view HelmButton(on.press, children: view(), ...button) {
  <button on.mount={presses.ignore_repeats(element)} on.click={on.press()} ...>children()</button>
}
