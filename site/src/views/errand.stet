// Choosing an errand, and what it asks for.
import icons { Icon }
import ../rules/calendar { Season }
import ../rules/errands { Errand, Goal }
import ../rules/journal { first_sighting }
import ../rules/logbook { Plan }
import ../rules/places { Buoy }
import ../rules/voyage { Start }
import ../state/desk
import ../state/plan
import ../state/playback
import ../state/sailing

pub view ErrandPicker() {
  <nav aria-label="Errands">
    <span class="caption" aria-hidden="true">"Errands"</span>
    for errand in Errand.all {
      is_done = desk.logbook.done.has(errand)
      <button
        class="plain"
        class.done={is_done}
        aria-label="{errand.title}{if is_done { ", done" } else { "" }}"
        aria-current={errand == desk.errand}
        data-tip={errand.title}
        on.click={if errand != desk.errand { sailing.turn_to(errand) }}
      >
        if errand == :open_sea { "Open sea" } else { "{Int(errand) + 1}" }
      </button>
    }
  </nav>
}

pub view Brief() {
  <section class="brief" aria-label="Errand">
    <header>
      <h2>{desk.errand.title}</h2>
      if sailing.has_arrived and plan.goal is not none {
        <strong class="stamp" class.missed={not plan.meets_goal}>
          if plan.meets_goal { "Errand done" } else { "Not this time" }
        </strong>
      }
    </header>
    if plan.goal is none and not sailing.is_launched {
      <StartPicker/>
    } else {
      <p class="start">
        "From {plan.start.buoy.beach.title}, on the first day of {plan.start.season.name}"
      </p>
    }
    if plan.goal is some(goal) { <Checklist goal={goal}/> }
  </section>
}

// A plan is ticked off by its whole pencilled course, and a launched duck by what it has done so
// far.
view Checklist(goal: Goal) {
  live through = if sailing.is_launched { playback.day } else { plan.voyage.last_day() }

  <ul>
    for sight in goal.sights {
      <Check is_met={first_sighting(plan.voyage, sight) is some(day) and day <= @through}>
        "Pass {sight.title}"
      </Check>
    }
    <Check is_met={plan.voyage.beach == goal.beach and @through == plan.voyage.last_day()}>
      "Land at {goal.beach.title}"
    </Check>
  </ul>
}

view Check(is_met: Bool, children: view()) {
  <li class.met={is_met}>
    <span role="img" aria-label={if is_met { "Yes:" } else { "Not yet:" }}>
      <Icon name={if is_met { icons.circle_check } else { icons.circle_dashed }}/>
    </span>
    children()
  </li>
}

view StartPicker() {
  <div class="start-picker">
    <label>
      "Launch from"
      <select
        value={plan.start.buoy}
        on.change={plan.start_from(Start { ..plan.start, buoy: value })}
      >
        for buoy in Buoy.all { <option value={buoy.name}>{buoy.beach.title}</option> }
      </select>
    </label>
    <label>
      "At the start of"
      <select
        value={plan.start.season}
        on.change={plan.start_from(Start { ..plan.start, season: value })}
      >
        for season in Season.all { <option value={season.name}>{season.title}</option> }
      </select>
    </label>
  </div>
}

pub view Advice() {
  <div class="advice" class.solved={plan.meets_goal}>
    if plan.puzzle is some(puzzle) {
      <p class="hint">
        "{puzzle.advice} "
        <button
          class="link"
          on.click={plan.swap_in(Plan { start: puzzle.start, rig: puzzle.answer })}
        >
          "Show me a rig that works"
        </button>
      </p>
      <p class="praise">"That's the course! Launch the duck, and wait for the post."</p>
    } else {
      <p>"No errand today. Choose any start, and try for a beach that your album lacks."</p>
    }
  </div>
}
