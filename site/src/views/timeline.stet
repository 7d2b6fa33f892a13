// The whole voyage laid out by days, with a cursor to drag along it.
import ../rules/calendar { date_name }
import ../rules/spans { part_spans, season_spans }
import ../state/plan
import ../state/playback

pub view Timeline() {
  live last_day = plan.voyage.last_day()

  <div class="timeline">
    <div class="names" aria-hidden="true">
      for at in 0..plan.rig.parts.size { <span>{plan.rig.name_of(at)}</span> }
    </div>
    <div class="bars">
      <div class="seasons">
        for i, span in season_spans(plan.voyage) key i {
          <span class={span.state.name} style.flex-grow={span.to - span.from}>
            {span.state.title}
          </span>
        }
      </div>
      for at in 0..plan.rig.parts.size { <PartBar at={at}/> }
      <div class="cursor" style.left="{100.0 * playback.time / F64(@last_day)}%"></div>
      <input
        type="range"
        aria-label="Day of the voyage"
        aria-valuetext="Day {playback.day}, {date_name(playback.date)}"
        min="0"
        max={@last_day}
        value={playback.day}
        on.input={playback.go_to(value)}
      />
    </div>
  </div>
}

view PartBar(at: Int) {
  part = plan.rig.parts.get(at) else return

  <div class="bar {part.kind.name}">
    for i, span in part_spans(plan.voyage, at) key i {
      <span
        class={span.state.name}
        style.flex-grow={span.to - span.from}
        role="img"
        aria-label="{plan.rig.name_of(at)}: {span.state.title}, days {span.from} to {span.to}"
      ></span>
    }
  </div>
}

pub view TimelineKey() {
  <p class="key" aria-hidden="true">
    <span class="dry"></span>"covered, tie dry"
    <span class="soaking"></span>"folded, tie dissolving"
    <span class="open"></span>"open"
  </p>
}
