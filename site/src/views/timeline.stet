// The whole voyage laid out by days, with a cursor to drag along it.
import ../rules/calendar { date_name }
import ../rules/spans { Span, part_spans, season_spans }
import ../state/plan
import ../state/playback

pub view Timeline() {
  <div class="timeline">
    <div class="names" aria-hidden="true">
      for at in 0..plan.rig.parts.size { <span>{plan.rig.name_of(at)}</span> }
    </div>
    <div
      class="bars"
      on.pointerdown={
        if event.button != 0 { return }
        playback.begin_drag()
        Window.focus("day")

        // A finger may only be starting to scroll the page.
        if not event.touch { seek(event) }
      }
      on.pointermove={if playback.is_dragging { seek(event) }}
      on.pointerup={
        if playback.is_dragging and event.touch { seek(event) }
        playback.end_drag()
      }
      on.pointercancel={playback.end_drag()}
      on.mousedown={event.prevent_default()}
    >
      <div class="seasons">
        for i, span in season_spans(plan.voyage) key i {
          <span class={span.state.name} style.flex-grow={ticks(span)}>
            <b>{span.state.title[..3]}<b class="ending">{span.state.title[3..]}</b></b>
          </span>
        }
      </div>
      for at in 0..plan.rig.parts.size { <PartBar at={at}/> }
      if not plan.scale.is_even() {
        <div
          class="kink"
          role="img"
          aria-label="The days after day {plan.scale.last_change} are squeezed"
          style.left="{percent_at(F64(plan.scale.last_change))}%"
        ></div>
      }
      <div class="cursor" style.left="{percent_at(playback.time)}%"></div>
      <input
        type="range"
        id="day"
        aria-label="Day of the voyage"
        aria-valuetext="Day {playback.day}, {date_name(playback.date)}"
        min="0"
        max={plan.scale.last_day}
        value={playback.day}
        on.input={playback.go_to(value)}
      />
    </div>
    <Ruler/>
  </div>
}

// The middle number stands under its day, unless one of the others pushes it aside.
view Ruler() {
  live change = plan.scale.last_change
  live half_its_digits = F64("{@change}".size) / 2.0

  <div class="ruler">
    <b style.flex-basis="calc({percent_at(F64(@change))}% - {@half_its_digits}ch)">"0"</b>
    if @change > 0 { <b>"{@change}"</b> }
    <i>
      if not plan.scale.is_even() { "days squeezed" }
    </i>
    <b>"{plan.scale.last_day}"</b>
  </div>
}

fn ticks<T>(span: Span<T>) -> Int {
  plan.scale.ticks_to(span.to) - plan.scale.ticks_to(span.from)
}

fn percent_at(time: F64) -> F64 { 100.0 * plan.scale.share_at(time) }

fn seek(event: PointerEvent) { playback.drag_to(plan.scale.day_at(event.x / event.width)) }

view PartBar(at: Int) {
  part = plan.rig.parts.get(at) else return

  <div class="bar {part.kind.name}">
    for i, span in part_spans(plan.voyage, at) key i {
      <span
        class={span.state.name}
        style.flex-grow={ticks(span)}
        role="img"
        aria-label="{plan.rig.name_of(at)}: {span.state.title}, days {span.from} to {span.to}"
      ></span>
    }
  </div>
}

pub view TimelineKey() {
  <p class="key" aria-hidden="true">
    <span class="dry"></span>"covered, tie dry"
    <span class="soaking"></span>"folded, tie dissolving"
    <span class="open"></span>"open"
  </p>
}
