// The chart, which is a stack of canvases, so that each is repainted only when it has to be.
import browser
import page
import extra/zoomable { Zoom, Zoomable }
import ../paint/course { paint_course, paint_goal, paint_preview }
import ../paint/currents { darts, paint_currents }
import ../paint/land { paint_land }
import ../paint/strokes { Pen }
import ../rules/geometry { chart_height, chart_width, point }
import ../rules/ocean { Layer }
import ../rules/picking { day_picked }
import ../state/ambience
import ../state/plan
import ../state/playback
import ../state/preview
import ../state/sailing
import ./easel { Easel }
import ./orders

// How far from the course a click can be.
const reach_in_pixels = 12.0

var zoom = Zoom.new()

// The layer whose flow the chart shows by itself, or none for all three.
var only_layer: Layer? = none

live shown_darts =
  darts(if @only_layer is some(layer) { [layer] } else { Layer.all }, playback.date)

live emphasis = if @only_layer is none { some(playback.grip) } else { none }

pub view Chart() {
  <Zoomable class="chart" label="Chart of the Great Basin" zoom={edit @zoom} most={4.0}>
    // The keyboard picks a day on the timeline.
    <div class="sheets" role="presentation" on.click={pick_day(event)}>
      <Sheet
        id="currents"
        subject={(@only_layer, playback.date, @emphasis, ambience.seconds)}
        on.paint={paint_currents(value, @shown_darts, ambience.seconds, @emphasis)}
      />
      <Sheet id="land" subject={true} on.paint={paint_land(value)}/>
      <Sheet
        id="course"
        subject={
          (
            plan.rig,
            plan.start,
            plan.goal,
            playback.time,
            sailing.is_launched,
            preview.voyage?.track,
          )
        }
        on.paint={
          if plan.goal is some(goal) { paint_goal(value, goal) }
          if preview.voyage is some(promised) { paint_preview(value, promised) }
          paint_course(
            value,
            plan.voyage,
            plan.chart_marks,
            playback.time,
            shows_ahead: not sailing.is_launched,
          )
        }
      />
    </div>
  </Zoomable>
}

fn pick_day(event: PointerEvent) {
  // This box grows and moves with the zoom.
  sheet = page.rect("#course") else return
  leagues_a_pixel = chart_width / sheet.width
  click = point(event.client_x - sheet.x, event.client_y - sheet.y) * leagues_a_pixel
  drawn = if sailing.is_launched { playback.time } else { F64(plan.voyage.last_day()) }
  reach = reach_in_pixels * leagues_a_pixel
  playback.go_to(day_picked(plan.voyage, plan.chart_marks, drawn, click, reach) else return)
  if not sailing.is_launched { orders.come_into_view() }
}

view Sheet<T: Equal + Copy + Owned>(id: HtmlName, subject: T, on.paint: Pen) {
  <Easel
    id={id}
    subject={subject}
    width={chart_width}
    height={chart_height}
    magnified={@zoom.scale.ceil()}
    on.paint={on.paint(value)}
  />
}

pub view LayerPicker() {
  <div class="segmented layers" role="group" aria-label="Flow shown on the chart">
    <button aria-pressed={@only_layer is none} on.click={@only_layer = none}>"All"</button>
    for layer in Layer.all {
      <button
        class="tint-{layer.name}"
        aria-pressed={@only_layer == layer}
        on.click={@only_layer = layer}
      >
        {layer.title}
      </button>
    }
  </div>
}
