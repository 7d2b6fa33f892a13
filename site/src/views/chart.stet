// The chart, which is a stack of canvases, so that each is repainted only when it has to be.
import browser
import extra/zoomable { Zoom, Zoomable }
import ../paint/course { paint_course, paint_goal }
import ../state/plan
import ../state/playback
import ../paint/land { chart_height, chart_width, paint_land }
import ./easel { Easel }

pub view Chart() {
  var zoom = Zoom.new()
  live magnified = @zoom.scale.ceil()

  <Zoomable class="chart" label="Chart of the Great Basin" zoom={edit @zoom} most={4.0}>
    <div class="sheets">
      <Easel
        id="land"
        subject={true}
        width={chart_width}
        height={chart_height}
        magnified={@magnified}
        on.paint={paint_land(value)}
      />
      <Easel
        id="course"
        subject={(plan.rig, plan.start, plan.goal, playback.time)}
        width={chart_width}
        height={chart_height}
        magnified={@magnified}
        on.paint={
          if plan.goal is some(goal) { paint_goal(value, goal) }
          paint_course(value, plan.voyage, plan.entries, playback.time, shows_ahead: true)
        }
      />
    </div>
  </Zoomable>
}
