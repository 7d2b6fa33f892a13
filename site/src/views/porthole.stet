// A close look at the duck on the chosen day, with a gauge on each layer.
import browser
import icons { Icon }
import ../paint/side_view { paint_side_view, view_height, view_width }
import ../rules/geometry { compass_point }
import ../rules/ocean { Layer, flow }
import ../rules/scene { scene_at }
import ../state/ambience
import ../state/plan
import ../state/playback
import ./easel { Easel }

pub view Porthole() {
  live scene = scene_at(plan.voyage, playback.time)

  <div class="porthole">
    <Easel
      id="porthole"
      role="img"
      aria-label="The duck from the side, on day {playback.day}"
      subject={(@scene, ambience.seconds)}
      width={view_width}
      height={view_height}
      on.paint={paint_side_view(value, @scene, ambience.seconds)}
    />
    if @scene.beach is none {
      for layer in Layer.all { <Gauge layer={layer}/> }
    }
  </div>
}

// Which way a layer is moving where the duck is, and how much of the duck's drift it decides.
view Gauge(layer: Layer) {
  live velocity = flow(layer, plan.voyage.track[playback.day], F64(playback.date))

  <p
    class="gauge {layer.name} tint-{layer.name}"
    class.strongest={playback.grip.strongest() == layer}
  >
    <span
      class="needle"
      role="img"
      aria-label="Moving {compass_point(@velocity)}"
      style.rotate="{@velocity.y.atan2(@velocity.x)}rad"
    >
      <Icon name={icons.arrow_right}/>
    </span>
    <span class="reading">"{layer.title} {playback.grip.percent(layer)}%"</span>
  </p>
}
