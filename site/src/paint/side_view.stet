// The duck seen from the side, with the sea cut away to show its three layers.
import browser
import ../rules/geometry { Point, point }
import ../rules/places { Beach }
import ../rules/scene { Castoff, Scene }
import ./duck { paint_part, paint_rigged_duck }
import ./scenery { Scenery, paint_scenery }
import ./sights { paint_sight }
import ./sky { paint_sky }
import ./strokes { Pen, fill, placed, shape, trace_line }

pub const view_width = 300.0
pub const view_height = 200.0

const waterline = 88.0
const deep_line = 144.0
const duck_x = 104.0
const duck_scale = 0.78

// `seconds` only moves the waves and the weather.
pub fn paint_side_view(pen: Pen, scene: Scene, seconds: F64) {
  paint_sky(pen, scene.season, view_width, waterline, seconds)
  if scene.beach is some(beach) {
    paint_ashore(pen, scene, beach, seconds)
  } else {
    paint_at_sea(pen, scene, seconds)
  }
}

fn paint_at_sea(pen: Pen, scene: Scene, seconds: F64) {
  paint_water(pen, waterline - 3.0, 1.3 * seconds + 2.0, "#6fc3c6")
  paint_water(pen, deep_line - 5.0, 0.5 * seconds, "#5d93c2")
  paint_water(pen, deep_line + 3.0, 0.4 * seconds + 1.0, "#6562b4")
  paint_fish(pen, seconds)
  if scene.sight is some(sight) {
    placed(pen, point(222.0, waterline - 2.0), () => paint_sight(pen, sight), scale: 2.1)
  }

  placed(
    pen,
    point(duck_x, waterline + 1.5 * (1.8 * seconds).sin()),
    () => paint_rigged_duck(pen, scene.parts, scene.stages),
    scale: duck_scale,
    angle: 0.035 * (1.8 * seconds).cos(),
  )
  for i, castoff in scene.castoffs { paint_castoff(pen, castoff, 12.0 * F64(i)) }
  paint_water(pen, waterline + 3.0, 1.8 * seconds, "#2a9fb02e")
}

// Fills everything below a wavy line.
fn paint_water(pen: Pen, level: F64, phase: F64, color: Str) {
  crest = List.filled_by(61, i => point(5.0 * F64(i), level + 2.4 * (F64(i) / 2.2 + phase).sin()))
  pen.begin_path()
  trace_line(pen, crest + [point(view_width, view_height), point(0.0, view_height)])
  fill(pen, color)
}

fn paint_fish(pen: Pen, seconds: F64) {
  for (x, y, scale) in [
    (190.0, 116.0, 0.7), (208.0, 124.0, 0.6), (212.0, 110.0, 0.5), (60.0, 176.0, 1.3),
    (250.0, 166.0, 0.9),
  ] {
    at = point((x - 9.0 * seconds * scale).floor_mod(view_width + 40.0) - 20.0, y)
    placed(
      pen,
      at,
      () => shape(pen, "M-9 0Q-2-7 6-1L11-5V5L6 1Q-2 7-9 0Z", fill: "#ffffff42"),
      scale: scale,
    )
  }
}

// A sail blows away, a cap floats, and the other gear sinks.
fn paint_castoff(pen: Pen, castoff: Castoff, offset: F64) {
  (from, to) = match castoff.kind {
    :sail => (point(190.0, 72.0), point(290.0, 30.0))
    :anchor => (point(56.0, 128.0), point(20.0, 190.0))
    :weight => (point(142.0, 150.0), point(150.0, 210.0))
    :cap => (point(62.0, 78.0), point(6.0, 86.0))
  }

  pen.global_alpha = 1.0 - castoff.progress
  at = from.mix(to, castoff.progress) + point(offset, offset)
  placed(
    pen,
    at,
    () => paint_part(pen, castoff.kind),
    scale: duck_scale,
    angle: 0.6 + castoff.progress,
  )
  pen.global_alpha = 1.0
}

// What stands behind each beach, and the color of its sand.
table landscape(beach: Beach) -> (Scenery, Scenery, Str) {
  :tap_point => (:pine, :peak, "#e6d5a8")
  :goosebump => (:peak, :ice, "#c5c9cc")
  :suds      => (:ice, :ice, "#eef4f8")
  :flannel   => (:pine, :pine, "#c9d69c")
  :towel     => (:peak, :pine, "#f6dfb0")
  :slipper   => (:palm, :peak, "#f3cdb4")
  :talcum    => (:dune, :dune, "#fbf0d9")
  :loofah    => (:palm, :palm, "#d9c27f")
  :bathmat   => (:dune, :palm, "#cdbf9a")
  :kettle    => (:peak, :peak, "#c79b7b")
  :soap_dish => (:palm, :ice, "#f8dde0")
  :pumice    => (:peak, :dune, "#a9a6a3")
  :sponge    => (:palm, :dune, "#f4dc7a")
  :knees     => (:dune, :dune, "#efc3a1")
}

fn paint_ashore(pen: Pen, scene: Scene, beach: Beach, seconds: F64) {
  (near, far, sand) = landscape(beach)
  paint_water(pen, waterline + 8.0, seconds, "#6fc3c6")
  shore = "M-5 205Q10 140 110 120Q200 92 305 88V205Z"
  shape(pen, shore, edge: "#ffffffc0", width: 15.0 + 5.0 * seconds.sin())
  for (scenery, at, scale) in [
    (far, point(272.0, 72.0), 3.4),
    (far, point(172.0, 98.0), 2.2),
    (near, point(222.0, 70.0), 4.4),
  ] {
    placed(pen, at, () => paint_scenery(pen, scenery, edge_width: 1.3 / scale), scale: scale)
  }

  shape(pen, shore, fill: sand, edge: "#8a7147")
  shape(pen, "M232 168l5-9 2 10 10 2-9 5 1 10-7-7-9 4 4-9-7-7Z", fill: "#ef8a62", edge: "#8a7147")
  shape(
    pen,
    "M190 140h.1M262 128h.1M176 184h.1M280 156h.1M70 182h.1M206 158h.1",
    edge: "#8a714780",
    width: 3.0,
  )
  placed(
    pen,
    point(duck_x + 16.0, 146.0),
    () => paint_rigged_duck(pen, scene.parts, scene.stages, line_scale: 0.24),
    scale: 0.95,
    angle: -0.12,
  )
}
