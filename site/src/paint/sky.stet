// The sky of each season, behind the side view of the duck.
import browser
import random
import ../rules/calendar { Season }
import ../rules/geometry { point }
import ./strokes { Pen, circle, fill, placed, shape }

// The colors overhead and at the horizon, and of the sun.
table sky_colors(season: Season) -> (Str, Str, Str) {
  :spring => ("#b5e0ee", "#f3f8de", "#fff7c2")
  :summer => ("#7cc6ee", "#fff1c0", "#ffd84d")
  :autumn => ("#eeae8b", "#ffe6b3", "#fff3d6")
  :winter => ("#9fb2cb", "#e9eef4", "#f9fbff")
}

pub fn paint_sky(pen: Pen, season: Season, width: F64, horizon: F64, seconds: F64) {
  (overhead, low, sun) = sky_colors(season)
  sky = pen.create_linear_gradient(0, 0, 0, horizon)
  sky.add_color_stop(0, overhead)
  sky.add_color_stop(1, low)
  pen.fill_style = sky
  pen.fill_rect(0, 0, width, horizon + 30.0)
  circle(pen, point(34.0, if season is :autumn | :winter { 66.0 } else { 28.0 }), 15.0)
  fill(pen, sun)

  for (x, y, scale) in [(215.0, 24.0, 1.5), (330.0, 48.0, 1.0), (95.0, 56.0, 0.9)] {
    at = point((x - 3.0 * seconds * scale).floor_mod(width + 80.0) - 40.0, y)
    cloud = "M-16 6A6 6 0 0 1-10-3 9 9 0 0 1 7-3 7 7 0 0 1 17 6Z"
    placed(pen, at, () => shape(pen, cloud, fill: "#ffffffb8"), scale: scale)
  }

  if season != :summer { paint_flurry(pen, season, width, horizon, seconds) }
}

// Blossom in spring, leaves in autumn and snow in winter.
fn paint_flurry(pen: Pen, season: Season, width: F64, horizon: F64, seconds: F64) {
  var rng = random.new(Int(season))
  for _ in 0..(if season == :winter { 46 } else { 12 }) {
    x = (rng.float() * width - 11.0 * seconds).floor_mod(width)
    y = (rng.float() * horizon + 8.0 * seconds).floor_mod(horizon)
    placed(
      pen,
      point(x, y),
      () => match season {
        :winter => shape(pen, "M0 0H0.1", edge: "white", width: 2.8)
        :autumn => shape(pen, "M-4 0Q0-4 4 0Q0 4-4 0Z", fill: "#c4622d")
        else => shape(pen, "M-3 0Q0-3 3 0Q0 3-3 0Z", fill: "#f4a6c0")
      },
      angle: rng.float() * 6.0 + seconds,
    )
  }
}
