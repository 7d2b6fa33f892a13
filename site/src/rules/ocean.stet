// How the wind, the surface water and the deep water move. Each has a character that a navigator
// can learn: the wind swings round with the seasons, the surface wheels clockwise and out toward
// the shores, and the deep winds the other way, in toward the Plughole.
import math { tau }
import ./calendar { season_days, year_days }
import ./geometry { Point, heading, point }

pub table Layer | title: Str {
  wind          | "Wind"
  surface       | "Surface"
  deep          | "Deep"
}

pub const plughole = point(690.0, 400.0)

// The velocity of one layer. `date` has a fraction for the time of day.
pub fn flow(layer: Layer, at: Point, date: F64) -> Point {
  // This is 0 in the middle of spring, and makes one turn a year.
  year_angle = tau * (date - F64(season_days) / 2.0) / F64(year_days)
  match layer {
    :wind => wind(at, year_angle)
    :surface => surface(at, year_angle)
    :deep => deep(at, year_angle)
  }
}

// It blows east in spring, north in summer, west in autumn and south in winter, in long waves.
fn wind(at: Point, year_angle: F64) -> Point {
  waves = 0.3 * (at.x / 150.0 + year_angle).sin() + 0.25 * (at.y / 120.0 - year_angle).cos()
  speed = 8.5 + 1.5 * ((at.x + at.y) / 260.0 + year_angle).sin()
  heading(waves - year_angle) * speed
}

// The great wheel is strongest in summer, and its hub wanders through the year.
fn surface(at: Point, year_angle: F64) -> Point {
  hub = point(540.0, 380.0) + heading(year_angle) * 45.0
  wheel = Gyre { hub, radius: 230.0, stretch: 1.6, spin: 5.5 + year_angle.sin(), spread: 0.9 }
  eddy = Gyre { hub: point(960.0, 540.0), radius: 70.0, spin: -3.5, spread: 0.8 }
  wheel.flow(at) + eddy.flow(at)
}

// The drain is strongest in winter, when the cold water sinks.
fn deep(at: Point, year_angle: F64) -> Point {
  spin = -3.8 + 0.6 * year_angle.sin()
  drain = Gyre { hub: plughole, radius: 290.0, stretch: 1.5, spin, spread: -1.7 }
  whirl = Gyre { hub: plughole, radius: 70.0, spin: -2.5, spread: -0.6 }
  drain.flow(at) + whirl.flow(at)
}

// Water that turns about a hub. It's still at the hub, fastest at the radius, and fades beyond.
data Gyre {
  hub: Point,
  radius: F64,
  // How much wider it is from east to west than from north to south.
  stretch: F64 = 1.0,
  // The clockwise speed at the radius.
  spin: F64,
  // The outward speed at the radius.
  spread: F64,
}

fn Gyre.flow(self, at: Point) -> Point {
  outward = point((at.x - @hub.x) / @stretch, at.y - @hub.y) / @radius
  strength = ((1.0 - outward.length_squared()) / 2.0).exp()
  round = (point(-outward.y, outward.x) * @spin + outward * @spread) * strength
  point(round.x * @stretch.sqrt(), round.y / @stretch.sqrt())
}
