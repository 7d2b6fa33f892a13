// Positions and velocities on the chart, in leagues and in leagues a day. North is up, so y grows
// toward the south.
import math { tau }
import vectors { Vec2 }

// The chart's size in leagues, which are also the units that it's drawn in. style.css has its
// shape.
pub const chart_width = 1200.0
pub const chart_height = 760.0

pub type Point = Vec2<F64>

pub fn point(x: F64, y: F64) -> Point { Vec2 { x, y } }

// A vector one league long. An angle of 0 points east, and a larger one turns clockwise.
pub fn heading(angle: F64) -> Point { point(angle.cos(), angle.sin()) }

// The angle whose heading a vector has.
pub fn bearing(way: Point) -> F64 { way.y.atan2(way.x) }

pub fn distance(from: Point, to: Point) -> F64 { (to - from).length() }

expect distance(point(1.0, 2.0), point(4.0, -2.0)) == 5.0

// How far a spot is from the nearest point of a straight line, which may have no length.
pub fn distance_to_line(spot: Point, from: Point, to: Point) -> F64 {
  way = to - from
  along = if from == to { 0.0 } else { (spot - from).dot(way) / way.length_squared() }
  distance(spot, from.mix(to, along.clamp(0.0, 1.0)))
}

expect distance_to_line(point(2.0, 3.0), point(0.0, 0.0), point(8.0, 0.0)) == 3.0
expect distance_to_line(point(11.0, 4.0), point(0.0, 0.0), point(8.0, 0.0)) == 5.0
expect distance_to_line(point(3.0, 4.0), point(0.0, 0.0), point(0.0, 0.0)) == 5.0

const compass: List<Text> = [
  "east", "southeast", "south", "southwest", "west", "northwest", "north", "northeast",
]

// The nearest of the compass's eight points to the way that something is moving.
pub fn compass_point(velocity: Point) -> Str {
  eighths = (bearing(velocity) / tau * 8.0).round().to_int_clamped(-4, 4)
  compass[eighths.floor_mod(8)]
}

expect compass_point(point(5.0, 1.0)) == "east"
expect compass_point(point(0.0, -2.0)) == "north"
expect compass_point(point(-3.0, 3.0)) == "southwest"
expect compass_point(point(-3.0, -0.1)) == "west"
