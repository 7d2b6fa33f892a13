// The room that something takes up on the chart.
import ./geometry { Point, heading, point }

// A rectangle, which is turned clockwise about its middle by `angle`.
pub data Patch { middle: Point, width: F64, height: F64, angle: F64 = 0.0 }

// Two rectangles are apart just when there's a gap between them along a side of one or the other.
pub fn Patch.touches(self, other: Patch) -> Bool {
  (own, theirs) = (heading(@angle), heading(other.angle))
  [own, own.perpendicular(), theirs, theirs.perpendicular()].all(way => {
    (other.middle - @middle).dot(way).abs() <= @reach(own, way) + other.reach(theirs, way)
  })
}

// How far it extends from its middle in one direction, given the way that its width runs.
fn Patch.reach(self, along: Point, way: Point) -> F64 {
  (@width * along.dot(way).abs() + @height * along.cross(way).abs()) / 2.0
}
