// The shape of a mark's tag, which is a bar with round ends. Painting it, making room for it and
// clicking it all go by these figures, which are in leagues.
import ./geometry { Point, distance_to_line, point }
import ./patch { Patch }

// From the tag's middle to the center of each end.
const half_bar = 25.0
const radius = 12.0

// An SVG path round the origin.
pub const tag_outline: Text = "M{-half_bar} {-radius}H{half_bar}"
  + "A{radius} {radius} 0 0 1 {half_bar} {radius}H{-half_bar}"
  + "A{radius} {radius} 0 0 1 {-half_bar} {-radius}Z"

// What's kept clear on each side of a tag, for its inked edge and a little air.
const air = point(1.0, 1.5)

pub const tag_room = (point(half_bar + radius, radius) + air) * 2.0

pub fn tag_patch(middle: Point) -> Patch { Patch { middle, width: tag_room.x, height: tag_room.y } }

// A click on the inked edge counts too.
const click_radius = radius + 1.0

pub fn is_on_tag(middle: Point, click: Point) -> Bool {
  to_end = point(half_bar, 0.0)
  distance_to_line(click, middle - to_end, middle + to_end) <= click_radius
}
