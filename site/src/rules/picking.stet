// Which day a click on the chart means.
import ./geometry { Point, distance, distance_to_line }
import ./marks { Mark, knot_radius }
import ./tag { is_on_tag }
import ./voyage { Voyage }

// The course is drawn as far as the time `drawn`, and a click counts within `reach` leagues of it.
pub fn day_picked(voyage: Voyage, marks: [Mark], drawn: F64, click: Point, reach: F64) -> Int? {
  spec today = drawn.floor().to_int_clamped(0, voyage.last_day())

  // A click gives away no day that the duck hasn't reached.
  claim if result is some(day) { day <= today }

  last = drawn.floor().to_int_clamped(0, voyage.last_day())
  struck = marks.filter(mark => mark.day <= last and is_struck(mark, click))
  if struck.min_by(mark => distance(mark.at, click)) is some(mark) { return mark.day }

  course = voyage.track[..=last] + [voyage.position_at(drawn)]
  if every day in 0..=last {
    distance_to_line(click, course[day], course[day + 1]) > reach
  } {
    return none
  }

  nearest_day(voyage.track[..=last], click)
}

fn is_struck(mark: Mark, click: Point) -> Bool {
  (mark.sign == :knot and distance(mark.at, click) <= knot_radius) or is_on_tag(mark.tag, click)
}

fn nearest_day(track: [Point], click: Point) -> Int {
  require track.size > 0
  claim 0 <= result < track.size

  // No day is nearer, and every earlier one is farther.
  spec least = distance(track[result], click)
  claim every position in track { not (distance(position, click) < least) }
  claim every position in track[..result] { distance(position, click) != least }

  var nearest = 0
  for day, position in track {
    if distance(position, click) < distance(track[nearest], click) { nearest = day }
  }

  nearest
}
