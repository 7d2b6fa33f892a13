// What the chart marks on a course: a knot at each transformation and a cross at the end, each with
// a tag that gives its day.
import math { tau }
import ./geometry { Point, heading, point }
import ./journal { Entry, journal }
import ./names { names }
import ./patch { Patch }
import ./voyage { Voyage }

// In leagues. It leaves room for thirteen tags round one spot, even by the edge of the chart.
const farthest_tag = 400

// At the end of its voyage the duck perches on the cross, this far from the place that it marks.
pub const perch = point(0.0, -16.0)

pub data Mark { day: Int, at: Point, is_last: Bool, tag: Point }

pub fn marks(voyage: Voyage) -> List<Mark> {
  // There's a mark for each transformation at sea and one for the end, and no other.
  claim every day: Int {
    result.any(mark => mark.day == day)
      == (day == voyage.last_day()
        or (0 < day < voyage.last_day() and voyage.stages[day] != voyage.stages[day - 1]))
  }

  claim every mark in result {
    0 < mark.day <= voyage.last_day()
      and identical(mark.at, voyage.track[mark.day])
      and mark.is_last == (mark.day == voyage.last_day())
  }

  // No tag touches the name of a beach or a sight.
  claim every mark in result {
    every name in names { not tag_patch(mark.tag).touches(name.patch) }
  }

  var found = List<Mark>()
  entries = journal(voyage)
  for done, entry in entries {
    invariant every earlier in entries[..done] {
      earlier.event is :launch | :sighting(_) or found.any(mark => mark.day == earlier.day)
    }

    if entry.event is :launch | :sighting(_) { continue }
    tag = free_spot(voyage, entries, entry.day, found)
    found.push(Mark {
      day: entry.day,
      at: voyage.track[entry.day],
      is_last: entry.event != :transformation,
      tag,
    })
  }

  found
}

// A tag is painted 74 leagues by 24, and this has a little air round it.
fn tag_patch(middle: Point) -> Patch { Patch { middle, width: 76.0, height: 27.0 } }

// A place for a day's tag beside the course, as near as it can be without anything covering it.
fn free_spot(voyage: Voyage, entries: [Entry], day: Int, earlier: [Mark]) -> Point {
  cross = voyage.track[voyage.last_day()]

  // The duck sits at these two before its launch and after its landing.
  ducks = [voyage.track[0], cross + perch].map(keel => keel + point(0.0, -10.0))
  taken = ducks + [cross] + earlier.map(mark => mark.tag)
  knots =
    entries.filter(entry => entry.event is not :sighting(_)).map(entry => voyage.track[entry.day])

  (at, direction) = (voyage.track[day], voyage.track[day] - voyage.track[day - 1])
  sideways = direction.y.atan2(direction.x) - tau / 4.0
  for reach in 32..=farthest_tag by 26 {
    for turn in [0.0, 0.5, 0.125, 0.625, 0.875, 0.375] {
      way = heading(sideways + turn * tau)
      spot = at + point(way.x * 1.6, way.y) * F64(reach)
      is_on_chart = 45.0 < spot.x < 1155.0 and 15.0 < spot.y < 745.0
      if is_on_chart and is_clear(spot, taken, 76.0, 27.0) and is_clear(spot, knots, 38.0, 18.0) {
        return spot
      }
    }
  }

  at + point(0.0, 30.0)
}

fn is_clear(spot: Point, others: [Point], across: F64, down: F64) -> Bool {
  others.all(other => (other.x - spot.x).abs() > across or (other.y - spot.y).abs() > down)
}
