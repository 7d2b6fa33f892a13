// What the chart marks on a course: a knot at each transformation and a cross at the end, each with
// a tag that gives its day.
import math { tau }
import ./geometry { Point, heading, point }
import ./journal { Entry, journal }
import ./voyage { Voyage }

pub data Mark { day: Int, at: Point, is_last: Bool, tag: Point }

pub fn marks(voyage: Voyage) -> List<Mark> {
  // There's a mark for each transformation at sea and one for the end, and no other.
  claim every day: Int {
    result.any(mark => mark.day == day)
      == (day == voyage.last_day()
        or (0 < day < voyage.last_day() and voyage.stages[day] != voyage.stages[day - 1]))
  }

  claim every mark in result {
    0 < mark.day <= voyage.last_day()
      and identical(mark.at, voyage.track[mark.day])
      and mark.is_last == (mark.day == voyage.last_day())
  }

  // The tags keep clear of where the duck sits before its launch and after its landing.
  var taken: List<Point> = [0, voyage.last_day()].map(day => voyage.track[day] + point(0.0, -10.0))
  var found = List<Mark>()
  entries = journal(voyage)
  for done, entry in entries {
    invariant every earlier in entries[..done] {
      earlier.event is :launch | :sighting(_) or found.any(mark => mark.day == earlier.day)
    }

    if entry.event is :launch | :sighting(_) { continue }
    at = voyage.track[entry.day]
    tag = free_spot(at, at - voyage.track[entry.day - 1], taken)
    taken.push(tag)
    found.push(Mark { day: entry.day, at, is_last: entry.event != :transformation, tag })
  }

  prove every day in 1..voyage.last_day() {
    voyage.stages[day] == voyage.stages[day - 1]
      or entries.has(Entry { day, event: :transformation })
  }

  found
}

// A place for a tag beside the course, as near as it can be without covering an earlier one.
fn free_spot(at: Point, direction: Point, taken: [Point]) -> Point {
  sideways = direction.y.atan2(direction.x) - tau / 4.0
  for reach in [32.0, 58.0, 84.0] {
    for turn in [0.0, 0.5, 0.125, 0.625, 0.875, 0.375] {
      way = heading(sideways + turn * tau)
      spot = at + point(way.x * 1.6, way.y) * reach
      is_on_chart = 45.0 < spot.x < 1155.0 and 15.0 < spot.y < 745.0
      if is_on_chart
          and taken.all(
            other => (other.x - spot.x).abs() > 76.0 or (other.y - spot.y).abs() > 27.0
          ) {
        return spot
      }
    }
  }

  at + point(0.0, 30.0)
}
