// What the chart marks on a course: a knot at each transformation, and at the end a cross on the
// beach, or a question mark if the duck is given up at sea. Each has a tag that gives its day.
import math { tau }
import ./coast { island_patches }
import ./drift { Deployed }
import ./geometry { Point, bearing, distance, heading, point }
import ./journal { Entry, journal }
import ./names { names }
import ./patch { Patch }
import ./voyage { Voyage }

// In leagues. A tag that would be farther from its knot than this looks for a spot on the grid.
const farthest_tag = 162

// Spots for a tag all over the chart, so far apart that one tag can spoil only four.
const grid: List<Point> =
  List.filled_by(14 * 25, i => point(80.0 + 80.0 * F64(i % 14), 30.0 + 29.0 * F64(i / 14)))

// At the end of its voyage the duck perches on the last mark, this far from its middle.
pub const perch = point(0.0, -16.0)

pub const knot_radius = 8.0

pub type Sign = knot | cross | query

pub data Mark { day: Int, at: Point, sign: Sign, tag: Point }

pub fn Mark.is_last(self) -> Bool { @sign != :knot }

pub fn marks(voyage: Voyage) -> List<Mark> {
  // There's a mark for each transformation at sea and one for the end, and no other.
  claim every day: Int {
    result.any(mark => mark.day == day)
      == (day == voyage.last_day()
        or (0 < day < voyage.last_day() and voyage.stages[day] != voyage.stages[day - 1]))
  }

  claim every mark in result {
    0 < mark.day <= voyage.last_day()
      and identical(mark.at, voyage.track[mark.day])
      and mark.is_last() == (mark.day == voyage.last_day())
  }

  // A cross always means a beach, and a landing always has one.
  claim every mark in result {
    (mark.sign == :cross) == (mark.day == voyage.last_day() and voyage.beach is not none)
  }

  // No tag touches a place's name.
  claim every mark in result {
    every name in names { not tag_patch(mark.tag).touches(name.patch) }
  }

  // Nor an island.
  claim every mark in result {
    every island in island_patches { not tag_patch(mark.tag).touches(island) }
  }

  // Nor the duck, before its launch or at its end.
  claim every mark in result {
    last = voyage.last_day()
    not tag_patch(mark.tag).touches(duck_patch(voyage.track[0], voyage.gear_on(0)))
      and not tag_patch(mark.tag)
        .touches(duck_patch(voyage.track[last] + perch, voyage.gear_on(last)))
  }

  // Nor the duck as it's drawn at the tag's own knot.
  claim every mark in result {
    mark.is_last() or not tag_patch(mark.tag).touches(duck_patch(mark.at, voyage.gear_on(mark.day)))
  }

  // Nor another tag.
  claim every later, mark in result {
    every other in result[..later] { not tag_patch(mark.tag).touches(tag_patch(other.tag)) }
  }

  var found = List<Mark>()
  entries = journal(voyage)
  knots = knot_patches(voyage, entries)
  for done, entry in entries {
    invariant every earlier in entries[..done] {
      earlier.event is :launch | :sighting(_) or found.any(mark => mark.day == earlier.day)
    }

    invariant every mark in found {
      0 < mark.day <= voyage.last_day()
        and identical(mark.at, voyage.track[mark.day])
        and mark.is_last() == (mark.day == voyage.last_day())
        and (mark.is_last() or voyage.stages[mark.day] != voyage.stages[mark.day - 1])
    }

    if entry.event is :launch | :sighting(_) { continue }
    tag = free_spot(voyage, entry.day, knots, found)
    found.push(Mark {
      day: entry.day,
      at: voyage.track[entry.day],
      sign: match entry.event {
        :landfall(_) => :cross
        :given_up => :query
        else => :knot
      },
      tag,
    })
  }

  found
}

// A tag is painted 74 leagues by 24, and this has a little air round it.
fn tag_patch(middle: Point) -> Patch { Patch { middle, width: 76.0, height: 27.0 } }

// The tag's line, which is a patch with no height.
fn line_patch(from: Point, to: Point) -> Patch {
  Patch {
    middle: from.mix(to, 0.5),
    width: distance(from, to),
    height: 0.0,
    angle: bearing(to - from),
  }
}

// The duck as the chart paints it, whichever way it faces. Parts of one kind fan out sideways.
// There's room above it for a stack of caps.
pub fn duck_patch(keel: Point, gear: Deployed) -> Patch {
  above = if gear.sails > 0 { 53.0 } else { 44.0 }
  below = if gear.anchors > 0 and gear.weights > 0 { 52.0 } else { 24.0 }
  Patch {
    middle: keel + point(0.0, (below - above) / 2.0),
    width: 60.0 + 20.0 * F64(max(gear.sails, max(gear.anchors, gear.weights))),
    height: above + below,
  }
}

// The knots, and the larger mark at the end.
fn knot_patches(voyage: Voyage, entries: [Entry]) -> List<Patch> {
  entries.filter(entry => entry.event is not :launch | :sighting(_)).map(entry => {
    size = if entry.event == :transformation { 2.0 * knot_radius } else { 26.0 }
    Patch { middle: voyage.track[entry.day], width: size, height: size }
  })
}

// A place for a day's tag beside the course, as near as it can be, with its line across no name.
// One that's clear of the course, whose clicks it would take, and of other tags' lines comes first.
// If there's none, as when the knot itself is on a name, it's the nearest that's free.
fn free_spot(voyage: Voyage, day: Int, knots: [Patch], earlier: [Mark]) -> Point {
  claim is_free(result, voyage, day, knots, earlier)

  at = voyage.track[day]
  sideways = bearing(at - voyage.track[day - 1]) - tau / 4.0
  for may_hide_a_line in [false, true] {
    for reach in 32..=farthest_tag by 26 {
      for turn in [0.0, 0.5, 0.125, 0.625, 0.875, 0.375, 0.75, 0.25] {
        way = heading(sideways + turn * tau)
        spot = at + point(way.x * 1.6, way.y) * F64(reach)
        if is_free(spot, voyage, day, knots, earlier)
            and not names.any(name => line_patch(at, spot).touches(name.patch))
            and (may_hide_a_line or not hides_a_line(at, spot, voyage, earlier)) {
          return spot
        }
      }
    }
  }

  nearest_first = grid.sorted_by(spot => distance(at, spot))
  nearest_first.first_where(spot => is_free(spot, voyage, day, knots, earlier))
    else panic("the grid has more spots than a voyage can take up")
}

fn hides_a_line(knot: Point, spot: Point, voyage: Voyage, earlier: [Mark]) -> Bool {
  tag = tag_patch(spot)
  earlier.any(other => {
    line_patch(knot, spot).touches(tag_patch(other.tag))
      or line_patch(other.at, other.tag).touches(tag)
  })
    or voyage.track.any(
      at => (at.x - spot.x).abs() < tag.width / 2.0 and (at.y - spot.y).abs() < tag.height / 2.0
    )
}

fn is_free(spot: Point, voyage: Voyage, day: Int, knots: [Patch], earlier: [Mark]) -> Bool {
  (tag, last) = (tag_patch(spot), voyage.last_day())
  45.0 < spot.x < 1155.0
    and 15.0 < spot.y < 745.0
    and (day == last or not tag.touches(duck_patch(voyage.track[day], voyage.gear_on(day))))
    and earlier.all(other => not tag.touches(tag_patch(other.tag)))
    and knots.all(knot => not tag.touches(knot))
    and names.all(name => not tag.touches(name.patch))
    and island_patches.all(island => not tag.touches(island))
    and not tag.touches(duck_patch(voyage.track[0], voyage.gear_on(0)))
    and not tag.touches(duck_patch(voyage.track[last] + perch, voyage.gear_on(last)))
}
