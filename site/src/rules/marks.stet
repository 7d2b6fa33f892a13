// What the chart marks on a course: a knot at each transformation, and at the end a cross on the
// beach, or a question mark if the duck is given up at sea. Each has a tag that gives its day.
import math { tau }
import ./coast { island_patches }
import ./drift { Deployed }
import ./geometry { Point, bearing, chart_height, chart_width, distance, heading, point }
import ./journal { Entry, journal }
import ./names { names }
import ./patch { Patch }
import ./tag { tag_patch, tag_room }
import ./voyage { Voyage }

// A tag's middle stays between these corners, which leaves all of it a little inside the chart.
const top_left = tag_room / 2.0 + point(7.0, 1.5)
const bottom_right = point(chart_width, chart_height) - top_left

// A tag is tried on rings round its knot, from the nearest out. These are their heights above the
// knot, in leagues. They're about a tag's height apart, so that each has room that the last lacked.
const nearest_ring = 32
const ring_gap = 26
const farthest_ring = nearest_ring + 5 * ring_gap

// A tag is wider than it's high, so to be as clear of its knot, it has to go farther out sideways.
const ring_stretch = 1.6

// The places on a ring, in turns clockwise from the duck's left. The two sides come first, since
// they're farthest from the course, then the four slants, and last straight behind and ahead.
const ring_turns = [0.0, 0.5, 0.125, 0.625, 0.875, 0.375, 0.75, 0.25]

// Spots all over the chart, for a tag that fits on no ring. They're a little more than a tag apart,
// so that one tag can spoil only four.
const grid = spots_from(point(80.0, 30.0), tag_room + point(4.0, 2.0))

fn spots_from(first: Point, step: Point) -> List<Point> {
  columns = ((bottom_right.x - first.x) / step.x).ceil().to_int_clamped()
  rows = ((bottom_right.y - first.y) / step.y).ceil().to_int_clamped()
  List.filled_by(
    columns * rows,
    i => first + point(step.x * F64(i % columns), step.y * F64(i / columns)),
  )
}

// At the end of its voyage the duck perches on the last mark, this far from its middle.
pub const perch = point(0.0, -16.0)

pub const knot_radius = 8.0

// The cross or the question mark at the end, with its white rim.
const end_mark_radius = 13.0

pub type Sign = knot | cross | query

pub data Mark { day: Int, at: Point, sign: Sign, tag: Point }

pub fn Mark.is_last(self) -> Bool { @sign != :knot }

pub fn marks(voyage: Voyage) -> List<Mark> {
  // There's a mark for each transformation at sea and one for the end, and no other.
  claim every day: Int {
    result.any(mark => mark.day == day)
      == (day == voyage.last_day()
        or (0 < day < voyage.last_day() and voyage.stages[day] != voyage.stages[day - 1]))
  }

  claim every mark in result {
    0 < mark.day <= voyage.last_day()
      and identical(mark.at, voyage.track[mark.day])
      and mark.is_last() == (mark.day == voyage.last_day())
  }

  // A cross always means a beach, and a landing always has one.
  claim every mark in result {
    (mark.sign == :cross) == (mark.day == voyage.last_day() and voyage.beach is not none)
  }

  // No tag touches a place's name.
  claim every mark in result {
    every name in names { not tag_patch(mark.tag).touches(name.patch) }
  }

  // Nor an island.
  claim every mark in result {
    every island in island_patches { not tag_patch(mark.tag).touches(island) }
  }

  // Nor the duck, before its launch or at its end.
  claim every mark in result {
    last = voyage.last_day()
    not tag_patch(mark.tag).touches(duck_patch(voyage.track[0], voyage.gear_on(0)))
      and not tag_patch(mark.tag)
        .touches(duck_patch(voyage.track[last] + perch, voyage.gear_on(last)))
  }

  // Nor the duck as it's drawn at the tag's own knot.
  claim every mark in result {
    mark.is_last() or not tag_patch(mark.tag).touches(duck_patch(mark.at, voyage.gear_on(mark.day)))
  }

  // Nor another tag.
  claim every later, mark in result {
    every other in result[..later] { not tag_patch(mark.tag).touches(tag_patch(other.tag)) }
  }

  var found = List<Mark>()
  entries = journal(voyage)
  knots = knot_patches(voyage, entries)
  for done, entry in entries {
    invariant every earlier in entries[..done] {
      earlier.event is :launch | :sighting(_) or found.any(mark => mark.day == earlier.day)
    }

    invariant every mark in found {
      0 < mark.day <= voyage.last_day()
        and identical(mark.at, voyage.track[mark.day])
        and mark.is_last() == (mark.day == voyage.last_day())
        and (mark.is_last() or voyage.stages[mark.day] != voyage.stages[mark.day - 1])
    }

    if entry.event is :launch | :sighting(_) { continue }
    tag = free_spot(voyage, entry.day, knots, found)
    found.push(Mark {
      day: entry.day,
      at: voyage.track[entry.day],
      sign: match entry.event {
        :landfall(_) => :cross
        :given_up => :query
        else => :knot
      },
      tag,
    })
  }

  found
}

// The tag's line, which is a patch with no height.
fn line_patch(from: Point, to: Point) -> Patch {
  Patch {
    middle: from.mix(to, 0.5),
    width: distance(from, to),
    height: 0.0,
    angle: bearing(to - from),
  }
}

// The duck as the chart paints it, whichever way it faces. Parts of one kind fan out sideways.
// There's room above it for a stack of caps.
pub fn duck_patch(keel: Point, gear: Deployed) -> Patch {
  above = if gear.sails > 0 { 53.0 } else { 44.0 }
  below = if gear.anchors > 0 and gear.weights > 0 { 52.0 } else { 24.0 }
  Patch {
    middle: keel + point(0.0, (below - above) / 2.0),
    width: 60.0 + 20.0 * F64(max(gear.sails, max(gear.anchors, gear.weights))),
    height: above + below,
  }
}

// The knots, and the larger mark at the end.
fn knot_patches(voyage: Voyage, entries: [Entry]) -> List<Patch> {
  entries.filter(entry => entry.event is not :launch | :sighting(_)).map(entry => {
    size = 2.0 * (if entry.event == :transformation { knot_radius } else { end_mark_radius })
    Patch { middle: voyage.track[entry.day], width: size, height: size }
  })
}

// A place for a day's tag beside the course, as near as it can be, with its line across no name.
// One that's clear of the course, whose clicks it would take, and of other tags' lines comes first.
// If there's none, as when the knot itself is on a name, it's the nearest that's free.
fn free_spot(voyage: Voyage, day: Int, knots: [Patch], earlier: [Mark]) -> Point {
  claim is_free(result, voyage, day, knots, earlier)

  at = voyage.track[day]
  left = bearing(at - voyage.track[day - 1]) - tau / 4.0
  for may_hide_a_line in [false, true] {
    for reach in nearest_ring..=farthest_ring by ring_gap {
      for turn in ring_turns {
        way = heading(left + turn * tau)
        spot = at + point(way.x * ring_stretch, way.y) * F64(reach)
        if is_free(spot, voyage, day, knots, earlier)
            and not names.any(name => line_patch(at, spot).touches(name.patch))
            and (may_hide_a_line or not hides_a_line(at, spot, voyage, earlier)) {
          return spot
        }
      }
    }
  }

  nearest_first = grid.sorted_by(spot => distance(at, spot))
  nearest_first.first_where(spot => is_free(spot, voyage, day, knots, earlier))
    else panic("the grid has more spots than a voyage can take up")
}

fn hides_a_line(knot: Point, spot: Point, voyage: Voyage, earlier: [Mark]) -> Bool {
  tag = tag_patch(spot)
  earlier.any(other => {
    line_patch(knot, spot).touches(tag_patch(other.tag))
      or line_patch(other.at, other.tag).touches(tag)
  })
    or voyage.track.any(
      at => (at.x - spot.x).abs() < tag.width / 2.0 and (at.y - spot.y).abs() < tag.height / 2.0
    )
}

fn is_free(spot: Point, voyage: Voyage, day: Int, knots: [Patch], earlier: [Mark]) -> Bool {
  (tag, last) = (tag_patch(spot), voyage.last_day())
  top_left.x < spot.x < bottom_right.x
    and top_left.y < spot.y < bottom_right.y
    and (day == last or not tag.touches(duck_patch(voyage.track[day], voyage.gear_on(day))))
    and earlier.all(other => not tag.touches(tag_patch(other.tag)))
    and knots.all(knot => not tag.touches(knot))
    and names.all(name => not tag.touches(name.patch))
    and island_patches.all(island => not tag.touches(island))
    and not tag.touches(duck_patch(voyage.track[0], voyage.gear_on(0)))
    and not tag.touches(duck_patch(voyage.track[last] + perch, voyage.gear_on(last)))
}
