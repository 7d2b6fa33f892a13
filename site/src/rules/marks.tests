import ./coast { islands }
import ./patch { meets }
import ./places { Buoy }
import ./rig { Days, Part, Rig }
import ./samples { Fittings, busiest_rig, circling_rig, first_voyage, pumice_rig, rig_of, sailed }
import ./voyage { Start }

test "a voyage is marked at its transformations and its landing, and not at its launch or sights" {
  parts = [Part { kind: :sail, hold: 43 }, Part { kind: :anchor, fold: 10, cover: 0 }]
  voyage = sailed(Rig { parts })
  expect marks(voyage).map(mark => (mark.day, mark.sign))
    == [(43, Sign.knot), (53, Sign.knot), (224, Sign.cross)]
}

// As they're painted, a tag is 74 leagues by 24, and its words take up the middle 56 by 16. A knot
// is 16 across, and the cross is 25.
fn expect_legible(all: [Mark]) {
  for i, mark in all {
    expect 37.0 <= mark.tag.x <= 1163.0 and 12.0 <= mark.tag.y <= 748.0
    tag = Patch { middle: mark.tag, width: 74.0, height: 24.0 }
    for name in names.filter(it => distance(it.patch.middle, mark.tag) < 130.0) {
      expect (name.words, meets(tag, name.patch)) == (name.words, false)
    }

    for corner in islands.flat_map(island => island.points) {
      expect (corner.x - mark.tag.x).abs() > 37.0 or (corner.y - mark.tag.y).abs() > 12.0
    }

    for j, other in all {
      (to_tag, to_knot) = (other.tag - mark.tag, other.at - mark.tag)
      expect i == j or to_tag.x.abs() >= 74.0 or to_tag.y.abs() >= 24.0
      expect to_knot.x.abs() >= 36.0 or to_knot.y.abs() >= 16.0
      expect not other.is_last() or to_knot.x.abs() >= 49.5 or to_knot.y.abs() >= 24.5
    }
  }
}

test "no tag is hidden, though twelve transformations come on twelve days" (start: Start) {
  expect_legible(marks(Voyage(busiest_rig, start)))
}

test "no tag is hidden when twelve knots crowd the edge of the chart, off Towel Bay" {
  parts = busiest_rig.parts.map(part => Part { ..part, kind: :weight })
  crowded = marks(Voyage(Rig { parts }, Start { buoy: :east, season: :spring }))
  expect crowded.size == 13
  expect_legible(crowded)
}

test "no tag is hidden on any voyage" (fittings: Fittings, start: Start) {
  expect_legible(marks(Voyage(rig_of(fittings), start)))
}

test "the first rig's last tag keeps off Sponge Atoll" { expect_legible(marks(first_voyage())) }

test "on the first rig's course, no tag's line runs under another tag" {
  all = marks(first_voyage())
  for mark in all {
    expect all.count(other => meets(line_patch(mark.at, mark.tag), tag_patch(other.tag))) == 1
  }
}

test "a tag's line crosses no name" {
  for (rig, buoy) in [
    (pumice_rig, Buoy.west),
    (circling_rig, Buoy.west),
    (busiest_rig, Buoy.east),
  ] {
    for mark in marks(Voyage(rig, Start { buoy, season: :spring })) {
      expect names.all(name => not meets(line_patch(mark.at, mark.tag), name.patch))
    }
  }
}

test "a knot that's itself on a name still gets a tag close by" {
  parts = [Part { kind: :anchor, fold: 47, hold: 13 }]
  all = marks(Voyage(Rig { parts }, Start { buoy: :south, season: :summer }))
  expect all.any(
    mark => names.any(
      name => Patch { middle: mark.at, width: 1.0, height: 1.0 }.touches(name.patch)
    )
  )
  expect all.all(mark => distance(mark.at, mark.tag) < 100.0)
  expect_legible(all)
}

fn expect_off_the_duck(voyage: Voyage) {
  for mark in marks(voyage) {
    duck = duck_patch(mark.at, voyage.gear_on(mark.day))
    expect mark.is_last() or not meets(Patch { middle: mark.tag, width: 74.0, height: 24.0 }, duck)
    expect distance(mark.at, mark.tag) < 260.0
  }
}

test "a tag keeps off the duck at its own knot, and stays nearby" (
  fittings: Fittings,
  start: Start,
) {
  expect_off_the_duck(Voyage(rig_of(fittings), start))
}

test "a tag keeps off the duck even in a crowd, where the only room is on the grid" {
  ties: List<(Days, Days)> = [(26, 24), (18, 4), (1, 27), (6, 13), (19, 3), (24, 22)]
  parts = ties.map(((fold, hold)) => Part { kind: :anchor, fold, hold })
  voyage = Voyage(Rig { parts }, Start { buoy: :west, season: :winter })
  expect marks(voyage).any(mark => mark.day == 28 and grid.has(mark.tag))
  expect_off_the_duck(voyage)
  expect_legible(marks(voyage))
}

test "the grid has a spot for the last tag, wherever the rest may be" (start: Start) {
  clear = grid.count(spot => is_free(spot, Voyage(Rig {}, start), 0, [], []))

  // Twelve tags, twelve knots and the end's mark can spoil four spots each, and each duck eighteen.
  // Those are at the start, at the end and at the tag's own knot.
  expect clear > 25 * 4 + 3 * 18
}
