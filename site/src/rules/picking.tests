import ./geometry { point }
import ./marks { marks }
import ./ocean { plughole }
import ./samples { Fittings, first_voyage, rig_of }
import ./voyage { Start }

fn picked(voyage: Voyage, click: Point, drawn: F64 = 1080.0) -> Int? {
  day_picked(voyage, marks(voyage), drawn, click, 12.0)
}

test "a click counts within its reach of the line, even halfway between two days" {
  voyage = first_voyage()
  (from, to) = (voyage.track[200], voyage.track[201])
  aside = (to - from).normalize_or_zero().perpendicular()
  expect picked(voyage, from) == 200 and picked(voyage, plughole) is none
  expect picked(voyage, from.mix(to, 0.45) + aside * 11.95) == 200
  expect picked(voyage, from.mix(to, 0.55) - aside * 11.95) == 201
  expect picked(voyage, from.mix(to, 0.45) + aside * 12.05) is none
}

test "of two days that are as near as each other, the earlier is picked" {
  track = [point(9.0, 9.0), point(0.0, 2.0), point(2.0, 0.0), point(0.0, 2.0)]
  expect nearest_day(track, point(0.0, 0.0)) == 1
}

test "a knot picks its own day, though another day's position is nearer" {
  voyage = first_voyage()
  expect distance(voyage.track[35], voyage.track[34]) < knot_radius
  expect picked(voyage, voyage.track[35]) == 34 and picked(voyage, voyage.track[45]) == 45
}

test "every tag picks its own day, from end to end" (fittings: Fittings, start: Start) {
  voyage = Voyage(rig_of(fittings), start)
  all = marks(voyage)
  for mark in all {
    for x in [-36.0, 0.0, 36.0] {
      expect day_picked(voyage, all, 1080.0, mark.tag + point(x, 0.0), 12.0) == mark.day
    }
  }
}

test "what isn't drawn yet can't be picked" {
  voyage = first_voyage()
  tag = marks(voyage)[1].tag
  expect picked(voyage, voyage.track[200], drawn: 100.0) is none
  expect picked(voyage, voyage.track[101], drawn: 100.9) == 100
  expect picked(voyage, tag, drawn: 33.9) is none and picked(voyage, tag, drawn: 34.0) == 34
  expect picked(voyage, voyage.track[0], drawn: 0.0) == 0
}

test "no tag takes a click on the first rig's course" {
  voyage = first_voyage()
  all = marks(voyage)
  for day, position in voyage.track {
    is_on_knot = all.any(mark => mark.sign == :knot and distance(mark.at, position) <= 8.0)
    expect is_on_knot or day_picked(voyage, all, 304.0, position, 12.0) == day
  }
}
