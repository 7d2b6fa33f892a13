import test_tabs { BoundingBox, BrowserTab, css, open_tab, wait }
import ../browsing {
  chart_color, click_chart, deep_violet, in_frame, ink_blue, ink_red, open_page, open_phone,
  open_voyage, paper_cream, postcard_titles, sail_to_the_end, surface_teal, tap_chart, today, white,
  wind_orange,
}
import ../rules/coast { islands, mainland }
import ../rules/errands { Errand }
import ../rules/geometry { Point, point }
import ../rules/marks { Mark, duck_patch, marks }
import ../rules/names { names }
import ../rules/patch { Patch, rim }
import ../rules/places { Beach, Buoy, Sight }
import ../rules/rig { Kind, Part, Rig }
import ../rules/samples { busiest_rig, circling_rig, first_voyage, pumice_rig, sailed }
import ../rules/voyage { Start, Voyage }

with test_tabs

test "the chart has land at its edge and on an island, and sea between" {
  tab = open_page()
  expect chart_color(tab, "#land", point(20.0, 420.0)).a == 255
  expect chart_color(tab, "#land", point(850.0, 280.0)).a == 255
  expect chart_color(tab, "#land", point(550.0, 350.0)).a == 0
}

test "each transformation and the landing are marked where they happen" {
  tab = open_page()
  voyage = first_voyage()
  expect chart_color(tab, "#course", voyage.track[24]) == white
  expect chart_color(tab, "#course", voyage.track[34]) == white
  expect chart_color(tab, "#course", voyage.track[100]) != white
  expect chart_color(tab, "#course", voyage.track[voyage.last_day()]).r == 0x22
}

// Twelve transformations, on days 9, 10, 20, 30 and so on to 110.
fn eventful_voyage() -> Voyage {
  parts = [
    Part { kind: :sail, fold: 9, hold: 1 },
    Part { kind: :anchor, fold: 20, hold: 60 },
    Part { kind: :sail, fold: 30, hold: 10 },
    Part { kind: :anchor, fold: 50, hold: 50 },
    Part { kind: :weight, fold: 60, hold: 10 },
    Part { kind: :anchor, fold: 10, hold: 20, cover: 1 },
  ]
  sailed(Rig { parts })
}

test "each of twelve transformations has a knot, from its own day on" {
  voyage = eventful_voyage()
  tab = open_voyage(voyage)
  days = [9, 10, 20, 30, 40, 50, 60, 70, 80, 90, 100, 110]
  for day in days {
    expect chart_color(tab, "#course", voyage.track[day]) == white
  }

  tag = marks(voyage)[11].tag
  tab.click("Launch the duck")
  tab.type("Day of the voyage", "109")
  expect chart_color(tab, "#course", tag + point(-32.0, 0.0)).a == 0
  tab.type("Day of the voyage", "110")
  expect chart_color(tab, "#course", tag + point(-32.0, 0.0)).a == 255
}

test "a line joins a tag to its knot" {
  voyage = eventful_voyage()
  tab = open_voyage(voyage)
  for mark in marks(voyage)[9..12] {
    between = mark.at + (mark.tag - mark.at).normalize_or_zero() * 13.0
    expect chart_color(tab, "#course", between).a > 0
  }
}

// How far to the left of its middle a tag's words begin.
fn half_width_of_words(tab: BrowserTab, tag: Point) -> F64 {
  for halves in reverse 20..64 {
    reach = F64(halves) / 2.0
    if chart_color(tab, "#course", tag - point(reach, 0.0)).r < 150 { return reach }
  }

  panic("the tag is blank")
}

// The font depends on the machine, but in any of them, a day too early or late makes these two
// tags as wide as each other.
test "the tags read Day 9 and Day 10, so the second is a digit wider" {
  voyage = eventful_voyage()
  tab = open_voyage(voyage)
  tab.resize(1280, 800, pixel_ratio: 2.0)
  [ninth, tenth, ..] = marks(voyage) else panic("it has too few marks")
  expect half_width_of_words(tab, tenth.tag) - half_width_of_words(tab, ninth.tag) > 2.0
}

test "the course is inked as far as the chosen day, in the color of what carries the duck" {
  tab = open_page()
  voyage = first_voyage()
  tab.type("Day of the voyage", "150")
  for day in 8..16 {
    expect chart_color(tab, "#course", voyage.track[day]) == wind_orange
  }

  for day in 110..118 {
    expect chart_color(tab, "#course", voyage.track[day]) == surface_teal
  }

  expect [200, 201, 202, 203, 204].any(day => chart_color(tab, "#course", voyage.track[day]).a == 0)

  // The duck's yellow body is over its position.
  body = chart_color(tab, "#course", voyage.track[150] + point(11.0, -4.0))
  expect (body.r, body.g, body.b) == (0xff, 0xd2, 0x3e)
}

test "the course turns violet when the deep takes the duck" {
  parts = [Part { kind: :anchor }, Part { kind: :weight, fold: 40 }]
  voyage = sailed(Rig { parts })
  tab = open_voyage(voyage)
  tab.type("Day of the voyage", "150")
  expect chart_color(tab, "#course", voyage.track[15]) == surface_teal
  expect chart_color(tab, "#course", voyage.track[110]) == deep_violet
}

test "the duck on the chart loses its sail on the day that it drops" {
  voyage = sailed(Rig { parts: [Part { kind: :sail, hold: 10 }] })
  tab = open_voyage(voyage)
  for day in [9, 10] {
    tab.type("Day of the voyage", "{day}")
    stripe = chart_color(tab, "#course", voyage.track[day] + point(-12.0, -30.0))
    expect (stripe == wind_orange) == (day == 9)
  }
}

test "the duck on the chart wears a pink cap until that drops" {
  voyage = sailed(Rig { parts: [Part { kind: :cap, hold: 10 }] })
  tab = open_voyage(voyage)
  tab.resize(1280, 800, pixel_ratio: 2.0)
  for day in [9, 10] {
    tab.type("Day of the voyage", "{day}")
    facing = if voyage.track[day + 1].x < voyage.track[day].x { -1.0 } else { 1.0 }
    crown = chart_color(tab, "#course", voyage.track[day] + point(7.0 * facing, -26.3))
    expect ((crown.r, crown.g, crown.b) == (0xe8, 0x6f, 0xa6)) == (day == 9)
  }
}

// The middles of some of a layer's darts, as they lie while the waves are still.
fn dart_middles(layer: Layer, date: Int) -> List<Point> {
  darts([layer], date).filter(dart => 0.4 < dart.head_start < 0.6)[20..26].map(dart => dart.path[7])
}

fn shows_darts(tab: BrowserTab, layer: Layer, date: Int) -> Bool {
  dart_middles(layer, date).all(at => chart_color(tab, "#currents", at).a > 0)
}

test "the chart shows the chosen layer, as it flows on the chosen day" {
  tab = open_page()
  tab.click("Deep")
  expect shows_darts(tab, :deep, 0) and not shows_darts(tab, :wind, 0)
  tab.click("Wind")
  expect shows_darts(tab, :wind, 0) and not shows_darts(tab, :wind, 100)
  tab.type("Day of the voyage", "100")
  expect shows_darts(tab, :wind, 100) and not shows_darts(tab, :wind, 0)

  // This errand is launched in summer.
  tab.click("Wake the serpent")
  expect shows_darts(tab, :wind, 90) and not shows_darts(tab, :wind, 0)
}

test "the darts move, unless the device asks for less motion" {
  still = open_page()
  still.click("Wind")
  wait(2s)
  expect shows_darts(still, :wind, 0)

  moving = open_tab("/", browser: "another")
  moving.set_frame_rate(4)
  moving.click("Wind")
  wait(1.5s)
  expect not shows_darts(moving, :wind, 0)
}

test "a launched duck's chart shows only what has happened so far" {
  tab = open_page()
  voyage = first_voyage()
  tab.click("Launch the duck")
  tab.type("Day of the voyage", "150")
  expect chart_color(tab, "#course", voyage.track[34]) == white
  for day in 200..205 { expect chart_color(tab, "#course", voyage.track[day]).a == 0 }
  tab.type("Day of the voyage", "5")
  expect chart_color(tab, "#course", voyage.track[34]).a == 0
}

test "the errand's beach is outlined in red, and no other" {
  tab = open_page()
  (soap_dish, slipper_cove) = (point(828.0, 245.0), point(1088.0, 480.0))
  expect chart_color(tab, "#course", soap_dish).r > 180
    and chart_color(tab, "#course", slipper_cove).a == 0
  tab.click("A slow delivery")
  expect chart_color(tab, "#course", slipper_cove).r > 180
    and chart_color(tab, "#course", soap_dish).a == 0
}

// The middle of a cross and its four arms.
fn shows_cross(tab: BrowserTab, at: Point) -> Bool {
  [(0.0, 0.0), (-6.0, -6.0), (6.0, -6.0), (-6.0, 6.0), (6.0, 6.0)].all(((x, y)) => {
    chart_color(tab, "#course", at + point(x, y)) == ink_blue
  })
}

test "a duck that lands gets a cross, and one that's given up at sea a red disc" {
  (landed, given_up) = (sailed(pumice_rig), sailed(circling_rig))
  tab = open_voyage(landed)
  tab.resize(1280, 800, pixel_ratio: 2.0)
  expect shows_cross(tab, landed.track[143])
  tab.close()

  other = open_voyage(given_up)
  other.resize(1280, 800, pixel_ratio: 2.0)
  expect not shows_cross(other, given_up.track[1080])
  for (x, y) in [(-7.0, 3.0), (7.0, 3.0)] {
    expect chart_color(other, "#course", given_up.track[1080] + point(x, y)) == ink_red
  }
}

test "the duck on the beach doesn't hide the cross" {
  tab = open_page()
  voyage = first_voyage()
  sail_to_the_end(tab)
  expect chart_color(tab, "#course", voyage.track[voyage.last_day()]) == ink_blue
}

test "the duck on the beach doesn't hide the knot of a last-minute change" {
  parts = [Part { kind: :sail }, Part { kind: :weight, fold: 6 }]
  voyage = Voyage(Rig { parts }, Start { buoy: :south, season: :winter })
  tab = open_voyage(voyage)
  sail_to_the_end(tab)
  expect chart_color(tab, "#course", voyage.track[6]) == white
}

test "wherever the duck is, with all its gear out, every knot and tag can be seen" {
  set_time_limit(2m)
  voyage = Voyage(busiest_rig, Start { buoy: each(Buoy.west, Buoy.south), season: :spring })
  tab = open_voyage(voyage)
  for day in [0, 6, 12, voyage.last_day()] {
    tab.type("Day of the voyage", "{day}")
    for mark in marks(voyage) {
      expect mark.is_last() or chart_color(tab, "#course", mark.at) == white

      // These lie just inside the tag's edge, above and below its words.
      for (x, y) in [(-20.0, -9.0), (20.0, -9.0), (-20.0, 9.5), (20.0, 9.5)] {
        seen = chart_color(tab, "#course", mark.tag + point(x, y))
        expect seen
          == if mark.is_last() { ink_blue } else if mark.day == day { ink_red } else { paper_cream }
      }
    }
  }
}

fn is_lettered(tab: BrowserTab, at: Point) -> Bool {
  seen = chart_color(tab, "#land", at)
  seen.a > 128 and seen.r < 110 and seen.b < 130
}

test "each name is written inside the patch that the tags keep off" {
  set_time_limit(2m)
  tab = open_page()
  tab.resize(1280, 800, pixel_ratio: 2.0)
  expect names.map(name => name.words)
    == Beach.all.map(beach => Text(beach.title))
      + Sight.all.map(sight => Text(sight.title))
      + ["THE GREAT BASIN"]
  for name in names {
    core = Patch { ..name.patch, width: name.patch.width / 2.0, height: 2.0 }
    expect rim(core).any(at => is_lettered(tab, at))
    expect (name.words, rim(name.patch).chunks(6).any(run => is_lettered(tab, run[0])))
      == (name.words, false)
  }
}

// Whether a tag, or any other mark's ink, lies between the two ends of a name.
fn is_marked_over(tab: BrowserTab, from: Point, to: Point) -> Bool {
  up = (to - from).normalize_or_zero().perpendicular() * 6.0
  places = List.filled_by(21, step => from.mix(to, F64(step) / 20.0))
  places
    .flat_map(at => [at - up, at, at + up])
    .any(at => { [paper_cream, ink_blue].has(chart_color(tab, "#course", at)) })
}

test "the name of the beach that the duck reaches can be read" {
  set_time_limit(2m)
  voyage = sailed(pumice_rig)
  expect marks(voyage).map(mark => mark.day) == [43, 53, 93, 113, 143]
  expect voyage.beach == Beach.pumice
  expect not is_marked_over(open_voyage(voyage), point(386.0, 272.0), point(478.0, 272.0))
}

test "the sights' names can be read beside a crowd of tags, and by the voyage's end" {
  set_time_limit(2m)
  voyage = sailed(circling_rig)
  expect marks(voyage).map(mark => mark.day) == [2, 3, 5, 7, 10, 11, 12, 14, 1080]
  tab = open_voyage(voyage)
  expect not is_marked_over(tab, point(280.0, 385.0), point(380.0, 385.0))
  expect not is_marked_over(tab, point(569.0, 400.0), point(651.0, 400.0))

  // Nor do the inked course and the duck's gear come to lie on the Plughole's.
  sail_to_the_end(tab)
  letters = Patch { middle: point(610.0, 400.0), width: 82.0, height: 10.0 }
  expect rim(letters).chunks(3).all(run => chart_color(tab, "#course", run[0]).a == 0)
}

test "Towel Bay and The Knees can be read on the chart of the sixth errand's answer" {
  set_time_limit(2m)
  puzzle = Errand.knees.puzzle() else panic("it has no puzzle")
  expect marks(Voyage(puzzle.answer, puzzle.start)).map(mark => mark.day) == [11, 52, 114]
  tab = open_page()
  tab.click("The narrow landing")
  tab.click("Show me a rig that works")
  expect not is_marked_over(tab, point(1138.0, 180.0), point(1138.0, 264.0))
  expect not is_marked_over(tab, point(420.0, 536.0), point(492.0, 536.0))
}

test "no tag lies over the anchor of a duck that has come to rest" {
  voyage = sailed(circling_rig)
  tab = open_voyage(voyage)
  tab.resize(1280, 800, pixel_ratio: 2.0)
  sail_to_the_end(tab)
  expect chart_color(tab, "#course", voyage.track[1080] + point(31.0, 20.0)) == deep_violet
}

test "the duck is painted inside the patch that the tags keep off, whatever gear it has out" {
  set_time_limit(2m)
  (sails, anchors, weights, caps) = each(
    (0, 0, 0, 0),
    (6, 0, 0, 0),
    (0, 6, 0, 0),
    (0, 0, 6, 0),
    (1, 1, 1, 0),
    (0, 3, 3, 0),
    (0, 0, 0, 6),
  )
  kinds = List.filled(sails, Kind.sail)
    + List.filled(anchors, Kind.anchor)
    + List.filled(weights, Kind.weight)
    + List.filled(caps, Kind.cap)
  voyage = sailed(Rig { parts: kinds.map(kind => Part { kind }) })
  tab = open_voyage(voyage)
  tab.click("Launch the duck")
  tab.type("Day of the voyage", "0")
  expect chart_color(tab, "#course", voyage.track[0]).a == 255
  edge = rim(duck_patch(voyage.track[0], voyage.gear_on(0)))
  expect edge.chunks(5).all(run => chart_color(tab, "#course", run[0]).a == 0)
}

// Which of some places on the chart have a zoom button over them, or over a cross that's drawn
// there.
fn under_the_buttons(tab: BrowserTab, places: [Point]) -> List<Point> {
  chart = tab.bounding_box(css("#land"))
  buttons = tab.bounding_boxes(css(".chart button"))
  expect buttons.size == 3
  scale = chart.width / 1200.0
  places.filter(at => {
    (x, y) = (chart.x + (at.x - 12.5) * scale, chart.y + (at.y - 12.5) * scale)
    cross = BoundingBox { x, y, width: 25.0 * scale, height: 25.0 * scale }
    buttons.any(button => button.overlaps(cross))
  })
}

test "on a phone, the zoom buttons don't hide a landing at Talcum Dunes" {
  tab = open_page()
  tab.resize(390, 800)
  expect under_the_buttons(tab, [point(940.0, 688.0)]).is_empty()
}

test "the zoom buttons hide no part of the coast, in a window of any width" {
  set_time_limit(2m)
  tab = open_page()
  coast = (mainland + islands).flat_map(shore => shore.points)
  for width in [320, 480, 600, 680, 900, 901, 1000, 1100, 1101, 1280, 1920] {
    tab.resize(width, 600)
    expect (width, under_the_buttons(tab, coast).size) == (width, 0)
  }
}

test "a click on the course picks its day, and one in the open sea does nothing" {
  (tab, voyage) = (open_page(), first_voyage())
  click_chart(tab, voyage.track[200])
  expect today(tab) == "Day 200"
  click_chart(tab, Sight.plughole.at)
  expect today(tab) == "Day 200"
  click_chart(tab, marks(voyage)[1].tag)
  expect today(tab) == "Day 34"
}

test "zoomed in, a drag only pans, and a click still counts within 12 pixels" {
  set_time_limit(2m)
  (tab, voyage) = (open_page(), first_voyage())
  tab.click("Zoom in")
  wait(1s)
  grip = in_frame(tab, voyage.track[180])
  tab.point_at(css(".chart"), grip.x, max(grip.y, 5.0))
  tab.pointer_down()
  tab.point_at(css(".chart"), grip.x - 60.0, max(grip.y, 5.0) + 150.0)
  wait(1s)
  tab.pointer_up()
  expect in_frame(tab, voyage.track[180]).y > grip.y + 100.0 and today(tab) == "Day 0"

  // This drag starts and ends on the course.
  held = in_frame(tab, voyage.track[190])
  tab.point_at(css(".chart"), held.x, held.y)
  tab.pointer_down()
  tab.point_at(css(".chart"), held.x - 40.0, held.y)
  wait(1s)
  tab.pointer_up()
  expect in_frame(tab, voyage.track[190]).x.is_near(held.x - 40.0, 1.0) and today(tab) == "Day 0"

  aside = (voyage.track[201] - voyage.track[199]).normalize_or_zero().perpendicular()
  click_chart(tab, voyage.track[200], aside: aside * 13.5)
  expect today(tab) == "Day 0"
  click_chart(tab, voyage.track[200], aside: aside * 10.5)
  expect today(tab) == "Day 200"
}

test "a tap on a tag picks its day" {
  (tab, voyage) = (open_phone(), first_voyage())
  tap_chart(tab, marks(voyage)[0].tag)
  expect today(tab) == "Day 24"
}

test "at sea, a click only goes back along the course that's been sailed" {
  (tab, voyage) = (open_page(), first_voyage())
  tab.click("Launch the duck")
  tab.type("Day of the voyage", "100")
  click_chart(tab, voyage.track[200])
  expect today(tab) == "Day 100"
  click_chart(tab, marks(voyage)[1].tag)
  expect today(tab) == "Day 34" and postcard_titles(tab)[0] == "Anchor out!"
}

// Whether a mark's knot, line and tag are each red. The rim is read where no other knot overlaps
// it.
fn reds(tab: BrowserTab, mark: Mark) -> List<Bool> {
  way = (mark.tag - mark.at).normalize_or_zero()
  [mark.at - point(6.5, 6.5), mark.at + way * 15.0, mark.tag + point(20.0, -9.0)].map(
    at => chart_color(tab, "#course", at) == ink_red
  )
}

test "on a knot's day, however it's chosen, it stands out and its changes are named" {
  set_time_limit(2m)
  (tab, voyage) = (open_page(), first_voyage())
  tab.resize(1280, 800, pixel_ratio: 2.0)
  [drop, opening, _] = marks(voyage) else panic("it hasn't three marks")
  click_chart(tab, opening.tag)
  expect reds(tab, opening) == [true, true, true] and not reds(tab, drop)[2]
  expect tab.texts(css(".changes")) == ["Anchor B opens."]
  tab.press_in("Day of the voyage", "right")
  expect reds(tab, opening) == [false, false, false] and not tab.has_text(css(".logline"), "opens")
  tab.click("Launch the duck")
  tab.type("Day of the voyage", "24")
  expect reds(tab, drop) == [true, true, true] and tab.texts(css(".changes")) == ["Sail A drops."]
}
