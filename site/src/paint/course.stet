// The top sheet of the chart: the goal, the duck's course, the duck, and a mark for each
// transformation.
import browser
import ../rules/coast { islands, mainland }
import ../rules/errands { Goal }
import ../rules/geometry { Point, distance, heading, point }
import ../rules/marks { Mark, knot_radius, perch }
import ../rules/places { Beach, Sight, sight_range }
import ../rules/tag { tag_outline }
import ../rules/voyage { Voyage }
import ./duck { paint_rigged_duck }
import ./strokes {
  Pen, circle, fill, ink, label, layer_color, line, paper, placed, red_ink, shape, stroke,
}

const buoy = "M-7 3L-3-11H3L7 3Q0 8-7 3ZM0-11V-17"

pub fn paint_goal(pen: Pen, goal: Goal) {
  shores = (mainland + islands).filter(shore => shore.beach == goal.beach)
  for shore in shores {
    line(pen, shore.points, "#ffd23ecc", 13.0)
    line(pen, shore.points, red_ink, 3.5)
  }

  pen.set_line_dash([3.0, 7.0])
  for sight in goal.sights {
    circle(pen, sight.at, sight_range)
    fill(pen, "#ffd23e38")
    stroke(pen, red_ink, 2.5)
  }

  pen.set_line_dash(List<F64>())

  placed(pen, shores[0].points[shores[0].points.size / 2], () => {
    shape(pen, "M0-44L30-35 0-25Z", fill: red_ink, edge: ink)
    shape(pen, "M0 0V-45", edge: ink, width: 2.5)
  })
}

// The course that an order would lead to, with a ring where it would end.
pub fn paint_preview(pen: Pen, voyage: Voyage) {
  pencil = "#22384a59"
  line(pen, voyage.track, pencil, 4.0)
  circle(pen, voyage.track[voyage.last_day()], 10.0)
  stroke(pen, pencil, 4.0)
}

// The course is inked as far as `time`. What lies ahead is dotted, while the voyage is only a plan.
pub fn paint_course(pen: Pen, voyage: Voyage, marks: [Mark], time: F64, shows_ahead: Bool) {
  // The marks are painted, and nothing is painted over them.
  claim paint_marks(pen, marks, time, shows_ahead) called
  claim after paint_marks(_, _, _, _) returned _ {
    fill never called and stroke never called and shape never called and label never called
  }

  if shows_ahead {
    pen.set_line_dash([0.1, 7.5])
    paint_track(pen, voyage, F64(voyage.last_day()))
    pen.set_line_dash(List<F64>())
  }

  paint_track(pen, voyage, time)
  placed(pen, voyage.track[0], () => shape(pen, buoy, fill: red_ink, edge: ink))
  paint_duck(pen, voyage, time)
  paint_marks(pen, marks, time, shows_ahead)
}

// Each leg takes the color of the layer that has the strongest grip on the duck.
fn paint_track(pen: Pen, voyage: Voyage, until: F64) {
  var leg: List<Point> = [voyage.track[0]]
  days = until.ceil().to_int_clamped(0, voyage.last_day())
  for day in 0..days {
    leg.push(voyage.position_at(min(F64(day + 1), until)))
    if day + 1 == days or voyage.stages[day + 1] != voyage.stages[day] {
      line(pen, leg, layer_color(voyage.gear_on(day).grip().strongest()), 4.6)
      leg = [voyage.track[day + 1]]
    }
  }
}

fn paint_marks(pen: Pen, marks: [Mark], time: F64, shows_ahead: Bool) {
  // Each mark that's due is painted: its tag with its own day, and its own sign.
  claim every mark in marks {
    if shows_ahead or F64(mark.day) <= time { has_tag(pen, mark) and has_sign(pen, mark) }
  }

  // No other tag is, so a launched duck's chart gives nothing away.
  claim before paint_tag(_, _, words, _, _) {
    any mark in marks {
      words == "Day {mark.day}" and (shows_ahead or F64(mark.day) <= time)
    }
  }

  // And no cross is painted but a landing's.
  claim before paint_cross(_, at) {
    any mark in marks { mark.sign == :cross and identical(mark.at, at) }
  }

  due = marks.filter(mark => shows_ahead or F64(mark.day) <= time)
  paint_tags(pen, due, time)
  paint_signs(pen, due, time)
}

// On its own day, a knot is picked out in red, with its line and its tag.
fn stands_out(mark: Mark, time: F64) -> Bool {
  mark.sign == :knot and F64(mark.day) == time.floor()
}

spec fn has_tag(pen: Pen, mark: Mark) -> Bool {
  paint_tag(pen, mark.tag, "Day {mark.day}", mark.is_last()) called
}

spec fn has_sign(pen: Pen, mark: Mark) -> Bool {
  (mark.sign != :knot or circle(pen, mark.at) called)
    and (mark.sign != :cross or paint_cross(pen, mark.at) called)
    and (mark.sign != :query or paint_query(pen, mark.at) called)
}

// All the lines go down first, so that none strikes through another mark's tag.
fn paint_tags(pen: Pen, marks: [Mark], time: F64) {
  claim every mark in marks { has_tag(pen, mark) }

  for mark in marks {
    (color, width) = if stands_out(mark, time) { (red_ink, 4.0) } else { (ink, 1.3) }
    line(pen, [mark.at, mark.tag], color, width)
  }

  for mark in marks {
    paint_tag(pen, mark.tag, "Day {mark.day}", mark.is_last(), stands_out(mark, time))
  }
}

// All the rims go down first, so that one knot can't hide another that's close by.
fn paint_signs(pen: Pen, marks: [Mark], time: F64) {
  claim every mark in marks { has_sign(pen, mark) }

  for mark in marks {
    if mark.sign == :cross { paint_cross(pen, mark.at) }
    if mark.sign == :query { paint_query(pen, mark.at) }
  }

  knots = marks.filter(mark => not mark.is_last())
  for knot in knots { paint_disc(pen, knot.at, knot_radius, ink) }
  for knot in knots {
    if stands_out(knot, time) { paint_disc(pen, knot.at, knot_radius + 3.0, red_ink) }
  }

  for knot in knots { paint_disc(pen, knot.at, 5.5, "white") }
}

fn paint_disc(pen: Pen, at: Point, radius: F64, color: Str) {
  circle(pen, at, radius)
  fill(pen, color)
}

fn paint_cross(pen: Pen, at: Point) {
  placed(pen, at, () => {
    shape(pen, "M-8-8L8 8M8-8L-8 8", edge: "white", width: 9.0)
    shape(pen, "M-8-8L8 8M8-8L-8 8", edge: ink, width: 4.5)
  })
}

fn paint_query(pen: Pen, at: Point) {
  placed(pen, at, () => {
    shape(
      pen,
      "M-12 0A12 12 0 0 1 12 0A12 12 0 0 1-12 0Z",
      fill: red_ink,
      edge: "white",
      width: 2.0,
    )
    shape(pen, "M-4-3.5A4 4 0 1 1 2 0Q0 1 0 2.5M0 7V7.1", edge: "white", width: 2.8)
  })
}

fn paint_tag(pen: Pen, at: Point, words: Str, is_last: Bool, is_today: Bool) {
  claim label(pen, words) called

  (ground, letters) = if is_today {
    (red_ink, paper)
  } else if is_last {
    (ink, paper)
  } else {
    (paper, ink)
  }

  placed(pen, at, () => {
    shape(pen, tag_outline, fill: ground, edge: ink)
    label(pen, words, point(0.0, 1.0), "700 15px", color: letters)
  })
}

fn paint_duck(pen: Pen, voyage: Voyage, time: F64) {
  day = time.floor().to_int_clamped(0, voyage.last_day() - 1)
  at = voyage.position_at(time)
  placed(
    pen,
    if time < F64(voyage.last_day()) { at } else { at + perch },
    () => {
      if voyage.track[day + 1].x < voyage.track[day].x { pen.scale(-1, 1) }
      paint_rigged_duck(pen, voyage.rig.parts, voyage.stages_on(day), line_scale: 0.62)
    },
    scale: 0.52,
  )
}
