// The part of the chart that never changes: its coasts, names and ornaments. The sea is left clear,
// so that the currents show through from the canvas below.
import browser
import math { tau }
import ../rules/coast { islands, mainland }
import ../rules/geometry { Point, chart_height, chart_width, heading, point }
import ../rules/names { Name, names }
import ../rules/places { Sight }
import ./scenery { Scenery, paint_scenery }
import ./sights { paint_sight }
import ./strokes {
  Pen, circle, fill, ink, label, line, paper, placed, red_ink, shape, stroke, trace_line,
}

const sand = "#efdfb4"
const brown_ink = "#8a7147"

pub fn paint_land(pen: Pen) {
  paint_graticule(pen)
  paint_coasts(pen)
  paint_borders(pen)
  for (scenery, spots) in landscape {
    for (x, y) in spots {
      placed(pen, point(F64(x), F64(y)), () => paint_scenery(pen, scenery))
    }
  }

  for sight in Sight.all { placed(pen, sight.at, () => paint_sight(pen, sight)) }
  placed(pen, point(1146.0, 72.0), () => paint_compass(pen))
  placed(pen, point(148.0, 672.0), () => paint_title(pen))
  for name in names { paint_name(pen, name) }
}

fn paint_graticule(pen: Pen) {
  for step in 1..12 {
    at = F64(step) * 100.0
    line(pen, [point(at, 0.0), point(at, chart_height)], "#22384a14", 1.0)
    line(pen, [point(0.0, at), point(chart_width, at)], "#22384a14", 1.0)
  }
}

fn paint_coasts(pen: Pen) {
  pen.begin_path()
  trace_line(pen, mainland.flat_map(shore => shore.points))
  for island in islands { trace_line(pen, island.points) }
  for width in [46.0, 28.0, 13.0] { stroke(pen, "#ffffff40", width) }

  // With a frame round it all, the even-odd rule fills everything but the sea.
  pen.rect(-9, -9, chart_width + 18.0, chart_height + 18.0)
  pen.fill_style = sand
  pen.fill(:evenodd)
  pen.save()
  pen.clip(:evenodd)
  for width in [22.0, 9.0] { stroke(pen, "#c9a55c30", width) }
  pen.restore()
  stroke(pen, ink, 1.5)
}

// A short dashed line runs inland where one beach gives way to the next.
fn paint_borders(pen: Pen) {
  middle = point(chart_width, chart_height) / 2.0
  pen.set_line_dash([4.0, 5.0])
  for shore in mainland {
    corner = shore.points[0]
    line(pen, [corner, corner + (corner - middle).normalize_or_zero() * 34.0], brown_ink, 1.6)
  }

  pen.set_line_dash(List<F64>())
}

fn paint_name(pen: Pen, name: Name) {
  placed(
    pen,
    name.patch.middle,
    () => label(pen, name.words, point(0.0, 0.0), name.font, widest: name.patch.width),
    angle: name.patch.angle,
  )
}

const landscape: List<(Scenery, List<(Int, Int)>)> = [
  (:peak, [(48, 58), (78, 36), (36, 150), (64, 196), (40, 232), (262, 44), (296, 32), (432, 234)]),
  (:peak, [(1010, 56), (1046, 42), (1150, 664), (1170, 332), (1136, 300), (44, 470), (298, 640)]),
  (:ice, [(380, 30), (416, 36), (518, 92), (606, 34), (650, 30), (690, 40)]),
  (
    :pine,
    [(52, 300), (70, 322), (40, 336), (736, 40), (934, 70), (952, 88), (936, 108), (1168, 566)],
  ),
  (
    :palm,
    [
      (632, 722), (652, 734), (802, 676), (838, 712), (864, 528), (838, 268), (864, 266),
      (1164, 540),
    ],
  ),
  (
    :dune,
    [
      (912, 722), (960, 738), (1046, 716), (1124, 596), (348, 700), (570, 732), (428, 482),
      (486, 494),
    ],
  ),
]

fn paint_compass(pen: Pen) {
  circle(pen, point(0.0, 0.0), 30.0)
  fill(pen, paper)
  stroke(pen, brown_ink, 1.2)
  for eighth in [1, 3, 5, 7, 0, 2, 4, 6] {
    placed(
      pen,
      point(0.0, 0.0),
      () => {
        shape(pen, "M0 0L-7-7 0-42Z", fill: paper, edge: ink, width: 1.0)
        shape(
          pen,
          "M0 0L7-7 0-42Z",
          fill: if eighth == 0 { red_ink } else { ink },
          edge: ink,
          width: 1.0,
        )
      },
      scale: if eighth % 2 == 0 { 1.0 } else { 0.62 },
      angle: tau * F64(eighth) / 8.0,
    )
  }

  label(pen, "N", point(0.0, -53.0), "700 17px")
}

fn paint_title(pen: Pen) {
  shape(pen, "M-118-48H118V56H-118Z", fill: paper, edge: ink, width: 1.6)
  shape(pen, "M-113-43H113V51H-113Z", edge: brown_ink, width: 0.8)
  label(pen, "A New Chart of", point(0.0, -26.0), "italic 16px")
  shape(pen, "M-50 18H50V23H-50Z", edge: ink, width: 1.0)
  shape(pen, "M-50 18H-25V23H-50ZM0 18H25V23H0Z", fill: ink)
  label(pen, "100 leagues", point(0.0, 36.0), "italic 14px")
}
