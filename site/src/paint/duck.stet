// The duck and its gear, seen from the side. It faces right, the origin is on its waterline, and
// its body is about 70 units long.
import browser
import ../rules/geometry { Point, point }
import ../rules/rig { Kind, Part }
import ../rules/ties { Stage }
import ./strokes { Pen, circle, fill, ink, layer_color, line, placed, red_ink, shape }

const yellow = "#ffd23e"
const iron = "#4b5563"
const canvas_white = "#fffaf0"
const cap_pink = "#e86fa6"

// How far below the waterline an anchor streams, without a weight and with one.
const shallow = 40.0
const deep = 102.0

pub fn paint_body(pen: Pen) {
  body = "M-37-24Q-27-13-10-17Q0-18 4-21A18 18 0 1 1 29-21Q39-13 35-1Q31 12 2 12Q-33 13-37-24Z"
  shape(pen, "M31-39Q40-36 47-39Q47-27 31-28Z", fill: "#f4791f", edge: ink, width: 1.6)
  shape(pen, body, fill: yellow, edge: ink, width: 1.8)
  shape(pen, "M-17-9Q-13 5 3 4Q13 2 12-6", fill: "#f7b91e", edge: ink, width: 1.4)
  shape(pen, "M5-40Q7-47 14-48", edge: "#fff6c9", width: 3.0)
  circle(pen, point(23.0, -39.0), 3.0)
  fill(pen, ink)
  circle(pen, point(24.0, -40.0), 1.0)
  fill(pen, "white")
}

// Paints the duck with whatever is still tied to it. The chart shortens the lines, to save room.
pub fn paint_rigged_duck(pen: Pen, parts: [Part], stages: [Stage], line_scale: F64 = 1.0) {
  var open = List<Kind>(), folded = List<Kind>()
  for at, part in parts {
    if stages[at] == :open { open.push(part.kind) }
    if stages[at] == :folded { folded.push(part.kind) }
  }

  for i in reverse 0..open.count(kind => kind == :sail) {
    placed(
      pen,
      point(-9.0 - 5.0 * F64(i), -12.0),
      () => paint_part(pen, :sail),
      angle: -0.3 * F64(i),
    )
  }

  paint_lines(
    pen,
    open.count(kind => kind == :anchor),
    open.count(kind => kind == :weight),
    line_scale,
  )
  paint_body(pen)
  for i in 0..open.count(kind => kind == :cap) {
    placed(
      pen,
      point(15.0 - F64(i), -44.0 - 4.0 * F64(i)),
      () => paint_part(pen, :cap),
      angle: -0.2,
    )
  }

  for i, kind in folded {
    at = point(-25.0 + 12.0 * F64(i % 3), -20.0 - 9.0 * F64(i / 3))
    placed(pen, at, () => paint_bundle(pen, kind), angle: -0.25)
  }
}

// Each weight hangs from an anchor while there's one to hang from, and otherwise from the duck.
fn paint_lines(pen: Pen, anchors: Int, weights: Int, line_scale: F64) {
  keel = point(0.0, 8.0)
  for i in 0..anchors {
    is_sunk = i < weights
    at = point(
      -30.0 + 34.0 * F64(i) * (if i % 2 == 0 { -0.5 } else { 1.0 }),
      (if is_sunk { deep } else { shallow }) * line_scale,
    )
    line(pen, [keel, at], ink, 1.3)
    if is_sunk { hang_weight(pen, at, at + point(4.0, 14.0)) }
    placed(pen, at, () => paint_part(pen, :anchor, is_sunk: is_sunk))
  }

  for i in anchors..weights {
    hang_weight(
      pen,
      keel,
      point(14.0 + 15.0 * F64(i - anchors) * (if i % 2 == 0 { 1.0 } else { -1.0 }), 24.0),
    )
  }
}

fn hang_weight(pen: Pen, from: Point, at: Point) {
  line(pen, [from, at], ink, 1.3)
  placed(pen, at, () => paint_part(pen, :weight))
}

// An open part, with the origin where it's tied.
pub fn paint_part(pen: Pen, kind: Kind, is_sunk: Bool = false) {
  match kind {
    :sail => {
      shape(pen, "M0-74Q-30-50-40-16Q-18-22 0-14Z", fill: canvas_white, edge: ink, width: 1.5)
      shape(pen, "M-1-50Q-12-53-22-51L-29-40Q-14-43-1-38Z", fill: layer_color(:wind))
      shape(pen, "M0 0V-84", edge: "#6b4a2b", width: 2.6)
      shape(pen, "M1-84L15-80 1-76Z", fill: red_ink)
    }
    :anchor => {
      shape(pen, "M-14-12L0 0-14 12", edge: ink, width: 1.0)
      shape(
        pen,
        "M-14-12Q-40-12-42 0Q-40 12-14 12Q-19 0-14-12Z",
        fill: canvas_white,
        edge: ink,
        width: 1.4,
      )
      shape(
        pen,
        "M-23-11L-31-9Q-35 0-31 9L-23 11Q-27 0-23-11Z",
        fill: layer_color(if is_sunk { :deep } else { :surface }),
      )
    }
    :weight => {
      shape(pen, "M-3 4A3.4 3.4 0 1 1 3 4", edge: ink, width: 1.5)
      shape(pen, "M-5 4H5L9 17H-9Z", fill: iron, edge: ink, width: 1.4)
    }
    :cap => {
      shape(pen, "M-16-2C-22-20 22-20 16-2Z", fill: cap_pink, edge: ink, width: 1.4)
      shape(pen, "M-9-8H-8.9M0-12H.1M9-8H9.1", edge: "white", width: 2.8)
      shape(
        pen,
        "M-16-3H16Q20 4 11 1Q7 5 4 1Q0 5-4 1Q-7 5-11 1Q-20 4-16-3Z",
        fill: canvas_white,
        edge: ink,
      )
    }
  }
}

fn paint_bundle(pen: Pen, kind: Kind) {
  cloth = match kind {
    :sail => "#f7cfa8"
    :anchor => "#a5dbdc"
    :weight => "#8b95a3"
    :cap => panic("a cap is never folded")
  }

  shape(pen, "M-6-5H6A5 5 0 0 1 6 5H-6A5 5 0 0 1-6-5Z", fill: cloth, edge: ink, width: 1.3)
  shape(pen, "M0 5V-5L-3-9M0-5L4-8", edge: red_ink, width: 2.0)
}

// One part by itself, fitted into a square of 40 units.
pub fn paint_emblem(pen: Pen, kind: Kind) {
  (at, scale) = match kind {
    :sail => (point(26.0, 41.0), 0.47)
    :anchor => (point(39.0, 20.0), 0.9)
    :weight => (point(20.0, 8.0), 1.6)
    :cap => (point(20.0, 26.0), 1.05)
  }

  placed(pen, at, () => paint_part(pen, kind), scale: scale)
}
