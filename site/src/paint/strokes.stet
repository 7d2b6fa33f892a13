// The inks and the few strokes that all the pictures share.
import browser
import math { tau }
import ../rules/geometry { Point }
import ../rules/ocean { Layer }

pub type Pen = CanvasRenderingContext2D

pub const ink = "#22384a"
pub const paper = "#fbf5e4"
pub const red_ink = "#c2382b"

pub const serif =
  `"Iowan Old Style", "Palatino Linotype", Palatino, Georgia, "Liberation Serif", serif`

// style.css has the same three colors.
pub table layer_color(layer: Layer) -> Str {
  :wind    => "#d2601a"
  :surface => "#087f8c"
  :deep    => "#5b3fb0"
}

// Adds a line through the points to the pen's path.
pub fn trace_line(pen: Pen, points: [Point]) {
  for i, at in points {
    if i == 0 { pen.move_to(at.x, at.y) } else { pen.line_to(at.x, at.y) }
  }
}

pub fn stroke(pen: Pen, color: Str, width: F64) {
  pen.stroke_style = color
  pen.line_width = width
  pen.stroke()
}

pub fn fill(pen: Pen, color: Str) {
  pen.fill_style = color
  pen.fill()
}

pub fn line(pen: Pen, points: [Point], color: Str, width: F64) {
  pen.begin_path()
  trace_line(pen, points)
  stroke(pen, color, width)
}

// Begins a path with a circle, for the caller to fill or stroke.
pub fn circle(pen: Pen, at: Point, radius: F64) {
  pen.begin_path()
  pen.arc(at.x, at.y, radius, 0, tau)
}

// Draws a shape that's written as an SVG path.
pub fn shape(pen: Pen, outline: Str, fill: Str? = none, edge: Str? = none, width: F64 = 1.2) {
  path = Path2D(outline)
  if fill is some(color) {
    pen.fill_style = color
    pen.fill(path, :nonzero)
  }

  if edge is some(color) {
    pen.stroke_style = color
    pen.line_width = width
    pen.stroke(path)
  }
}

// Runs `draw` with the origin moved to `at`, and then puts the pen back as it was.
pub fn placed(pen: Pen, at: Point, draw: fn(), scale: F64 = 1.0, angle: F64 = 0.0) {
  pen.save()
  pen.translate(at.x, at.y)
  pen.rotate(angle)
  pen.scale(scale, scale)
  draw()
  pen.restore()
}

// Writes words centered on a point. A halo keeps them clear of the lines behind, and they're
// squeezed if they would be wider than `widest`.
pub fn label(
  pen: Pen,
  words: Str,
  at: Point,
  font: Str,
  color: Str = ink,
  halo: Str? = none,
  widest: F64? = none,
) {
  pen.font = "{font} {serif}"
  pen.text_align = :center
  pen.text_baseline = :middle
  if halo is some(halo_color) {
    pen.stroke_style = halo_color
    pen.line_width = 4
    pen.stroke_text(words, at.x, at.y, max_width: widest)
  }

  pen.fill_style = color
  pen.fill_text(words, at.x, at.y, max_width: widest)
}
