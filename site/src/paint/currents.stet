// The wind and water, drawn as darts that run along the flow. A faster flow has longer darts.
import browser
import math { pi }
import random
import ../rules/drift { Grip }
import ../rules/geometry { Point, chart_height, chart_width, point }
import ../rules/ocean { Layer, flow }
import ./strokes { Pen, layer_color, stroke, trace_line }

// Each dart runs along a path of this many days' drift, and then starts again.
const path_days = 14
const dart_days = 5
const seconds_a_run = 3.6

pub data Dart { layer: Layer, path: List<Point>, head_start: F64 }

// With several layers at once, each gets fewer darts, so that the chart can still be read.
pub fn darts(layers: [Layer], date: Int) -> List<Dart> {
  spacing = if layers.size == 1 { 46 } else { 74 }
  var all = List<Dart>()
  for layer in layers {
    var rng = random.new(Int(layer))
    for x in 60..chart_width.to_int_clamped() - 90 by spacing {
      for y in 40..chart_height.to_int_clamped() - 60 by spacing {
        from = point(F64(x), F64(y)) + point(rng.float(), rng.float()) * (0.8 * F64(spacing))
        all.push(Dart { layer, path: path_from(from, layer, date), head_start: rng.float() })
      }
    }
  }

  all
}

fn path_from(from: Point, layer: Layer, date: Int) -> List<Point> {
  var path: List<Point> = [from]
  for day in 0..path_days { path.push(path[day] + flow(layer, path[day], F64(date))) }
  path
}

// Given a grip, the layers that have more hold of the duck are drawn more boldly.
pub fn paint_currents(pen: Pen, all: [Dart], seconds: F64, grip: Grip?) {
  for dart in all {
    progress = (seconds / seconds_a_run + dart.head_start).floor_mod(1.0)
    boldness = if grip is some(hold) { 0.3 + 0.45 * hold.share(dart.layer) } else { 0.8 }
    pen.global_alpha = boldness * min(1.0, 1.8 * (pi * progress).sin())
    paint_dart(pen, dart, progress * F64(path_days - dart_days))
  }

  pen.global_alpha = 1.0
}

fn paint_dart(pen: Pen, dart: Dart, tail_day: F64) {
  first = tail_day.floor().to_int_clamped(0, path_days - dart_days - 1)
  body = List.filled_by(
    dart_days + 1,
    i => dart.path[first + i].mix(dart.path[first + i + 1], tail_day - F64(first)),
  )
  head = body[dart_days]
  back = (body[dart_days - 1] - head).normalize_or_zero() * 6.0
  pen.begin_path()
  trace_line(pen, body)
  trace_line(pen, [
    head + back + back.perpendicular() * 0.55,
    head,
    head + back - back.perpendicular() * 0.55,
  ])
  stroke(pen, layer_color(dart.layer), 1.6)
}

test "a dart follows its own layer, as that is on the day" (layer: Layer, date: u8) {
  for dart in darts([layer], date) {
    expect dart.layer == layer
    expect (dart.path[1] - dart.path[0] - flow(layer, dart.path[0], F64(date))).length() < 1e-9
  }
}
