import ./geometry { compass_point }

const middle = point(600.0, 380.0)

test "the wind swings round the compass with the seasons" {
  directions = [45.0, 135.0, 225.0, 315.0].map(date => Text(compass_point(prevailing_wind(date))))
  expect directions == ["east", "north", "west", "south"]
}

fn prevailing_wind(date: F64) -> Point {
  var total = point(0.0, 0.0)
  for x in 100..1100 by 50 {
    for y in 100..700 by 50 { total += flow(:wind, point(F64(x), F64(y)), date) }
  }

  total
}

test "the surface turns clockwise and the deep turns against it, all year" (date: u16) {
  for (at, clockwise) in [(point(600.0, 150.0), 1.0), (point(600.0, 620.0), -1.0)] {
    expect flow(:surface, at, F64(date)).x * clockwise > 2.0
    expect flow(:deep, at, F64(date)).x * clockwise < -2.0
  }
}

test "every layer repeats from one year to the next" (layer: Layer, date: u8) {
  expect (flow(layer, middle, F64(date)) - flow(layer, middle, F64(date) + 360.0)).length() < 1e-9
}

// A duck that's launched in winter can still be at sea on date 1,350.
test "every layer moves on each day, and is as it was in the first year" (layer: Layer) {
  for date in 0..=1350 {
    today = flow(layer, middle, F64(date))
    expect (today - flow(layer, middle, F64(date % 360))).length() < 1e-9
    expect 0.0 < (today - flow(layer, middle, F64(date) + 0.5)).length() < 0.2
  }
}
