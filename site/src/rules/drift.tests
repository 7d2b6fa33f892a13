import ./geometry { distance, point }

test "folded and dropped parts count for nothing" {
  parts = [
    Part { kind: :sail },
    Part { kind: :sail },
    Part { kind: :anchor },
    Part { kind: :weight },
  ]
  expect deployed(parts, [:open, :dropped, :folded, :open]) == Deployed { sails: 1, weights: 1 }
}

test "each kind of gear gives its layer the grip" {
  expect Deployed {}.grip() == Grip { wind: 2, surface: 3, deep: 0 }
  expect Deployed { sails: 1 }.grip() == Grip { wind: 22, surface: 3, deep: 0 }
  expect Deployed { anchors: 1 }.grip() == Grip { wind: 2, surface: 38, deep: 0 }
  expect Deployed { weights: 1 }.grip() == Grip { wind: 0, surface: 5, deep: 0 }
  expect Deployed { anchors: 1, weights: 1 }.grip() == Grip { wind: 2, surface: 3, deep: 35 }
  expect Deployed { anchors: 2, weights: 1 }.grip() == Grip { wind: 2, surface: 38, deep: 35 }
}

test "every sail counts, every weight sinks an anchor, and a spare one ballasts the hull" {
  expect Deployed { sails: 3 }.grip() == Grip { wind: 62, surface: 3, deep: 0 }
  expect Deployed { anchors: 3, weights: 2 }.grip() == Grip { wind: 2, surface: 38, deep: 70 }
  expect Deployed { anchors: 1, weights: 2 }.grip() == Grip { wind: 0, surface: 5, deep: 35 }
  expect Deployed { sails: 2, weights: 4 }.grip() == Grip { wind: 40, surface: 5, deep: 0 }
}

test "for any gear, the gauges add up to 100, and each is within a point of its layer's share" {
  grip = Deployed { sails: each(0..=6), anchors: each(0..=6), weights: each(0..=6) }.grip()
  whole = grip.wind + grip.surface + grip.deep
  expect Layer.all.sum(layer => grip.percent(layer)) == 100
  for (layer, part) in [
    (Layer.wind, grip.wind),
    (Layer.surface, grip.surface),
    (Layer.deep, grip.deep),
  ] {
    expect (grip.percent(layer) * whole - 100 * part).abs() <= whole
  }
}

const spot = point(400.0, 250.0)

test "the duck's velocity is the layers' weighted average" {
  expected = (
    flow(:wind, spot, 7.0) * 22.0 + flow(:surface, spot, 7.0) * 3.0 + flow(:deep, spot, 7.0) * 35.0
  ) / 60.0
  expect distance(Grip { wind: 22, surface: 3, deep: 35 }.velocity(spot, 7.0), expected) < 1e-9
}

test "a day's drift ends where a thousand small steps do" (sails: Bool, date: u8) {
  grip = Deployed { sails: if sails { 1 } else { 0 }, anchors: 1, weights: 1 }.grip()
  var at = spot
  for step in 0..1000 {
    at += grip.velocity(at, F64(date) + F64(step) / 1000.0) / 1000.0
  }

  expect distance(grip.after_a_day(spot, date), at) < 0.01
}
