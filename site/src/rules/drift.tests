import ./geometry { distance, point }

test "folded and dropped parts count for nothing" {
  parts = [
    Part { kind: :sail },
    Part { kind: :sail },
    Part { kind: :anchor },
    Part { kind: :weight },
  ]
  expect deployed(parts, [:open, :dropped, :folded, :open]) == Deployed { sails: 1, weights: 1 }
}

test "each kind of gear gives its layer the grip" {
  expect Deployed {}.grip() == Grip { wind: 2, surface: 3, deep: 0 }
  expect Deployed { sails: 1 }.grip() == Grip { wind: 22, surface: 3, deep: 0 }
  expect Deployed { anchors: 1 }.grip() == Grip { wind: 2, surface: 38, deep: 0 }
  expect Deployed { weights: 1 }.grip() == Grip { wind: 0, surface: 5, deep: 0 }
  expect Deployed { anchors: 1, weights: 1 }.grip() == Grip { wind: 2, surface: 3, deep: 35 }
  expect Deployed { anchors: 2, weights: 1 }.grip() == Grip { wind: 2, surface: 38, deep: 35 }
}

const spot = point(400.0, 250.0)

test "the duck's velocity is the layers' weighted average" {
  expected = (
    flow(:wind, spot, 7.0) * 22.0 + flow(:surface, spot, 7.0) * 3.0 + flow(:deep, spot, 7.0) * 35.0
  ) / 60.0
  expect distance(Grip { wind: 22, surface: 3, deep: 35 }.velocity(spot, 7.0), expected) < 1e-9
}

test "a day's drift ends where a thousand small steps do" (sails: Bool, date: u8) {
  grip = Deployed { sails: if sails { 1 } else { 0 }, anchors: 1, weights: 1 }.grip()
  var at = spot
  for step in 0..1000 {
    at += grip.velocity(at, F64(date) + F64(step) / 1000.0) / 1000.0
  }

  expect distance(grip.after_a_day(spot, date), at) < 0.01
}
