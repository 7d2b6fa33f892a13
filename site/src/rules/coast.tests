import ./geometry { distance, heading }
import ./places { Buoy, Sight }

// Counts the edges that lie due east of a spot, which shares nothing with `first_landfall`.
pub fn is_at_sea(spot: Point) -> Bool {
  var edges = 0
  for shore in mainland + islands {
    for i in 1..shore.points.size {
      (a, b) = (shore.points[i - 1], shore.points[i])
      if (a.y > spot.y) == (b.y > spot.y) { continue }
      if a.x + (spot.y - a.y) / (b.y - a.y) * (b.x - a.x) > spot.x { edges += 1 }
    }
  }

  edges % 2 == 1
}

pub fn distance_to_beach(spot: Point, beach: Beach) -> F64 {
  var nearest = F64.infinity()
  for shore in (mainland + islands).filter(it => it.beach == beach) {
    for i in 1..shore.points.size {
      (a, b) = (shore.points[i - 1], shore.points[i])
      along = ((spot - a).dot(b - a) / (b - a).length_squared()).clamp(0.0, 1.0)
      nearest = min(nearest, distance(spot, a.mix(b, along)))
    }
  }

  nearest
}

test "the coast has no gaps, and every beach is on it" {
  for i, shore in mainland {
    expect shore.points.last() == mainland[(i + 1) % mainland.size].points.first()
  }

  for island in islands { expect island.points.last() == island.points.first() }
  for beach in Beach.all {
    expect (mainland + islands).any(shore => shore.beach == beach)
  }
}

test "the buoys and the sights are at sea" {
  expect Buoy.all.all(buoy => is_at_sea(buoy.at)) and Sight.all.all(sight => is_at_sea(sight.at))
  expect not is_at_sea(point(850.0, 270.0)) and not is_at_sea(point(20.0, 20.0))
}

test "a run stops at the first land that it meets" {
  expect first_landfall(point(600.0, 270.0), point(700.0, 270.0)) is none
  expect first_landfall(point(700.0, 270.0), point(1190.0, 270.0))?.beach == Beach.soap_dish
  expect first_landfall(point(950.0, 270.0), point(1190.0, 270.0))?.beach == Beach.towel
}

test "a run that's aimed just at a corner of the coast doesn't slip through" {
  start = point(600.0, 380.0)
  for shore in mainland {
    for corner in shore.points {
      expect first_landfall(start, start.mix(corner, 3.0)) is not none
    }
  }
}

test "a run in any direction is at sea until its landfall" (buoy: Buoy, angle: u16) {
  landfall = first_landfall(buoy.at, buoy.at + heading(F64(angle)) * 2000.0) else panic("no land")
  for step in 0..20 { expect is_at_sea(buoy.at.mix(landfall.at, F64(step) / 20.0)) }
  expect (mainland + islands).any(shore => {
    shore.beach == landfall.beach
      and shore.points.any(corner => distance(corner, landfall.at) < 8.0)
  })
}

test "a short run finds any edge of the coast that it crosses, and none that it stops short of" {
  for shore in mainland + islands {
    for i in 1..shore.points.size {
      middle = shore.points[i - 1].mix(shore.points[i], 0.5)
      across = (shore.points[i] - shore.points[i - 1]).perpendicular() * 0.01
      for step in [across, across * -1.0] {
        landfall = first_landfall(middle - step, middle + step) else panic("it slipped through")
        expect landfall.beach == shore.beach and distance(landfall.at, middle) < 1e-6
        expect first_landfall(middle - step, middle - step * 0.01) is none
        expect first_landfall(middle + step * 0.01, middle + step) is none
      }
    }
  }
}
