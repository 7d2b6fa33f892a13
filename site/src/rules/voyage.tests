import ./coast { is_at_sea }
import ./geometry { compass_point }
import ./ocean { Layer, flow, plughole }
import ./rig { Kind, Part }
import ./samples { sailed }

// How far a day's run is from what one layer alone would have made it, as a part of that.
fn straying(voyage: Voyage, day: Int, layer: Layer) -> F64 {
  carried = flow(layer, voyage.track[day], F64(voyage.date_on(day)))
  distance(voyage.track[day + 1] - voyage.track[day], carried) / carried.length()
}

test "the duck changes currents on the very day that a tie goes" {
  rig = Rig {
    parts: [
      Part { kind: :sail, hold: 20 },
      Part { kind: :anchor, fold: 20 },
      Part { kind: :weight, fold: 15, cover: 0 },
    ],
  }

  voyage = sailed(rig)
  expect straying(voyage, 19, :wind) < 0.25 and straying(voyage, 20, :wind) > 0.5
  expect straying(voyage, 20, :surface) < 0.25 and straying(voyage, 34, :surface) < 0.25
  expect straying(voyage, 35, :deep) < 0.4 and straying(voyage, 35, :surface) > 1.0
}

test "gear that never opens leaves the duck on a bare duck's course" {
  rig = Rig {
    parts: [Part { kind: :sail, fold: 1, cover: 1 }, Part { kind: :anchor, fold: 1, cover: 0 }],
  }

  expect sailed(rig).track == sailed(Rig {}).track
}

test "the season of the launch changes where a sail goes" {
  rig = Rig { parts: [Part { kind: :sail }] }
  expect Voyage(rig, Start { buoy: :west, season: :autumn }).beach == Beach.tap_point

  // Early in spring, the wind is still on its way round from south to east.
  expect compass_point(sailed(rig).track[30] - Buoy.west.at) == "southeast"
}

test "a duck that never leaves the deep circles the Plughole until it's given up" {
  voyage = sailed(Rig { parts: [Part { kind: :anchor }, Part { kind: :weight }] })
  expect voyage.beach is none and voyage.last_day() == 1080
  expect distance(voyage.track[1080], plughole) < 60.0
}

test "a bare duck reaches a beach from every start" (start: Start) {
  expect Voyage(Rig {}, start).beach is not none
}

test "every beach can be reached, so the album can be filled" {
  var reached = Set<Beach>()
  for buoy in Buoy.all {
    for season in Season.all {
      for days in 1..=60 by 6 {
        for (first, second) in [(Kind.anchor, Kind.sail), (Kind.sail, Kind.anchor)] {
          parts = [Part { kind: first, hold: days }, Part { kind: second, fold: 20, cover: 0 }]
          if Voyage(Rig { parts }, Start { buoy, season }).beach is some(beach) {
            reached.add(beach)
          }
        }
      }
    }
  }

  expect Beach.all.filter(beach => not reached.has(beach)) == []
}

test "a duck never crosses land" (rig: Rig, start: Start) {
  voyage = Voyage(rig, start)
  for day in 0..voyage.last_day() { expect is_at_sea(voyage.track[day]) }
}

test "the distance is the sum of the days' runs" {
  voyage = sailed(Rig { parts: [Part { kind: :sail }] })
  expect voyage.leagues_by(0) == 0
  expect (F64(voyage.leagues_by(10)) - distance(voyage.track[0], voyage.track[10])).abs() < 1.5
  expect distance(voyage.position_at(2.5), (voyage.track[2] + voyage.track[3]) / 2.0) < 1e-9
}

test "a cap leaves the duck where a bare one is on every day" {
  capped = sailed(Rig { parts: [Part { kind: :cap, hold: 30 }] })
  expect capped.track == sailed(Rig {}).track
  expect capped.beach == Beach.flannel and capped.last_day() == 152
}
