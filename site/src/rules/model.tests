// A plain version of README.md's rules, to compare voyages with. It shares only the flows and the
// shape of the land with the real code.
import ./coast { distance_to_beach, is_at_sea }
import ./geometry { Point, distance }
import ./ocean { flow }
import ./rig { Part, Rig }
import ./samples { Fittings, busiest_rig, rig_of, slowest_rig }
import ./ties { Stage }
import ./voyage { Start, Voyage }

// The day that a part's ties get wet. Going through more covers than there are parts is a loop.
pub fn exposure_day(rig: Rig, at: Int) -> Int? {
  var day = 0, inner = at
  for _ in 0..rig.parts.size {
    inner = rig.parts[inner].cover else return day
    day += (rig.parts[inner].fold else 0) + (try rig.parts[inner].hold)
  }

  none
}

pub fn opening_day(rig: Rig, at: Int) -> Int? {
  fold = rig.parts[at].fold else return 0
  (try exposure_day(rig, at)) + fold
}

pub fn dropping_day(rig: Rig, at: Int) -> Int? {
  (try exposure_day(rig, at)) + (rig.parts[at].fold else 0) + (try rig.parts[at].hold)
}

pub fn stage_on(rig: Rig, at: Int, day: Int) -> Stage {
  if dropping_day(rig, at) is some(drops) and drops <= day { return :dropped }
  if opening_day(rig, at) is some(opens) and opens <= day { :open } else { :folded }
}

// What the wind, the surface and the deep each count for.
pub fn weights_on(rig: Rig, day: Int) -> (Int, Int, Int) {
  var wind = 0, surface = 0, deep = 0, anchors = 0, weights = 0
  for at, part in rig.parts {
    if stage_on(rig, at, day) != :open { continue }
    match part.kind {
      :sail => wind += 20
      :anchor => anchors += 1
      :weight => weights += 1
      :cap => {}
    }
  }

  for _ in 0..anchors {
    if weights > 0 {
      weights -= 1
      deep += 35
    } else {
      surface += 35
    }
  }

  if weights > 0 { (wind, surface + 5, deep) } else { (wind + 2, surface + 3, deep) }
}

fn after_small_steps(rig: Rig, start: Start, day: Int, from: Point) -> Point {
  (wind, surface, deep) = weights_on(rig, day)
  var at = from
  for step in 0..20 {
    date = F64(90 * Int(start.season) + day) + F64(step) / 20.0
    pull = flow(:wind, at, date) * F64(wind)
      + flow(:surface, at, date) * F64(surface)
      + flow(:deep, at, date) * F64(deep)
    at += pull / F64(wind + surface + deep) / 20.0
  }

  at
}

// In leagues. Most of this is the error of the model's own twenty steps.
const tolerance = 0.03

fn expect_agreement(rig: Rig, start: Start) {
  voyage = Voyage(rig, start)
  var leagues = 0.0
  for day in 0..voyage.last_day() {
    expect voyage.stages[day] == List.filled_by(rig.parts.size, at => stage_on(rig, at, day))
    (from, to) = (voyage.track[day], voyage.track[day + 1])
    leagues += distance(from, to)
    expect distance(voyage.position_at(F64(day) + 0.75), from + (to - from) * 0.75) < 1e-9

    drifted = after_small_steps(rig, start, day, from)
    if voyage.beach is some(beach) and day + 1 == voyage.last_day() {
      // The last run is cut short, on the shore that the voyage names.
      along = distance(from, to) / distance(from, drifted)
      expect along < 1.01 and distance(from.mix(drifted, along), to) < tolerance
      expect distance_to_beach(to, beach) < 1e-6 and is_at_sea(from.mix(to, 0.99))
    } else {
      expect distance(to, drifted) < tolerance
    }
  }

  expect F64(voyage.leagues_by(voyage.last_day())) == leagues.round()
}

test "every day of a voyage agrees with the model" (fittings: Fittings, start: Start) {
  expect_agreement(rig_of(fittings), start)
}

test "the longest voyages agree with the model, to the last date that there can be" {
  pair: List<Part> = [Part { kind: :anchor }, Part { kind: :weight }]
  for parts in [pair, pair + pair + [Part { kind: :weight }]] {
    start = Start { buoy: :west, season: :winter }
    expect Voyage(Rig { parts }, start).last_day() == 1080
    expect_agreement(Rig { parts }, start)
  }
}

test "the voyages of the busiest rig and the slowest agree with the model" (start: Start) {
  expect_agreement(busiest_rig, start)
  expect_agreement(slowest_rig, start)
}
