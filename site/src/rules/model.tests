// A plain version of README.md's rules, to compare voyages with. It shares only the flows and the
// shape of the land with the real code.
import ./coast { distance_to_beach, is_at_sea }
import ./geometry { Point, distance }
import ./ocean { flow }
import ./rig { Days, Kind, Part, Rig }
import ./ties { Stage }
import ./voyage { Start, Voyage }

// A generated Rig seldom has many parts or a cover that drops, and these often do.
pub data Fitting { kind: Kind, fold: Days?, hold: Days?, cover: u8 }
pub type Fittings = [Fitting; 6]

pub fn rig_of(fittings: Fittings) -> Rig {
  Rig {
    parts: List.filled_by(6, at => {
      Fitting { kind, fold, hold, cover } = fittings[at]
      other = Int(cover) % 12
      Part {
        kind,
        fold: if kind == :cap { none } else { fold },
        hold,
        cover: if other < 6 and other != at { other } else { none },
      }
    }),
  }
}

// Each part is under the one before, so the last tie goes on day 720, as late as any can.
pub const slowest_rig = Rig {
  parts: List.filled_by(6, at => Part {
    kind: :weight,
    fold: 60,
    hold: 60,
    cover: if at == 0 { none } else { at - 1 },
  }),
}

// Twelve transformations, which is the most that there can be, on days 1 to 12.
pub const busiest_rig = Rig {
  parts: List.filled_by(6, at => Part { kind: Kind.all[at % 3], fold: at + 1, hold: 6 }),
}

// The rig that a first visit shows, which lands on Sponge Atoll on day 304.
pub const first_rig = Rig {
  parts: [Part { kind: :sail, hold: 24 }, Part { kind: :anchor, fold: 10, cover: 0 }],
}

// From Tap Point in spring, this lands on Pumice Rock on day 143.
pub const pumice_rig = Rig {
  parts: [
    Part { kind: :sail, hold: 43 },
    Part { kind: :anchor, fold: 10, hold: 40, cover: 0 },
    Part { kind: :weight, fold: 20, cover: 1 },
  ],
}

// From there, this transforms eight times in a fortnight, and then circles the Plughole for good.
pub const circling_rig = Rig {
  parts: [
    Part { kind: :sail, hold: 5 },
    Part { kind: :anchor, fold: 3, hold: 4 },
    Part { kind: :weight, fold: 2, hold: 9 },
    Part { kind: :sail, fold: 2, hold: 3, cover: 0 },
    Part { kind: :anchor, fold: 12 },
    Part { kind: :weight, fold: 14 },
  ],
}

// Six parts, of which the last four are folded. Sail D opens last, on day 120.
pub const full_rig = Rig {
  parts: [
    Part { kind: :anchor },
    Part { kind: :weight },
    Part { kind: :anchor, fold: 40, hold: 30 },
    Part { kind: :sail, fold: 50, cover: 2 },
    Part { kind: :sail, fold: 45 },
    Part { kind: :weight, fold: 55 },
  ],
}

// The day that a part's ties get wet. Going through more covers than there are parts is a loop.
pub fn exposure_day(rig: Rig, at: Int) -> Int? {
  var day = 0, inner = at
  for _ in 0..rig.parts.size {
    inner = rig.parts[inner].cover else return day
    day += (rig.parts[inner].fold else 0) + (try rig.parts[inner].hold)
  }

  none
}

pub fn opening_day(rig: Rig, at: Int) -> Int? {
  fold = rig.parts[at].fold else return 0
  (try exposure_day(rig, at)) + fold
}

pub fn dropping_day(rig: Rig, at: Int) -> Int? {
  (try exposure_day(rig, at)) + (rig.parts[at].fold else 0) + (try rig.parts[at].hold)
}

pub fn stage_on(rig: Rig, at: Int, day: Int) -> Stage {
  if dropping_day(rig, at) is some(drops) and drops <= day { return :dropped }
  if opening_day(rig, at) is some(opens) and opens <= day { :open } else { :folded }
}

// What the wind, the surface and the deep each count for.
pub fn weights_on(rig: Rig, day: Int) -> (Int, Int, Int) {
  var wind = 0, surface = 0, deep = 0, anchors = 0, weights = 0
  for at, part in rig.parts {
    if stage_on(rig, at, day) != :open { continue }
    match part.kind {
      :sail => wind += 20
      :anchor => anchors += 1
      :weight => weights += 1
      :cap => {}
    }
  }

  for _ in 0..anchors {
    if weights > 0 {
      weights -= 1
      deep += 35
    } else {
      surface += 35
    }
  }

  if weights > 0 { (wind, surface + 5, deep) } else { (wind + 2, surface + 3, deep) }
}

fn after_small_steps(rig: Rig, start: Start, day: Int, from: Point) -> Point {
  (wind, surface, deep) = weights_on(rig, day)
  var at = from
  for step in 0..20 {
    date = F64(90 * Int(start.season) + day) + F64(step) / 20.0
    pull = flow(:wind, at, date) * F64(wind)
      + flow(:surface, at, date) * F64(surface)
      + flow(:deep, at, date) * F64(deep)
    at += pull / F64(wind + surface + deep) / 20.0
  }

  at
}

// In leagues. Most of this is the error of the model's own twenty steps.
const tolerance = 0.03

fn expect_agreement(rig: Rig, start: Start) {
  voyage = Voyage(rig, start)
  var leagues = 0.0
  for day in 0..voyage.last_day() {
    expect voyage.stages[day] == List.filled_by(rig.parts.size, at => stage_on(rig, at, day))
    (from, to) = (voyage.track[day], voyage.track[day + 1])
    leagues += distance(from, to)
    expect distance(voyage.position_at(F64(day) + 0.75), from + (to - from) * 0.75) < 1e-9

    drifted = after_small_steps(rig, start, day, from)
    if voyage.beach is some(beach) and day + 1 == voyage.last_day() {
      // The last run is cut short, on the shore that the voyage names.
      along = distance(from, to) / distance(from, drifted)
      expect along < 1.01 and distance(from.mix(drifted, along), to) < tolerance
      expect distance_to_beach(to, beach) < 1e-6 and is_at_sea(from.mix(to, 0.99))
    } else {
      expect distance(to, drifted) < tolerance
    }
  }

  expect F64(voyage.leagues_by(voyage.last_day())) == leagues.round()
}

test "every day of a voyage agrees with the model" (fittings: Fittings, start: Start) {
  expect_agreement(rig_of(fittings), start)
}

test "so do the longest voyages, to the last date that there can be" {
  pair: List<Part> = [Part { kind: :anchor }, Part { kind: :weight }]
  for parts in [pair, pair + pair + [Part { kind: :weight }]] {
    start = Start { buoy: :west, season: :winter }
    expect Voyage(Rig { parts }, start).last_day() == 1080
    expect_agreement(Rig { parts }, start)
  }
}

test "so do the busiest rig and the slowest" (start: Start) {
  expect_agreement(busiest_rig, start)
  expect_agreement(slowest_rig, start)
}
