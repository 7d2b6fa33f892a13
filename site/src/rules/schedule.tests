import ./model { dropping_day, exposure_day, opening_day }
import ./rig { Part, Rig }
import ./samples { Fittings, rig_of, sailed, slowest_rig }
import ./timing { Timing }
import ./voyage { Start }

test "a part's days are counted from the launch" {
  voyage = sailed(Rig {
    parts: [Part { kind: :sail, hold: 12 }, Part { kind: :anchor, fold: 5, hold: 7, cover: 0 }],
  })

  expect wet_from(voyage, 1) == 12
  expect timing_of(voyage, 1) == Timing { kind: :anchor, opens: 17, drops: 24 }
  expect schedule_in_words(voyage, 0) == "Open at launch, drops on day 12."
  expect schedule_in_words(voyage, 1) == "Opens on day 17, drops on day 24."
  expect warning(voyage, 0) is none and warning(voyage, 1) is none
}

test "a tie under a part that stays on gets a warning" {
  voyage = sailed(Rig { parts: [Part { kind: :sail }, Part { kind: :anchor, fold: 5, cover: 0 }] })
  expect schedule_in_words(voyage, 0) == "Open at launch, and stays on."
  expect schedule_in_words(voyage, 1) == "Never opens."
  expect warning(voyage, 1) == "Its ties stay dry, because Sail A never drops."
}

// Until its tie goes, this sail blows the duck straight back onto Tap Point.
fn blown_back(hold: Int) -> Voyage {
  Voyage(Rig { parts: [Part { kind: :sail, hold }] }, Start { buoy: :west, season: :autumn })
}

test "a tie that's due on the day of the landing is too late, and the day before isn't" {
  landing = blown_back(60).last_day()
  expect warning(blown_back(landing), 0) == "The duck is ashore before it drops."
  expect warning(blown_back(landing - 1), 0) is none
}

test "each part's days are the sums of the ties over it" (fittings: Fittings, start: Start) {
  rig = rig_of(fittings)
  voyage = Voyage(rig, start)
  for at in 0..6 {
    expect wet_from(voyage, at) == exposure_day(rig, at)
    expect timing_of(voyage, at) == Timing {
      kind: rig.parts[at].kind,
      opens: opening_day(rig, at),
      drops: dropping_day(rig, at),
    }
  }
}

test "the slowest tie that there can be still has its day" {
  expect schedule_in_words(sailed(slowest_rig), 5) == "Opens on day 660, drops on day 720."
}

test "a part that's due to open on the day of the landing gets a warning" {
  parts = [Part { kind: :sail }, Part { kind: :anchor, fold: blown_back(60).last_day() }]
  voyage = Voyage(Rig { parts }, Start { buoy: :west, season: :autumn })
  expect warning(voyage, 1) == "The duck is ashore before it opens."
}

test "a knot's changes are put in words, but not one that's due on the day of the landing" {
  voyage = sailed(Rig { parts: [Part { kind: :sail, hold: 34 }, Part { kind: :anchor, fold: 34 }] })
  expect knot_in_words(voyage, 34) == "Sail A drops, Anchor B opens."
  expect [0, 33, 35].all(day => knot_in_words(voyage, day) is none)
  landing = blown_back(60).last_day()
  expect knot_in_words(blown_back(landing), landing) is none
}
