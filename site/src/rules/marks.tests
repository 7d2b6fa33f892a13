import ./rig { Part, Rig }
import ./voyage { Start }

test "a voyage is marked at its transformations and its landing, and not at its launch or sights" {
  parts = [Part { kind: :sail, hold: 43 }, Part { kind: :anchor, fold: 10, cover: 0 }]
  voyage = Voyage(Rig { parts }, Start { buoy: :west, season: :spring })
  expect marks(voyage).map(mark => (mark.day, mark.is_last))
    == [(43, false), (53, false), (224, true)]
}
