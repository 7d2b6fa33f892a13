import ./rig { Rig }
import ./samples { sailed }
import ./voyage { Start }

fn soap_run() -> Voyage {
  parts = [Part { kind: :sail, hold: 43 }, Part { kind: :anchor, fold: 10, cover: 0 }]
  sailed(Rig { parts })
}

test "a dropped part drifts out of view, and isn't seen again" {
  voyage = soap_run()
  expect scene_at(voyage, 42.9).stages == [:open, :folded]
    and scene_at(voyage, 42.9).castoffs.is_empty()
  expect scene_at(voyage, 43.0).stages == [:dropped, :folded]
  expect scene_at(voyage, 45.5).castoffs == [Castoff { kind: :sail, progress: 0.5 }]
  expect scene_at(voyage, 48.0).castoffs.is_empty()
}

test "the beach is in the scene only at the end" {
  voyage = soap_run()
  expect scene_at(voyage, 223.9).beach is none
  expect scene_at(voyage, 224.0).beach == Beach.soap_dish
  expect scene_at(voyage, 224.0).season == Season.autumn
}

test "a part that's due to drop on the day of the landing is still on the duck, and nowhere else" {
  start = Start { buoy: :west, season: :autumn }
  landing = Voyage(Rig { parts: [Part { kind: :sail }] }, start).last_day()
  parts = [Part { kind: :sail, hold: landing }, Part { kind: :anchor, fold: landing }]
  ashore = scene_at(Voyage(Rig { parts }, start), F64(landing))
  expect ashore.beach == Beach.tap_point and ashore.stages == [:open, :folded]
  expect ashore.castoffs.is_empty()
}
