import ./rig { Part, Rig }
import ./samples { sailed }
import ./voyage { Start }

fn transformation_days(voyage: Voyage) -> List<Int> {
  journal(voyage).filter(entry => entry.event == :transformation).map(entry => entry.day)
}

test "ties that go on the same day make one transformation, with a change for each" {
  voyage =
    sailed(Rig { parts: [Part { kind: :sail, hold: 8 }, Part { kind: :anchor, fold: 8, hold: 3 }] })
  expect transformation_days(voyage) == [8, 11]
  expect changes_on(voyage, 8)
    == [Change { part: 0, stage: :dropped }, Change { part: 1, stage: :open }]
  expect changes_on(voyage, 11) == [Change { part: 1, stage: :dropped }]
}

test "a tie that's due after the landing never goes" {
  voyage =
    Voyage(Rig { parts: [Part { kind: :sail, hold: 60 }] }, Start { buoy: :west, season: :autumn })
  expect journal(voyage).map(entry => entry.event) == [:launch, :landfall(:tap_point)]
  expect day_reaching(voyage, 0, :dropped) == 60
}

test "a sight is noted once, however long the duck stays by it" {
  voyage = sailed(Rig { parts: [Part { kind: :anchor }, Part { kind: :weight }] })
  expect journal(voyage).count(entry => entry.event == :sighting(:plughole)) == 1
  expect journal(voyage).last() == Entry { day: 1080, event: :given_up }
  day = first_sighting(voyage, :plughole) else panic("it wasn't seen")
  expect distance(voyage.track[day], Sight.plughole.at) <= 36.0
  expect distance(voyage.track[day - 1], Sight.plughole.at) > 36.0
}

test "a course that only clips a sight's ring between two days doesn't see it" {
  parts = [Part { kind: :anchor, fold: 60, hold: 3 }, Part { kind: :weight, fold: 44 }]
  voyage = Voyage(Rig { parts }, Start { buoy: :west, season: :summer })
  run = List.filled_by(20, step => voyage.position_at(180.0 + F64(step) / 20.0))
  expect run.any(at => distance(at, Sight.wreck.at) < 36.0)
  expect journal(voyage).all(entry => entry.event != :sighting(:wreck))
  expect journal(voyage).last() == Entry { day: 208, event: :landfall(:sponge) }
}

test "a journal begins with the launch, and has one entry for each transformation" (
  rig: Rig,
  start: Start,
) {
  voyage = Voyage(rig, start)
  expect journal(voyage)[0] == Entry { day: 0, event: :launch }
  days = transformation_days(voyage)
  expect Set.of(days).size == days.size
}
