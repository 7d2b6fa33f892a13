import ./model { dropping_day, opening_day }
import ./places { Beach }
import ./rig { Part, Rig }
import ./samples { first_rig, first_voyage, full_rig, pumice_rig, sailed }

fn after(rig: Rig, deed: Deed, day: Size) -> Voyage { obey(sailed(rig), Order { deed, day }) }

fn caps(rig: Rig) -> Int { rig.parts.count(part => part.kind == :cap) }

fn ending(voyage: Voyage) -> (Beach?, Int) { (voyage.beach, voyage.last_day()) }

test "on day 200, a sail fetches the soap, and leaves the course alone until then" {
  voyage = after(first_rig, :add(:sail), 200)
  expect ending(voyage) == (Beach.soap_dish, 248)
  expect voyage.rig.parts.size == 5 and caps(voyage.rig) == 2
  expect voyage.rig.parts[..2] == first_rig.parts
  expect voyage.track[..=200] == first_voyage().track[..=200]
  expect ending(after(first_rig, :add(:anchor), 200)) == (Beach.sponge, 309)
  expect after(first_rig, :add(:weight), 200).beach is none
  expect after(first_rig, :drop(1), 200) fails Refusal.held_too_long(1, 34)
}

test "caps come and go as a wait needs them" {
  expect [84, 85, 264].map(day => caps(after(first_rig, :add(:sail), day).rig)) == [0, 1, 3]
  expect after(first_rig, :add(:sail), 265) fails Refusal.no_room
  voyage = after(after(first_rig, :add(:sail), 85).rig, :move_opening(2), 84)
  expect voyage.rig.parts == first_rig.parts + [Part { kind: :sail, fold: 60, cover: 0 }]
  expect ending(voyage) == (Beach.suds, 143)
}

test "a part keeps its day when its cover's drop is moved" {
  nearer = after(first_rig, :drop(0), 33).rig
  expect nearer.parts[1] == Part { kind: :anchor, fold: 1, cover: 0 }
  level = after(nearer, :drop(0), 34)
  expect level.rig.parts[1] == Part { kind: :anchor, fold: 34 }
  expect ending(level) == (Beach.sponge, 303)
  past = after(level.rig, :drop(0), 61)
  expect caps(past.rig) == 1 and ending(past) == (Beach.soap_dish, 211)
}

test "a part that opens at sea can be held from 1 to 60 days" {
  dropped = after(pumice_rig, :drop(1), 70)
  expect dropped.rig.parts[1..] == [
    Part { kind: :anchor, fold: 10, hold: 17, cover: 0 },
    Part { kind: :weight, fold: 43, cover: 1 },
  ]
  expect ending(dropped) == (Beach.bathmat, 311)
  moved = after(pumice_rig, :move_opening(1), 33)
  expect moved.rig.parts[1] == Part { kind: :anchor, fold: 33, hold: 60 }
  expect ending(moved) == (Beach.soap_dish, 198)
  expect after(moved.rig, :move_opening(1), 32) fails Refusal.held_too_long(1, 32)
  expect after(moved.rig, :move_opening(1), 93) fails Refusal.drops_too_soon(1)
  expect after(moved.rig, :drop(0), 0) fails Refusal.drops_too_soon(0)
}

test "an opening that's moved to the launch loses its fold, and keeps its drop" {
  rig = Rig { parts: [Part { kind: :sail, fold: 1, hold: 20 }] }
  expect after(rig, :move_opening(0), 0).rig.parts == [Part { kind: :sail, hold: 21 }]
}

test "a tie that's dry for good stays so, under a cap too, but a cap's own tie doesn't count" {
  (sail, anchor) = (Part { kind: :sail }, Part { kind: :anchor, fold: 10, cover: 0 })
  expect after(Rig { parts: [sail, anchor] }, :drop(0), 10) fails Refusal.wets([1])
  expect after(Rig { parts: [sail, anchor] }, :add(:weight), 10).rig.parts
    == [sail, anchor, Part { kind: :weight, fold: 10 }]

  cap = Part { kind: :cap, hold: 5, cover: 0 }
  expect after(
    Rig { parts: [sail, cap, Part { ..anchor, cover: 1 }] },
    :drop(0),
    10,
  ) fails Refusal.wets([2])
  expect after(Rig { parts: [sail, cap] }, :drop(0), 10).rig.parts == [Part { ..sail, hold: 10 }]
}

test "a part that the rig has is opened on the day, and nothing is added" {
  voyage = after(first_rig, :open(1), 10)
  expect voyage.rig.parts == [first_rig.parts[0], Part { kind: :anchor, fold: 10 }]
  expect ending(voyage) == (Beach.towel, 231)
  expect voyage.track[..=10] == first_voyage().track[..=10]
}

test "an opening that comes after the landing can be fetched back, and its caps come off" {
  late = after(Rig { parts: [Part { kind: :sail, fold: 30 }] }, :move_opening(0), 170)
  expect caps(late.rig) == 2 and ending(late) == (Beach.flannel, 152)
  voyage = after(late.rig, :open(0), 50)
  expect voyage.rig.parts == [Part { kind: :sail, fold: 50 }]
  expect ending(voyage) == (Beach.suds, 114)
}

test "a part that's opened keeps its holding tie, and the part under it keeps its day" {
  voyage = after(pumice_rig, :open(1), 20)
  expect voyage.rig.parts == [
    pumice_rig.parts[0],
    Part { kind: :anchor, fold: 20, hold: 40 },
    Part { kind: :weight, fold: 53, cover: 1 },
  ]
  expect ending(voyage) == (Beach.pumice, 108)
  sooner = after(pumice_rig, :open(1), 5)
  expect dropping_day(sooner.rig, 1) == 45 and opening_day(sooner.rig, 2) == 113
  expect caps(sooner.rig) == 1 and ending(sooner) == (Beach.loofah, 277)
}

test "a full rig can open a part that it has, unless that takes a cap" {
  expect after(full_rig, :add(:sail), 20) fails Refusal.no_room
  expect ending(after(full_rig, :open(3), 20)) == (Beach.knees, 76)
  expect after(full_rig, :open(2), 29) fails Refusal.no_room
  voyage = after(full_rig, :open(2), 30)
  expect voyage.rig.parts[3] == Part { kind: :sail, fold: 60, cover: 2 }
  expect ending(voyage) == (Beach.tap_point, 260)
}

test "a part that would never open can be opened" {
  (sail, anchor) = (Part { kind: :sail }, Part { kind: :anchor, fold: 10, cover: 0 })
  voyage = after(Rig { parts: [sail, anchor] }, :open(1), 25)
  expect voyage.rig.parts == [sail, Part { kind: :anchor, fold: 25 }]
  expect ending(voyage) == (Beach.pumice, 116)
}

test "a part can't be opened if it would then drop, and wet a tie that's dry for good" {
  sail = Part { kind: :sail }
  anchor = Part { kind: :anchor, fold: 10, hold: 5, cover: 0 }
  weight = Part { kind: :weight, fold: 3, cover: 1 }
  expect after(Rig { parts: [sail, anchor, weight] }, :open(1), 25) fails Refusal.wets([2])
  voyage = after(Rig { parts: [sail, anchor, weight] }, :open(2), 25)
  expect voyage.rig.parts == [sail, anchor, Part { kind: :weight, fold: 25 }]
  expect ending(voyage) == (Beach.suds, 159)

  // With no holding tie it stays on, and goes on keeping the weight dry.
  expect after(Rig { parts: [sail, Part { ..anchor, hold: none }, weight] }, :open(1), 25).rig.parts
    == [sail, Part { kind: :anchor, fold: 25 }, weight]
}

test "a part that has dropped can't be opened, even on the day of its drop" {
  expect after(first_rig, :open(0), each(24, 25, 303)) fails Refusal.already_dropped(0, 24)
  expect after(pumice_rig, :open(1), 93) fails Refusal.already_dropped(1, 93)
}
