import ./rig { Part }
import ./samples { first_rig, first_voyage, sailed }

test "a part can be dropped only if it's open that day and the day before, and a cap never" {
  voyage = sailed(first_rig.with_part(Part { kind: :cap }))
  new: List<Deed> = [:add(:sail), :add(:anchor), :add(:weight)]
  expect fresh_deeds(voyage, 0).is_empty() and fresh_deeds(voyage, 304).is_empty()
  expect [1, 23].all(day => fresh_deeds(voyage, day) == [Deed.open(1)] + new + [Deed.drop(0)])
  expect fresh_deeds(voyage, 24) == [Deed.open(0), Deed.open(1)] + new
  expect fresh_deeds(voyage, 34) == [Deed.open(0)] + new
  expect [35, 303].all(day => fresh_deeds(voyage, day) == [Deed.open(0)] + new + [Deed.drop(1)])
}

test "the parts that aren't open come first, in the rig's order, but not a cap that has dropped" {
  parts = [
    Part { kind: :weight, fold: 50 },
    Part { kind: :cap, hold: 5 },
    Part { kind: :sail, fold: 10 },
    Part { kind: :anchor, fold: 20 },
  ]
  expect fresh_deeds(sailed(Rig { parts }), 10)[..3]
    == [Deed.open(0), Deed.open(3), Deed.add(:sail)]
}

test "a promise counts the errand's sights, and on the open sea has no errand" {
  voyage = first_voyage()
  expect promise_in_words(voyage, none) == "Sponge Atoll on day 304."
  expect promise_in_words(voyage, Goal { beach: :sponge }).ends_with(". Does the errand.")
  expect promise_in_words(voyage, Goal { beach: :sponge, sights: [:plughole] })
    .ends_with(". Doesn't do the errand.")
}
