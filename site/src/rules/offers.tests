import ./model { first_rig }
import ./rig { Part }
import ./voyage { Start }

fn sailed(rig: Rig) -> Voyage { Voyage(rig, Start { buoy: :west, season: :spring }) }

test "a part can be dropped only if it's open that day and the day before, and a cap never" {
  voyage = sailed(first_rig.with_part(Part { kind: :cap }))
  new: List<Deed> = [:add(:sail), :add(:anchor), :add(:weight)]
  expect fresh_deeds(voyage, 0).is_empty() and fresh_deeds(voyage, 304).is_empty()
  expect [1, 23].all(day => fresh_deeds(voyage, day) == new + [Deed.drop(0)])
  expect [24, 34].all(day => fresh_deeds(voyage, day) == new)
  expect [35, 303].all(day => fresh_deeds(voyage, day) == new + [Deed.drop(1)])
}

test "a promise counts the errand's sights, and on the open sea has no errand" {
  voyage = sailed(first_rig)
  expect promise_in_words(voyage, none) == "Sponge Atoll on day 304."
  expect promise_in_words(voyage, Goal { beach: :sponge }).ends_with(". Does the errand.")
  expect promise_in_words(voyage, Goal { beach: :sponge, sights: [:plughole] })
    .ends_with(". Doesn't do the errand.")
}
