test "each errand is done by its answer, and not by the rig that it begins with" (errand: Errand) {
  puzzle = errand.puzzle() else return
  expect puzzle.goal.is_met_by(Voyage(puzzle.answer, puzzle.start))
  expect not puzzle.goal.is_met_by(Voyage(puzzle.first_rig, puzzle.start))
}

test "the right beach isn't enough without every sight, nor the sights without the beach" {
  puzzle = Errand.plughole.puzzle() else panic("it has no puzzle")
  voyage = Voyage(puzzle.answer, puzzle.start)
  expect not Goal { beach: :kettle, sights: [:plughole, :wreck] }.is_met_by(voyage)
  expect not Goal { beach: :towel, sights: [:plughole] }.is_met_by(voyage)
}

test "the first errand forgives a tie that's a few days out" {
  puzzle = Errand.soap.puzzle() else panic("it has no puzzle")
  for days in 41..=47 {
    rig = puzzle.first_rig.with_replaced(0, Part { kind: :sail, hold: days })
    expect puzzle.goal.is_met_by(Voyage(rig, puzzle.start))
  }
}

test "as the advice says, an open sail in the second errand runs into the Knees" {
  puzzle = Errand.serpent.puzzle() else panic("it has no puzzle")
  expect Voyage(Rig { parts: [Part { kind: :sail }] }, puzzle.start).beach == Beach.knees
}

// The album and shared links hold only plans, so a change to the flows or the coast would send
// people's saved ducks somewhere else.
test "each errand's answer takes the voyage that it always has" {
  lengths = Errand.all.filter_map(errand => {
    puzzle = try errand.puzzle()
    voyage = Voyage(puzzle.answer, puzzle.start)
    (voyage.last_day(), voyage.leagues_by(voyage.last_day()))
  })

  expect lengths
    == [(223, 1382), (99, 613), (111, 403), (121, 832), (165, 615), (114, 664), (257, 1336)]
}
