import ./rig { Part }
import ./samples { tap_point_in_spring }

fn plan_with(hold: Int) -> Plan {
  Plan {
    start: Start { buoy: :north, season: :winter },
    rig: Rig { parts: [Part { kind: :sail, hold }] },
  }
}

test "the album keeps the latest voyage to each beach, whether or not it did its errand" {
  var book = Logbook {}
  book.log_arrival(:soap, plan_with(1), Beach.soap_dish, true)
  book.log_arrival(:tour, plan_with(2), Beach.knees, false)
  book.log_arrival(:soap, plan_with(3), Beach.soap_dish, false)
  book.log_arrival(:soap, plan_with(4), none, false)
  expect book.album.size == 2
  expect book.album.get(:soap_dish) == plan_with(3) and book.album.get(:knees) == plan_with(2)
  expect book.done == Set.of([Errand.soap])
}

test "a saved draft can't move an errand's start, but the open sea's is the navigator's" {
  var book = Logbook {}
  for errand in Errand.all { book.drafts[errand] = plan_with(5) }
  expect book.draft_for(:soap) == Plan { ..plan_with(5), start: tap_point_in_spring }
  expect book.draft_for(:open_sea) == plan_with(5)
}

test "a plan is set aside once, and only when a different one takes its place" {
  var book = Logbook {}
  displaced = [1, 1, 2, 1, 2].map(hold => book.swap_in(:open_sea, plan_with(hold)))
  expect displaced == [false, false, true, true, true]
  expect book.set_aside.map(aside => aside.in_words()) == [
    "The open sea: sail held 1, from Flannel Head in winter",
    "The open sea: sail held 2, from Flannel Head in winter",
  ]
}

test "rigs that differ only in their covers never read the same" {
  var lines = Set<Text>()
  for choice in 0..256 {
    // Each of four sails is under any of the others, or is bare where the choice is itself.
    parts = List.filled_by(4, at => {
      cover = (choice >> (2 * at)) & 3
      Part { kind: :sail, hold: 5, cover: if cover == at { none } else { cover } }
    })

    lines.add(
      SetAside { errand: :open_sea, plan: Plan { ..plan_with(5), rig: Rig { parts } } }.in_words()
    )
  }

  expect lines.size == 256
}

test "a logbook that was saved before rigs could be set aside is still read" {
  plan = `{"start":{"buoy":"north","season":"winter"},"rig":{"parts":[{"kind":"sail","hold":5}]}}`
  book = json.decode<Logbook>(
    `{"last_errand":"soap","drafts":[["open_sea",`
      + plan
      + `]],"done":["soap"],"album":[["knees",`
      + plan
      + `]]}`
  )
  expect book.draft_for(:open_sea) == plan_with(5) and book.done.has(:soap)
  expect book.album.get(:knees) == plan_with(5)
}
