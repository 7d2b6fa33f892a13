import ./model { dropping_day, opening_day }
import ./samples { first_rig }

fn timings_of(rig: Rig) -> List<Timing> {
  List.filled_by(rig.parts.size, at => Timing {
    kind: rig.parts[at].kind,
    opens: opening_day(rig, at),
    drops: dropping_day(rig, at),
  })
}

fn with_sail_on(day: Int, parts: [Part]) -> List<Part>? {
  rig = Rig { parts }
  retied(rig, timings_of(rig) + [Timing { kind: :sail, opens: day, drops: none }])?.parts
}

test "a wait takes a cap for each 60 days that no part's drop can bridge" {
  first = first_rig.parts
  expect with_sail_on(60, first) == first + [Part { kind: :sail, fold: 60 }]
  expect with_sail_on(84, first) == first + [Part { kind: :sail, fold: 60, cover: 0 }]
  expect with_sail_on(85, first)
    == first + [Part { kind: :sail, fold: 25, cover: 3 }, Part { kind: :cap, hold: 60 }]
  expect with_sail_on(264, first)
    == first + [
      Part { kind: :sail, fold: 60, cover: 5 },
      Part { kind: :cap, hold: 60, cover: 0 },
      Part { kind: :cap, hold: 60, cover: 3 },
      Part { kind: :cap, hold: 60, cover: 4 },
    ]
  expect with_sail_on(265, first) is none and with_sail_on(Int.max_value(), first) is none
  expect with_sail_on(360, [])?.size == 6 and with_sail_on(361, []) is none
}

test "one cap serves two parts, and is retied so that it can" {
  parts = [Part { kind: :cap, hold: 20 }, Part { kind: :anchor, fold: 50, cover: 0 }]
  expect with_sail_on(100, parts) == [
    Part { kind: :cap, hold: 40 },
    Part { kind: :anchor, fold: 30, cover: 0 },
    Part { kind: :sail, fold: 60, cover: 0 },
  ]
}

test "a cap is retied so that a part keeps it, though another cover would do" {
  parts = [
    Part { kind: :weight, hold: 30 },
    Part { kind: :cap, hold: 60, cover: 0 },
    Part { kind: :anchor, fold: 10, cover: 1 },
    Part { kind: :sail, fold: 1, cover: 1 },
  ]
  var timings = timings_of(Rig { parts })
  timings[3].opens = 80
  expect retied(Rig { parts }, timings)?.parts == [
    Part { kind: :weight, hold: 30 },
    Part { kind: :cap, hold: 49, cover: 0 },
    Part { kind: :anchor, fold: 21, cover: 1 },
    Part { kind: :sail, fold: 1, cover: 1 },
  ]
}

test "caps that aren't needed come off, and make room" {
  caps = List.filled_by(5, at => Part { kind: :cap, hold: 5, cover: at + 1 })
  expect with_sail_on(9, caps + [Part { kind: :anchor, hold: 3 }])
    == [Part { kind: :anchor, hold: 3 }, Part { kind: :sail, fold: 9 }]
}

test "a cap that keeps a tie dry stays only if no other part can do that" {
  parts = [Part { kind: :cap }, Part { kind: :anchor, fold: 5, cover: 0 }]
  expect retied(Rig { parts }, timings_of(Rig { parts }))?.parts == parts
  expect with_sail_on(9, parts)
    == [Part { kind: :anchor, fold: 5, cover: 1 }, Part { kind: :sail, fold: 9 }]
}

test "parts that cover each other are left so, but caps that do come off" {
  pair: List<Part> = [
    Part { kind: :sail, fold: 5, cover: 1 },
    Part { kind: :anchor, hold: 5, cover: 0 },
  ]
  caps = [Part { kind: :cap, hold: 5, cover: 3 }, Part { kind: :cap, hold: 5, cover: 2 }]
  expect with_sail_on(9, pair + caps) == pair + [Part { kind: :sail, fold: 9 }]
}
