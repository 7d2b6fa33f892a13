import ./rig { Days }

// One letter a day: f for folded, O for open and . for dropped.
fn story(rig: Rig, at: Int, last_day: u16) -> Text {
  timetable(rig, last_day).map(stages => Text(["f", "O", "."][Int(stages[at])])).join("")
}

test "a tie of three days holds through days 0, 1 and 2" {
  expect story(Rig { parts: [Part { kind: :sail, hold: 3 }] }, 0, 5) == "OOO..."
  expect story(Rig { parts: [Part { kind: :sail, fold: 3 }] }, 0, 5) == "fffOOO"
}

test "the tie inside a fold stays dry until the part opens" {
  expect story(Rig { parts: [Part { kind: :anchor, fold: 4, hold: 1 }] }, 0, 6) == "ffffO.."
}

test "a covered tie starts counting on the day that its cover drops" {
  rig = Rig {
    parts: [
      Part { kind: :anchor, fold: 2, hold: 1, cover: 1 },
      Part { kind: :sail, fold: 1, hold: 2 },
      Part { kind: :weight, hold: 1, cover: 0 },
    ],
  }

  expect story(rig, 1, 8) == "fOO......"
  expect story(rig, 0, 8) == "fffffO..."
  expect story(rig, 2, 8) == "OOOOOOO.."
}

test "ties never get wet under a part that stays on, or under each other" {
  for_good = Rig { parts: [Part { kind: :sail }, Part { kind: :anchor, fold: 1, cover: 0 }] }
  expect story(for_good, 1, 4) == "fffff"

  knot = Rig {
    parts: [Part { kind: :sail, hold: 1, cover: 1 }, Part { kind: :anchor, hold: 1, cover: 0 }],
  }

  expect story(knot, 0, 4) == "OOOOO" and story(knot, 1, 4) == "OOOOO"
}

test "in a stack of parts, the ties' days simply add up" (ties: [(Days, Days); 3]) {
  rig = Rig {
    parts: List.filled_by(3, at => Part {
      kind: :sail,
      fold: ties[at].0,
      hold: ties[at].1,
      cover: if at == 0 { none } else { at - 1 },
    }),
  }

  var dry_days = 0
  for at, (fold, hold) in ties {
    gone = 361 - dry_days - fold - hold
    expect story(rig, at, 360) == "f".repeat(dry_days + fold) + "O".repeat(hold) + ".".repeat(gone)
    dry_days += fold + hold
  }
}
