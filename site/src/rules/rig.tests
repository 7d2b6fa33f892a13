// The anchor is under the sail, and the weight is under the anchor.
const stacked = Rig {
  parts: [
    Part { kind: :sail, hold: 10 },
    Part { kind: :anchor, fold: 5, hold: 20, cover: 0 },
    Part { kind: :weight, fold: 3, cover: 1 },
  ],
}

expect stacked.name_of(1) == "Anchor B"

test "taking a part off bares what it covered, and leaves the other covers alone" {
  expect stacked.without(0).parts
    == [Part { kind: :anchor, fold: 5, hold: 20 }, Part { kind: :weight, fold: 3, cover: 0 }]
}

test "a part can't be covered by one that's under it, however deep" {
  expect stacked.possible_covers(0).is_empty()
  expect stacked.possible_covers(1) == [0]
  expect stacked.possible_covers(2) == [0, 1]
}

test "a part can't be covered by itself, or by one that isn't there" {
  expect stacked.with_replaced(0, Part { kind: :sail, cover: 0 }) == stacked
  expect stacked.with_replaced(0, Part { kind: :sail, cover: 3 }) == stacked
  expect stacked.with_replaced(2, Part { kind: :sail, cover: 0 }).parts[2].cover == 0
}

test "a cap can't be folded" {
  expect stacked.with_replaced(0, Part { kind: :cap, fold: 5 }) == stacked
  expect stacked.with_replaced(0, Part { kind: :cap, hold: 5 }).name_of(0) == "Cap A"
}

test "a typed day is a whole number from 1 up, however large" {
  for (typed, day) in [("1", 1), (" 061 ", 61), ("+5000", 5000), ("٣٤", 34)] {
    expect read_day(typed) == day
  }

  expect ["0", "00", "2.5", "-3", "", "+", "3e1", "3 0", "soon"].all(
    typed => read_day(typed) is none
  )
  expect read_day("99999999999999999999") == Size.largest()
}
