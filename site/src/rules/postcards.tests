import ./journal { journal }
import ./model { dropping_day, opening_day, weights_on }
import ./rig { Kind, Part, Rig }
import ./samples { Fittings, busiest_rig, rig_of, sailed, tap_point_in_spring }
import ./voyage { Start }

fn cards(parts: [Part]) -> List<Postcard> {
  voyage = sailed(Rig { parts })
  journal(voyage).map(entry => postcard(voyage, entry))
}

test "a card tells what went, what that bared, and where the duck is going" {
  sent = cards([Part { kind: :sail, hold: 12 }, Part { kind: :anchor, fold: 5, cover: 0 }])
  expect sent[0].message == "Splash! The wind has me, and I'm heading southeast. Don't wait up."
  expect (sent[1].day, sent[1].date, sent[1].title) == (12, "Spring 13", "Sail away!")
  expect sent[1].message.starts_with(
    "Sail A slipped its tie and blew away. That bares the 5-day tie on Anchor B. The surface current has most of me,"
  )
  expect sent[2].message.starts_with(
    "Anchor B has billowed out below me. The surface current still has me, and I'm heading northwest."
  )
}

test "ties that go together share a card, which names each part" {
  sent = cards([Part { kind: :anchor, fold: 9 }, Part { kind: :weight, fold: 9 }])
  expect sent[1].title == "All change!"
  expect sent[1].message.starts_with(
    "Anchor A has billowed out below me. Weight B has run out on its line. The deep current has me,"
  )
  expect sent.last()?.title == "Still at sea"
}

test "every part that changes at sea is named on that day's card" (rig: Rig, start: Start) {
  voyage = Voyage(rig, start)
  sent = journal(voyage).map(entry => postcard(voyage, entry))
  for day in 1..voyage.last_day() {
    for at in 0..rig.parts.size {
      if voyage.stages[day][at] == voyage.stages[day - 1][at] { continue }
      expect sent.any(card => card.day == day and card.message.contains(rig.name_of(at)))
    }
  }

  if voyage.beach is some(beach) { expect sent.last()?.title == "Greetings from {beach.title}" }
}

test "each kind of part has its own words for opening and for dropping" {
  sent = cards([
    Part { kind: :sail, fold: 2, hold: 1 },
    Part { kind: :anchor, fold: 4, hold: 1 },
    Part { kind: :weight, fold: 6, hold: 1 },
  ])
  expect sent[1..7].map(card => "{card.day}: {card.title} {card.message.cut('.').0}") == [
    "2: Sail out! Sail A has shaken itself open",
    "3: Sail away! Sail A slipped its tie and blew away",
    "4: Anchor out! Anchor B has billowed out below me",
    "5: Anchor away! Anchor B slipped its tie and drifted off",
    "6: Weight out! Weight C has run out on its line",
    "7: Weight away! Weight C slipped its tie and sank",
  ]
}

// The tie that starts counting on this day, because the part's cover has dropped.
fn tie_bared_on(rig: Rig, at: Int, day: Int) -> Int? {
  part = rig.parts[at]
  if dropping_day(rig, try part.cover) != day { return none }
  if part.fold is some(days) { days } else { try part.hold }
}

// A card names the layer that counts for the most, and no other, and says truly how much that is.
fn expect_true_carrier(card: Postcard, rig: Rig) {
  (wind, surface, deep) = weights_on(rig, card.day)
  most = max(wind, max(surface, deep))
  for (words, weight) in [("The wind ", wind), ("The surface ", surface), ("The deep ", deep)] {
    expect card.message.contains(words) == (weight == most)
  }

  share = F64(most) / F64(wind + surface + deep)
  expect card.message.contains("has me,") == (share >= 0.75)
  expect card.message.contains("has most of me,") == (0.5 < share < 0.75)
  expect card.message.contains("has the biggest share of me,") == (share <= 0.5)
}

test "whatever gear is open, the launch's card says truly what carries the duck" {
  for sails in 0..=6 {
    for anchors in 0..=6 - sails {
      for weights in 0..=6 - sails - anchors {
        parts = List.filled(sails, Part { kind: :sail })
          + List.filled(anchors, Part { kind: :anchor })
          + List.filled(weights, Part { kind: :weight })
        expect_true_carrier(cards(parts)[0], Rig { parts })
      }
    }
  }
}

fn expect_true_cards(rig: Rig, start: Start) {
  voyage = Voyage(rig, start)
  for entry in journal(voyage).filter(it => it.event == :transformation) {
    card = postcard(voyage, entry)
    var changed = 0
    for at in 0..rig.parts.size {
      name = rig.name_of(at)
      (opens, drops) = (opening_day(rig, at) == card.day, dropping_day(rig, at) == card.day)
      if opens or drops { changed += 1 }
      expect card.message.contains("{name} has ") == opens
      expect card.message.contains("{name} slipped ") == drops
      if tie_bared_on(rig, at, card.day) is some(days) {
        expect card.message.contains("That bares the {days}-day tie on {name}.")
      } else {
        expect not card.message.contains("tie on {name}")
      }
    }

    expect (card.title == "All change!") == (changed > 1)
    expect_true_carrier(card, rig)
    expect card.scene.stages == voyage.stages[card.day] and card.scene.beach is none
  }
}

test "a card says what happened on its day, and nothing that didn't" (
  fittings: Fittings,
  start: Start,
) {
  expect_true_cards(rig_of(fittings), start)
}

test "the busiest voyage has a true card for each of its twelve transformations" {
  expect cards(busiest_rig.parts)[1..13].map(card => card.day) == List.filled_by(12, i => i + 1)
  expect_true_cards(busiest_rig, tap_point_in_spring)
}

test "a card is dated from the season of the launch, and pictures the sight that it names" {
  voyage = Voyage(
    Rig { parts: [Part { kind: :anchor }, Part { kind: :weight }] },
    Start { buoy: :west, season: :winter },
  )
  expect postcard(voyage, Entry { day: 0, event: :launch }).date == "Winter 1"
  passing = postcard(voyage, Entry { day: 700, event: :sighting(:wreck) })
  expect (passing.date, passing.title) == ("Autumn 71", "Passing the Toy Boat")
  expect passing.scene.season == :autumn and passing.scene.sight == Sight.wreck
}

test "a current that has 40% of the duck isn't said to have most of it" {
  parts = [Kind.sail, Kind.anchor, Kind.anchor, Kind.weight].map(kind => Part { kind })
  expect cards(parts)[0].message
    .starts_with("Splash! The surface current has the biggest share of me,")
}

test "a cap's drop has a card, which says what it bared" {
  sent = cards([Part { kind: :cap, hold: 30 }, Part { kind: :sail, fold: 4, cover: 0 }])
  card = sent.first_where(it => it.day == 30) else panic("there's no card")
  expect card.title == "Cap away!"
  expect card.message.starts_with(
    "Cap A slipped its tie and floated away. That bares the 4-day tie on Sail B. The surface current still has"
  )
}
