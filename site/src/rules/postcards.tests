import ./journal { journal }
import ./rig { Part, Rig }
import ./voyage { Start }

fn cards(parts: [Part]) -> List<Postcard> {
  voyage = Voyage(Rig { parts }, Start { buoy: :west, season: :spring })
  journal(voyage).map(entry => postcard(voyage, entry))
}

test "a card tells what went, what that bared, and where the duck is going" {
  sent = cards([Part { kind: :sail, hold: 12 }, Part { kind: :anchor, fold: 5, cover: 0 }])
  expect sent[0].message == "Splash! The wind has me, and I'm heading southeast. Don't wait up."
  expect (sent[1].day, sent[1].date, sent[1].title) == (12, "Spring 13", "Sail away!")
  expect sent[1].message.starts_with(
    "Sail A slipped its tie and blew away. That bares the 5-day tie on Anchor B. The surface current has most of me,"
  )
  expect sent[2].message.starts_with(
    "Anchor B has billowed out below me. The surface current still has me, and I'm heading northwest."
  )
}

test "ties that go together share a card, which names each part" {
  sent = cards([Part { kind: :anchor, fold: 9 }, Part { kind: :weight, fold: 9 }])
  expect sent[1].title == "All change!"
  expect sent[1].message.starts_with(
    "Anchor A has billowed out below me. Weight B has run out on its line. The deep current has me,"
  )
  expect sent.last()?.title == "Still at sea"
}

test "every part that changes at sea is named on that day's card" (rig: Rig, start: Start) {
  voyage = Voyage(rig, start)
  sent = journal(voyage).map(entry => postcard(voyage, entry))
  for day in 1..voyage.last_day() {
    for at in 0..rig.parts.size {
      if voyage.stages[day][at] == voyage.stages[day - 1][at] { continue }
      expect sent.any(card => card.day == day and card.message.contains(rig.name_of(at)))
    }
  }

  if voyage.beach is some(beach) { expect sent.last()?.title == "Greetings from {beach.title}" }
}
