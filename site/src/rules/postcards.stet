// What the duck writes home. There's a card for each entry of the journal.
import ./calendar { Season, date_name, season_on }
import ./geometry { compass_point }
import ./journal { Change, Entry, changes_on }
import ./ocean { Layer }
import ./places { Beach, Sight }
import ./scene { Scene, scene_at }
import ./voyage { Voyage }

pub data Postcard { day: Int, date: Text, title: Text, message: Text, scene: Scene }

pub fn postcard(voyage: Voyage, entry: Entry) -> Postcard {
  day = entry.day
  var scene = scene_at(voyage, F64(day))
  (title, message) = match entry.event {
    :launch =>
      ("Off from {voyage.start.buoy.beach.title}", "Splash! {carried(voyage, 0)} Don't wait up.")
    :transformation => (headline(voyage, day), news(voyage, day))
    :sighting(sight) => ("Passing {sight.title}", Text(impression(sight)))
    :landfall(beach) =>
      ("Greetings from {beach.title}", "Ashore after {tally(voyage)}. {welcome(beach)}")
    :given_up => (
      "Still at sea",
      "No beach after {tally(voyage)}. I begin to think I've seen this wave before.",
    )
  }

  if entry.event is :sighting(sight) { scene.sight = sight }
  Postcard { day, date: date_name(voyage.date_on(day)), title, message, scene }
}

fn tally(voyage: Voyage) -> Text {
  leagues = voyage.leagues_by(voyage.last_day())
  "{voyage.last_day().with_noun("day", "days")} and {leagues.with_noun("league", "leagues")}"
}

fn headline(voyage: Voyage, day: Int) -> Text {
  changes = changes_on(voyage, day)
  [change] = changes else return "All change!"
  "{voyage.rig.parts[change.part].kind.title} {if change.stage == :open { "out" } else { "away" }}!"
}

fn news(voyage: Voyage, day: Int) -> Text {
  var sentences = changes_on(voyage, day).flat_map(change => report(voyage, change))
  sentences.push(carried(voyage, day))
  sentences.push(small_talk(season_on(voyage.date_on(day)), day))
  sentences.join(" ")
}

// What became of a part, and which ties it left bare.
fn report(voyage: Voyage, change: Change) -> List<Text> {
  name = voyage.rig.name_of(change.part)
  var sentences: List<Text> = [
    match (voyage.rig.parts[change.part].kind, change.stage == :open) {
      (:sail, true) => "{name} has shaken itself open."
      (:sail, false) => "{name} slipped its tie and blew away."
      (:anchor, true) => "{name} has billowed out below me."
      (:anchor, false) => "{name} slipped its tie and drifted off."
      (:weight, true) => "{name} has run out on its line."
      (:weight, false) => "{name} slipped its tie and sank."
    },
  ]

  for at, part in voyage.rig.parts {
    if change.stage == :dropped
        and part.cover == change.part
        and (part.fold else part.hold) is some(days) {
      sentences.push("That bares the {days}-day tie on {voyage.rig.name_of(at)}.")
    }
  }

  sentences
}

// What carries the duck from this day on, and which way.
fn carried(voyage: Voyage, day: Int) -> Text {
  grip = voyage.gear_on(day).grip()
  is_unchanged = day > 0 and voyage.gear_on(day - 1).grip().strongest() == grip.strongest()
  hold = if grip.percent(grip.strongest()) < 75 { "most of me" } else { "me" }
  way = compass_point(voyage.track[day + 1] - voyage.track[day])
  "The {carrier(grip.strongest())} {if is_unchanged { "still has" } else { "has" }} {hold}, and I'm heading {way}."
}

table carrier(layer: Layer) -> Str {
  :wind    => "wind"
  :surface => "surface current"
  :deep    => "deep current"
}

fn small_talk(season: Season, day: Int) -> Str {
  remarks = match season {
    :spring => [
      "There's blossom on the water.",
      "A tern tried to nest on me.",
      "Showers, but I'm used to those.",
    ]
    :summer => ["The water's just right.", "I've faded a little on top.", "Flying fish! Show-offs."]
    :autumn => [
      "Real ducks went over. I waved.",
      "The sunsets are very long.",
      "A barnacle has moved in.",
    ]
    :winter => [
      "Could someone run the hot tap?",
      "There's frost on my beak.",
      "Too cold to squeak.",
    ]
  }

  remarks[day % 3]
}

table impression(sight: Sight) -> Str {
  :plughole  => "The whole sea leans toward it, and gurgles. I kept my eyes shut, which is hard when they're painted on."
  :whales    => "A whale came up underneath, and for a moment I was the highest duck in the ocean."
  :lightship => "They leave it on all night, in case the sea is afraid of the dark."
  :jellies   => "A thousand pink lanterns, all breathing at once. They look like shower caps, but sting."
  :wreck     => "She went down in a great splashing, long ago. I dipped my beak as I passed."
  :serpent   => "It reared up, hissed, and ran suddenly cold. I'm told that it does this to everyone."
}

table welcome(beach: Beach) -> Str {
  :tap_point => "Everything drips here. It feels like home."
  :goosebump => "Bracing! Even the rocks have come out in bumps."
  :suds      => "The cliffs are made of foam, and I've been given a beard."
  :flannel   => "The hills are soft and slightly damp. They've washed behind my ears."
  :towel     => "Warm, dry and fluffy. I may never get in again."
  :slipper   => "There's only the one cove. Nobody can find the other."
  :talcum    => "White dunes as far as I can see. I've sneezed twice."
  :loofah    => "A rough landing, but I've never been so smooth."
  :bathmat   => "Miles of level ground, and not a chance of slipping."
  :kettle    => "The springs whistle when they're ready. I'm stopping for tea."
  :soap_dish => "It took three tries to stay on the beach. Everything smells of lavender."
  :pumice    => "The island floats too, so we have a lot to talk about."
  :sponge    => "The tide came in, and the island drank it."
  :knees     => "Two smooth hills, rising from the sea. The locals say that they sometimes move."
}
