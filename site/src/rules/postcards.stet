// What the duck writes home. There's a card for each entry of the journal.
import ./calendar { Season, date_name, season_on }
import ./geometry { compass_point }
import ./journal { Change, Entry, changes_on }
import ./ocean { Layer }
import ./places { Beach, Sight }
import ./scene { Scene, scene_at }
import ./ties { Stage }
import ./voyage { Voyage }

pub data Postcard { day: Int, date: Text, title: Text, message: Text, scene: Scene }

pub fn postcard(voyage: Voyage, entry: Entry) -> Postcard {
  claim result.day == entry.day
  claim if entry.event is :landfall(beach) { result.title == "Greetings from {beach.title}" }

  // A transformation's card names each part that changed, and says whether it opened or dropped.
  claim if entry.event == :transformation { tells_every_change(result.message, voyage, entry.day) }

  day = entry.day
  var scene = scene_at(voyage, F64(day))
  (title, message) = match entry.event {
    :launch =>
      ("Off from {voyage.start.buoy.beach.title}", "Splash! {carried(voyage, 0)} Don't wait up.")
    :transformation => (headline(voyage, day), news(voyage, day))
    :sighting(sight) => ("Passing {sight.title}", Text(impression(sight)))
    :landfall(beach) =>
      ("Greetings from {beach.title}", "Ashore after {tally(voyage)}. {welcome(beach)}")
    :given_up => (
      "Still at sea",
      "No beach after {tally(voyage)}. I begin to think I've seen this wave before.",
    )
  }

  if entry.event is :sighting(sight) { scene.sight = sight }
  Postcard { day, date: date_name(voyage.date_on(day)), title, message, scene }
}

spec fn tells_every_change(message: Str, voyage: Voyage, day: Int) -> Bool {
  0 < day < voyage.stages.size and every at, stage in voyage.stages[day] {
    stage == voyage.stages[day - 1][at] or message.contains(stated_fate(voyage, at, stage))
  }
}

spec fn stated_fate(voyage: Voyage, at: Int, stage: Stage) -> Text {
  name = voyage.rig.name_of(at)
  (opening, dropping) = match voyage.rig.parts[at].kind {
    :sail => ("shaken itself open", "blew away")
    :anchor => ("billowed out below me", "drifted off")
    :weight => ("run out on its line", "sank")
    :cap => return "{name} slipped its tie and floated away."
  }

  if stage == :dropped { "{name} slipped its tie and {dropping}." } else { "{name} has {opening}." }
}

fn tally(voyage: Voyage) -> Text {
  leagues = voyage.leagues_by(voyage.last_day())
  "{voyage.last_day().with_noun("day", "days")} and {leagues.with_noun("league", "leagues")}"
}

fn headline(voyage: Voyage, day: Int) -> Text {
  changes = changes_on(voyage, day)
  [change] = changes else return "All change!"
  "{voyage.rig.parts[change.part].kind.title} {if change.stage == :open { "out" } else { "away" }}!"
}

fn news(voyage: Voyage, day: Int) -> Text {
  claim tells_every_change(result, voyage, day)

  changes = changes_on(voyage, day)
  var sentences = List<Text>()
  for done, change in changes {
    invariant every told in changes[..done] {
      sentences.has(stated_fate(voyage, told.part, told.stage))
    }

    prove change.stage != :folded
    sentences.push(fate(voyage, change))
    sentences.append(bared_ties(voyage, change))
  }

  sentences.push(carried(voyage, day))
  sentences.push(small_talk(season_on(voyage.date_on(day)), day))
  prove every at, stage in voyage.stages[day] {
    stage == voyage.stages[day - 1][at] or changes.has(Change { part: at, stage })
  }

  prove every at, stage in voyage.stages[day] {
    stage == voyage.stages[day - 1][at] or sentences.has(stated_fate(voyage, at, stage))
  }

  proof joining_loses_nothing(sentences)
  sentences.join(" ")
}

proof fn joining_loses_nothing(sentences: [Text]) {
  claim every sentence in sentences { sentences.join(" ").contains(sentence) }

  if sentences.size > 1 {
    earlier = sentences[..sentences.size - 1]
    joining_loses_nothing(earlier)
    prove appears_at(sentences.join(" "), sentences[sentences.size - 1], earlier.join(" ").size + 1)
  }
}

// What became of a part.
fn fate(voyage: Voyage, change: Change) -> Text {
  claim if change.stage != :folded { result == stated_fate(voyage, change.part, change.stage) }

  name = voyage.rig.name_of(change.part)
  match (voyage.rig.parts[change.part].kind, change.stage == :open) {
    (:sail, true) => "{name} has shaken itself open."
    (:sail, false) => "{name} slipped its tie and blew away."
    (:anchor, true) => "{name} has billowed out below me."
    (:anchor, false) => "{name} slipped its tie and drifted off."
    (:weight, true) => "{name} has run out on its line."
    (:weight, false) => "{name} slipped its tie and sank."
    (:cap, _) => "{name} slipped its tie and floated away."
  }
}

// A sentence for each tie that a change leaves bare.
fn bared_ties(voyage: Voyage, change: Change) -> List<Text> {
  var sentences = List<Text>()
  for at, part in voyage.rig.parts {
    if change.stage == :dropped
        and part.cover == change.part
        and (part.fold else part.hold) is some(days) {
      sentences.push("That bares the {days}-day tie on {voyage.rig.name_of(at)}.")
    }
  }

  sentences
}

// What carries the duck from this day on, and which way.
fn carried(voyage: Voyage, day: Int) -> Text {
  grip = voyage.gear_on(day).grip()
  is_unchanged = day > 0 and voyage.gear_on(day - 1).grip().strongest() == grip.strongest()
  share = grip.share(grip.strongest())
  hold = if share >= 0.75 {
    "me"
  } else if share > 0.5 {
    "most of me"
  } else {
    "the biggest share of me"
  }

  way = compass_point(voyage.track[day + 1] - voyage.track[day])
  "The {carrier(grip.strongest())} {if is_unchanged { "still has" } else { "has" }} {hold}, and I'm heading {way}."
}

table carrier(layer: Layer) -> Str {
  :wind    => "wind"
  :surface => "surface current"
  :deep    => "deep current"
}

fn small_talk(season: Season, day: Int) -> Str {
  remarks = match season {
    :spring => [
      "There's blossom on the water.",
      "A tern tried to nest on me.",
      "Showers, but I'm used to those.",
    ]
    :summer => ["The water's just right.", "I've faded a little on top.", "Flying fish! Show-offs."]
    :autumn => [
      "Real ducks went over. I waved.",
      "The sunsets are very long.",
      "A barnacle has moved in.",
    ]
    :winter => [
      "Could someone run the hot tap?",
      "There's frost on my beak.",
      "Too cold to squeak.",
    ]
  }

  remarks[day % 3]
}

table impression(sight: Sight) -> Str {
  :plughole  => "The whole sea leans toward it, and gurgles. I kept my eyes shut, which is hard when they're painted on."
  :whales    => "A whale came up underneath, and for a moment I was the highest duck in the ocean."
  :lightship => "They leave it on all night, in case the sea is afraid of the dark."
  :jellies   => "A thousand pink lanterns, all breathing at once. They look like shower caps, but sting."
  :wreck     => "She went down in a great splashing, long ago. I dipped my beak as I passed."
  :serpent   => "It reared up, hissed, and ran suddenly cold. I'm told that it does this to everyone."
}

table welcome(beach: Beach) -> Str {
  :tap_point => "Everything drips here. It feels like home."
  :goosebump => "Bracing! Even the rocks have come out in bumps."
  :suds      => "The cliffs are made of foam, and I've been given a beard."
  :flannel   => "The hills are soft and slightly damp. They've washed behind my ears."
  :towel     => "Warm, dry and fluffy. I may never get in again."
  :slipper   => "There's only the one cove. Nobody can find the other."
  :talcum    => "White dunes as far as I can see. I've sneezed twice."
  :loofah    => "A rough landing, but I've never been so smooth."
  :bathmat   => "Miles of level ground, and not a chance of slipping."
  :kettle    => "The springs whistle when they're ready. I'm stopping for tea."
  :soap_dish => "It took three tries to stay on the beach. Everything smells of lavender."
  :pumice    => "The island floats too, so we have a lot to talk about."
  :sponge    => "The tide came in, and the island drank it."
  :knees     => "Two smooth hills, rising from the sea. The locals say that they sometimes move."
}
