// The puzzles. Each fixes the start, and asks for a beach and perhaps some sights on the way.
import json { Json }
import ./journal { first_sighting, is_in_sight }
import ./places { Beach, Sight }
import ./rig { Part, Rig }
import ./voyage { Start, Voyage }

pub table Errand | title: Str {
  soap           | "Fetch the soap"
  serpent        | "Wake the serpent"
  sponge         | "Against the tide"
  plughole       | "Dare the Plughole"
  slippers       | "A slow delivery"
  knees          | "The narrow landing"
  tour           | "The grand tour"
  open_sea       | "The open sea"
}

Errand is Json

pub data Goal { beach: Beach, sights: List<Sight> = [] }

pub data Puzzle {
  start: Start,
  goal: Goal,
  advice: Text,
  first_rig: Rig = Rig {},
  // One rig that does the errand. Many others do too.
  answer: Rig,
}

// The open sea has no puzzle. There the navigator chooses the start, and any beach will do.
pub fn Errand.puzzle(self) -> Puzzle? {
  match self {
    :soap => Puzzle {
      start: Start { buoy: :west, season: :spring },
      goal: Goal { beach: :soap_dish },
      advice: "The wind carries the duck until its sail drops, and then the water takes over. Slide the sail's tie, and watch the dotted course swing toward the flag.",
      first_rig: Rig {
        parts: [Part { kind: :sail, hold: 24 }, Part { kind: :anchor, fold: 10, cover: 0 }],
      },
      answer: Rig {
        parts: [Part { kind: :sail, hold: 44 }, Part { kind: :anchor, fold: 10, cover: 0 }],
      },
    }
    :serpent => Puzzle {
      start: Start { buoy: :south, season: :summer },
      goal: Goal { beach: :goosebump, sights: [:serpent] },
      advice: "A sail that's up from the start runs straight into the Knees. Keep it folded until the water has carried the duck west.",
      answer: Rig { parts: [Part { kind: :sail, fold: 33 }] },
    }
    :sponge => Puzzle {
      start: Start { buoy: :south, season: :spring },
      goal: Goal { beach: :sponge },
      advice: "The surface here runs the wrong way, but the deep water doesn't. A weight drags an anchor down to it.",
      answer: Rig { parts: [Part { kind: :anchor }, Part { kind: :weight }] },
    }
    :plughole => Puzzle {
      start: Start { buoy: :north, season: :winter },
      goal: Goal { beach: :kettle, sights: [:plughole, :jellies] },
      advice: "Ride the winter wind across the middle of the ocean, and catch the water before the southern shore catches you.",
      answer: Rig {
        parts: [Part { kind: :sail, hold: 57 }, Part { kind: :anchor, fold: 1, cover: 0 }],
      },
    }
    :slippers => Puzzle {
      start: Start { buoy: :east, season: :winter },
      goal: Goal { beach: :slipper, sights: [:wreck] },
      advice: "No tie lasts over 60 days, but one that's covered by another part stays dry until that part drops.",
      answer: Rig {
        parts: [Part { kind: :weight, hold: 49 }, Part { kind: :anchor, hold: 54, cover: 0 }],
      },
    }
    :knees => Puzzle {
      start: Start { buoy: :east, season: :autumn },
      goal: Goal { beach: :knees, sights: [:plughole] },
      advice: "With a sail and an anchor out together, the duck takes a course between the wind's and the water's.",
      answer: Rig { parts: [Part { kind: :anchor, hold: 52 }, Part { kind: :sail, fold: 11 }] },
    }
    :tour => Puzzle {
      start: Start { buoy: :west, season: :spring },
      goal: Goal { beach: :sponge, sights: [:serpent, :whales, :wreck] },
      advice: "Go the long way round. A weight by itself keeps the duck low in the water, where the wind can't blow it ashore.",
      answer: Rig { parts: [Part { kind: :anchor, fold: 58, hold: 44 }, Part { kind: :weight }] },
    }
    :open_sea => none
  }
}

pub fn Errand.next(self) -> Errand { Errand.all.get(Int(self) + 1) else :open_sea }

pub fn Goal.is_met_by(self, voyage: Voyage) -> Bool {
  claim result
    == (voyage.beach == @beach and every sight in @sights {
      any day in 0..=voyage.last_day() { is_in_sight(voyage, day, sight) }
    })

  voyage.beach == @beach and @sights.all(sight => first_sighting(voyage, sight) is not none)
}
