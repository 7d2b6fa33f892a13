// What happens on a voyage. The chart has a mark for each entry, and the duck sends a postcard.
import ./geometry { distance }
import ./places { Beach, Sight, sight_range }
import ./ties { Stage }
import ./voyage { Voyage }

pub type Event = launch | transformation | sighting(Sight) | landfall(Beach) | given_up

pub data Entry { day: Int, event: Event }

pub fn journal(voyage: Voyage) -> List<Entry> {
  // Every transformation at sea has an entry, and none is made up.
  claim every day: Int {
    result.has(Entry { day, event: :transformation })
      == (0 < day < voyage.last_day() and voyage.stages[day] != voyage.stages[day - 1])
  }

  // So does each sight, on the day that it's first seen.
  claim every day: Int {
    every sight: Sight {
      result.has(Entry { day, event: :sighting(sight) }) == (first_sighting(voyage, sight) == day)
    }
  }

  // The launch has an entry, nothing is written twice, and only the last entry ends the voyage.
  claim every day: Int { result.has(Entry { day, event: :launch }) == (day == 0) }
  claim every entry: Entry { result.count_of(entry) <= 1 }
  claim every entry in result[..result.size - 1] { entry.event is not :landfall(_) | :given_up }

  claim every i in 1..result.size { result[i - 1].day <= result[i].day }

  // The last entry names the beach that the duck reached, if there is one.
  claim result.last() == Entry {
    day: voyage.last_day(),
    event: match voyage.beach {
      some(beach) => :landfall(beach)
      none => :given_up
    },
  }

  var entries: List<Entry> = [Entry { day: 0, event: :launch }]
  for day in 1..voyage.last_day() {
    invariant every entry in entries { entry.day < day }

    if voyage.stages[day] != voyage.stages[day - 1] {
      entries.push(Entry { day, event: :transformation })
    }
  }

  for at, sight in Sight.all {
    invariant every entry in entries { entry.day <= voyage.last_day() }
    invariant every day: Int {
      every seen: Sight {
        entries.has(Entry { day, event: :sighting(seen) })
          == (Int(seen) < at and first_sighting(voyage, seen) == day)
      }
    }

    if first_sighting(voyage, sight) is some(day) {
      entries.push(Entry { day, event: :sighting(sight) })
    }
  }

  entries.sort_by(entry => entry.day)
  ending: Event = if voyage.beach is some(beach) { :landfall(beach) } else { :given_up }
  entries.push(Entry { day: voyage.last_day(), event: ending })
  entries
}

pub fn first_sighting(voyage: Voyage, sight: Sight) -> Int? {
  claim if result is some(day) {
    0 <= day <= voyage.last_day() and is_in_sight(voyage, day, sight)
  }

  claim every day in 0..=voyage.last_day() {
    if is_in_sight(voyage, day, sight) { result is some(first) and first <= day }
  }

  Int(try voyage.track.find_where(position => distance(position, sight.at) <= sight_range))
}

pub spec fn is_in_sight(voyage: Voyage, day: Int, sight: Sight) -> Bool {
  voyage.track.get(day) is some(position) and distance(position, sight.at) <= 36.0
}

// A part, by its position in the rig, and the stage that it has just come to.
pub data Change { part: Int, stage: Stage }

pub fn changes_on(voyage: Voyage, day: Int) -> List<Change> {
  require 0 < day < voyage.stages.size
  claim every change: Change {
    result.has(change)
      == (0 <= change.part < voyage.rig.parts.size
        and voyage.stages[day][change.part] == change.stage
        and voyage.stages[day - 1][change.part] != change.stage)
  }

  var changes = List<Change>()
  for part, stage in voyage.stages[day] {
    if stage != voyage.stages[day - 1][part] { changes.push(Change { part, stage }) }
  }

  changes
}

// The first day that a part is at a stage or past it, if the duck stayed at sea for long enough.
pub fn day_reaching(voyage: Voyage, part: Int, stage: Stage) -> Int? {
  require 0 <= part < voyage.rig.parts.size
  claim if result is some(day) { 0 <= day < voyage.stages.size }
  claim every day, stages in voyage.stages {
    (result is some(first) and first <= day) == match stage {
      :folded => true
      :open => stages[part] != :folded
      :dropped => stages[part] == :dropped
    }
  }

  Int(try voyage.stages.find_where(stages => Int(stages[part]) >= Int(stage)))
}
