// What someone floating beside the duck would see at one moment.
import ./calendar { Season, season_on }
import ./geometry { distance }
import ./journal { day_reaching }
import ./places { Beach, Sight, sight_range }
import ./rig { Kind, Part }
import ./ties { Stage }
import ./voyage { Voyage }

// A dropped part stays in view for this long, as it drifts away.
const days_in_view = 5.0

// `progress` runs from 0, as the part comes off, to 1, when it's out of view.
pub data Castoff { kind: Kind, progress: F64 }

pub data Scene {
  parts: List<Part>,
  stages: List<Stage>,
  castoffs: List<Castoff>,
  season: Season,
  sight: Sight?,
  beach: Beach?,
}

pub fn scene_at(voyage: Voyage, time: F64) -> Scene {
  spec today = time.floor().to_int_clamped(0, voyage.last_day())
  claim result.parts == voyage.rig.parts and result.stages == voyage.stages_on(today)
  claim result.season == season_on(voyage.start.season.first_date() + today)
  claim result.beach == (if today == voyage.last_day() { voyage.beach } else { none })

  // Only a part that has come off can be drifting away, so one lost sail can't account for two.
  claim every kind: Kind {
    result.castoffs.count(castoff => castoff.kind == kind)
      <= dropped_count(result.parts, result.stages, kind)
  }

  day = time.floor().to_int_clamped(0, voyage.last_day())
  Scene {
    parts: voyage.rig.parts,
    stages: voyage.stages_on(day),
    castoffs: castoffs(voyage, day, time),
    season: season_on(voyage.date_on(day)),
    sight: Sight.all.first_where(sight => distance(sight.at, voyage.track[day]) <= sight_range),
    beach: if day == voyage.last_day() { voyage.beach } else { none },
  }
}

spec fn dropped_count(parts: [Part], stages: [Stage], kind: Kind) -> Int {
  range_list(0, parts.size).count(at => parts[at].kind == kind and stages.get(at) == Stage.dropped)
}

fn castoffs(voyage: Voyage, day: Int, time: F64) -> List<Castoff> {
  var found = List<Castoff>()
  for at, part in voyage.rig.parts {
    if voyage.stages_on(day)[at] != :dropped { continue }
    dropped = day_reaching(voyage, at, :dropped) else panic("a dropped part has a day")
    progress = (time - F64(dropped)) / days_in_view
    if 0.0 <= progress < 1.0 { found.push(Castoff { kind: part.kind, progress }) }
  }

  found
}
