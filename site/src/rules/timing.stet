// The days on which each part opens and drops, even those that come after the landing.
import ./journal { day_reaching }
import ./rig { Kind }
import ./voyage { Voyage }

// A part opens on day 0 if it has no fold, and a day is none if it never comes.
pub data Timing { kind: Kind, opens: Int?, drops: Int? }

pub fn timing_of(voyage: Voyage, part: Int) -> Timing {
  Timing {
    kind: voyage.rig.parts[part].kind,
    opens: day_reaching(voyage, part, :open),
    drops: day_reaching(voyage, part, :dropped),
  }
}

pub fn timings(voyage: Voyage) -> List<Timing> {
  claim result.map(timing => timing.kind) == voyage.rig.parts.map(part => part.kind)
  claim every at, timing in result {
    every day, stages in voyage.stages {
      (stages[at] != :folded) == (timing.opens is some(opens) and opens <= day)
        and (stages[at] == :dropped) == (timing.drops is some(drops) and drops <= day)
    }
  }

  List.filled_by(voyage.rig.parts.size, at => timing_of(voyage, at))
}

// The day that a part's ties get wet, if they ever do.
pub fn wet_from(voyage: Voyage, part: Int) -> Int? {
  cover = voyage.rig.parts[part].cover else return 0
  day_reaching(voyage, cover, :dropped)
}
