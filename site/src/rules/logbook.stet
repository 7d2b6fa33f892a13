// What's kept from one visit to the next.
import json { Json }
import ./errands { Errand }
import ./places { Beach }
import ./rig { Rig }
import ./voyage { Start }

// All that's needed to sail a voyage again.
pub data Plan { start: Start, rig: Rig }
Plan is Json

pub data Logbook {
  last_errand: Errand = :soap,
  drafts: Map<Errand, Plan> = Map(),
  done: Set<Errand> = Set(),
  // The latest voyage to each beach that a duck has reached.
  album: Map<Beach, Plan> = Map(),
}

Logbook is Json

// The plan that an errand was left with. A puzzle's start is its own, whatever was saved.
pub fn Logbook.draft_for(self, errand: Errand) -> Plan {
  claim if errand.puzzle() is some(given) { result.start == given.start }
  claim if @drafts.get(errand) is some(left) {
    result.rig == left.rig and (errand != :open_sea or result.start == left.start)
  }

  saved: read Plan? = @drafts.get(errand)
  puzzle = errand.puzzle()
    else return saved else Plan { start: Start { buoy: :west, season: :spring }, rig: Rig {} }
  Plan { start: puzzle.start, rig: saved?.rig else puzzle.first_rig }
}

pub fn Logbook.log_arrival(edit self, errand: Errand, plan: Plan, beach: Beach?, met_goal: Bool) {
  // An arrival earns its own errand and beach, and nothing that was earned before is lost.
  claim every other: Errand {
    @done.has(other) == (old @done.has(other) or (other == errand and met_goal))
  }

  claim every other: Beach {
    @album.has(other) == (old @album.has(other) or beach == other)
  }

  // The album has the latest voyage to this beach, and its other pages are as they were.
  claim every other: Beach {
    if beach == other {
      @album.get(other) == plan
    } else {
      @album.get(other) == old @album.get(other)
    }
  }

  claim identical(self, Logbook { ..old self, done: @done, album: @album })

  if met_goal { @done.add(errand) }
  if beach is some(reached) { @album[reached] = plan }
}
