// What's kept from one visit to the next.
import json { Json }
import ./errands { Errand }
import ./places { Beach }
import ./rig { Rig, letter }
import ./voyage { Start }

// All that's needed to sail a voyage again.
pub data Plan { start: Start, rig: Rig }
Plan is Json

// A plan that was on an errand's desk when another took its place.
pub data SetAside { errand: Errand, plan: Plan }
SetAside is Json

// Such as "The open sea: sail held 24, weight, from Tap Point in spring".
pub fn SetAside.in_words(self) -> Text {
  Plan { start, rig } = @plan
  gear = if rig.parts.is_empty() {
    "no gear"
  } else {
    List.filled_by(rig.parts.size, at => part_in_words(rig, at)).join(", ")
  }

  "{@errand.title}: {gear}, from {start.buoy.beach.title} in {start.season.name}"
}

// A part that covers another is given its letter, as there may be several of its kind.
fn part_in_words(rig: Rig, at: Int) -> Text {
  part = rig.parts[at]
  var words = Text(part.kind.name)
  if rig.parts.any(other => other.cover == at) { words.add(" {letter(at)}") }
  if part.fold is some(days) { words.add(" folded {days}") }
  if part.hold is some(days) { words.add(" held {days}") }
  if part.cover is some(cover) {
    words.add(" covered by {rig.parts[cover].kind.name} {letter(cover)}")
  }

  words
}

// What the navigator has made or earned changes only through the methods here.
pub type Logbook {
  pub last_errand: Errand = :soap,
  drafts: Map<Errand, Plan> = Map(),
  pub readonly done: Set<Errand> = Set(),
  // The latest voyage to each beach that a duck has reached.
  pub readonly album: Map<Beach, Plan> = Map(),
  // The oldest is first.
  pub readonly set_aside: List<SetAside> = [],
}

pub Logbook is Json

pub fn Logbook.new() -> Logbook { Logbook {} }

// The plan that an errand was left with. A puzzle's start is its own, whatever was saved.
pub fn Logbook.draft_for(self, errand: Errand) -> Plan {
  claim if errand.puzzle() is some(given) { result.start == given.start }
  claim if @drafts.get(errand) is some(left) {
    result.rig == left.rig and (errand != :open_sea or result.start == left.start)
  }

  saved: read Plan? = @drafts.get(errand)
  puzzle = errand.puzzle()
    else return saved else Plan { start: Start { buoy: :west, season: :spring }, rig: Rig {} }
  Plan { start: puzzle.start, rig: saved?.rig else puzzle.first_rig }
}

// Saves the navigator's own change to an errand's plan.
pub fn Logbook.revise(edit self, errand: Errand, plan: Plan) {
  claim @drafts.get(errand) == plan
  claim every other: Errand {
    other == errand or @drafts.get(other) == old @drafts.get(other)
  }

  claim identical(self, Logbook { ..old self, drafts: @drafts })

  @drafts[errand] = plan
}

// Puts a whole plan from somewhere else on an errand's desk. Returns whether it displaced another.
pub fn Logbook.swap_in(edit self, errand: Errand, plan: Plan) -> Bool {
  // No plan that the logbook had is lost.
  claim every any_errand: Errand {
    every kept: Plan {
      if (old self).has_plan(any_errand, kept) { @has_plan(any_errand, kept) }
    }
  }

  // One that's set aside stays there, even if it's the one that's being taken back.
  claim every aside in old @set_aside { @set_aside.has(aside) }

  claim @drafts.get(errand) == plan
  claim every other: Errand {
    other == errand or @drafts.get(other) == old @drafts.get(other)
  }

  claim identical(self, Logbook { ..old self, drafts: @drafts, set_aside: @set_aside })

  present = copy @drafts.get(errand) else plan
  displaced = SetAside { errand, plan: present }
  if present != plan and not @set_aside.has(displaced) { @set_aside.push(displaced) }
  @revise(errand, plan)
  present != plan
}

// It goes by the rig itself, since another tab may have moved it in the list, or discarded it.
pub fn Logbook.discard(edit self, unwanted: SetAside) {
  claim every aside: SetAside {
    @set_aside.has(aside) == (old @set_aside.has(aside) and aside != unwanted)
  }

  claim identical(self, Logbook { ..old self, set_aside: @set_aside })

  @set_aside.retain(aside => aside != unwanted)
}

spec fn Logbook.has_plan(self, errand: Errand, plan: Plan) -> Bool {
  @drafts.get(errand) == plan or @set_aside.has(SetAside { errand, plan })
}

pub fn Logbook.log_arrival(edit self, errand: Errand, plan: Plan, beach: Beach?, met_goal: Bool) {
  // An arrival earns its own errand and beach, and nothing that was earned before is lost.
  claim every other: Errand {
    @done.has(other) == (old @done.has(other) or (other == errand and met_goal))
  }

  claim every other: Beach {
    @album.has(other) == (old @album.has(other) or beach == other)
  }

  // The album has the latest voyage to this beach, and its other pages are as they were.
  claim every other: Beach {
    if beach == other {
      @album.get(other) == plan
    } else {
      @album.get(other) == old @album.get(other)
    }
  }

  claim identical(self, Logbook { ..old self, done: @done, album: @album })

  if met_goal { @done.add(errand) }
  if beach is some(reached) { @album[reached] = plan }
}
