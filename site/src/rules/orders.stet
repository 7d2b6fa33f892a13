// An order says what's to happen on a day, and the rig is retied to suit.
import ./journal { day_reaching }
import ./order_proofs {
  earlier_course_is_kept, first_affected, gear_among, revives_gear, stated_timings,
}
import ./refusals { Refusal, refusal_for }
import ./rig { Kind }
import ./rigging { retied }
import ./timing { Timing, timings }
import ./voyage { Voyage, share_a_course }

// A part is named by its position.
pub type Deed =
  // "Open a new sail", which stays on for good.
  | add(Kind)
  // "Open Sail A", for a part that isn't open. It keeps its holding tie, so its drop moves too.
  | open(part: Int)
  // The buttons at the knot where a part opens. Its drop keeps its day.
  | move_opening(part: Int)
  // "Drop Sail A", and the buttons at the knot where a part drops. Its opening keeps its day.
  | drop(part: Int)

pub data Order { deed: Deed, day: Size }

// The voyage that the duck would make once the order was given.
pub fn obey(voyage: Voyage, order: Order) -> Voyage {
  require can_be_asked(voyage, order)

  // It's the voyage that anyone gets who sails the new rig, so its promise is kept.
  claim if succeeds { identical(result, Voyage(result.rig, voyage.start)) }

  // The ordered change has its day, and all the other gear keeps its days and its order.
  claim if succeeds {
    gear_among(timings(result)) == gear_among(stated_timings(voyage, order))
  }

  // Up to the first day that it affects, the course is exactly as it was.
  claim if succeeds {
    share_a_course(voyage, result, first_affected(voyage, order))
  }

  // No order brings back gear that has dropped.
  claim if succeeds { not revives_gear(voyage, order) }

  wanted = amended(voyage, order)
  prove wanted == stated_timings(voyage, order)
  if refusal_for(voyage, order, wanted) is some(refusal) { fail refusal }
  outcome = retied_voyage(voyage, wanted) else fail Refusal.no_room
  proof earlier_course_is_kept(voyage, order, outcome)
  outcome
}

// Each part's days, as the order wants them.
fn amended(voyage: Voyage, order: Order) -> List<Timing> {
  var all = timings(voyage)
  match order.deed {
    :add(kind) => all.push(Timing { kind, opens: order.day, drops: none })
    :open(part) => {
      all[part].opens = order.day
      all[part].drops = voyage.rig.parts[part].hold.map(days => order.day + days)
    }
    :move_opening(part) => all[part].opens = order.day
    :drop(part) => all[part].drops = order.day
  }

  all
}

// The voyage once its rig has been retied for these days, if there's room. The search for the ties
// isn't proved, so its answer is checked here.
fn retied_voyage(voyage: Voyage, wanted: [Timing]) -> Voyage? {
  outcome = Voyage(try retied(voyage.rig, wanted), voyage.start)
  if without_caps(timings(outcome)) != without_caps(wanted) {
    panic("the new ties miss their days")
  }

  outcome
}

fn without_caps(all: [Timing]) -> List<Timing> { all.filter(timing => timing.kind != :cap) }

// An order is never about a cap. It only opens a part that isn't open, at sea, only moves an
// opening that's at sea, and never drops a part that never opens.
pub fn can_be_asked(voyage: Voyage, order: Order) -> Bool {
  match order.deed {
    :add(kind) => kind != :cap
    :open(at) => 0 < order.day < voyage.last_day()
      and voyage.rig.parts.get(at) is some(part)
      and part.kind != :cap
      and voyage.stages[order.day][at] != :open
    :move_opening(part) => opening_of_gear(voyage, part) is some(day) and day > 0
    :drop(part) => opening_of_gear(voyage, part) is not none
  }
}

fn opening_of_gear(voyage: Voyage, part: Int) -> Int? {
  if (try voyage.rig.parts.get(part)).kind == :cap { return none }
  day_reaching(voyage, part, :open)
}
