// The orders that a day offers, and what each says beforehand.
import ./errands { Goal }
import ./journal { Change, changes_on }
import ./orders { Deed, Order, obey }
import ./refusals { Refusal }
import ./rig { Kind, Rig, longest_tie }
import ./voyage { Voyage }

pub type Outcome = sails(Voyage) | refused(Refusal)

pub fn outcome_of(voyage: Voyage, order: Order) -> Outcome {
  // The voyage that's promised is the one that its rig makes.
  claim if result is :sails(promised) { identical(promised, Voyage(promised.rig, voyage.start)) }

  Outcome.sails(obey(voyage, order)) catch refusal { :refused(refusal) }
}

pub fn takes_orders(voyage: Voyage, day: Int) -> Bool { 0 < day < voyage.last_day() }

// The opening of any part that isn't open today, a new part of any kind, and the drop of any that's
// open today and was yesterday. Caps have none of these.
pub fn fresh_deeds(voyage: Voyage, day: Int) -> List<Deed> {
  claim every deed: Deed {
    result.has(deed)
      == (0 < day < voyage.last_day() and match deed {
        :add(kind) => kind != :cap
        :open(at) => voyage.rig.parts.get(at) is some(part)
          and part.kind != :cap
          and voyage.stages[day][at] != :open
        :move_opening(_) => false
        :drop(at) => voyage.rig.parts.get(at) is some(part)
          and part.kind != :cap
          and voyage.stages[day][at] == :open
          and voyage.stages[day - 1][at] == :open
      })
  }

  if not takes_orders(voyage, day) { return [] }
  var openings = List<Deed>(), drops = List<Deed>()
  for at, part in voyage.rig.parts {
    if part.kind == :cap { continue }
    if voyage.stages[day][at] != :open {
      openings.push(:open(at))
    } else if voyage.stages[day - 1][at] == :open {
      drops.push(:drop(at))
    }
  }

  openings + [Deed.add(:sail), Deed.add(:anchor), Deed.add(:weight)] + drops
}

// The openings and droppings at this day's knot, apart from those of caps.
pub fn movable_changes(voyage: Voyage, day: Int) -> List<Change> {
  if not takes_orders(voyage, day) { return [] }
  changes_on(voyage, day).filter(change => voyage.rig.parts[change.part].kind != :cap)
}

pub fn deed_moving(change: Change) -> Deed {
  if change.stage == :open { :move_opening(change.part) } else { :drop(change.part) }
}

// Such as "Soap Dish Island on day 248. Does the errand."
pub fn promise_in_words(voyage: Voyage, goal: Goal?) -> Text {
  ending = if voyage.beach is some(beach) {
    "{beach.title} on day {voyage.last_day()}."
  } else {
    "No beach in three years."
  }

  wanted = goal else return ending
  "{ending} {if wanted.is_met_by(voyage) { "Does" } else { "Doesn't do" }} the errand."
}

// `rig` is the one that the order was refused for.
pub fn refusal_in_words(rig: Rig, refusal: Refusal) -> Text {
  match refusal {
    :no_room => "The rig would need more than six parts."
    :already_dropped(part, drops) =>
      "{rig.name_of(part)} dropped on day {drops}, and never returns."
    :drops_too_soon(part) => "{rig.name_of(part)} would drop on or before the day it opens."
    :held_too_long(part, opens) =>
      "{rig.name_of(part)} would drop over {longest_tie} days after opening on day {opens}."
    :wets(parts) => "It would wet ties that now stay dry for good, on {parts.map(part => rig.name_of(part)).join(" and ")}."
  }
}
