// Why an order can't be given.
import ./journal { day_reaching }
import ./orders { Order }
import ./rig { Rig, longest_tie }
import ./timing { Timing }
import ./voyage { Voyage }

pub type Refusal =
  | already_dropped(part: Int, drops: Int)
  | drops_too_soon(part: Int)
  | held_too_long(part: Int, opens: Int)
  | wets(parts: List<Int>)
  | no_room

// The first fault of an order that wants the parts to have these days. Whether there's room isn't
// known until the rig is retied, so this never gives `no_room`.
pub fn refusal_for(voyage: Voyage, order: Order, wanted: [Timing]) -> Refusal? {
  match order.deed {
    :add(_) => none
    :open(part) => if day_reaching(voyage, part, :dropped) is some(drops) and drops <= order.day {
      Refusal.already_dropped(part, drops)
    } else {
      wetting(voyage, part, wanted[part])
    }
    :move_opening(part) => impossible_hold(part, wanted[part])
    :drop(part) => impossible_hold(part, wanted[part]) else try wetting(voyage, part, wanted[part])
  }
}

// A part that opens at sea has only its own tie to hold it on, but one that's open from the launch
// can wait under a cover.
fn impossible_hold(part: Int, wanted: Timing) -> Refusal? {
  (opens, drops) = (try wanted.opens, try wanted.drops)
  if drops <= opens { return Refusal.drops_too_soon(part) }
  if opens > 0 and drops - opens > longest_tie { Refusal.held_too_long(part, opens) } else { none }
}

// A part that was to stay on can't be made to drop if it keeps other gear's ties dry.
fn wetting(voyage: Voyage, part: Int, wanted: Timing) -> Refusal? {
  if wanted.drops is none or day_reaching(voyage, part, :dropped) is not none { return none }
  wetted = kept_dry_by(voyage.rig, part)
  if wetted.is_empty() { none } else { Refusal.wets(wetted) }
}

// The other gear whose ties would get wet, sooner or later, if a part that stays on were to drop.
fn kept_dry_by(rig: Rig, keeper: Int) -> List<Int> {
  List.filled_by(rig.parts.size, at => at).filter(at => {
    part = rig.parts[at]
    at != keeper
      and part.kind != :cap
      and (part.fold is not none or part.hold is not none)
      and is_bared_by(rig, at, keeper)
  })
}

fn is_bared_by(rig: Rig, inner: Int, outer: Int) -> Bool {
  var at = inner
  for _ in rig.parts {
    at = rig.parts[at].cover else return false
    if at == outer { return true }
    if rig.parts[at].hold is none { return false }
  }

  false
}
