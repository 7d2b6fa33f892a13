// An order says what's to happen on a day, and the rig is retied to suit.
import ./journal { day_reaching }
import ./rig { Kind, Rig, longest_tie }
import ./rigging { Timing, retied }
import ./voyage { Voyage }

// `open` and `drop` name a part by its position, and move any day that it has for that already.
pub type Deed = add(Kind) | open(part: Int) | drop(part: Int)

pub data Order { deed: Deed, day: Size }

pub type Refusal =
  | drops_too_soon(part: Int)
  | held_too_long(part: Int, opens: Int)
  | wets(parts: List<Int>)
  | no_room

// The voyage that the duck would make once the order was given.
pub fn obey(voyage: Voyage, order: Order) -> Voyage {
  require can_be_asked(voyage, order.deed)

  wanted = amended(timings(voyage), order)
  if order.deed is :open(part) | :drop(part)
      and wanted[part] is Timing { opens: some(opens), drops: some(drops), .. } {
    if drops <= opens { fail Refusal.drops_too_soon(part) }
    if opens > 0 and drops - opens > longest_tie { fail Refusal.held_too_long(part, opens) }
  }

  if order.deed is :drop(part) and day_reaching(voyage, part, :dropped) is none {
    wetted = kept_dry_by(voyage.rig, part)
    if not wetted.is_empty() { fail Refusal.wets(wetted) }
  }

  rig = retied(voyage.rig, wanted) else fail Refusal.no_room
  outcome = Voyage(rig, voyage.start)
  if without_caps(timings(outcome)) != without_caps(wanted) {
    panic("the new ties miss their days")
  }

  outcome
}

// An order is never about a cap or a part that never opens, and only moves an opening at sea.
pub fn can_be_asked(voyage: Voyage, deed: Deed) -> Bool {
  match deed {
    :add(kind) => kind != :cap
    :open(part) => opening_of_gear(voyage, part) is some(day) and day > 0
    :drop(part) => opening_of_gear(voyage, part) is not none
  }
}

fn opening_of_gear(voyage: Voyage, part: Int) -> Int? {
  if (try voyage.rig.parts.get(part)).kind == :cap { return none }
  day_reaching(voyage, part, :open)
}

// Each part's days, even those that come after the landing.
fn timings(voyage: Voyage) -> List<Timing> {
  List.filled_by(voyage.rig.parts.size, at => Timing {
    kind: voyage.rig.parts[at].kind,
    opens: day_reaching(voyage, at, :open),
    drops: day_reaching(voyage, at, :dropped),
  })
}

fn without_caps(all: [Timing]) -> List<Timing> { all.filter(timing => timing.kind != :cap) }

fn amended(take all: List<Timing>, order: Order) -> List<Timing> {
  match order.deed {
    :add(kind) => all.push(Timing { kind, opens: order.day, drops: none })
    :open(part) => all[part].opens = order.day
    :drop(part) => all[part].drops = order.day
  }

  all
}

// The other gear whose ties would get wet, sooner or later, if a part that stays on were to drop.
fn kept_dry_by(rig: Rig, keeper: Int) -> List<Int> {
  List.filled_by(rig.parts.size, at => at).filter(at => {
    part = rig.parts[at]
    at != keeper
      and part.kind != :cap
      and (part.fold is not none or part.hold is not none)
      and is_bared_by(rig, at, keeper)
  })
}

fn is_bared_by(rig: Rig, inner: Int, outer: Int) -> Bool {
  var at = inner
  for _ in rig.parts {
    at = rig.parts[at].cover else return false
    if at == outer { return true }
    if rig.parts[at].hold is none { return false }
  }

  false
}
