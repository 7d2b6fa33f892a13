// An order says what's to happen on a day, and the rig is retied to suit.
import ./drift { open_count }
import ./journal { day_reaching }
import ./rig { Kind, Rig, longest_tie }
import ./rigging { retied }
import ./timing { Timing, timings }
import ./voyage { Voyage, have_same_gear, same_gear_gives_same_course, share_a_course }

// A part is named by its position.
pub type Deed =
  // "Open a new sail", which stays on for good.
  | add(Kind)
  // "Open Sail A", for a part that isn't open. It keeps its holding tie, so its drop moves too.
  | open(part: Int)
  // The buttons at the knot where a part opens. Its drop keeps its day.
  | move_opening(part: Int)
  // "Drop Sail A", and the buttons at the knot where a part drops. Its opening keeps its day.
  | drop(part: Int)

pub data Order { deed: Deed, day: Size }

pub type Refusal =
  | already_dropped(part: Int, drops: Int)
  | drops_too_soon(part: Int)
  | held_too_long(part: Int, opens: Int)
  | wets(parts: List<Int>)
  | no_room

// The voyage that the duck would make once the order was given.
pub fn obey(voyage: Voyage, order: Order) -> Voyage {
  require can_be_asked(voyage, order)

  // It's the voyage that anyone gets who sails the new rig, so its promise is kept.
  claim if succeeds { identical(result, Voyage(result.rig, voyage.start)) }

  // The ordered change has its day, and all the other gear keeps its days and its order.
  claim if succeeds {
    gear_among(timings(result)) == gear_among(stated_timings(voyage, order))
  }

  // Up to the first day that it affects, the course is exactly as it was.
  claim if succeeds {
    share_a_course(voyage, result, first_affected(voyage, order))
  }

  // No order brings back gear that has dropped.
  claim if succeeds { not revives_gear(voyage, order) }

  if order.deed is :open(part)
      and day_reaching(voyage, part, :dropped) is some(drops)
      and drops <= order.day {
    fail Refusal.already_dropped(part, drops)
  }

  wanted = amended(voyage, order)
  prove wanted == stated_timings(voyage, order)
  if order.deed is :move_opening(part) | :drop(part)
      and wanted[part] is Timing { opens: some(opens), drops: some(drops), .. } {
    if drops <= opens { fail Refusal.drops_too_soon(part) }
    if opens > 0 and drops - opens > longest_tie { fail Refusal.held_too_long(part, opens) }
  }

  if order.deed is :open(part) | :drop(part)
      and day_reaching(voyage, part, :dropped) is none
      and wanted[part].drops is not none {
    wetted = kept_dry_by(voyage.rig, part)
    if not wetted.is_empty() { fail Refusal.wets(wetted) }
  }

  rig = retied(voyage.rig, wanted) else fail Refusal.no_room
  outcome = Voyage(rig, voyage.start)
  if without_caps(timings(outcome)) != without_caps(wanted) {
    panic("the new ties miss their days")
  }

  proof earlier_course_is_kept(voyage, order, outcome)
  outcome
}

spec fn stated_timings(voyage: Voyage, order: Order) -> [Timing] {
  before = timings(voyage)
  match order.deed {
    :add(kind) => before + [Timing { kind, opens: order.day, drops: none }]
    :open(part) => before.with_item_at(part, Timing {
      ..before[part],
      opens: order.day,
      drops: if voyage.rig.parts[part].hold is some(days) { order.day + days } else { none },
    })
    :move_opening(part) => before.with_item_at(part, Timing { ..before[part], opens: order.day })
    :drop(part) => before.with_item_at(part, Timing { ..before[part], drops: order.day })
  }
}

// The day that's ordered, or the one that the change is moved from, if that's earlier.
spec fn first_affected(voyage: Voyage, order: Order) -> Int {
  match order.deed {
    :add(_) | :open(_) => order.day
    :move_opening(part) => min(order.day, day_reaching(voyage, part, :open) else order.day)
    :drop(part) => min(order.day, day_reaching(voyage, part, :dropped) else order.day)
  }
}

spec fn revives_gear(voyage: Voyage, order: Order) -> Bool {
  order.deed is :open(part) and voyage.stages[order.day][part] == :dropped
}

spec fn gear_among(all: [Timing]) -> [Timing] { all.filter(timing => timing.kind != :cap) }

proof fn earlier_course_is_kept(voyage: Voyage, order: Order, outcome: Voyage) {
  require can_be_asked(voyage, order),
    not revives_gear(voyage, order),
    outcome.start == voyage.start
  require gear_among(timings(outcome)) == gear_among(stated_timings(voyage, order))
  claim share_a_course(voyage, outcome, first_affected(voyage, order))

  through = min(first_affected(voyage, order), 1081)
  prove every day in 0..through { have_same_gear(voyage, outcome, day) } by {
    timings_give_the_gear(voyage, day)
    timings_give_the_gear(outcome, day)
    earlier_gear_is_kept(voyage, order, day)
  }

  same_gear_gives_same_course(voyage, outcome, through)
}

proof fn earlier_gear_is_kept(voyage: Voyage, order: Order, day: Int) {
  require can_be_asked(voyage, order), not revives_gear(voyage, order)
  require 0 <= day < first_affected(voyage, order)
  claim every kind: Kind {
    open_on(gear_among(stated_timings(voyage, order)), day, kind)
      == open_on(gear_among(timings(voyage)), day, kind)
  }
}

// However many caps two ducks wear, and whenever those drop, the same gear takes them the same way.
pub proof fn caps_never_alter_the_drift(one: Voyage, other: Voyage) {
  require one.start == other.start, gear_among(timings(one)) == gear_among(timings(other))
  claim identical(one.track, other.track) and one.beach == other.beach

  prove every day in 0..1081 { have_same_gear(one, other, day) } by {
    timings_give_the_gear(one, day)
    timings_give_the_gear(other, day)
  }

  same_gear_gives_same_course(one, other, 1081)
}

spec fn open_on(all: [Timing], day: Int, kind: Kind) -> Int {
  all.count(timing => {
    timing.kind == kind
      and timing.opens is some(opens)
      and opens <= day
      and (timing.drops is not some(drops) or day < drops)
  })
}

proof fn timings_give_the_gear(voyage: Voyage, day: Int) {
  require 0 <= day < voyage.stages.size
  claim every kind: Kind {
    kind == :cap
      or open_count(voyage.rig.parts, voyage.stages[day], kind)
        == open_on(gear_among(timings(voyage)), day, kind)
  }
}

// An order is never about a cap. It only opens a part that isn't open, at sea, only moves an
// opening that's at sea, and never drops a part that never opens.
pub fn can_be_asked(voyage: Voyage, order: Order) -> Bool {
  match order.deed {
    :add(kind) => kind != :cap
    :open(at) => 0 < order.day < voyage.last_day()
      and voyage.rig.parts.get(at) is some(part)
      and part.kind != :cap
      and voyage.stages[order.day][at] != :open
    :move_opening(part) => opening_of_gear(voyage, part) is some(day) and day > 0
    :drop(part) => opening_of_gear(voyage, part) is not none
  }
}

fn opening_of_gear(voyage: Voyage, part: Int) -> Int? {
  if (try voyage.rig.parts.get(part)).kind == :cap { return none }
  day_reaching(voyage, part, :open)
}

fn without_caps(all: [Timing]) -> List<Timing> { all.filter(timing => timing.kind != :cap) }

fn amended(voyage: Voyage, order: Order) -> List<Timing> {
  var all = timings(voyage)
  match order.deed {
    :add(kind) => all.push(Timing { kind, opens: order.day, drops: none })
    :open(part) => {
      all[part].opens = order.day
      all[part].drops = voyage.rig.parts[part].hold.map(days => order.day + days)
    }
    :move_opening(part) => all[part].opens = order.day
    :drop(part) => all[part].drops = order.day
  }

  all
}

// The other gear whose ties would get wet, sooner or later, if a part that stays on were to drop.
fn kept_dry_by(rig: Rig, keeper: Int) -> List<Int> {
  List.filled_by(rig.parts.size, at => at).filter(at => {
    part = rig.parts[at]
    at != keeper
      and part.kind != :cap
      and (part.fold is not none or part.hold is not none)
      and is_bared_by(rig, at, keeper)
  })
}

fn is_bared_by(rig: Rig, inner: Int, outer: Int) -> Bool {
  var at = inner
  for _ in rig.parts {
    at = rig.parts[at].cover else return false
    if at == outer { return true }
    if rig.parts[at].hold is none { return false }
  }

  false
}
