// The words in which `obey` makes its claims, and the proofs of them. None of this runs. Some of it
// looks like the code in orders.stet, and is kept apart so that one slip can't change both.
import ./drift { open_count }
import ./journal { day_reaching }
import ./orders { Order, can_be_asked }
import ./rig { Kind }
import ./timing { Timing, timings }
import ./voyage { Voyage, have_same_gear, same_gear_gives_same_course, share_a_course }

pub spec fn stated_timings(voyage: Voyage, order: Order) -> [Timing] {
  before = timings(voyage)
  match order.deed {
    :add(kind) => before + [Timing { kind, opens: order.day, drops: none }]
    :open(part) => before.with_item_at(part, Timing {
      ..before[part],
      opens: order.day,
      drops: if voyage.rig.parts[part].hold is some(days) { order.day + days } else { none },
    })
    :move_opening(part) => before.with_item_at(part, Timing { ..before[part], opens: order.day })
    :drop(part) => before.with_item_at(part, Timing { ..before[part], drops: order.day })
  }
}

// The day that's ordered, or the one that the change is moved from, if that's earlier.
pub spec fn first_affected(voyage: Voyage, order: Order) -> Int {
  match order.deed {
    :add(_) | :open(_) => order.day
    :move_opening(part) => min(order.day, day_reaching(voyage, part, :open) else order.day)
    :drop(part) => min(order.day, day_reaching(voyage, part, :dropped) else order.day)
  }
}

pub spec fn revives_gear(voyage: Voyage, order: Order) -> Bool {
  order.deed is :open(part) and voyage.stages[order.day][part] == :dropped
}

pub spec fn gear_among(all: [Timing]) -> [Timing] { all.filter(timing => timing.kind != :cap) }

pub proof fn earlier_course_is_kept(voyage: Voyage, order: Order, outcome: Voyage) {
  require can_be_asked(voyage, order),
    not revives_gear(voyage, order),
    outcome.start == voyage.start
  require gear_among(timings(outcome)) == gear_among(stated_timings(voyage, order))
  claim share_a_course(voyage, outcome, first_affected(voyage, order))

  through = min(first_affected(voyage, order), 1081)
  prove every day in 0..through { have_same_gear(voyage, outcome, day) } by {
    timings_give_the_gear(voyage, day)
    timings_give_the_gear(outcome, day)
    earlier_gear_is_kept(voyage, order, day)
  }

  same_gear_gives_same_course(voyage, outcome, through)
}

proof fn earlier_gear_is_kept(voyage: Voyage, order: Order, day: Int) {
  require can_be_asked(voyage, order), not revives_gear(voyage, order)
  require 0 <= day < first_affected(voyage, order)
  claim every kind: Kind {
    open_on(gear_among(stated_timings(voyage, order)), day, kind)
      == open_on(gear_among(timings(voyage)), day, kind)
  }
}

// However many caps two ducks wear, and whenever those drop, the same gear takes them the same way.
pub proof fn caps_never_alter_the_drift(one: Voyage, other: Voyage) {
  require one.start == other.start, gear_among(timings(one)) == gear_among(timings(other))
  claim identical(one.track, other.track) and one.beach == other.beach

  prove every day in 0..1081 { have_same_gear(one, other, day) } by {
    timings_give_the_gear(one, day)
    timings_give_the_gear(other, day)
  }

  same_gear_gives_same_course(one, other, 1081)
}

spec fn open_on(all: [Timing], day: Int, kind: Kind) -> Int {
  all.count(timing => {
    timing.kind == kind
      and timing.opens is some(opens)
      and opens <= day
      and (timing.drops is not some(drops) or day < drops)
  })
}

proof fn timings_give_the_gear(voyage: Voyage, day: Int) {
  require 0 <= day < voyage.stages.size
  claim every kind: Kind {
    kind == :cap
      or open_count(voyage.rig.parts, voyage.stages[day], kind)
        == open_on(gear_among(timings(voyage)), day, kind)
  }
}
