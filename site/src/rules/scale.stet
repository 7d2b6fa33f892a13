// Where each day lies along the timeline.
import ./voyage { Voyage }

// A day before the last transformation is `stretch` ticks wide, and a later day is one tick.
pub type Scale {
  // This is 0 if the duck never transforms at sea.
  pub readonly last_change: Int,
  pub readonly last_day: Int,
  stretch: Int,
}
  claim 0 <= @last_change < @last_day and @stretch >= 1

pub fn Scale.new(voyage: Voyage) -> Scale {
  spec change = result.last_change
  spec last = voyage.last_day()
  claim result.last_day == last
  claim change == 0 or voyage.stages[change] != voyage.stages[change - 1]
  claim every day in change + 1..last { voyage.stages[day] == voyage.stages[day - 1] }

  // The days up to the last transformation have their room, on an even scale if that gives it.
  claim is_roomy(change, result.ticks_to(change), result.ticks_to(last))
  claim result.is_even() == is_roomy(change, change, last)

  var last_change = 0
  for day in 1..voyage.last_day() {
    if voyage.stages[day] != voyage.stages[day - 1] { last_change = day }
  }

  Scale { last_change, last_day: voyage.last_day(), stretch: 1 }
}

// Whether some days take a third of the whole width, or else 2% of it each.
spec fn is_roomy(days: Int, width: Int, whole: Int) -> Bool {
  3 * width >= whole or 100 * width >= 2 * days * whole
}

pub fn Scale.is_even(self) -> Bool { @stretch == 1 }

pub fn Scale.ticks_to(self, day: Int) -> Int { day + (@stretch - 1) * min(day, @last_change) }

// The timeline starts at day 0, and every day has some width, which is the same on an even scale.
pub proof fn days_are_in_order(scale: Scale, day: Size) {
  claim scale.ticks_to(0) == 0 and scale.ticks_to(day) < scale.ticks_to(day + 1)
  claim if scale.is_even() { scale.ticks_to(day) == day }
}
