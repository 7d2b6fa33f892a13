// Where each day lies along the timeline.
import ./voyage { Voyage }

// A day before the last transformation is `stretch` ticks wide, and a later day is one tick.
pub type Scale {
  // This is 0 if the duck never transforms at sea.
  pub readonly last_change: Int,
  pub readonly last_day: Int,
  stretch: Int,
}
  claim 0 <= @last_change < @last_day and @stretch >= 1

pub fn Scale.new(voyage: Voyage) -> Scale {
  spec change = result.last_change
  spec last = voyage.last_day()
  claim result.last_day == last
  claim change == 0 or voyage.stages[change] != voyage.stages[change - 1]
  claim every day in change + 1..last { voyage.stages[day] == voyage.stages[day - 1] }

  // The days up to the last transformation have their room, on an even scale if that gives it.
  claim is_roomy(change, result.ticks_to(change), result.ticks_to(last))
  claim result.is_even() == is_roomy(change, change, last)

  var last_change = 0
  for day in 1..voyage.last_day() {
    if voyage.stages[day] != voyage.stages[day - 1] { last_change = day }
  }

  // Their share of the width, in 150ths.
  share = min(50, 3 * last_change)
  later_days = voyage.last_day() - last_change
  stretch = if last_change == 0 {
    1
  } else {
    (share * later_days).ceil_div((150 - share) * last_change)
  }

  Scale { last_change, last_day: voyage.last_day(), stretch }
}

// Whether some days take a third of the whole width, or else 2% of it each.
spec fn is_roomy(days: Int, width: Int, whole: Int) -> Bool {
  3 * width >= whole or 100 * width >= 2 * days * whole
}

pub fn Scale.is_even(self) -> Bool { @stretch == 1 }

pub fn Scale.ticks_to(self, day: Int) -> Int { day + (@stretch - 1) * min(day, @last_change) }

// The share of the timeline's width that lies before a time.
pub fn Scale.share_at(self, time: F64) -> F64 {
  day = time.floor().to_int_clamped()
  (from, to) = (F64(@ticks_to(day)), F64(@ticks_to(day + 1)))
  (from + (to - from) * (time - F64(day))) / F64(@ticks_to(@last_day))
}

// The day that's nearest to a place along the timeline, or past either end of it.
pub fn Scale.day_at(self, share: F64) -> Int {
  days = List.filled_by(@last_day + 1, day => day)
  days.min_by(day => (@share_at(F64(day)) - share).abs()) else panic("there's always a day 0")
}

// The timeline starts at day 0, and every day has some width, which is the same on an even scale.
pub proof fn days_are_in_order(scale: Scale, day: Size) {
  claim scale.ticks_to(0) == 0 and scale.ticks_to(day) < scale.ticks_to(day + 1)
  claim if scale.is_even() { scale.ticks_to(day) == day }
}
