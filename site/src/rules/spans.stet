// The bars of the timeline. Each covers the days from `from` up to, but not including, `to`.
import ./calendar { Season, season_on }
import ./rig { Part }
import ./ties { Stage, is_exposed }
import ./voyage { Voyage }

pub data Span<T> { from: Int, to: Int, state: T }

pub table Condition | title: Str {
  dry               | "folded, tie dry"
  soaking           | "folded, tie dissolving"
  sheltered         | "open, tie dry"
  open              | "open"
  gone              | "dropped"
}

pub fn season_spans(voyage: Voyage) -> List<Span<Season>> {
  claim covers_the_days(result, voyage.last_day())
  claim every span in result {
    every day in span.from..span.to {
      span.state == season_on(voyage.start.season.first_date() + day)
    }
  }

  spans(voyage.last_day(), day => season_on(voyage.date_on(day)))
}

pub fn part_spans(voyage: Voyage, at: Int) -> List<Span<Condition>> {
  require 0 <= at < voyage.rig.parts.size
  claim covers_the_days(result, voyage.last_day())

  // On each of its days, a bar shows the stage that the part is at, and whether its tie is dry.
  claim every span in result {
    every day in span.from..span.to {
      shows_truly(span.state, voyage.rig.parts[at], at, voyage.stages[day])
    }
  }

  spans(voyage.last_day(), day => condition(voyage.rig.parts[at], at, voyage.stages[day]))
}

// The spans run end to end, from day 0 to the last.
spec fn covers_the_days<T>(found: [Span<T>], days: Int) -> Bool {
  found.size > 0
    and found[0].from == 0
    and found[found.size - 1].to == days
    and every i, span in found {
      0 <= span.from < span.to <= days and (i == 0 or span.from == found[i - 1].to)
    }
}

spec fn shows_truly(shown: Condition, part: Part, at: Int, stages: [Stage]) -> Bool {
  is_covered = part.cover is some(cover) and stages.get(cover) != Stage.dropped
  match shown {
    :dry => stages.get(at) == Stage.folded and is_covered
    :soaking => stages.get(at) == Stage.folded and not is_covered
    :sheltered => stages.get(at) == Stage.open and is_covered and part.hold is not none
    :open => stages.get(at) == Stage.open and (not is_covered or part.hold is none)
    :gone => stages.get(at) == Stage.dropped
  }
}

fn condition(part: Part, at: Int, stages: [Stage]) -> Condition {
  match (stages[at], is_exposed(part, stages)) {
    (:folded, false) => :dry
    (:folded, true) => :soaking
    (:open, false) if part.hold is not none => :sheltered
    (:open, _) => :open
    (:dropped, _) => :gone
  }
}

fn spans<T: Equal + Copy>(days: Int, state_on: fn(Int) -> T) -> List<Span<T>> {
  require days > 0

  var found = List<Span<T>>(), from = 0
  for to in 1..=days {
    invariant 0 <= from < to and (to <= days or from == days)
    invariant if from == 0 { found.is_empty() } else { covers_the_days(found, from) }
    invariant every day in from..to - 1 { state_on(day + 1) == state_on(from) }
    invariant every span in found {
      every day in span.from..span.to { state_on(day) == span.state }
    }

    if to == days or state_on(to) != state_on(from) {
      found.push(Span { from, to, state: state_on(from) })
      from = to
    }
  }

  found
}

test "days that are alike join into one span" {
  expect spans(5, day => day / 2) == [
    Span { from: 0, to: 2, state: 0 },
    Span { from: 2, to: 4, state: 1 },
    Span { from: 4, to: 5, state: 2 },
  ]
}
