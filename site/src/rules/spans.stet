// The bars of the timeline. Each covers the days from `from` up to, but not including, `to`.
import ./calendar { Season, season_on }
import ./rig { Part }
import ./ties { Stage, is_exposed }
import ./voyage { Voyage }

pub data Span<T> { from: Int, to: Int, state: T }

pub table Condition | title: Str {
  dry               | "folded, tie dry"
  soaking           | "folded, tie dissolving"
  sheltered         | "open, tie dry"
  open              | "open"
  gone              | "dropped"
}

pub fn season_spans(voyage: Voyage) -> List<Span<Season>> {
  spans(voyage.last_day(), day => season_on(voyage.date_on(day)))
}

pub fn part_spans(voyage: Voyage, at: Int) -> List<Span<Condition>> {
  spans(voyage.last_day(), day => condition(voyage.rig.parts[at], at, voyage.stages[day]))
}

fn condition(part: Part, at: Int, stages: [Stage]) -> Condition {
  match (stages[at], is_exposed(part, stages)) {
    (:folded, false) => :dry
    (:folded, true) => :soaking
    (:open, false) if part.hold is not none => :sheltered
    (:open, _) => :open
    (:dropped, _) => :gone
  }
}

fn spans<T: Equal + Copy>(days: Int, state_on: fn(Int) -> T) -> List<Span<T>> {
  var found = List<Span<T>>(), from = 0
  for to in 1..=days {
    if to == days or state_on(to) != state_on(from) {
      found.push(Span { from, to, state: state_on(from) })
      from = to
    }
  }

  found
}

test "days that are alike join into one span" {
  expect spans(5, day => day / 2) == [
    Span { from: 0, to: 2, state: 0 },
    Span { from: 2, to: 4, state: 1 },
    Span { from: 4, to: 5, state: 2 },
  ]
}
