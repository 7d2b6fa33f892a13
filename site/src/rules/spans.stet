// The bars of the timeline. Each covers the days from `from` up to, but not including, `to`.
import ./calendar { Season, season_on }
import ./ties { is_exposed }
import ./voyage { Voyage }

pub data Span<T> { from: Int, to: Int, state: T }

pub table Condition | title: Str {
  dry               | "folded, tie dry"
  soaking           | "folded, tie dissolving"
  open              | "open"
  gone              | "dropped"
}

pub fn season_spans(voyage: Voyage) -> List<Span<Season>> {
  spans(voyage.last_day(), day => season_on(voyage.date_on(day)))
}

pub fn part_spans(voyage: Voyage, part: Int) -> List<Span<Condition>> {
  spans(voyage.last_day(), day => match voyage.stages[day][part] {
    :folded if is_exposed(voyage.rig.parts[part], voyage.stages[day]) => Condition.soaking
    :folded => Condition.dry
    :open => Condition.open
    :dropped => Condition.gone
  })
}

fn spans<T: Equal + Copy>(days: Int, state_on: fn(Int) -> T) -> List<Span<T>> {
  var found = List<Span<T>>(), from = 0
  for to in 1..=days {
    if to == days or state_on(to) != state_on(from) {
      found.push(Span { from, to, state: state_on(from) })
      from = to
    }
  }

  found
}

test "days that are alike join into one span" {
  expect spans(5, day => day / 2) == [
    Span { from: 0, to: 2, state: 0 },
    Span { from: 2, to: 4, state: 1 },
    Span { from: 4, to: 5, state: 2 },
  ]
}
