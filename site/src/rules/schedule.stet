// When each part opens and drops, in words.
import ./journal { Change, changes_on }
import ./timing { timing_of, wet_from }
import ./voyage { Voyage }

// Such as "Opens on day 34, and stays on."
pub fn schedule_in_words(voyage: Voyage, part: Int) -> Text {
  days = timing_of(voyage, part)
  opens = days.opens else return "Never opens."
  opening = match (days.kind, opens) {
    (:cap, _) => "Worn at launch"
    (_, 0) => "Open at launch"
    else => "Opens on day {opens}"
  }

  if days.drops is some(drops) {
    "{opening}, drops on day {drops}."
  } else {
    "{opening}, and stays on."
  }
}

// Such as "Anchor B opens".
pub fn change_in_words(voyage: Voyage, change: Change) -> Text {
  "{voyage.rig.name_of(change.part)} {if change.stage == :open { "opens" } else { "drops" }}"
}

// Such as "Sail A drops, Anchor B opens.", if the day has a knot.
pub fn knot_in_words(voyage: Voyage, day: Int) -> Text? {
  if not (0 < day < voyage.last_day()) { return none }
  told = changes_on(voyage, day).map(change => change_in_words(voyage, change))
  if told.is_empty() { none } else { "{told.join(", ")}." }
}

// Why one of a part's ties will never dissolve on this voyage, if that's so.
pub fn warning(voyage: Voyage, part: Int) -> Text? {
  (fitted, days) = (voyage.rig.parts[part], timing_of(voyage, part))
  if fitted.fold is none and fitted.hold is none { return none }
  if fitted.cover is some(cover) and wet_from(voyage, part) is none {
    return "Its ties stay dry, because {voyage.rig.name_of(cover)} never drops."
  }

  if (try days.opens) >= voyage.last_day() { return "The duck is ashore before it opens." }
  if (try days.drops) >= voyage.last_day() { return "The duck is ashore before it drops." }
  none
}
