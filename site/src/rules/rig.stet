// The gear that's tied to the duck before it's launched.
import json { Json }
import unicode

pub const most_parts = 6
pub const longest_tie = 60

// How many wet days a tie lasts.
pub type Days = Int where 1 <= it <= longest_tie, "A tie lasts from 1 to 60 whole days."

pub fn read_days(typed: Str) -> Days? { Days.of(try in_plain_digits(typed).to_int()) }

// Reads a day of the voyage, from 1 up. One that's too large to count is refused for the same
// reason as any other that no rig can wait for, so the largest stands in for it.
pub fn read_day(typed: Str) -> Size? {
  spelled = in_plain_digits(typed)
  digits = spelled.strip_prefix("+") else spelled
  if not digits.bytes.all(sign => sign.is_digit()) or digits.bytes.all(sign => sign == '0') {
    return none
  }

  day = digits.to_int() else return Size.largest()
  Size.of(day) else Size.largest()
}

// A person may type a number in the digits of any script.
fn in_plain_digits(typed: Str) -> Text {
  var spelled = ""
  for sign in unicode.trim(typed).chars {
    if unicode.digit_value(sign) is some(digit) {
      spelled.add("{digit}")
    } else {
      spelled.push_char(sign)
    }
  }

  spelled
}

pub table Kind | title: Str {
  sail         | "Sail"
  anchor       | "Anchor"
  weight       | "Weight"
  // A shower cap only covers other parts' ties.
  cap          | "Cap"
}

Kind is Json

pub data Part {
  kind: Kind,
  // The tie that keeps the part folded. Without one, the part is open from the launch.
  fold: Days? = none,
  // The tie that holds the part on, which is tucked inside the fold. Without one, it stays for
  // good.
  hold: Days? = none,
  // The position of the part that covers this one's ties, and keeps them dry until it drops.
  cover: Int? = none,
}

Part is Json

pub data Rig { parts: List<Part> = [] } where is_sound(parts)
Rig is Json

// The parts fit on the duck, each cover is another of them, and no cap is folded.
pub fn is_sound(parts: [Part]) -> Bool {
  parts.size <= most_parts and every at, part in parts {
    (part.cover is not some(cover) or (0 <= cover < parts.size and cover != at))
      and not part.is_folded_cap()
  }
}

fn Part.is_folded_cap(self) -> Bool { @kind == :cap and @fold is not none }

// A name such as "Sail B", which tells a part from others of its kind.
pub fn Rig.name_of(self, at: Int) -> Text { "{@parts[at].kind.title} {letter(at)}" }

pub fn letter(at: Int) -> Char { Char(u8('A') + u8(at)) }

pub fn Rig.with_part(self, part: Part) -> Rig {
  require @parts.size < most_parts and part.cover is none and not part.is_folded_cap()
  claim result.parts == @parts + [part]

  Rig { parts: @parts + [part] }
}

// Returns the rig as it was if the new part's cover isn't another of its parts, or it's a folded
// cap.
pub fn Rig.with_replaced(self, at: Int, part: Part) -> Rig {
  spec has_fair_cover = part.cover is not some(cover) or (0 <= cover < @parts.size and cover != at)
  spec is_fair = has_fair_cover and (part.kind != :cap or part.fold is none)
  claim result.parts == if is_fair { @parts.with_item_at(at, part) } else { @parts }

  var parts = @parts
  parts[at] = part
  if is_sound(parts) { Rig { parts } } else { self }
}

// The parts that the removed one covered are left bare, and every other keeps the cover that it
// had.
pub fn Rig.without(self, removed: Int) -> Rig {
  require 0 <= removed < @parts.size
  claim result.parts.size == @parts.size - 1
  claim every at, part in result.parts {
    was = @parts[position_before(at, removed)]
    part.kind == was.kind and part.fold == was.fold and part.hold == was.hold and match part.cover {
      some(cover) => was.cover == position_before(cover, removed)
      none => was.cover is none or was.cover == removed
    }
  }

  var parts = @parts
  parts.remove(removed)
  Rig { parts: parts.map(part => Part { ..part, cover: cover_after(part.cover, removed) }) }
}

spec fn position_before(at: Int, removed: Int) -> Int {
  if at < removed { at } else { at + 1 }
}

fn cover_after(cover: Int?, removed: Int) -> Int? {
  at = try cover
  if at == removed { none } else if at > removed { at - 1 } else { at }
}

// The parts that could cover this one. Those under it are left out, since neither would get wet.
// Its present cover is always listed, because a rig from a link may hold such a loop already.
pub fn Rig.possible_covers(self, at: Int) -> List<Int> {
  var covers = List<Int>()
  for other in 0..@parts.size {
    if @parts[at].cover == other or (other != at and not @is_under(other, at)) {
      covers.push(other)
    }
  }

  covers
}

fn Rig.is_under(self, inner: Int, outer: Int) -> Bool {
  var at = inner
  for _ in 0..@parts.size {
    at = @parts[at].cover else return false
    if at == outer { return true }
  }

  false
}
