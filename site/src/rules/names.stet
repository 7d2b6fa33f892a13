// The names of the beaches, the sights and the ocean itself, as the chart writes them.
import ./coast { islands }
import ./geometry { Point, point }
import ./patch { Patch }
import ./places { Beach, Sight }

// Fonts differ between devices, so the painter squeezes any name that's wider than its patch.
pub data Name { words: Text, font: Text, patch: Patch }

pub const names: List<Name> = Beach.all.map(beach_name) + Sight.all.map(sight_name) + [ocean_name()]

// This stands in the chart's title.
fn ocean_name() -> Name {
  words = "THE GREAT BASIN"
  Name {
    words,
    font: "700 21px",
    patch: lettering(words, point(148.0, 670.0), 21.0, letter_width: 0.68),
  }
}

// Where a beach's name is written, and how many degrees it's turned.
table name_place(beach: Beach) -> (F64, F64, F64) {
  :tap_point => (86.0, 386.0, 0.0)
  :goosebump => (150.0, 82.0, -32.0)
  :suds      => (518.0, 52.0, 0.0)
  :flannel   => (832.0, 44.0, 0.0)
  :towel     => (1138.0, 222.0, 90.0)
  :slipper   => (1156.0, 434.0, 90.0)
  :talcum    => (1008.0, 684.0, -30.0)
  :loofah    => (742.0, 716.0, 0.0)
  :bathmat   => (470.0, 718.0, 0.0)
  :kettle    => (92.0, 556.0, 38.0)
  :soap_dish => (850.0, 310.0, 0.0)
  :pumice    => (432.0, 272.0, 0.0)
  :sponge    => (866.0, 570.0, 0.0)
  :knees     => (456.0, 536.0, 0.0)
}

fn beach_name(beach: Beach) -> Name {
  (x, y, degrees) = name_place(beach)
  size = if islands.any(island => island.beach == beach) { 16.0 } else { 19.0 }
  patch = lettering(beach.title, point(x, y), size)
  Name {
    words: beach.title,
    font: "600 {size.to_fixed(0)}px",
    patch: Patch { ..patch, angle: degrees.to_radians() },
  }
}

fn sight_name(sight: Sight) -> Name {
  // A duck that's given up ends on the Plughole, with its gear hanging below.
  offset = if sight == :plughole { point(-80.0, 0.0) } else { point(0.0, 25.0) }
  patch = lettering(sight.title, sight.at + offset, 16.0, letter_width: 0.5)
  Name { words: sight.title, font: "italic 16px", patch }
}

// `letter_width` is an average letter's share of the font's size, in a broad typeface.
fn lettering(words: Str, middle: Point, size: F64, letter_width: F64 = 0.6) -> Patch {
  Patch { middle, width: F64(words.char_count()) * letter_width * size, height: 1.25 * size }
}
