import test_tabs { BrowserTab, TestColor, css }
import ../browsing { open_page, open_rig, sail_to_the_end, wind_orange }
import ../rules/geometry { point }
import ../rules/rig { Part, Rig }

with test_tabs

fn readings(tab: BrowserTab) -> List<Text> { tab.texts(css(".reading")) }

// The sail's orange stripe, at its place in the picture.
fn shows_sail(tab: BrowserTab) -> Bool {
  scale = tab.bounding_box(css("#porthole")).width / 300.0
  color = tab.color_at(css("#porthole"), 88.0 * scale, 42.0 * scale)
  (color.r, color.g, color.b) == (210, 96, 26)
}

test "the picture and the gauges follow the gear that's open on the day" {
  tab = open_page()
  tab.type("Day of the voyage", "23")
  expect shows_sail(tab) and readings(tab) == ["Wind 88%", "Surface 12%", "Deep 0%"]
  tab.type("Day of the voyage", "24")
  expect not shows_sail(tab) and readings(tab) == ["Wind 40%", "Surface 60%", "Deep 0%"]
  tab.type("Day of the voyage", "34")
  expect not shows_sail(tab) and readings(tab) == ["Wind 5%", "Surface 95%", "Deep 0%"]
  tab.click("Add weight")
  expect readings(tab) == ["Wind 5%", "Surface 7%", "Deep 88%"]
  expect tab.texts(css(".strongest")) == ["Deep 88%"]
}

fn needles(tab: BrowserTab) -> List<Text> {
  ["wind", "surface", "deep"].map(layer => tab.name_of(css(".gauge.{layer} .needle")))
}

test "the needles show how each layer moves at the duck's place and date" {
  tab = open_page()
  expect needles(tab) == ["Moving southeast", "Moving northwest", "Moving southeast"]

  // By late summer, the duck is due north of the Plughole.
  tab.type("Day of the voyage", "170")
  expect needles(tab) == ["Moving north", "Moving east", "Moving west"]
}

test "the needles go by the date, and not by the days since the launch" {
  tab = open_page()
  tab.click("The open sea")
  expect needles(tab)[0] == "Moving southeast"
  tab.type("At the start of", "Autumn")
  expect needles(tab)[0] == "Moving northwest"
}

test "a needle points the way that it says" {
  tab = open_page()
  tab.type("Day of the voyage", "170")
  style = tab.attribute(css(".gauge.wind .needle"), "style") else ""
  radians = (style.cut(':').1 else "").cut('r').0.trim().to_float() else panic("it isn't turned")

  // North is a quarter of a turn back from east.
  expect radians.to_degrees().is_near(-90.0, 22.5)
}

// Whether an anchor's pale cloth is at this height in the picture.
fn shows_anchor(tab: BrowserTab, y: F64) -> Bool {
  scale = tab.bounding_box(css("#porthole")).width / 300.0
  tab.color_at(css("#porthole"), 49.5 * scale, y * scale).r > 190
}

test "a weight takes the anchor in the picture down to the deep" {
  tab = open_page()
  tab.type("Day of the voyage", "50")
  expect shows_anchor(tab, 117.0) and not shows_anchor(tab, 166.0)
  tab.click("Add weight")
  expect shows_anchor(tab, 166.0) and not shows_anchor(tab, 117.0)
}

// The sail's orange stripe, where it is when the duck lies on a beach.
fn shows_sail_ashore(tab: BrowserTab, picture: Str) -> Bool {
  box = tab.bounding_box(css(picture))
  color = tab.color_at(css(picture), 93.0 * box.width / 300.0, 92.0 * box.height / 200.0)
  (color.r, color.g, color.b) == (210, 96, 26)
}

test "a sail that's due to drop on the day of the landing is found on the beach" {
  tab = open_page()
  tab.click("The open sea")
  tab.type("At the start of", "Autumn")
  tab.click("Add sail")
  tab.click("Sail A: held by a tie")
  for (days, is_found) in [(21, true), (20, false)] {
    tab.type("Sail A: slide days held", "{days}")
    sail_to_the_end(tab)
    expect tab.has_text(css(".forecast"), "Washed up at Tap Point")
    expect shows_sail_ashore(tab, "#porthole") == is_found
    expect shows_sail_ashore(tab, ".postcard:first-child canvas") == is_found
    expect tab.is_visible("Sail away!") != is_found
    tab.click("Refit")
  }
}

// The color at a place in the duck's own drawing, as it floats while the waves are still.
fn duck_color(tab: BrowserTab, x: F64, y: F64) -> TestColor {
  scale = tab.bounding_box(css("#porthole")).width / 300.0
  at = point(104.0, 88.0) + point(x - 0.035 * y, y + 0.035 * x) * 0.78
  tab.color_at(css("#porthole"), at.x * scale, at.y * scale)
}

test "each sail is pictured as a bundle, then open, and then not at all" {
  tab = open_rig(Rig {
    parts: List.filled_by(3, at => Part { kind: :sail, fold: at + 1, hold: 3 }),
  })

  stripes = [(-23.0, -58.0), (-48.0, -49.0), (-63.0, -37.0)]
  bundles = [(-19.0, -20.0), (-7.0, -20.0), (5.0, -20.0)]
  cloth = TestColor { r: 0xf7, g: 0xcf, b: 0xa8, a: 255 }
  for day, (folded, open) in [(3, 0), (2, 1), (1, 2), (0, 3), (0, 2), (0, 1), (0, 0)] {
    tab.type("Day of the voyage", "{day}")
    expect bundles.count(((x, y)) => duck_color(tab, x, y) == cloth) == folded
    expect stripes.count(((x, y)) => duck_color(tab, x, y) == wind_orange) == open
  }
}

test "each weight in the picture sinks one anchor" {
  weights = List.filled_by(3, at => Part { kind: :weight, fold: at + 1 })
  tab = open_rig(Rig { parts: List.filled(3, Part { kind: :anchor }) + weights })
  cloths = [-50.5, -16.5, -84.5]
  for day in 0..=3 {
    tab.type("Day of the voyage", "{day}")
    expect cloths.count(x => duck_color(tab, x, 102.0).r > 190) == day
    expect cloths.count(x => duck_color(tab, x, 40.0).r > 190) == 3 - day
  }
}
