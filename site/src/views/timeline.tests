import test_tabs { BrowserTab, css, role }
import ../browsing { open_page, open_voyage }
import ../rules/model { circling_rig }
import ../rules/rig { Rig }
import ../rules/voyage { Start, Voyage }

with test_tabs

test "each bar is as long as the days that it stands for" {
  tab = open_page()
  whole = tab.bounding_box(css(".bars"))
  for (name, from, to) in [
    ("Sail A: open", 0, 24),
    ("Sail A: dropped", 24, 304),
    ("Anchor B: folded, tie dry", 0, 24),
    ("Anchor B: folded, tie dissolving", 24, 34),
    ("Anchor B: open", 34, 304),
  ] {
    bar = tab.bounding_box(role(:img, "{name}, days {from} to {to}"))
    expect (bar.x - whole.x).is_near(whole.width * F64(from) / 304.0, 1.0)
    expect bar.width.is_near(whole.width * F64(to - from) / 304.0, 1.0)
  }

  expect tab.texts(css(".seasons span")) == ["Spring", "Summer", "Autumn", "Winter"]
}

test "the chosen day is dated, and stays within a voyage that's been cut short" {
  tab = open_page()
  expect tab.texts(css(".today > *")) == ["Day 0", "Spring 1 · 0 leagues"]
  tab.type("Day of the voyage", "280")
  expect tab.texts(css(".today > *")) == ["Day 280", "Winter 11 · 1,504 leagues"]
  tab.type("Sail A: slide days held", "43")
  expect tab.texts(css(".today b")) == ["Day 224"] and tab.has_text(css(".today"), "Autumn 45")
}

test "an open part's tie is shown as dry for as long as it's covered" {
  tab = open_page()
  tab.click("A slow delivery")
  tab.click("Show me a rig that works")
  expect tab.count(role(:img, "Anchor B: open, tie dry, days 0 to 49")) == 1
  expect tab.count(role(:img, "Anchor B: open, days 49 to 103")) == 1
}

test "a click on the timeline puts the cursor there, on the day that lies under it" {
  tab = open_page()
  slider = tab.bounding_box("Day of the voyage")
  bars = tab.bounding_box(css(".bars"))
  tab.point_at("Day of the voyage", bars.x - slider.x + 0.75 * bars.width, 40.0)
  tab.pointer_down()
  tab.pointer_up()
  expect tab.texts(css(".today b")) == ["Day 228"]
  expect (tab.bounding_box(css(".cursor")).x + 1.0 - bars.x).is_near(0.75 * bars.width, 1.0)
}

fn open_on_laptop(rig: Rig) -> BrowserTab {
  tab = open_voyage(Voyage(rig, Start { buoy: :west, season: :spring }))
  tab.resize(1366, 768)
  tab
}

test "a fortnight of transformations gets 28% of a three years' timeline" {
  tab = open_on_laptop(circling_rig)
  fortnight = tab.bounding_box(role(:img, "Weight F: folded, tie dissolving, days 0 to 14"))
  expect fortnight.width >= 0.28 * tab.bounding_box(css(".bars")).width
}

test "no season's name is cut short by its neighbor" {
  expect not open_on_laptop(circling_rig).overflows_horizontally(css(".seasons > :nth-child(2)"))
}

test "with six parts on a laptop, the timeline's panel ends level with the workbench" {
  tab = open_on_laptop(circling_rig)
  (panel, cabin) = (tab.bounding_box(css(".chart-table")), tab.bounding_box(css(".cabin")))
  expect (panel.y + panel.height).is_near(cabin.y + cabin.height, 0.5)
}
