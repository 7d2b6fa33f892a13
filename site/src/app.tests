import random
import test_tabs { BoundingBox, BrowserTab, css, role }
import ./browsing { open_page, open_phone, order_button, order_titles, sail_to_the_end }
import ./rules/errands { Errand }

with test_tabs

test "the help opens, and Escape closes it" {
  tab = open_page()
  tab.click("Help")
  expect tab.has_text(
    role(:dialog),
    "A tie dissolves after the number of wet days that you choose, up to 60.",
  )
  expect tab.has_text(role(:dialog), "a covered part with no fold is open from the launch.")
  expect tab.texts(css("dialog h3"))[2..] == ["Orders", "Shower caps"]
  expect tab.has_text(role(:dialog), "such as “Open Anchor B”")
  tab.press("escape")
  expect tab.count(role(:dialog)) == 0 and tab.is_focused("Help")
}

test "on a phone, nothing runs off the side, and the chart stays in sight of the ties" {
  tab = open_page()
  tab.resize(360, 740)
  for _ in 0..4 { tab.click("Add sail") }
  expect not tab.overflows_horizontally(css("html"))
  expect tab.bounding_box(css("#land")).y.is_near(0.0, 1.0)
  sail_to_the_end(tab)
  expect not tab.overflows_horizontally(css("html"))
}

fn bottom(box: BoundingBox) -> F64 { box.y + box.height }

// The top and bottom of the strip in which the orders, the rig or the postcards can be seen, as the
// page is scrolled now.
fn strip(tab: BrowserTab) -> (F64, F64) {
  (column, chart) = (tab.bounding_box(css(".scroll")), tab.bounding_box(css(".chart")))
  top = max(column.y, if chart.overlaps(column) { bottom(chart) } else { 0.0 })
  (max(top, 0.0), min(bottom(column), tab.bounding_box(css(".helm")).y))
}

// Scrolls until this begins at the top of that strip, or as near as it goes.
fn scroll_to(tab: BrowserTab, target: Str) {
  column = tab.bounding_box(css(".scroll"))
  if tab.bounding_box(css(".chart")).x + 1.0 < column.x {
    return tab.scroll_by(css(".scroll"), 0.0, (tab.bounding_box(target).y - column.y).floor())
  }

  // In one column, the chart may stay at the top of the window.
  tab.scroll_by(css(".forecast"), 0.0, tab.bounding_box(target).y.floor())
  covered = max(0.0, bottom(tab.bounding_box(css(".chart"))))
  tab.scroll_by(css(".forecast"), 0.0, (tab.bounding_box(target).y - covered).floor())
}

fn expect_room(tab: BrowserTab, width: Int, height: Int) {
  tab.resize(width, height)
  title = css(".masthead h1")
  is_clear = not tab.overflows_horizontally(title)
    and not tab.bounding_boxes(css("button")).any(box => box.overlaps(tab.bounding_box(title)))
  scroll_to(tab, css(".scroll > :first-child"))
  (top, foot) = strip(tab)
  found = "{width} by {height} gives {min(foot - top, 200.0).floor()}"
  expect found == "{width} by {height} gives 200" and is_clear
  expect bottom(tab.bounding_box(css(".lead"))) <= F64(height)
  expect not tab.overflows_horizontally(css("html"))
}

fn expect_in_reach(tab: BrowserTab, target: Str) {
  scroll_to(tab, target)
  (box, (top, foot)) = (tab.bounding_box(target), strip(tab))
  expect top - 1.0 <= box.y and bottom(box) <= foot + 1.0
}

test "on a large phone held sideways, the orders, the rig and the postcards can be read" {
  set_time_limit(3m)
  (width, height) = each((915, 332), (915, 412), (932, 430), (960, 700))
  tab = open_phone()
  tab.click("The grand tour")
  tab.click("Show me a rig that works")
  tab.type("Day of the voyage", "58")
  expect_room(tab, width, height)
  for title in order_titles(tab) { expect_in_reach(tab, order_button(title)) }
  tab.tap("Launch the duck")
  expect_room(tab, width, height)
  for part in [".postmark", "h3", ".message"] { expect_in_reach(tab, css(".postcard {part}")) }
}

// The corners, and each side of the sizes at which the layout changes.
const telling_windows: List<(Int, Int)> = [
  (360, 330), (360, 540), (360, 566), (385, 582), (390, 585), (601, 330), (900, 330), (901, 330),
  (901, 519), (901, 520), (1040, 520), (1041, 520), (1181, 519), (1181, 520), (2560, 330),
]

test "from 360 by 330 up, the orders, rig and postcards get 200 pixels, and the title is clear" {
  set_time_limit(3m)
  (is_touch, is_launched) = (each(true, false), each(false, true))
  var rng = random.new(2 * Int(is_touch) + Int(is_launched))
  tab = if is_touch { open_phone() } else { open_page() }
  windows =
    telling_windows + List.filled_by(8, _ => (rng.between(360, 1400), rng.between(330, 800)))
  for at, (width, height) in windows {
    // Errand 7 has the longest brief.
    errand = if at < telling_windows.size { Errand.tour } else { Errand.all[at % Errand.all.size] }
    tab.press_in(errand.title, "enter")
    if is_launched and tab.is_visible("Launch the duck") {
      for button in ["Launch the duck", "Skip to the end"] { tab.press_in(button, "enter") }
    }

    expect_room(tab, width, height)
  }
}

test "on a laptop, the chart and the rig are side by side" {
  tab = open_page()
  tab.resize(1366, 768)
  (chart, rig) = (tab.bounding_box(css(".chart")), tab.bounding_box(css(".workbench")))
  expect chart.x + chart.width <= rig.x and rig.y < bottom(chart)
}

test "random clicking and typing breaks nothing" {
  set_time_limit(3m)
  open_page().run_random_steps(80)
}
