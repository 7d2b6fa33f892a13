import test_tabs { BoundingBox, BrowserTab, css, role }
import ./browsing { open_page, open_phone, sail_to_the_end }

with test_tabs

test "the help opens, and Escape closes it" {
  tab = open_page()
  tab.click("Help")
  expect tab.has_text(
    role(:dialog),
    "A tie dissolves after the number of wet days that you choose, up to 60.",
  )
  expect tab.has_text(role(:dialog), "a covered part with no fold is open from the launch.")
  expect tab.texts(css("dialog h3"))[2..] == ["Orders", "Shower caps"]
  expect tab.has_text(role(:dialog), "such as “Open Anchor B”")
  tab.press("escape")
  expect tab.count(role(:dialog)) == 0 and tab.is_focused("Help")
}

test "on a phone, nothing runs off the side, and the chart stays in sight of the ties" {
  tab = open_page()
  tab.resize(360, 740)
  for _ in 0..4 { tab.click("Add sail") }
  expect not tab.overflows_horizontally(css("html"))
  expect tab.bounding_box(css("#land")).y.is_near(0.0, 1.0)
  sail_to_the_end(tab)
  expect not tab.overflows_horizontally(css("html"))
}

fn bottom(box: BoundingBox) -> F64 { box.y + box.height }

// The top and bottom of the strip in which the orders, the rig or the postcards can be seen, as the
// page is scrolled now.
fn strip(tab: BrowserTab) -> (F64, F64) {
  (column, chart) = (tab.bounding_box(css(".scroll")), tab.bounding_box(css(".chart")))
  top = max(column.y, if chart.overlaps(column) { bottom(chart) } else { 0.0 })
  (max(top, 0.0), min(bottom(column), tab.bounding_box(css(".helm")).y))
}

// Scrolls until this begins at the top of that strip, or as near as it goes.
fn scroll_to(tab: BrowserTab, target: Str) {
  is_beside = tab.bounding_box(css(".chart")).x < tab.bounding_box(css(".scroll")).x - 1.0
  for _ in 0..2 {
    covered = if is_beside {
      strip(tab).0
    } else {
      max(0.0, bottom(tab.bounding_box(css(".chart"))))
    }

    wheel = css(if is_beside { ".scroll" } else { ".forecast" })
    tab.scroll_by(wheel, 0.0, (tab.bounding_box(target).y - covered).floor())
  }
}

fn expect_room(tab: BrowserTab, width: Int, height: Int) {
  tab.resize(width, height)
  title = css(".masthead h1")
  is_clear = not tab.overflows_horizontally(title)
    and not tab.bounding_boxes(css("button")).any(box => box.overlaps(tab.bounding_box(title)))
  scroll_to(tab, css(".scroll > :first-child"))
  (top, foot) = strip(tab)
  expect (width, height, min(foot - top, 200.0), is_clear) == (width, height, 200.0, true)
  expect bottom(tab.bounding_box(css(".lead"))) <= F64(height)
  expect not tab.overflows_horizontally(css("html"))
}

fn expect_in_reach(tab: BrowserTab, target: Str) {
  scroll_to(tab, target)
  (box, (top, foot)) = (tab.bounding_box(target), strip(tab))
  expect top - 1.0 <= box.y and bottom(box) <= foot + 1.0
}

test "on a large phone held sideways, the orders, the rig and the postcards can be read" {
  set_time_limit(3m)
  (width, height) = each((915, 332), (915, 412), (932, 430), (960, 700))
  tab = open_phone()
  tab.click("The grand tour")
  tab.click("Show me a rig that works")
  tab.type("Day of the voyage", "58")
  expect_room(tab, width, height)
  for title in tab.texts(css(".order b")) { expect_in_reach(tab, css(".order", showing: title)) }
  tab.tap("Launch the duck")
  expect_room(tab, width, height)
  for part in [".postmark", "h3", ".message"] { expect_in_reach(tab, css(".postcard {part}")) }
}

test "on a laptop, the chart and the rig are side by side" {
  tab = open_page()
  tab.resize(1366, 768)
  (chart, rig) = (tab.bounding_box(css(".chart")), tab.bounding_box(css(".workbench")))
  expect chart.x + chart.width <= rig.x and rig.y < bottom(chart)
}

test "random clicking and typing breaks nothing" {
  set_time_limit(3m)
  open_page().run_random_steps(80)
}
