// What the page tests share.
import json
import test_tabs { BrowserTab, TestColor, css, open_blank_tab, wait }
import ./rules/geometry { Point, point }
import ./rules/logbook { Plan }
import ./rules/rig { Rig }
import ./rules/samples { sailed }
import ./rules/voyage { Voyage }

pub const wind_orange = TestColor { r: 210, g: 96, b: 26, a: 255 }
pub const surface_teal = TestColor { r: 8, g: 127, b: 140, a: 255 }
pub const deep_violet = TestColor { r: 91, g: 63, b: 176, a: 255 }
pub const ink_blue = TestColor { r: 34, g: 56, b: 74, a: 255 }
pub const ink_red = TestColor { r: 194, g: 56, b: 43, a: 255 }
pub const paper_cream = TestColor { r: 251, g: 245, b: 228, a: 255 }
pub const white = TestColor { r: 255, g: 255, b: 255, a: 255 }

// The color of one of the chart's canvases, at a position in leagues.
pub fn chart_color(tab: BrowserTab, sheet: Str, at: Point) -> TestColor {
  scale = tab.bounding_box(css(sheet)).width / 1200.0
  tab.color_at(css(sheet), at.x * scale, at.y * scale)
}

// Where a position in leagues is in the chart's frame, however the chart is zoomed.
pub fn in_frame(tab: BrowserTab, at: Point) -> Point {
  (frame, sheet) = (tab.bounding_box(css(".chart")), tab.bounding_box(css("#course")))
  point(sheet.x - frame.x, sheet.y - frame.y) + at * (sheet.width / 1200.0)
}

// Clicks a point of an element, in pixels from its corner.
pub fn click_at(tab: BrowserTab, target: Str, at: Point) {
  tab.point_at(target, at.x, at.y)
  tab.pointer_down()
  tab.pointer_up()
}

pub fn tap_at(tab: BrowserTab, target: Str, at: Point) {
  tab.finger_down(target, at.x, at.y)
  tab.finger_up()
}

// `aside` is in pixels. The wait keeps two clicks from being a double one, which zooms.
pub fn click_chart(tab: BrowserTab, at: Point, aside: Point = point(0.0, 0.0)) {
  click_at(tab, css(".chart"), in_frame(tab, at) + aside)
  wait(1s)
}

pub fn tap_chart(tab: BrowserTab, at: Point) {
  tap_at(tab, css(".chart"), in_frame(tab, at))
  wait(1s)
}

// Clicks or taps whatever is at this point of the window.
pub fn press_at(tab: BrowserTab, at: Point, is_finger: Bool = false) {
  top = if tab.count(css("dialog")) > 0 { css("dialog") } else { css("html") }
  page = tab.bounding_box(top)
  within = at - point(page.x, page.y)
  if is_finger { tap_at(tab, top, within) } else { click_at(tab, top, within) }
}

pub fn hold_enter(tab: BrowserTab, button: Str) {
  tab.focus(button)
  tab.key_down("enter")
  for _ in 0..3 { tab.key_repeat("enter") }
  tab.key_up("enter")
}

// Presses Tab until the target has the focus.
pub fn tab_to(tab: BrowserTab, target: Str) {
  for _ in 0..30 {
    if tab.is_focused(target) { return }
    tab.press("tab")
  }

  panic("Tab never reaches it")
}

// Types a day for a change at today's knot, such as "Sail A drops", and enters it.
pub fn move_to(tab: BrowserTab, change: Str, day: Str) {
  tab.type("{change}: move to day", day)
  tab.press("enter")
}

// Presses Share, and returns the link as an address that a tab can visit.
pub fn share(tab: BrowserTab) -> Text {
  tab.click("Share")
  link = tab.copied() else panic("nothing was copied")
  "/?{link.cut('?').1 else ""}"
}

pub fn today(tab: BrowserTab) -> Text { tab.texts(css(".today b"))[0] }

pub fn forecast(tab: BrowserTab) -> Text { tab.texts(css(".forecast"))[0] }

// These are read off the timeline, which has them at sea too.
pub fn part_names(tab: BrowserTab) -> List<Text> { tab.texts(css(".names span")) }

pub fn schedules(tab: BrowserTab) -> List<Text> { tab.texts(css(".schedule")) }

// What the workbench says of errand 1's first rig.
pub const first_schedules: List<Text> = [
  "Open at launch, drops on day 24.",
  "Opens on day 34, and stays on.",
]

pub fn postcard_titles(tab: BrowserTab) -> List<Text> { tab.texts(css(".postcard h3")) }

pub fn order_button(title: Str) -> Text { css(".order", showing: title) }

pub fn order_titles(tab: BrowserTab) -> List<Text> { tab.texts(css(".order b")) }

pub fn promises(tab: BrowserTab) -> List<Text> { tab.texts(css(".order small")) }

pub fn promise(tab: BrowserTab, title: Str) -> Text {
  promises(tab)[order_titles(tab).find(title) else panic("there's no such order")]
}

// Opens the page with its waves stilled and few frames a second, since a test has to paint them
// all. Tabs of one `browser` share a logbook.
pub fn open_page(
  address: Str = "/",
  browser: Str = "tab",
  has_touch: Bool = false,
  size: (Int, Int)? = none,
) -> BrowserTab {
  tab = open_blank_tab(browser: browser)
  if has_touch { tab.add_touch_screen() }
  if size is some((width, height)) { tab.resize(width, height) }
  tab.set_reduced_motion(true)
  tab.set_frame_rate(4)
  tab.visit(address)
  tab
}

pub fn open_phone() -> BrowserTab { open_page(has_touch: true, size: (390, 800)) }

// Opens the page on the open sea, with this voyage on the desk.
pub fn open_voyage(voyage: Voyage) -> BrowserTab {
  open_page(
    "/?voyage={json.encode(Plan { start: voyage.start, rig: voyage.rig }).percent_encode()}"
  )
}

pub fn open_rig(rig: Rig) -> BrowserTab { open_voyage(sailed(rig)) }

pub fn sail_to_the_end(tab: BrowserTab) {
  tab.click("Launch the duck")
  tab.click("Skip to the end")
}
