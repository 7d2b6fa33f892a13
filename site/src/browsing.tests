// What the page tests share.
import json
import test_tabs { BrowserTab, TestColor, css, open_blank_tab, wait }
import ./rules/geometry { Point, point }
import ./rules/logbook { Plan }
import ./rules/voyage { Voyage }

pub const wind_orange = TestColor { r: 210, g: 96, b: 26, a: 255 }
pub const surface_teal = TestColor { r: 8, g: 127, b: 140, a: 255 }
pub const deep_violet = TestColor { r: 91, g: 63, b: 176, a: 255 }
pub const ink_blue = TestColor { r: 34, g: 56, b: 74, a: 255 }
pub const ink_red = TestColor { r: 194, g: 56, b: 43, a: 255 }
pub const paper_cream = TestColor { r: 251, g: 245, b: 228, a: 255 }
pub const white = TestColor { r: 255, g: 255, b: 255, a: 255 }

// The color of one of the chart's canvases, at a position in leagues.
pub fn chart_color(tab: BrowserTab, sheet: Str, at: Point) -> TestColor {
  scale = tab.bounding_box(css(sheet)).width / 1200.0
  tab.color_at(css(sheet), at.x * scale, at.y * scale)
}

// Where a position in leagues is in the chart's frame, however the chart is zoomed.
pub fn in_frame(tab: BrowserTab, at: Point) -> Point {
  (frame, sheet) = (tab.bounding_box(css(".chart")), tab.bounding_box(css("#course")))
  point(sheet.x - frame.x, sheet.y - frame.y) + at * (sheet.width / 1200.0)
}

// `aside` is in pixels. The wait keeps two clicks from being a double one, which zooms.
pub fn click_chart(tab: BrowserTab, at: Point, aside: Point = point(0.0, 0.0)) {
  pixel = in_frame(tab, at) + aside
  tab.point_at(css(".chart"), pixel.x, pixel.y)
  tab.pointer_down()
  tab.pointer_up()
  wait(1s)
}

pub fn tap_chart(tab: BrowserTab, at: Point) {
  pixel = in_frame(tab, at)
  tab.finger_down(css(".chart"), pixel.x, pixel.y)
  tab.finger_up()
  wait(1s)
}

// Clicks or taps whatever is at this point of the window.
pub fn press_at(tab: BrowserTab, at: Point, is_finger: Bool = false) {
  top = if tab.count(css("dialog")) > 0 { css("dialog") } else { css("html") }
  page = tab.bounding_box(top)
  if is_finger {
    tab.finger_down(top, at.x - page.x, at.y - page.y)
    tab.finger_up()
  } else {
    tab.point_at(top, at.x - page.x, at.y - page.y)
    tab.pointer_down()
    tab.pointer_up()
  }
}

pub fn today(tab: BrowserTab) -> Text { tab.texts(css(".today b"))[0] }

pub fn forecast(tab: BrowserTab) -> Text { tab.texts(css(".forecast"))[0] }

pub fn open_phone() -> BrowserTab {
  tab = open_blank_tab()
  tab.add_touch_screen()
  tab.resize(390, 800)
  tab.set_reduced_motion(true)
  tab.set_frame_rate(4)
  tab.visit("/")
  tab
}

// Opens the page with its waves stilled and few frames a second, since a test has to paint them
// all.
pub fn open_page(address: Str = "/") -> BrowserTab {
  tab = open_blank_tab()
  tab.set_reduced_motion(true)
  tab.set_frame_rate(4)
  tab.visit(address)
  tab
}

// Opens the page on the open sea, with this voyage on the desk.
pub fn open_voyage(voyage: Voyage) -> BrowserTab {
  open_page(
    "/?voyage={json.encode(Plan { start: voyage.start, rig: voyage.rig }).percent_encode()}"
  )
}

pub fn sail_to_the_end(tab: BrowserTab) {
  tab.click("Launch the duck")
  tab.click("Skip to the end")
}
