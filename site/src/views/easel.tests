import test_tabs { BrowserTab, css }
import ../browsing { open_page }

with test_tabs

// How many of a canvas's own pixels there are across each of the page's.
fn sharpness(tab: BrowserTab, canvas: Str) -> F64 {
  pixels = tab.attribute(css(canvas), "width")?.to_float() else panic("it has no width")
  pixels / tab.bounding_box(css(canvas)).width
}

test "the chart stays sharp when its window moves to a finer screen" {
  tab = open_page()
  expect sharpness(tab, "#land").is_near(1.0, 0.01)
  tab.resize(1280, 800, pixel_ratio: 2.0)
  expect sharpness(tab, "#land").is_near(2.0, 0.01)
}

test "every canvas has a pixel for each of the screen's, after any change of window or screen" {
  set_time_limit(2m)
  tab = open_page()
  for (width, ratio) in [(1280, 1.5), (1280, 3.0), (390, 3.0), (390, 1.0), (1000, 2.0)] {
    tab.resize(width, 800, pixel_ratio: ratio)
    for canvas in ["#currents", "#land", "#course", "#porthole", ".part:first-child canvas"] {
      expect sharpness(tab, canvas).is_near(ratio, 0.02)
    }
  }
}
