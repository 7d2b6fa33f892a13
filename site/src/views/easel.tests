import test_tabs { BrowserTab, css }
import ../browsing { open_page }

with test_tabs

// How many of a canvas's own pixels there are across each of the page's.
fn sharpness(tab: BrowserTab, canvas: Str) -> F64 {
  pixels = tab.attribute(css(canvas), "width")?.to_float() else panic("it has no width")
  pixels / tab.bounding_box(css(canvas)).width
}

test "the chart stays sharp when its window moves to a finer screen" {
  tab = open_page()
  expect sharpness(tab, "#land").is_near(1.0, 0.01)
  tab.resize(1280, 800, pixel_ratio: 2.0)
  expect sharpness(tab, "#land").is_near(2.0, 0.01)
}
