import test_tabs { css, open_tab }

with test_tabs

test "the chart has land at its edge and on an island, and sea between" {
  tab = open_tab("/")
  scale = tab.bounding_box(css("#land")).width / 1200.0
  expect tab.color_at(css("#land"), 20.0 * scale, 420.0 * scale).a == 255
  expect tab.color_at(css("#land"), 850.0 * scale, 280.0 * scale).a == 255
  expect tab.color_at(css("#land"), 650.0 * scale, 350.0 * scale).a == 0
}
