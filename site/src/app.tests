import test_tabs { css, role }
import ./browsing { open_page, sail_to_the_end }

with test_tabs

test "the help opens, and Escape closes it" {
  tab = open_page()
  tab.click("Help")
  expect tab.has_text(
    role(:dialog),
    "A tie dissolves after the number of wet days that you choose, up to 60.",
  )
  expect tab.has_text(role(:dialog), "a covered part with no fold is open from the launch.")
  expect tab.texts(css("dialog h3"))[2..] == ["Orders", "Shower caps"]
  expect tab.has_text(role(:dialog), "such as “Open Anchor B”")
  tab.press("escape")
  expect tab.count(role(:dialog)) == 0 and tab.is_focused("Help")
}

test "on a phone, nothing runs off the side, and the chart stays in sight of the ties" {
  tab = open_page()
  tab.resize(360, 740)
  for _ in 0..4 { tab.click("Add sail") }
  expect not tab.overflows_horizontally(css("html"))
  expect tab.bounding_box(css("#land")).y.is_near(0.0, 1.0)
  sail_to_the_end(tab)
  expect not tab.overflows_horizontally(css("html"))
}

test "random clicking and typing breaks nothing" {
  set_time_limit(3m)
  open_page().run_random_steps(80)
}
