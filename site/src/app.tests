import test_tabs { role }
import ./browsing { open_page }

with test_tabs

test "the help opens, and Escape closes it" {
  tab = open_page()
  tab.click("Help")
  expect tab.has_text(
    role(:dialog),
    "A tie dissolves after the number of wet days that you choose, up to 60.",
  )
  tab.press("escape")
  expect tab.count(role(:dialog)) == 0 and tab.is_focused("Help")
}
