import test_tabs { BrowserTab, css }
import ../browsing { open_page }

with test_tabs

fn parts(tab: BrowserTab) -> List<Text> { tab.texts(css(".names span")) }

test "a change in a tab that was left open keeps what was rigged in another meanwhile" {
  set_time_limit(2m)
  (left_open, other) = (open_page(), open_page())
  other.click("Add weight")
  other.close()
  left_open.type("Sail A: slide days held", "30")
  left_open.reload()
  expect parts(left_open) == ["Sail A", "Anchor B", "Weight C"]
  expect left_open.value("Sail A: days held") == "30"
}

test "Undo in one tab doesn't erase what was rigged in another" {
  set_time_limit(2m)
  first = open_page()
  first.click("Add sail")
  second = open_page()
  second.click("Add weight")
  second.close()
  first.press("ctrl+z")
  first.reload()
  expect parts(first) == ["Sail A", "Anchor B", "Sail C", "Weight D"]
}
