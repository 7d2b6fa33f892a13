import test_tabs { BrowserTab, css }
import ../browsing { open_page }

with test_tabs

fn schedules(tab: BrowserTab) -> List<Text> { tab.texts(css(".schedule")) }

test "a longer tie delays the part that it covers" {
  tab = open_page()
  expect schedules(tab) == ["Open at launch, drops on day 24.", "Opens on day 34, and stays on."]
  tab.type("Sail A: slide days held", "40")
  expect tab.value("Sail A: days held") == "40"
  expect schedules(tab) == ["Open at launch, drops on day 40.", "Opens on day 50, and stays on."]
  tab.type("Anchor B: ties covered by", "nothing")
  expect schedules(tab)[1] == "Opens on day 10, and stays on."
}

test "a tie only takes a whole number of days, from 1 to 60" {
  tab = open_page()
  for typed in ["0", "61", "2.5", "-3", "", "soon"] {
    tab.type("Sail A: days held", typed)
    tab.press("tab")
    expect schedules(tab)[0] == "Open at launch, drops on day 24."
    expect tab.value("Sail A: days held") == "24"
  }

  tab.type("Sail A: days held", "60")
  tab.press("enter")
  expect schedules(tab)[0] == "Open at launch, drops on day 60."
}

test "a part that's left under one that never drops says so" {
  tab = open_page()
  expect tab.texts(css(".caution")).is_empty()
  tab.click("Sail A: held by a tie")
  expect tab.texts(css(".caution")) == ["Its ties stay dry, because Sail A never drops."]
}

test "removing a cover bares the ties under it" {
  tab = open_page()
  tab.click("Remove Sail A")
  expect tab.texts(css(".part h3")) == ["Anchor A"]
  expect schedules(tab) == ["Opens on day 10, and stays on."]
  tab.click("Remove Anchor A")
  expect tab.has_text(css(".workbench"), "A bare duck")
}

test "the duck carries six parts at most" {
  tab = open_page()
  for button in ["Add weight", "Add sail", "Add anchor", "Add weight"] { tab.click(button) }
  expect tab.texts(css(".part h3"))
    == ["Sail A", "Anchor B", "Weight C", "Sail D", "Anchor E", "Weight F"]
  expect tab.is_disabled("Add sail") and tab.is_visible("The duck can carry only 6 parts.")
}
