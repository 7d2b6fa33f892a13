import test_tabs { css, role, wait }
import ../browsing {
  chart_color, first_schedules, open_page, open_voyage, part_names, sail_to_the_end, schedules,
  share, white,
}
import ../rules/rig { Rig }
import ../rules/samples { sailed }

with test_tabs

test "a longer tie delays the part that it covers" {
  tab = open_page()
  expect schedules(tab) == first_schedules
  tab.type("Sail A: slide days held", "40")
  expect tab.value("Sail A: days held") == "40"
  expect schedules(tab) == ["Open at launch, drops on day 40.", "Opens on day 50, and stays on."]
  tab.type("Anchor B: ties covered by", "nothing")
  expect schedules(tab)[1] == "Opens on day 10, and stays on."
}

test "a fold's controls change that tie, and leave the part's hold and cover alone" {
  tab = open_page()
  tab.click("Anchor B: held by a tie")
  tab.type("Anchor B: slide days folded", "7")
  expect schedules(tab)[1] == "Opens on day 31, drops on day 51."
  tab.type("Anchor B: days folded", "3")
  tab.press("enter")
  expect schedules(tab)[1] == "Opens on day 27, drops on day 47."
  tab.click("Anchor B: folded by a tie")
  expect schedules(tab)[1] == "Open at launch, drops on day 44."
}

test "a part that's left under one that never drops says so" {
  tab = open_page()
  expect tab.texts(css(".caution")).is_empty()
  tab.click("Sail A: held by a tie")
  expect tab.texts(css(".caution")) == ["Its ties stay dry, because Sail A never drops."]
}

test "removing a cover bares the ties under it" {
  tab = open_page()
  tab.click("Remove Sail A")
  expect tab.texts(css(".part h3")) == ["Anchor A"]
  expect schedules(tab) == ["Opens on day 10, and stays on."]
  wait(1s)
  tab.click("Remove Anchor A")
  expect tab.has_text(css(".workbench"), "A bare duck")
}

test "the duck carries six parts at most" {
  tab = open_page()
  for button in ["Add weight", "Add sail", "Add anchor", "Add weight"] { tab.click(button) }
  expect tab.texts(css(".part h3"))
    == ["Sail A", "Anchor B", "Weight C", "Sail D", "Anchor E", "Weight F"]
  expect tab.is_disabled("Add sail") and tab.is_visible("The duck can carry only 6 parts.")
}

test "Undo reaches neither a duck at sea nor another errand's rig" {
  tab = open_page()
  tab.click("Remove Sail A")
  tab.click("Launch the duck")
  tab.press("ctrl+z")
  expect part_names(tab) == ["Anchor A"]
  tab.click("Wake the serpent")
  expect tab.is_disabled("Undo")
}

test "a cap is added by hand, has no fold, and its drop has a knot, a postcard and a link" {
  set_time_limit(2m)
  bare = sailed(Rig {})
  tab = open_voyage(bare)
  tab.click("Add cap")
  tab.click("Cap A: held by a tie")
  tab.type("Cap A: slide days held", "30")
  expect tab.count(css(".tie")) == 1 and schedules(tab) == ["Worn at launch, drops on day 30."]
  expect tab.count(role(:img, "Cap A: open, days 0 to 30")) == 1
  expect chart_color(tab, "#course", bare.track[30]) == white

  link = share(tab)
  tab.click("Remove Cap A")
  tab.visit(link)
  expect schedules(tab) == ["Worn at launch, drops on day 30."]
  sail_to_the_end(tab)
  expect tab.is_visible("Washed up at Flannel Head on day 152.")
  expect tab.has_text(css(".postcard", showing: "Cap away!"), "Day 30")
}
