// The orders that open a part that the rig already has.
import test_tabs { BrowserTab, css }
import ../browsing {
  chart_color, first_schedules, forecast, move_to, open_page, open_rig, order_button, order_titles,
  promise, schedules, tab_to, today,
}
import ../rules/orders { Order, obey }
import ../rules/rig { Part, Rig }
import ../rules/samples { first_voyage, full_rig }

with test_tabs

pub fn expect_early_anchor(tab: BrowserTab) {
  expect tab.texts(css(".part h3")) == ["Sail A", "Anchor B"] and today(tab) == "Day 10"
  expect schedules(tab) == [first_schedules[0], "Opens on day 10, and stays on."]
  expect tab.value("Anchor B: days folded") == "10" and tab.value("Anchor B: ties covered by") == ""
  expect forecast(tab) == "On course for Towel Bay, day 231."
}

test "an anchor that the rig has is opened on day 10, just as it promised" {
  set_time_limit(2m)
  tab = open_page()
  expect order_titles(tab).is_empty()
  tab.type("Day of the voyage", "10")
  expect order_titles(tab)
    == ["Open Anchor B", "Open a new sail", "Open a new anchor", "Open a new weight", "Drop Sail A"]
  expect promise(tab, "Open Anchor B") == "Towel Bay on day 231. Doesn't do the errand."

  on_its_way = obey(first_voyage(), Order { deed: :open(1), day: 10 }).track[222]
  expect chart_color(tab, "#course", on_its_way).a == 0
  tab.hover(order_button("Open Anchor B"))
  expect 0 < chart_color(tab, "#course", on_its_way).a < 128

  tab.click(order_button("Open Anchor B"))
  expect_early_anchor(tab)
  expect not order_titles(tab).has("Open Anchor B")
  tab.click("Undo")
  expect schedules(tab) == first_schedules and tab.is_disabled("Undo")
  tab.click("Launch the duck")
  tab.type("Day of the voyage", "10")
  expect order_titles(tab).is_empty()
}

test "a part is opened by keyboard alone, and the focus stays among the orders" {
  set_time_limit(2m)
  tab = open_page()
  tab_to(tab, "Day of the voyage")
  for _ in 0..10 { tab.press("right") }
  tab_to(tab, order_button("Open Anchor B"))
  tab.press("enter")
  expect tab.is_focused(css(".orders"))
  tab.press("enter")
  expect_early_anchor(tab)
}

test "a second Enter doesn't open the part that takes over the letter" {
  parts = [
    Part { kind: :cap, hold: 20 },
    Part { kind: :anchor, fold: 50, cover: 0 },
    Part { kind: :sail, fold: 40 },
  ]
  tab = open_rig(Rig { parts })
  tab.type("Day of the voyage", "10")
  tab.press_in(order_button("Open Anchor B"), "enter")
  tab.press("enter")
  expect order_titles(tab).has("Open Sail B")
  expect schedules(tab) == ["Opens on day 10, and stays on.", "Opens on day 40, and stays on."]
}

test "an opening that was moved past the landing is fetched back" {
  tab = open_page()
  tab.type("Day of the voyage", "34")
  move_to(tab, "Anchor B opens", "200")
  expect today(tab) == "Day 183"
  tab.type("Day of the voyage", "34")
  tab.click(order_button("Open Anchor B"))
  expect schedules(tab) == first_schedules
    and forecast(tab) == "On course for Sponge Atoll, day 304."
}

test "a full rig offers the parts that it has" {
  tab = open_rig(full_rig)
  tab.type("Day of the voyage", "20")
  expect order_titles(tab)[..5]
    == ["Open Anchor C", "Open Sail D", "Open Sail E", "Open Weight F", "Open a new sail"]
  expect promise(tab, "Open Sail D") == "The Knees on day 76."
  for title in ["Open Anchor C", "Open a new sail"] {
    expect promise(tab, title) == "Can't: The rig would need more than six parts."
  }

  tab.type("Day of the voyage", "30")
  tab.click(order_button("Open Anchor C"))
  expect tab.value("Anchor C: days held") == "30" and tab.value("Sail D: days folded") == "60"
  expect forecast(tab) == "On course for Tap Point, day 260."
}

test "an opening that would wet a dry tie names its part, and changes nothing" {
  parts = [
    Part { kind: :sail },
    Part { kind: :anchor, fold: 10, hold: 5, cover: 0 },
    Part { kind: :weight, fold: 3, cover: 1 },
  ]
  tab = open_rig(Rig { parts })
  tab.type("Day of the voyage", "25")
  tab.click(order_button("Open Anchor B"))
  expect tab.has_text(css(".toast"), "It would wet ties that now stay dry for good, on Weight C.")
  expect schedules(tab)[1..] == ["Never opens.", "Never opens."]
  tab.click(order_button("Open Weight C"))
  expect schedules(tab)[1..] == ["Never opens.", "Opens on day 25, and stays on."]
}

test "a part that has dropped says so, and stays dropped" {
  tab = open_page()
  tab.type("Day of the voyage", "24")
  tab.click(order_button("Open Sail A"))
  expect tab.has_text(css(".toast"), "Sail A dropped on day 24, and never returns.")
  expect schedules(tab) == first_schedules and tab.is_disabled("Undo")
}
