// The orders that move an opening or a dropping from its knot.
import test_tabs { css, wait }
import ../browsing {
  forecast, move_to, open_page, open_rig, order_button, promises, schedules, today,
}
import ../rules/rig { Part, Rig }
import ../rules/samples { pumice_rig }

with test_tabs

test "a sail that's moved a day earlier loses its cap, and the cursor follows" {
  tab = open_page()
  tab.type("Day of the voyage", "85")
  tab.click(order_button("Open a new sail"))
  expect tab.count(css(".part")) == 4 and promises(tab)[0].starts_with("The Suds on day 143.")
  tab.press_in(order_button("A day earlier"), "enter")
  expect tab.count(css(".part")) == 3 and today(tab) == "Day 84"
  expect tab.value("Sail C: days folded") == "60" and tab.value("Sail C: ties covered by") == "0"
  expect forecast(tab) == "On course for The Suds, day 143."
}

test "a drop is moved up to another part's opening, onto its knot, and past it" {
  set_time_limit(2m)
  tab = open_page()
  tab.type("Day of the voyage", "24")
  move_to(tab, "Sail A drops", "33")
  expect tab.value("Anchor B: days folded") == "1" and tab.value("Anchor B: ties covered by") == "0"
  tab.click(order_button("A day later"))
  expect tab.value("Anchor B: days folded") == "34" and tab.value("Anchor B: ties covered by") == ""
  expect tab.texts(css(".move h4")) == ["Sail A drops", "Anchor B opens"]
  expect tab.texts(css(".changes")) == ["Sail A drops, Anchor B opens."]
  expect forecast(tab) == "On course for Sponge Atoll, day 303."
  tab.type("Sail A drops: move to day", "61")
  expect promises(tab)[2] == "Soap Dish Island on day 211. Does the errand."
  tab.press("enter")
  expect tab.texts(css(".part h3")) == ["Sail A", "Anchor B", "Cap C"] and today(tab) == "Day 61"
  expect forecast(tab) == "On course for Soap Dish Island, day 211."
}

test "a move that's refused, or mistyped, gets its own notice and no step of Undo" {
  set_time_limit(2m)
  tab = open_rig(pumice_rig)
  tab.press_in("Dismiss", "enter")
  tab.type("Day of the voyage", "53")
  move_to(tab, "Anchor B opens", "33")
  moved = schedules(tab)
  expect moved[1..] == ["Opens on day 33, drops on day 93.", "Opens on day 113, and stays on."]
  expect forecast(tab) == "On course for Soap Dish Island, day 198."
  for (typed, notice) in [
    ("32", "Anchor B would drop over 60 days after opening on day 32."),
    ("93", "Anchor B would drop on or before the day it opens."),
    ("0", "Type a whole day, from 1 up."),
    ("2.5", "Type a whole day, from 1 up."),
    ("99999999999999999999", "Anchor B would drop on or before the day it opens."),
  ] {
    move_to(tab, "Anchor B opens", typed)
    expect tab.has_text(css(".toast"), notice)
      and schedules(tab) == moved
      and today(tab) == "Day 33"
    tab.press_in("Dismiss", "enter")
  }

  tab.click("Undo")
  expect forecast(tab) == "On course for Pumice Rock, day 143."
}

test "the cursor stops where the voyage does, and a move can be given past that" {
  tab = open_page()
  tab.type("Day of the voyage", "34")
  move_to(tab, "Anchor B opens", "300")
  expect schedules(tab)[1] == "Opens on day 300, and stays on."
  last = today(tab)
  expect forecast(tab).ends_with(", {last.lower_ascii()}.") and last != "Day 300"
  tab.click("Undo")
  expect today(tab) == last
}

test "a move's button keeps the focus when its part's letter changes, and a cap has none" {
  parts = [Part { kind: :cap, hold: 60 }, Part { kind: :anchor, fold: 1, cover: 0 }]
  tab = open_rig(Rig { parts })
  tab.type("Day of the voyage", "60")
  expect tab.count(css(".move")) == 0 and tab.texts(css(".changes")) == ["Cap A drops."]
  tab.click("Next day")
  tab.press_in(order_button("A day earlier"), "enter")
  tab.press("enter")
  expect schedules(tab) == ["Opens on day 59, and stays on."]
}

test "clicks in one place go on moving one part, though it passes another's knot" {
  tab = open_page()
  tab.type("Day of the voyage", "34")
  move_to(tab, "Anchor B opens", "25")
  tab.hover(order_button("A day earlier"))
  for _ in 0..3 {
    tab.pointer_down()
    tab.pointer_up()
    wait(1s)
  }

  expect schedules(tab) == ["Open at launch, drops on day 24.", "Opens on day 22, and stays on."]
}
