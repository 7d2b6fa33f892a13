// The orders that drop a part.
import test_tabs { css }
import ../browsing { forecast, open_rig, order_button, promise, promises, schedules }
import ../rules/rig { Part, Rig }
import ../rules/samples { pumice_rig }

with test_tabs

test "a drop that's ordered early leaves the part under it on its day" {
  tab = open_rig(pumice_rig)
  tab.type("Day of the voyage", "70")
  expect promises(tab)[5] == "Bathmat Flats on day 311."
  tab.click(order_button("Drop Anchor B"))
  expect tab.value("Anchor B: days held") == "17" and tab.value("Weight C: days folded") == "43"
  expect forecast(tab) == "On course for Bathmat Flats, day 311."
}

test "a drop that would wet a dry tie names its part, and a new weight leaves that dry" {
  parts = [Part { kind: :sail }, Part { kind: :anchor, fold: 10, cover: 0 }]
  tab = open_rig(Rig { parts })
  tab.type("Day of the voyage", "10")
  expect promises(tab)[4] == "Can't: It would wet ties that now stay dry for good, on Anchor B."
  tab.click(order_button("Open a new weight"))
  expect schedules(tab)[1..] == ["Never opens.", "Opens on day 10, and stays on."]
}

test "a drop that would wet two parts' dry ties names both, on its button and in its notice" {
  parts = [
    Part { kind: :sail },
    Part { kind: :anchor, fold: 10, cover: 0 },
    Part { kind: :weight, hold: 5, cover: 0 },
  ]
  reason = "It would wet ties that now stay dry for good, on Anchor B and Weight C."
  tab = open_rig(Rig { parts })
  tab.type("Day of the voyage", "10")
  expect promise(tab, "Drop Sail A") == "Can't: {reason}"
  tab.click(order_button("Drop Sail A"))
  expect tab.has_text(css(".toast"), reason) and forecast(tab) == "On course for The Suds, day 152."
}
