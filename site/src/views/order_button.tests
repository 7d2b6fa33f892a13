import test_tabs { BrowserTab, css, wait }
import ../browsing {
  chart_color, first_schedules, forecast, open_page, open_rig, order_button, promises, schedules,
}
import ../rules/orders { obey }
import ../rules/rig { Kind }
import ../rules/samples { circling_rig, first_voyage }

with test_tabs

// The new parts of day 200 whose courses are drawn, each of which has to be faint.
fn previewed(tab: BrowserTab) -> List<Kind> {
  [(Kind.sail, 238), (Kind.weight, 300)].filter_map(((kind, day)) => {
    course = obey(first_voyage(), Order { deed: :add(kind), day: 200 }).track
    alpha = chart_color(tab, "#course", course[day]).a
    expect alpha < 128
    if alpha > 0 { some(kind) } else { none }
  })
}

test "pointing at an order or focusing it draws its course faintly, and changes nothing" {
  set_time_limit(2m)
  tab = open_page()
  tab.type("Day of the voyage", "200")
  saved = tab.stored(:local, "logbook")
  expect previewed(tab).is_empty()
  tab.hover(order_button("Open a new sail"))
  expect previewed(tab) == [Kind.sail]
  tab.focus(order_button("Open a new weight"))
  expect previewed(tab) == [Kind.weight]
  tab.press("tab")
  expect previewed(tab).is_empty()
  tab.focus("Help")
  expect previewed(tab) == [Kind.sail]
  tab.hover("Help")
  expect previewed(tab).is_empty() and tab.is_disabled("Undo")
  expect tab.stored(:local, "logbook") == saved and schedules(tab) == first_schedules

  // The button goes from under the pointer, and its course goes with it.
  tab.hover(order_button("Open a new sail"))
  tab.press_in("Launch the duck", "enter")
  expect previewed(tab).is_empty()
}

test "promises wait for a quick drag of the timeline, and are right once it rests or ends" {
  set_time_limit(2m)
  tab = open_rig(circling_rig)
  width = tab.bounding_box(css(".bars")).width
  tab.point_at(css(".bars"), 0.1 * width, 10.0)
  tab.pointer_down()
  tab.point_at(css(".bars"), 0.2 * width, 10.0)
  expect promises(tab).last() == "Working it out…"
  wait(200ms)
  rested = promises(tab)
  expect not rested.has("Working it out…")
  for share in [0.9, 0.2] { tab.point_at(css(".bars"), share * width, 10.0) }
  tab.pointer_up()
  expect promises(tab) == rested
}

test "an order isn't given if its promise changes while the button is down" {
  set_time_limit(2m)
  (tab, other) = (open_page(), open_page())
  tab.type("Day of the voyage", "10")
  tab.hover(order_button("Open Anchor B"))
  tab.pointer_down()
  other.type("Sail A: slide days held", "44")
  tab.pointer_up()
  expect schedules(tab) == ["Open at launch, drops on day 44.", "Opens on day 54, and stays on."]
  expect tab.has_text(css(".toast"), "That order changed while you pressed it")
  wait(1s)
  tab.click(order_button("Open Anchor B"))
  expect forecast(tab) == "On course for Sponge Atoll, day 271."
}
