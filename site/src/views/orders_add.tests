// The orders that open a new part.
import test_tabs { BrowserTab, css, wait }
import ../browsing {
  chart_color, click_chart, first_schedules, forecast, ink_red, open_page, open_phone, order_button,
  order_titles, promises, sail_to_the_end, schedules, tab_to, tap_chart, today, white, wind_orange,
}
import ../rules/geometry { distance_to_line, point }
import ../rules/marks { marks }
import ../rules/orders { Order, obey }
import ../rules/patch { Patch, rim }
import ../rules/samples { first_voyage }

with test_tabs

const second_sail = Order { deed: :add(:sail), day: 200 }

pub fn expect_second_sail(tab: BrowserTab) {
  expect tab.texts(css(".part h3")) == ["Sail A", "Anchor B", "Sail C", "Cap D", "Cap E"]
  expect schedules(tab)
    == first_schedules + [
      "Opens on day 200, and stays on.",
      "Worn at launch, drops on day 84.",
      "Worn at launch, drops on day 144.",
    ]
  expect forecast(tab) == "On course for Soap Dish Island, day 248."
}

test "a sail that's ordered for day 200 fetches the soap, just as it promised" {
  set_time_limit(2m)
  (tab, track) = (open_page(), first_voyage().track)
  click_chart(tab, track[200])
  expect order_titles(tab)
    == ["Open Sail A", "Open a new sail", "Open a new anchor", "Open a new weight", "Drop Anchor B"]
  expect promises(tab) == [
    "Can't: Sail A dropped on day 24, and never returns.",
    "Soap Dish Island on day 248. Does the errand.",
    "Sponge Atoll on day 309. Doesn't do the errand.",
    "No beach in three years. Doesn't do the errand.",
    "Can't: Anchor B would drop over 60 days after opening on day 34.",
  ]
  tab.click(order_button("Open a new sail"))
  expect_second_sail(tab)
  tab.click("Undo")
  expect schedules(tab) == first_schedules and tab.is_disabled("Undo")
  tab.click("Redo")
  tab.reload()
  expect_second_sail(tab)
  sail_to_the_end(tab)
  expect tab.is_visible("Errand done")
    and forecast(tab) == "Washed up at Soap Dish Island on day 248."
  for day in [84, 144] {
    expect chart_color(tab, "#course", track[day]) == white
    expect tab.has_text(css(".postcard", showing: "Day {day}"), "Cap away!")
  }
}

test "the tag of a sail that's ordered on day 200 touches neither the duck nor its sail" {
  set_time_limit(2m)
  tab = open_page()
  tab.resize(1280, 800, pixel_ratio: 2.0)
  tab.type("Day of the voyage", "200")
  tab.click(order_button("Open a new sail"))
  tab.hover("Help")
  voyage = obey(first_voyage(), second_sail)
  mark = marks(voyage).first_where(it => it.day == 200) else panic("it has no knot")
  expect chart_color(tab, "#course", mark.tag + point(20.0, -9.0)) == ink_red

  // The duck's head and its sail's stripe both show.
  head = chart_color(tab, "#course", mark.at + point(6.0, -18.0))
  expect (head.r, head.g, head.b) == (0xff, 0xd2, 0x3e)
  expect chart_color(tab, "#course", mark.at + point(-12.0, -30.0)) == wind_orange

  // Only its own line comes up to the tag.
  around = rim(Patch { middle: mark.tag, width: 80.0, height: 30.0 }).chunks(4).map(run => run[0])
  for at in around.filter(it => distance_to_line(it, mark.at, mark.tag) > 4.0) {
    expect chart_color(tab, "#course", at).a == 0
  }
}

test "a refused order says why, and changes nothing" {
  tab = open_page()
  tab.type("Day of the voyage", "265")
  tab.click(order_button("Open a new sail"))
  expect tab.has_text(css(".toast"), "The rig would need more than six parts.")
  expect schedules(tab) == first_schedules and tab.is_disabled("Undo")
}

test "an order can be given by keyboard alone" {
  set_time_limit(2m)
  tab = open_page()
  tab_to(tab, "Day of the voyage")
  for _ in 0..6 { tab.press("pageup") }
  while today(tab) != "Day 200" { tab.press("right") }
  tab_to(tab, order_button("Open a new sail"))
  tab.press("enter")
  expect_second_sail(tab)
}

test "an order can be given by touch on a phone, where it comes into view between chart and helm" {
  set_time_limit(2m)
  tab = open_phone()
  tap_chart(tab, first_voyage().track[198])
  (chart, orders, helm) = (
    tab.bounding_box(css(".chart")),
    tab.bounding_box(css(".orders")),
    tab.bounding_box(css(".helm")),
  )
  expect 0.0 <= chart.y
    and chart.y + chart.height <= orders.y
    and orders.y + orders.height <= helm.y
  for step in ["Next day", "Next day", "Next day", "Previous day"] {
    tab.tap(step)
    wait(1s)
  }

  tab.tap(order_button("Open a new sail"))
  expect_second_sail(tab)
  expect not tab.overflows_horizontally(css("html"))

  // The tap leaves no faint course behind, for a third sail.
  third = obey(obey(first_voyage(), second_sail), second_sail)
  expect chart_color(tab, "#course", third.track[225]).a == 0
  tab.hover(order_button("Open a new sail"))
  expect chart_color(tab, "#course", third.track[225]).a > 0
}
