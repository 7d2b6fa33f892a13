import test_tabs { BrowserTab, css, role, wait }
import ../browsing { chart_color, click_chart, first_schedules, forecast, ink_red, open_page, open_phone, open_rig, order_button, order_titles, promise, promises, sail_to_the_end, schedules, tap_chart, today, white, wind_orange }
import ../rules/geometry { distance_to_line, point }
import ../rules/marks { marks }
import ../rules/orders { Order, obey }
import ../rules/patch { Patch, rim }
import ../rules/rig { Kind, Part, Rig }
import ../rules/samples { circling_rig, first_voyage, full_rig, pumice_rig }

with test_tabs

const second_sail = Order { deed: :add(:sail), day: 200 }

pub fn expect_second_sail(tab: BrowserTab) {
  expect tab.texts(css(".part h3")) == ["Sail A", "Anchor B", "Sail C", "Cap D", "Cap E"]
  expect schedules(tab)
    == first_schedules + [
      "Opens on day 200, and stays on.",
      "Worn at launch, drops on day 84.",
      "Worn at launch, drops on day 144.",
    ]
  expect forecast(tab) == "On course for Soap Dish Island, day 248."
}

test "the first screen points to orders, and there are none on the first or last day, or at sea" {
  tab = open_page()
  expect tab.has_text(css(".orders"), "Click or tap the course on the chart")
  for (day, orders) in [(0, 0), (1, 5), (303, 5), (304, 0)] {
    tab.type("Day of the voyage", "{day}")
    expect tab.count(css(".order")) == orders
  }

  tab.click("Launch the duck")
  tab.type("Day of the voyage", "100")
  expect tab.count(css(".orders")) == 0
}

test "a sail that's ordered for day 200 fetches the soap, just as it promised" {
  set_time_limit(2m)
  (tab, track) = (open_page(), first_voyage().track)
  click_chart(tab, track[200])
  expect order_titles(tab)
    == ["Open Sail A", "Open a new sail", "Open a new anchor", "Open a new weight", "Drop Anchor B"]
  expect promises(tab) == [
    "Can't: Sail A dropped on day 24, and never returns.",
    "Soap Dish Island on day 248. Does the errand.",
    "Sponge Atoll on day 309. Doesn't do the errand.",
    "No beach in three years. Doesn't do the errand.",
    "Can't: Anchor B would drop over 60 days after opening on day 34.",
  ]
  tab.click(order_button("Open a new sail"))
  expect_second_sail(tab)
  tab.click("Undo")
  expect schedules(tab) == first_schedules and tab.is_disabled("Undo")
  tab.click("Redo")
  tab.reload()
  expect_second_sail(tab)
  sail_to_the_end(tab)
  expect tab.is_visible("Errand done")
    and forecast(tab) == "Washed up at Soap Dish Island on day 248."
  for day in [84, 144] {
    expect chart_color(tab, "#course", track[day]) == white
    expect tab.has_text(css(".postcard", showing: "Day {day}"), "Cap away!")
  }
}

test "the tag of a sail that's ordered on day 200 touches neither the duck nor its sail" {
  set_time_limit(2m)
  tab = open_page()
  tab.resize(1280, 800, pixel_ratio: 2.0)
  tab.type("Day of the voyage", "200")
  tab.click(order_button("Open a new sail"))
  tab.hover("Help")
  voyage = obey(first_voyage(), second_sail)
  mark = marks(voyage).first_where(it => it.day == 200) else panic("it has no knot")
  expect chart_color(tab, "#course", mark.tag + point(20.0, -9.0)) == ink_red

  // The duck's head and its sail's stripe both show.
  head = chart_color(tab, "#course", mark.at + point(6.0, -18.0))
  expect (head.r, head.g, head.b) == (0xff, 0xd2, 0x3e)
  expect chart_color(tab, "#course", mark.at + point(-12.0, -30.0)) == wind_orange

  // Only its own line comes up to the tag.
  around = rim(Patch { middle: mark.tag, width: 80.0, height: 30.0 }).chunks(4).map(run => run[0])
  for at in around.filter(it => distance_to_line(it, mark.at, mark.tag) > 4.0) {
    expect chart_color(tab, "#course", at).a == 0
  }
}

test "a refused order says why, and changes nothing" {
  tab = open_page()
  tab.type("Day of the voyage", "265")
  tab.click(order_button("Open a new sail"))
  expect tab.has_text(css(".toast"), "The rig would need more than six parts.")
  expect schedules(tab) == first_schedules and tab.is_disabled("Undo")
}

test "a drop that would wet a dry tie names its part, and a new weight leaves that dry" {
  parts = [Part { kind: :sail }, Part { kind: :anchor, fold: 10, cover: 0 }]
  tab = open_rig(Rig { parts })
  tab.type("Day of the voyage", "10")
  expect promises(tab)[4] == "Can't: It would wet ties that now stay dry for good, on Anchor B."
  tab.click(order_button("Open a new weight"))
  expect schedules(tab)[1..] == ["Never opens.", "Opens on day 10, and stays on."]
}

test "a drop that's ordered early leaves the part under it on its day" {
  tab = open_rig(pumice_rig)
  tab.type("Day of the voyage", "70")
  expect promises(tab)[5] == "Bathmat Flats on day 311."
  tab.click(order_button("Drop Anchor B"))
  expect tab.value("Anchor B: days held") == "17" and tab.value("Weight C: days folded") == "43"
  expect forecast(tab) == "On course for Bathmat Flats, day 311."
}

test "an order can be given by keyboard alone" {
  set_time_limit(2m)
  tab = open_page()
  tab_to(tab, "Day of the voyage")
  for _ in 0..6 { tab.press("pageup") }
  while today(tab) != "Day 200" { tab.press("right") }
  tab_to(tab, order_button("Open a new sail"))
  tab.press("enter")
  expect_second_sail(tab)
}

fn tab_to(tab: BrowserTab, target: Str) {
  for _ in 0..30 {
    if tab.is_focused(target) { return }
    tab.press("tab")
  }

  panic("Tab never reaches it")
}

test "an order can be given by touch on a phone, where it comes into view between chart and helm" {
  set_time_limit(2m)
  tab = open_phone()
  tap_chart(tab, first_voyage().track[198])
  (chart, orders, helm) = (
    tab.bounding_box(css(".chart")),
    tab.bounding_box(css(".orders")),
    tab.bounding_box(css(".helm")),
  )
  expect 0.0 <= chart.y
    and chart.y + chart.height <= orders.y
    and orders.y + orders.height <= helm.y
  for step in ["Next day", "Next day", "Next day", "Previous day"] {
    tab.tap(step)
    wait(1s)
  }

  tab.tap(order_button("Open a new sail"))
  expect_second_sail(tab)
  expect not tab.overflows_horizontally(css("html"))

  // The tap leaves no faint course behind, for a third sail.
  third = obey(obey(first_voyage(), second_sail), second_sail)
  expect chart_color(tab, "#course", third.track[225]).a == 0
  tab.hover(order_button("Open a new sail"))
  expect chart_color(tab, "#course", third.track[225]).a > 0
}

fn move_to(tab: BrowserTab, change: Str, day: Str) {
  tab.type("{change}: move to day", day)
  tab.press("enter")
}

test "a sail that's moved a day earlier loses its cap, and the cursor follows" {
  tab = open_page()
  tab.type("Day of the voyage", "85")
  tab.click(order_button("Open a new sail"))
  expect tab.count(css(".part")) == 4 and promises(tab)[0].starts_with("The Suds on day 143.")
  tab.press_in(order_button("A day earlier"), "enter")
  expect tab.count(css(".part")) == 3 and today(tab) == "Day 84"
  expect tab.value("Sail C: days folded") == "60" and tab.value("Sail C: ties covered by") == "0"
  expect forecast(tab) == "On course for The Suds, day 143."
}

test "a drop is moved up to another part's opening, onto its knot, and past it" {
  set_time_limit(2m)
  tab = open_page()
  tab.type("Day of the voyage", "24")
  move_to(tab, "Sail A drops", "33")
  expect tab.value("Anchor B: days folded") == "1" and tab.value("Anchor B: ties covered by") == "0"
  tab.click(order_button("A day later"))
  expect tab.value("Anchor B: days folded") == "34" and tab.value("Anchor B: ties covered by") == ""
  expect tab.texts(css(".move h4")) == ["Sail A drops", "Anchor B opens"]
  expect tab.texts(css(".changes")) == ["Sail A drops, Anchor B opens."]
  expect forecast(tab) == "On course for Sponge Atoll, day 303."
  tab.type("Sail A drops: move to day", "61")
  expect promises(tab)[2] == "Soap Dish Island on day 211. Does the errand."
  tab.press("enter")
  expect tab.texts(css(".part h3")) == ["Sail A", "Anchor B", "Cap C"] and today(tab) == "Day 61"
  expect forecast(tab) == "On course for Soap Dish Island, day 211."
}

test "a move that's refused, or mistyped, gets its own notice and no step of Undo" {
  set_time_limit(2m)
  tab = open_rig(pumice_rig)
  tab.press_in("Dismiss", "enter")
  tab.type("Day of the voyage", "53")
  move_to(tab, "Anchor B opens", "33")
  moved = schedules(tab)
  expect moved[1..] == ["Opens on day 33, drops on day 93.", "Opens on day 113, and stays on."]
  expect forecast(tab) == "On course for Soap Dish Island, day 198."
  for (typed, notice) in [
    ("32", "Anchor B would drop over 60 days after opening on day 32."),
    ("93", "Anchor B would drop on or before the day it opens."),
    ("0", "Type a whole day, from 1 up."),
    ("2.5", "Type a whole day, from 1 up."),
    ("99999999999999999999", "Anchor B would drop on or before the day it opens."),
  ] {
    move_to(tab, "Anchor B opens", typed)
    expect tab.has_text(css(".toast"), notice)
      and schedules(tab) == moved
      and today(tab) == "Day 33"
    tab.press_in("Dismiss", "enter")
  }

  tab.click("Undo")
  expect forecast(tab) == "On course for Pumice Rock, day 143."
}

test "the cursor stops where the voyage does, and a move can be given past that" {
  tab = open_page()
  tab.type("Day of the voyage", "34")
  move_to(tab, "Anchor B opens", "300")
  expect schedules(tab)[1] == "Opens on day 300, and stays on."
  last = today(tab)
  expect forecast(tab).ends_with(", {last.lower_ascii()}.") and last != "Day 300"
  tab.click("Undo")
  expect today(tab) == last
}

test "a move's button keeps the focus when its part's letter changes, and a cap has none" {
  parts = [Part { kind: :cap, hold: 60 }, Part { kind: :anchor, fold: 1, cover: 0 }]
  tab = open_rig(Rig { parts })
  tab.type("Day of the voyage", "60")
  expect tab.count(css(".move")) == 0 and tab.texts(css(".changes")) == ["Cap A drops."]
  tab.click("Next day")
  tab.press_in(order_button("A day earlier"), "enter")
  tab.press("enter")
  expect schedules(tab) == ["Opens on day 59, and stays on."]
}

// The new parts of day 200 whose courses are drawn, each of which has to be faint.
fn previewed(tab: BrowserTab) -> List<Kind> {
  [(Kind.sail, 238), (Kind.weight, 300)].filter_map(((kind, day)) => {
    course = obey(first_voyage(), Order { deed: :add(kind), day: 200 }).track
    alpha = chart_color(tab, "#course", course[day]).a
    expect alpha < 128
    if alpha > 0 { some(kind) } else { none }
  })
}

test "pointing at an order or focusing it draws its course faintly, and changes nothing" {
  set_time_limit(2m)
  tab = open_page()
  tab.type("Day of the voyage", "200")
  saved = tab.stored(:local, "logbook")
  expect previewed(tab).is_empty()
  tab.hover(order_button("Open a new sail"))
  expect previewed(tab) == [Kind.sail]
  tab.focus(order_button("Open a new weight"))
  expect previewed(tab) == [Kind.weight]
  tab.press("tab")
  expect previewed(tab).is_empty()
  tab.focus("Help")
  expect previewed(tab) == [Kind.sail]
  tab.hover("Help")
  expect previewed(tab).is_empty() and tab.is_disabled("Undo")
  expect tab.stored(:local, "logbook") == saved and schedules(tab) == first_schedules

  // The button goes from under the pointer, and its course goes with it.
  tab.hover(order_button("Open a new sail"))
  tab.press_in("Launch the duck", "enter")
  expect previewed(tab).is_empty()
}

test "clicks in one place go on moving one part, though it passes another's knot" {
  tab = open_page()
  tab.type("Day of the voyage", "34")
  move_to(tab, "Anchor B opens", "25")
  tab.hover(order_button("A day earlier"))
  for _ in 0..3 {
    tab.pointer_down()
    tab.pointer_up()
    wait(1s)
  }

  expect schedules(tab) == ["Open at launch, drops on day 24.", "Opens on day 22, and stays on."]
}

test "promises wait for a quick drag of the timeline, and are right once it rests or ends" {
  set_time_limit(2m)
  tab = open_rig(circling_rig)
  width = tab.bounding_box(css(".bars")).width
  tab.point_at(css(".bars"), 0.1 * width, 10.0)
  tab.pointer_down()
  tab.point_at(css(".bars"), 0.2 * width, 10.0)
  expect promises(tab).last() == "Working it out…"
  wait(200ms)
  rested = promises(tab)
  expect not rested.has("Working it out…")
  for share in [0.9, 0.2] { tab.point_at(css(".bars"), share * width, 10.0) }
  tab.pointer_up()
  expect promises(tab) == rested
}

test "a tie's slider stays still while it's dragged, though the orders above it change" {
  tab = open_page()
  tab.resize(1366, 900)
  tab.type("Day of the voyage", "280")
  slider = "Sail A: slide days held"
  box = tab.bounding_box(slider)
  tab.point_at(slider, box.width * 0.4, box.height / 2.0)
  tab.pointer_down()
  tab.point_at(slider, box.width * 0.7, box.height / 2.0)
  expect tab.count(css(".order")) == 0 and tab.bounding_box(slider).y.is_near(box.y, 1.0)
  tab.pointer_up()
  expect tab.bounding_box(slider).y < box.y - 100.0
}

test "a phone's timeline stays still while it's dragged, though the orders above it change" {
  tab = open_phone()
  width = tab.bounding_box(css(".bars")).width
  tab.finger_down(css(".bars"), 1.0, 30.0)
  top = tab.bounding_box(css(".bars")).y
  height = tab.bounding_box(css(".orders")).height
  tab.finger_move(css(".bars"), width * 96.0 / 406.0, 30.0)
  expect today(tab) == "Day 24" and tab.bounding_box(css(".bars")).y.is_near(top, 1.0)
  tab.finger_up()
  expect tab.bounding_box(css(".orders")).height > height + 100.0
}

test "another tab's change reaches the orders on show, even if it takes off their part" {
  set_time_limit(2m)
  (tab, other) = (open_page(), open_page())
  tab.type("Day of the voyage", "34")
  tab.type("Anchor B opens: move to day", "40")
  tab.hover(order_button("Move to that day"))
  other.click("Remove Anchor B")
  expect tab.count(css(".move")) == 0 and tab.count(role(:alert)) == 0
  tab.click(order_button("Open a new anchor"))
  expect schedules(other) == first_schedules
}

test "random clicking and typing at a crowded knot breaks nothing" {
  set_time_limit(3m)
  parts =
    [Kind.sail, Kind.anchor, Kind.weight].map(kind => Part { kind, fold: 1, hold: 60, cover: 0 })
  tab = open_rig(Rig { parts: [Part { kind: :cap, hold: 60 }] + parts })
  tab.type("Day of the voyage", "61")
  expect tab.count(css(".move")) == 3
  tab.run_random_steps(40)
}

pub fn expect_early_anchor(tab: BrowserTab) {
  expect tab.texts(css(".part h3")) == ["Sail A", "Anchor B"] and today(tab) == "Day 10"
  expect schedules(tab) == [first_schedules[0], "Opens on day 10, and stays on."]
  expect tab.value("Anchor B: days folded") == "10" and tab.value("Anchor B: ties covered by") == ""
  expect forecast(tab) == "On course for Towel Bay, day 231."
}

test "an anchor that the rig has is opened on day 10, just as it promised" {
  set_time_limit(2m)
  tab = open_page()
  expect order_titles(tab).is_empty()
  tab.type("Day of the voyage", "10")
  expect order_titles(tab)
    == ["Open Anchor B", "Open a new sail", "Open a new anchor", "Open a new weight", "Drop Sail A"]
  expect promise(tab, "Open Anchor B") == "Towel Bay on day 231. Doesn't do the errand."

  on_its_way = obey(first_voyage(), Order { deed: :unfold(1), day: 10 }).track[222]
  expect chart_color(tab, "#course", on_its_way).a == 0
  tab.hover(order_button("Open Anchor B"))
  expect 0 < chart_color(tab, "#course", on_its_way).a < 128

  tab.click(order_button("Open Anchor B"))
  expect_early_anchor(tab)
  expect not order_titles(tab).has("Open Anchor B")
  tab.click("Undo")
  expect schedules(tab) == first_schedules and tab.is_disabled("Undo")
  tab.click("Launch the duck")
  tab.type("Day of the voyage", "10")
  expect order_titles(tab).is_empty()
}

test "a part is opened by keyboard alone, and the focus stays among the orders" {
  set_time_limit(2m)
  tab = open_page()
  tab_to(tab, "Day of the voyage")
  for _ in 0..10 { tab.press("right") }
  tab_to(tab, order_button("Open Anchor B"))
  tab.press("enter")
  expect tab.is_focused(css(".orders"))
  tab.press("enter")
  expect_early_anchor(tab)
}

test "a second Enter doesn't open the part that takes over the letter" {
  parts = [
    Part { kind: :cap, hold: 20 },
    Part { kind: :anchor, fold: 50, cover: 0 },
    Part { kind: :sail, fold: 40 },
  ]
  tab = open_rig(Rig { parts })
  tab.type("Day of the voyage", "10")
  tab.press_in(order_button("Open Anchor B"), "enter")
  tab.press("enter")
  expect order_titles(tab).has("Open Sail B")
  expect schedules(tab) == ["Opens on day 10, and stays on.", "Opens on day 40, and stays on."]
}

test "an opening that was moved past the landing is fetched back" {
  tab = open_page()
  tab.type("Day of the voyage", "34")
  move_to(tab, "Anchor B opens", "200")
  expect today(tab) == "Day 183"
  tab.type("Day of the voyage", "34")
  tab.click(order_button("Open Anchor B"))
  expect schedules(tab) == first_schedules
    and forecast(tab) == "On course for Sponge Atoll, day 304."
}

test "a full rig offers the parts that it has" {
  tab = open_rig(full_rig)
  tab.type("Day of the voyage", "20")
  expect order_titles(tab)[..5]
    == ["Open Anchor C", "Open Sail D", "Open Sail E", "Open Weight F", "Open a new sail"]
  expect promise(tab, "Open Sail D") == "The Knees on day 76."
  for title in ["Open Anchor C", "Open a new sail"] {
    expect promise(tab, title) == "Can't: The rig would need more than six parts."
  }

  tab.type("Day of the voyage", "30")
  tab.click(order_button("Open Anchor C"))
  expect tab.value("Anchor C: days held") == "30" and tab.value("Sail D: days folded") == "60"
  expect forecast(tab) == "On course for Tap Point, day 260."
}

test "an opening that would wet a dry tie names its part, and changes nothing" {
  parts = [
    Part { kind: :sail },
    Part { kind: :anchor, fold: 10, hold: 5, cover: 0 },
    Part { kind: :weight, fold: 3, cover: 1 },
  ]
  tab = open_rig(Rig { parts })
  tab.type("Day of the voyage", "25")
  tab.click(order_button("Open Anchor B"))
  expect tab.has_text(css(".toast"), "It would wet ties that now stay dry for good, on Weight C.")
  expect schedules(tab)[1..] == ["Never opens.", "Never opens."]
  tab.click(order_button("Open Weight C"))
  expect schedules(tab)[1..] == ["Never opens.", "Opens on day 25, and stays on."]
}

test "a part that has dropped says so, and stays dropped" {
  tab = open_page()
  tab.type("Day of the voyage", "24")
  tab.click(order_button("Open Sail A"))
  expect tab.has_text(css(".toast"), "Sail A dropped on day 24, and never returns.")
  expect schedules(tab) == first_schedules and tab.is_disabled("Undo")
}

test "an order isn't given if its promise changes while the button is down" {
  set_time_limit(2m)
  (tab, other) = (open_page(), open_page())
  tab.type("Day of the voyage", "10")
  tab.hover(order_button("Open Anchor B"))
  tab.pointer_down()
  other.type("Sail A: slide days held", "44")
  tab.pointer_up()
  expect schedules(tab) == ["Open at launch, drops on day 44.", "Opens on day 54, and stays on."]
  expect tab.has_text(css(".toast"), "That order changed while you pressed it")
  wait(1s)
  tab.click(order_button("Open Anchor B"))
  expect forecast(tab) == "On course for Sponge Atoll, day 271."
}

test "a drop that would wet two parts' dry ties names both, on its button and in its notice" {
  parts = [
    Part { kind: :sail },
    Part { kind: :anchor, fold: 10, cover: 0 },
    Part { kind: :weight, hold: 5, cover: 0 },
  ]
  reason = "It would wet ties that now stay dry for good, on Anchor B and Weight C."
  tab = open_rig(Rig { parts })
  tab.type("Day of the voyage", "10")
  expect promise(tab, "Drop Sail A") == "Can't: {reason}"
  tab.click(order_button("Drop Sail A"))
  expect tab.has_text(css(".toast"), reason) and forecast(tab) == "On course for The Suds, day 152."
}
