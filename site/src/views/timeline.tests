import test_tabs { BrowserTab, css, role }
import ../browsing { click_at, open_page, open_rig, tap_at, today }
import ../rules/calendar { Season }
import ../rules/geometry { point }
import ../rules/rig { Part, Rig }
import ../rules/samples { busiest_rig, circling_rig, pumice_rig, slowest_rig }

with test_tabs

// On the first visit's timeline, each of the first 34 days is four times as wide as a later one.
fn first_share(day: Int) -> F64 {
  F64(if day <= 34 { 4 * day } else { 136 + day - 34 }) / 406.0
}

test "each bar is as long as the days that it stands for" {
  tab = open_page()
  whole = tab.bounding_box(css(".bars"))
  for (name, from, to) in [
    ("Sail A: open", 0, 24),
    ("Sail A: dropped", 24, 304),
    ("Anchor B: folded, tie dry", 0, 24),
    ("Anchor B: folded, tie dissolving", 24, 34),
    ("Anchor B: open", 34, 304),
  ] {
    bar = tab.bounding_box(role(:img, "{name}, days {from} to {to}"))
    expect (bar.x - whole.x).is_near(whole.width * first_share(from), 1.0)
    expect bar.width.is_near(whole.width * (first_share(to) - first_share(from)), 1.0)
  }

  expect tab.texts(css(".seasons span")) == ["Spring", "Summer", "Autumn", "Winter"]
}

test "the chosen day is dated, and stays within a voyage that's been cut short" {
  tab = open_page()
  expect tab.texts(css(".today > *")) == ["Day 0", "Spring 1 · 0 leagues"]
  tab.type("Day of the voyage", "280")
  expect tab.texts(css(".today > *")) == ["Day 280", "Winter 11 · 1,504 leagues"]
  tab.type("Sail A: slide days held", "43")
  expect tab.texts(css(".today b")) == ["Day 224"] and tab.has_text(css(".today"), "Autumn 45")
}

test "an open part's tie is shown as dry for as long as it's covered" {
  tab = open_page()
  tab.click("A slow delivery")
  tab.click("Show me a rig that works")
  expect tab.count(role(:img, "Anchor B: open, tie dry, days 0 to 49")) == 1
  expect tab.count(role(:img, "Anchor B: open, days 49 to 103")) == 1
}

test "a click on the timeline puts the cursor there, on the day that lies under it" {
  tab = open_page()
  bars = tab.bounding_box(css(".bars"))
  click_at(tab, css(".bars"), point(first_share(228) * bars.width, 40.0))
  expect tab.texts(css(".today b")) == ["Day 228"]
  expect (tab.bounding_box(css(".cursor")).x + 1.0 - bars.x).is_near(
    first_share(228) * bars.width,
    1.0,
  )
}

fn open_on_laptop(rig: Rig) -> BrowserTab {
  tab = open_rig(rig)
  tab.resize(1366, 768)
  tab
}

test "a fortnight of transformations gets 28% of a three years' timeline" {
  tab = open_on_laptop(circling_rig)
  fortnight = tab.bounding_box(role(:img, "Weight F: folded, tie dissolving, days 0 to 14"))
  expect fortnight.width >= 0.28 * tab.bounding_box(css(".bars")).width
}

fn middle(tab: BrowserTab, target: Str) -> F64 {
  box = tab.bounding_box(target)
  box.x + box.width / 2.0
}

test "the change of scale is shown where it comes, and an even scale has none" {
  tab = open_on_laptop(circling_rig)
  last_change = tab.bounding_box(role(:img, "Weight F: open, days 14 to 1080")).x
  expect middle(tab, role(:img, "The days after day 14 are squeezed")).is_near(last_change, 1.0)
  expect tab.count(css(".kink")) == 1
  tab.close()

  even = open_on_laptop(pumice_rig)
  weight = even.bounding_box(role(:img, "Weight C: open, days 113 to 143"))
  expect weight.width.is_near(even.bounding_box(css(".bars")).width * 30.0 / 143.0, 1.0)
  expect even.count(css(".kink")) == 0
}

test "day 0, the last transformation and the last day are numbered, each under its place" {
  (rig, numbers) = each((pumice_rig, "0 113 143"), (circling_rig, "0 14 1080"))
  tab = open_on_laptop(rig)
  expect tab.texts(css(".ruler b")).join(" ") == numbers
  [first, change, last] = tab.bounding_boxes(css(".ruler b")) else panic("there aren't three")
  (bars, bar) = (
    tab.bounding_box(css(".bars")),
    tab.bounding_box(css(".bar:nth-child({rig.parts.size + 1}) .open")),
  )
  expect first.x.is_near(bars.x, 1.0) and (last.x + last.width).is_near(bars.x + bars.width, 1.0)
  expect (change.x + change.width / 2.0).is_near(bar.x, 1.0)
}

test "the numbers don't overlap, however early or late the last transformation comes" {
  set_time_limit(2m)
  early = Rig { parts: [Part { kind: :anchor }, Part { kind: :weight, fold: 1 }] }
  late = pumice_rig.with_replaced(2, Part { kind: :weight, fold: 8, hold: 48, cover: 1 })
  (rig, numbers) = each((early, "0 1 1080"), (late, "0 149 150"), (Rig {}, "0 152"))
  tab = open_on_laptop(rig)
  for width in [1366, 320] {
    tab.resize(width, 768)
    expect tab.texts(css(".ruler b")).join(" ") == numbers
    (bars, boxes) = (tab.bounding_box(css(".bars")), tab.bounding_boxes(css(".ruler b")))
    for at, box in boxes {
      expect box.x + box.width < (boxes.get(at + 1)?.x else bars.x + bars.width) + 0.1
      expect not tab.overflows_horizontally(css(".ruler b:nth-of-type({at + 1})"))
    }
  }
}

test "the cursor is dragged along the bars' own scale, and then an arrow key moves it a day" {
  set_time_limit(2m)
  tab = open_on_laptop(circling_rig)
  bars = tab.bounding_box(css(".bars"))
  opening = tab.bounding_box(role(:img, "Sail D: open, days 7 to 10")).x
  tab.point_at(css(".bars"), -5.0, 10.0)
  tab.pointer_down()
  for (x, day) in [(bars.width + 15.0, 1080), (-30.0, 0), (opening - bars.x, 7)] {
    tab.point_at(css(".bars"), x, 10.0)
    expect today(tab) == "Day {day}"
  }

  tab.pointer_up()
  tab.point_at(css(".bars"), 300.0, 10.0)
  expect today(tab) == "Day 7" and middle(tab, css(".cursor")).is_near(opening, 1.0)
  tab.press("right")
  expect today(tab) == "Day 8"
  tab.type("Day of the voyage", "500")
  tab.press("left")
  expect today(tab) == "Day 499"
}

test "a finger can tap or drag the timeline, but one that scrolls the page leaves the day alone" {
  tab = open_page(has_touch: true)
  width = tab.bounding_box(css(".bars")).width
  tab.finger_down(css(".bars"), first_share(200) * width, 40.0)
  tab.cancel_touch()
  expect today(tab) == "Day 0"
  tap_at(tab, css(".bars"), point(first_share(10) * width, 40.0))
  expect today(tab) == "Day 10"
  tab.finger_down(css(".bars"), first_share(10) * width, 40.0)
  tab.finger_move(css(".bars"), first_share(30) * width, 40.0)
  expect today(tab) == "Day 30"
}

test "no season's name is cut short by its neighbor" {
  expect not open_on_laptop(circling_rig).overflows_horizontally(css(".seasons > :nth-child(2)"))
}

test "with six parts on a laptop, the timeline's panel ends level with the workbench" {
  tab = open_on_laptop(circling_rig)
  (panel, cabin) = (tab.bounding_box(css(".chart-table")), tab.bounding_box(css(".cabin")))
  expect (panel.y + panel.height).is_near(cabin.y + cabin.height, 0.5)
}

test "in any window, each season's name is whole, shortened or left out, and the panel fits" {
  set_time_limit(3m)
  tab = open_on_laptop(each(circling_rig, pumice_rig, slowest_rig, busiest_rig, Rig {}))
  for (width, height) in [
    (320, 640), (390, 800), (700, 900), (1366, 768), (1440, 900), (1920, 1080),
  ] {
    tab.resize(width, height)
    for at, shown in tab.texts(css(".seasons > span")) {
      title = Season.all[at % 4].title
      expect shown == title or shown == title.first_bytes(3) or shown == ""
      expect not tab.overflows_horizontally(css(".seasons > :nth-child({at + 1})"))
    }

    if width >= 1366 {
      (panel, cabin) = (tab.bounding_box(css(".chart-table")), tab.bounding_box(css(".cabin")))
      expect (panel.y + panel.height).is_near(cabin.y + cabin.height, 0.5)
    }
  }
}

test "the day's steps stop at each end of the voyage, and a right click doesn't move the cursor" {
  tab = open_page()
  tab.click("Previous day")
  expect today(tab) == "Day 0"
  tab.right_click(css(".bars"))
  expect today(tab) == "Day 0"
  tab.type("Day of the voyage", "303")
  expect tab.count(css(".order")) == 5
  for _ in 0..2 { tab.click("Next day") }
  expect today(tab) == "Day 304" and tab.count(css(".order")) == 0 and tab.is_disabled("Undo")
}
