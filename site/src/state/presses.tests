// Double clicks and double taps, on every kind of control.
import random
import test_tabs { BoundingBox, BrowserTab, css, role, wait }
import ../browsing {
  first_schedules, forecast, hold_enter, open_page, open_phone, open_rig, order_button,
  postcard_titles, press_at, promise, schedules, tap_chart,
}
import ../rules/geometry { Point, point }
import ../rules/rig { Part, Rig, letter }
import ../rules/samples { first_voyage }
import ../views/album { open_album, rigs_set_aside, set_aside_line }
import ../views/orders_add { expect_second_sail }
import ../views/orders_open { expect_early_anchor }

with test_tabs

// All that's shown and saved, apart from a tooltip, which any press puts away.
fn outcome(tab: BrowserTab) -> (Text, Text?) {
  tips = tab.texts(role(:tooltip))
  (
    tab.screen().lines().filter(line => not tips.has(line)).join("\n"),
    tab.stored(:local, "logbook"),
  )
}

// Presses twice within half a second, a few pixels apart, and expects the second to do nothing.
fn expect_one_press(tab: BrowserTab, edit rng: random.Rng, at: Point, is_finger: Bool) {
  wait(1s)
  press_at(tab, at, is_finger: is_finger)
  wait(Duration.from_ms(rng.below(480)))
  after_one = outcome(tab)
  slip = point(rng.float() - 0.5, rng.float() - 0.5) * (if is_finger { 16.0 } else { 6.0 })
  press_at(tab, at + slip, is_finger: is_finger)
  expect (at, outcome(tab)) == (at, after_one)
  wait(1s)
}

test "whatever control a closing dialog bares, the second half of that press leaves it alone" {
  set_time_limit(3m)
  is_finger = each(false, true)
  var rng = random.new(1)
  tab = open_page()
  tab.resize(1920, 1080)
  tab.type("Day of the voyage", "34")
  tab.click("Help")
  leaflet = tab.bounding_box(role(:dialog))
  tab.press("escape")
  controls = tab.bounding_boxes(css(".part :is(input, select, button), .bars, .sheets, .lead"))
  for box in controls {
    // The chart's course starts near its left end, and the dialog hides the timeline's.
    left = box.x + box.width * 0.14
    is_hidden = leaflet.x <= left <= leaflet.x + leaflet.width
    at = point(if is_hidden { box.x + box.width - 10.0 } else { left }, box.y + box.height / 2.0)
    tab.press_in("Help", "enter")
    expect_one_press(tab, edit rng, at, is_finger)
    expect tab.count(role(:dialog)) == 0
  }
}

fn expect_one_press_of(tab: BrowserTab, edit rng: random.Rng, button: Str, is_finger: Bool) {
  tab.focus(button)
  box = tab.bounding_box(button)
  inside = point((box.width - 8.0) * rng.float(), (box.height - 8.0) * rng.float())
  before = tab.screen()
  expect_one_press(tab, edit rng, point(box.x + 4.0, box.y + 4.0) + inside, is_finger)
  expect tab.screen() != before
}

test "wherever a button that changes the page is pressed twice, it's as if it were pressed once" {
  set_time_limit(3m)
  (is_finger, seed) = each((false, 1), (false, 2), (true, 3))
  var rng = random.new(seed)
  tab = open_page()
  tab.resize(1366, 1000)
  tab.type("Day of the voyage", "10")
  orders = ["Open Anchor B", "Open a new anchor", "Drop Sail A"].map(order_button)
  for button in orders + ["Add weight", "Remove Sail A", "Show me a rig that works"] {
    expect_one_press_of(tab, edit rng, button, is_finger)
    tab.press("ctrl+z")
  }

  for button in [
    "Launch the duck",
    "Pause",
    "Skip to the end",
    "Watch again",
    "Refit",
    "Album, 1 of 14",
    "Rig the duck for Sponge Atoll again",
  ] {
    expect_one_press_of(tab, edit rng, button, is_finger)
  }
}

test "a double click on a list's option leaves alone the control that lay under the list" {
  tab = open_page()
  (list, slider) = ("Sail A: ties covered by", "Anchor B: slide days folded")
  tab.click("Add weight")
  wait(1s)
  tab.click(list)
  wait(1s)

  // A test can't point into the browser's own list.
  tab.press("escape")
  tab.type(list, "Weight C")
  tab.click(slider)
  expect tab.value(list) == "2" and tab.value(slider) == "10"
}

test "a quick press counts if it's on the same control or elsewhere, and so does a key" {
  tab = open_page()
  tab.type("Day of the voyage", "100")
  for step in ["Next day", "Next day", "Previous day", "Next day"] { tab.click(step) }
  expect tab.is_visible("Day 102")
  tab.click("Remove Sail A")
  tab.press_in("Remove Anchor A", "enter")
  expect tab.count(css(".part")) == 0
}

test "a double press's half second is counted from the press that did something" {
  tab = open_page()
  tab.hover("Launch the duck")
  box = tab.bounding_box("Launch the duck")
  for label in ["Pause", "Pause", "Sail on"] {
    press_at(tab, point(box.x + box.width - 20.0, box.y + 20.0))
    expect tab.texts(css(".lead")) == [label]
    wait(260ms)
  }
}

test "a double click launches once, from day 0, and doesn't pause" {
  tab = open_page()
  tab.type("Day of the voyage", "200")
  tab.double_click("Launch the duck")
  expect tab.is_visible("Pause") and postcard_titles(tab) == ["Off from Tap Point"]
}

test "a double click on Remove takes off that part, and not the next one too" {
  tab = open_page()
  tab.double_click("Remove Sail A")
  expect tab.texts(css(".part h3")) == ["Anchor A"]
}

type Slip = double_click | held_key

test "however long or often a part's Remove is pressed at one go, only that part goes" {
  set_time_limit(2m)
  parts = List.filled_by(4, at => Part { kind: :sail, hold: at + 1 })
  tab = open_rig(Rig { parts })
  whole = schedules(tab)
  for slip in Slip.all {
    for at in 0..4 {
      button = "Remove Sail {letter(at)}"
      match slip {
        :double_click => tab.double_click(button)
        :held_key => hold_enter(tab, button)
      }

      expect schedules(tab) == whole[..at] + whole[at + 1..]
      tab.click("Undo")
      expect schedules(tab) == whole
    }
  }
}

test "a double click on a new part's order adds one part" {
  tab = open_page()
  tab.type("Day of the voyage", "200")
  tab.double_click(order_button("Open a new sail"))
  expect_second_sail(tab)
  tab.click("Undo")
  expect schedules(tab) == first_schedules and tab.is_disabled("Undo")
}

test "on a phone, a tap opens a part, and a double tap does no more" {
  set_time_limit(2m)
  tab = open_phone()
  tap_chart(tab, first_voyage().track[10])
  box = tab.bounding_box(order_button("Open Anchor B"))
  for _ in 0..each(1, 2) {
    press_at(tab, point(box.x + 40.0, box.y + box.height - 6.0), is_finger: true)
  }

  wait(1s)
  expect_early_anchor(tab)
  expect not tab.overflows_horizontally(css("html"))
}

test "a double click opens a part once, though a move's button comes under the pointer" {
  set_time_limit(2m)
  tab = open_page()
  tab.type("Day of the voyage", "10")
  (x, successor) = each((0.25, "A day earlier"), (0.75, "A day later"))
  tab.hover(order_button("Open Anchor B"))
  box = tab.bounding_box(order_button("Open Anchor B"))
  tab.point_at(order_button("Open Anchor B"), x * box.width, box.height - 6.0)
  tab.double_click(order_button("Open Anchor B"))
  expect tab.texts(css(".order:hover b")) == [successor]
  expect_early_anchor(tab)
  tab.click("Undo")
  expect schedules(tab) == first_schedules and tab.is_disabled("Undo")
}

type Double = at_once | with_a_pause | by_finger

test "a double click on Move to that day gives its order, and leaves the slider that comes under it" {
  set_time_limit(2m)
  double = each(Double.at_once, Double.with_a_pause, Double.by_finger)
  tab = if double == :by_finger { open_phone() } else { open_page() }
  (order, slider) = (order_button("Move to that day"), "Sail A: slide days held")
  if double != :by_finger { tab.resize(1366, 768) }
  tab.type("Day of the voyage", "34")
  tab.type("Anchor B opens: move to day", "200")
  expect promise(tab, "Move to that day").starts_with("The Suds on day 183.")
  tab.scroll_by(order, 0.0, 150.0)
  box = tab.bounding_box(order)
  down = if double == :by_finger { box.height - 2.0 } else { 10.0 }
  at = point(box.x + box.width / 2.0, box.y + down)
  match double {
    :at_once => {
      tab.point_at(order, at.x - box.x, at.y - box.y)
      tab.double_click(order)
    }
    :with_a_pause | :by_finger => {
      press_at(tab, at, is_finger: double == :by_finger)
      wait(120ms)
      press_at(tab, at, is_finger: double == :by_finger)
    }
  }

  under = tab.bounding_box(slider)
  expect under.overlaps(BoundingBox { x: at.x, y: at.y, width: 1.0, height: 1.0 })
  expect schedules(tab)[..2] == [first_schedules[0], "Opens on day 200, and stays on."]
  expect tab.texts(css(".part h3")) == ["Sail A", "Anchor B", "Cap C", "Cap D"]
  expect forecast(tab) == "On course for The Suds, day 183." and tab.value(slider) == "24"

  // A later press is a new one.
  wait(1s)
  press_at(tab, at, is_finger: double == :by_finger)
  expect tab.value("Sail A: days held") != "24"
  for _ in 0..2 { tab.press("ctrl+z") }
  expect schedules(tab) == first_schedules and tab.is_disabled("Undo")
}

test "two quick clicks on A day later move two days" {
  tab = open_page()
  tab.type("Day of the voyage", "34")
  tab.double_click(order_button("A day later"))
  expect schedules(tab)[1] == "Opens on day 36, and stays on."
  expect forecast(tab) == "On course for Sponge Atoll, day 302."
}

test "a double click on Discard it discards one rig, and doesn't ask about the next" {
  tab = open_album([1, 2].map(hold => [Part { kind: :sail, hold }]))
  tab.click("Discard {set_aside_line("sail held 2")}")
  tab.double_click("Discard it")
  expect rigs_set_aside(tab) == [set_aside_line("sail held 1")]
  expect tab.count(css("dialog.confirm")) == 0
}
