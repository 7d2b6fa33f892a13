import random
import test_tabs { BrowserTab, css, role, wait }
import ../browsing { open_page, order_button, press_at }
import ../rules/geometry { Point, point }

with test_tabs

// All that's shown and saved, apart from a tooltip, which any press puts away.
fn outcome(tab: BrowserTab) -> (Text, Text?) {
  tips = tab.texts(role(:tooltip))
  (
    tab.screen().lines().filter(line => not tips.has(line)).join("\n"),
    tab.stored(:local, "logbook"),
  )
}

// Presses twice within half a second, a few pixels apart, and expects the second to do nothing.
fn expect_one_press(tab: BrowserTab, edit rng: random.Rng, at: Point, is_finger: Bool) {
  wait(1s)
  press_at(tab, at, is_finger: is_finger)
  wait(Duration.from_ms(rng.below(480)))
  after_one = outcome(tab)
  slip = point(rng.float() - 0.5, rng.float() - 0.5) * (if is_finger { 16.0 } else { 6.0 })
  press_at(tab, at + slip, is_finger: is_finger)
  expect (at, outcome(tab)) == (at, after_one)
  wait(1s)
}

test "whatever control a closing dialog bares, the second half of that press leaves it alone" {
  set_time_limit(3m)
  is_finger = each(false, true)
  var rng = random.new(1)
  tab = open_page()
  tab.resize(1920, 1080)
  tab.type("Day of the voyage", "34")
  tab.click("Help")
  leaflet = tab.bounding_box(role(:dialog))
  tab.press("escape")
  controls = tab.bounding_boxes(css(".part :is(input, select, button), .bars, .sheets, .lead"))
  for box in controls {
    // The chart's course starts near its left end, and the dialog hides the timeline's.
    left = box.x + box.width * 0.14
    is_hidden = leaflet.x <= left <= leaflet.x + leaflet.width
    at = point(if is_hidden { box.x + box.width - 10.0 } else { left }, box.y + box.height / 2.0)
    tab.press_in("Help", "enter")
    expect_one_press(tab, edit rng, at, is_finger)
    expect tab.count(role(:dialog)) == 0
  }
}

fn expect_one_press_of(tab: BrowserTab, edit rng: random.Rng, button: Str, is_finger: Bool) {
  tab.focus(button)
  box = tab.bounding_box(button)
  inside = point((box.width - 8.0) * rng.float(), (box.height - 8.0) * rng.float())
  before = tab.screen()
  expect_one_press(tab, edit rng, point(box.x + 4.0, box.y + 4.0) + inside, is_finger)
  expect tab.screen() != before
}

test "wherever a button that changes the page is pressed twice, it's as if it were pressed once" {
  set_time_limit(3m)
  (is_finger, seed) = each((false, 1), (false, 2), (true, 3))
  var rng = random.new(seed)
  tab = open_page()
  tab.resize(1366, 1000)
  tab.type("Day of the voyage", "10")
  orders = ["Open Anchor B", "Open a new anchor", "Drop Sail A"].map(order_button)
  for button in orders + ["Add weight", "Remove Sail A", "Show me a rig that works"] {
    expect_one_press_of(tab, edit rng, button, is_finger)
    tab.press("ctrl+z")
  }

  for button in [
    "Launch the duck",
    "Pause",
    "Skip to the end",
    "Watch again",
    "Refit",
    "Album, 1 of 14",
    "Rig the duck for Sponge Atoll again",
  ] {
    expect_one_press_of(tab, edit rng, button, is_finger)
  }
}

test "a double click on a list's option leaves alone the control that lay under the list" {
  tab = open_page()
  (list, slider) = ("Sail A: ties covered by", "Anchor B: slide days folded")
  tab.click("Add weight")
  wait(1s)
  tab.click(list)
  wait(1s)

  // A test can't point into the browser's own list.
  tab.press("escape")
  tab.type(list, "Weight C")
  tab.click(slider)
  expect tab.value(list) == "2" and tab.value(slider) == "10"
}

test "a quick press counts if it's on the same control or elsewhere, and so does a key" {
  tab = open_page()
  tab.type("Day of the voyage", "100")
  for step in ["Next day", "Next day", "Previous day", "Next day"] { tab.click(step) }
  expect tab.is_visible("Day 102")
  tab.click("Remove Sail A")
  tab.press_in("Remove Anchor A", "enter")
  expect tab.count(css(".part")) == 0
}

test "a double press's half second is counted from the press that did something" {
  tab = open_page()
  tab.hover("Launch the duck")
  box = tab.bounding_box("Launch the duck")
  for label in ["Pause", "Pause", "Sail on"] {
    press_at(tab, point(box.x + box.width - 20.0, box.y + 20.0))
    expect tab.texts(css(".lead")) == [label]
    wait(260ms)
  }
}
