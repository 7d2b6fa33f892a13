import random
import test_tabs { BrowserTab, css, wait }
import ../browsing { first_schedules, forecast, open_page, open_phone, press_at, schedules }

with test_tabs

fn drag_slider(tab: BrowserTab, slider: Str, stops: [F64]) {
  box = tab.bounding_box(slider)
  for i, stop in stops {
    tab.point_at(slider, box.width * stop, box.height / 2.0)
    if i == 0 { tab.pointer_down() }
  }

  tab.pointer_up()
}

test "Undo takes back a whole drag, and then a removal, and Redo repeats them" {
  tab = open_page()
  expect tab.is_disabled("Undo")
  tab.click("Remove Anchor B")
  drag_slider(tab, "Sail A: slide days held", [0.5, 0.7, 0.99])
  drag_slider(tab, "Sail A: slide days held", [0.6, 0.3, 0.01])
  expect tab.value("Sail A: days held") == "1"
  tab.click("Undo")
  expect tab.value("Sail A: days held") == "60"
  tab.press("ctrl+z")
  expect schedules(tab) == ["Open at launch, drops on day 24."]
  tab.click("Undo")
  expect schedules(tab) == first_schedules
  tab.click("Redo")
  tab.reload()
  expect schedules(tab) == ["Open at launch, drops on day 24."]
}

test "Undo or Redo in the middle of a drag ends its step, so the rest of the drag is another" {
  (key, undone) = each(("ctrl+z", "24"), ("ctrl+shift+z", "60"))
  (tab, slider) = (open_page(), "Sail A: slide days held")
  box = tab.bounding_box(slider)
  tab.point_at(slider, box.width * 0.99, box.height / 2.0)
  tab.pointer_down()
  tab.press(key)
  tab.point_at(slider, box.width * 0.01, box.height / 2.0)
  tab.pointer_up()
  expect tab.value(slider) == "1"
  tab.press("ctrl+z")
  expect tab.value(slider) == undone
}

// Where a point is in a control, given as a share of its width, once that's between the phone's
// chart and its helm.
fn reach_for(tab: BrowserTab, control: Str, share: F64) -> Point {
  tab.scroll_by(css(".helm"), 0.0, tab.bounding_box(control).y - 480.0)
  box = tab.bounding_box(control)
  point(box.width * share, box.height / 2.0)
}

// Returns whether the page scrolled.
fn swipe(tab: BrowserTab, control: Str, share: F64, by: Point) -> Bool {
  from = reach_for(tab, control, share)
  top = tab.bounding_box(css("body")).y
  tab.finger_down(control, from.x, from.y)
  tab.finger_move(control, from.x + by.x, from.y + by.y)
  has_scrolled = tab.bounding_box(css("body")).y != top
  tab.finger_up()
  wait(1s)
  has_scrolled
}

test "a swipe that scrolls from a tie's slider leaves the tie, and a sideways one sets it" {
  set_time_limit(2m)
  (tab, other, slider) = (open_phone(), open_page(), "Sail A: slide days held")
  tab.click("Add weight")
  tab.click("Undo")
  for down in [-100.0, 100.0] {
    expect swipe(tab, slider, 0.8, point(0.0, down))
    expect tab.value(slider) == "24" and other.value(slider) == "24"
    expect tab.is_disabled("Undo") and tab.is_enabled("Redo")
  }

  expect not swipe(tab, slider, 0.4, point(0.4 * tab.bounding_box(slider).width, 0.0))
  expect other.value(slider) == "50" and forecast(tab) == "On course for Pumice Rock, day 156."
  tab.click("Undo")
  expect tab.value(slider) == "24" and tab.is_disabled("Undo")
}

const sliders: List<Text> = ["Sail A: slide days held", "Anchor B: slide days folded"]

// How far a swipe goes across for each pixel up or down.
const slants: List<F64> = [0.0, 0.5, 0.9, 1.0, 1.1, 2.0, 9.0]

// All that a scroll has to leave alone.
fn desk(tab: BrowserTab) -> (Text?, List<Text>, Bool, Bool) {
  ties = sliders.map(slider => tab.value(slider))
  (tab.stored(:local, "logbook"), ties, tab.is_enabled("Undo"), tab.is_enabled("Redo"))
}

test "from any control and at any slant, a swipe scrolls or else drags a slider, and never both" {
  set_time_limit(3m)
  var rng = random.new(1)
  tab = open_phone()
  tab.click("Add weight")
  tab.click("Undo")
  others: List<Text> = [
    "Sail A: held by a tie",
    "Anchor B: ties covered by",
    "Remove Sail A",
    "Add sail",
  ]
  for control in sliders + others {
    is_slider = sliders.has(control)
    for slant in if is_slider { slants[..] } else { slants[..1] } {
      share = if is_slider { 0.05 + 0.9 * rng.float() } else { 0.5 }
      way = point(
        if share < 0.5 { slant } else { -slant },
        if rng.chance(0.5) { 1.0 } else { -1.0 },
      )
      by = way * (F64(rng.between(5, 9)) * 8.0 / max(slant, 1.0))
      before = desk(tab)
      has_scrolled = swipe(tab, control, share, by)

      // The browser rounds an exact diagonal either way.
      if slant != 1.0 {
        expect (control, by, has_scrolled) == (control, by, slant < 1.0)
      }

      if has_scrolled {
        expect (control, by, desk(tab)) == (control, by, before)
        continue
      }

      // The thumb is under the finger, to within its own width.
      ended = 1.0 + 59.0 * (share + by.x / tab.bounding_box(control).width)
      expect (tab.value(control).to_float() else 0.0).is_near(ended, 4.0)
      expect tab.value(control.replace("slide ", "")) == tab.value(control)
      tab.press("ctrl+z")
      expect desk(tab) == before
    }
  }
}

test "a tap sets a tie, even if the finger wobbles, but a touch that's interrupted doesn't" {
  set_time_limit(2m)
  (tab, slider) = (open_phone(), "Sail A: slide days held")
  at = reach_for(tab, slider, 0.8)
  before = desk(tab)
  tab.finger_down(slider, at.x, at.y)
  tab.cancel_touch()
  expect desk(tab) == before
  wait(1s)
  tab.finger_down(slider, at.x, at.y)
  tab.finger_move(slider, at.x, at.y + each(0.0, 5.0))
  tab.finger_up()
  expect tab.value("Sail A: days held") == "50"
  tab.press_in(slider, "right")
  expect tab.value("Sail A: days held") == "51"
  for _ in 0..2 { tab.click("Undo") }
  expect tab.value(slider) == "24" and tab.is_disabled("Undo")
}

test "a tap that just misses a slider still sets its tie" {
  (tab, slider) = (open_phone(), "Sail A: slide days held")
  at = reach_for(tab, slider, 0.8)
  box = tab.bounding_box(slider)
  press_at(tab, point(box.x + at.x, box.y - 1.5), is_finger: true)
  expect tab.value("Sail A: days held") == "50"
}
