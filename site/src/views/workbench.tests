import random
import test_tabs { BrowserTab, css, role, wait }
import ../browsing {
  chart_color, first_schedules, forecast, open_page, open_phone, open_voyage, part_names, press_at,
  sail_to_the_end, schedules, share, white,
}
import ../rules/geometry { Point, point }
import ../rules/rig { Rig }
import ../rules/samples { sailed }

with test_tabs

test "a longer tie delays the part that it covers" {
  tab = open_page()
  expect schedules(tab) == first_schedules
  tab.type("Sail A: slide days held", "40")
  expect tab.value("Sail A: days held") == "40"
  expect schedules(tab) == ["Open at launch, drops on day 40.", "Opens on day 50, and stays on."]
  tab.type("Anchor B: ties covered by", "nothing")
  expect schedules(tab)[1] == "Opens on day 10, and stays on."
}

test "a fold's controls change that tie, and leave the part's hold and cover alone" {
  tab = open_page()
  tab.click("Anchor B: held by a tie")
  tab.type("Anchor B: slide days folded", "7")
  expect schedules(tab)[1] == "Opens on day 31, drops on day 51."
  tab.type("Anchor B: days folded", "3")
  tab.press("enter")
  expect schedules(tab)[1] == "Opens on day 27, drops on day 47."
  tab.click("Anchor B: folded by a tie")
  expect schedules(tab)[1] == "Open at launch, drops on day 44."
}

fn expect_refusal(tab: BrowserTab) {
  expect tab.has_text(css(".toast"), "A tie lasts a whole number of days from 1 to 60.")
  expect not tab.has_text(css("body"), "isn't valid")
  tab.press_in("Dismiss", "enter")
}

test "a tie only takes a whole number of days, from 1 to 60, and says so" {
  set_time_limit(2m)
  tab = open_page()
  for typed in ["75", "0", "61", "2.5", "-3", "", "soon"] {
    tab.type("Sail A: days held", typed)
    tab.press("tab")
    expect_refusal(tab)
    expect schedules(tab)[0] == "Open at launch, drops on day 24."
    expect tab.value("Sail A: days held") == "24"
  }

  tab.type("Sail A: days held", "60")
  tab.press("enter")
  expect schedules(tab)[0] == "Open at launch, drops on day 60."
}

test "each field for a tie takes its days however they're spelled, and explains any other entry" {
  set_time_limit(2m)
  tab = open_page()
  tab.click("Add sail")
  tab.click("Sail C: folded by a tie")
  for field in ["Sail A: days held", "Anchor B: days folded", "Sail C: days folded"] {
    for (typed, days) in [
      ("1", 1), (" 31 ", 31), ("+32", 32), ("033", 33), ("٣٤", 34), ("３５", 35),
    ] {
      tab.type(field, typed)
      tab.press("enter")
      expect tab.value(field.replace(": ", ": slide ")) == "{days}"
    }

    expect tab.count(css(".toast")) == 0
    before = schedules(tab)
    for typed in ["3e1", "3 0", "30 days", "99999999999999999999"] {
      tab.type(field, typed)
      tab.press("enter")
      expect_refusal(tab)
      expect tab.value(field) == "35" and schedules(tab) == before
    }
  }
}

test "a part that's left under one that never drops says so" {
  tab = open_page()
  expect tab.texts(css(".caution")).is_empty()
  tab.click("Sail A: held by a tie")
  expect tab.texts(css(".caution")) == ["Its ties stay dry, because Sail A never drops."]
}

test "removing a cover bares the ties under it" {
  tab = open_page()
  tab.click("Remove Sail A")
  expect tab.texts(css(".part h3")) == ["Anchor A"]
  expect schedules(tab) == ["Opens on day 10, and stays on."]
  wait(1s)
  tab.click("Remove Anchor A")
  expect tab.has_text(css(".workbench"), "A bare duck")
}

test "the duck carries six parts at most" {
  tab = open_page()
  for button in ["Add weight", "Add sail", "Add anchor", "Add weight"] { tab.click(button) }
  expect tab.texts(css(".part h3"))
    == ["Sail A", "Anchor B", "Weight C", "Sail D", "Anchor E", "Weight F"]
  expect tab.is_disabled("Add sail") and tab.is_visible("The duck can carry only 6 parts.")
}

fn drag_slider(tab: BrowserTab, slider: Str, stops: [F64]) {
  box = tab.bounding_box(slider)
  for i, stop in stops {
    tab.point_at(slider, box.width * stop, box.height / 2.0)
    if i == 0 { tab.pointer_down() }
  }

  tab.pointer_up()
}

test "Undo takes back a whole drag, and then a removal, and Redo repeats them" {
  tab = open_page()
  expect tab.is_disabled("Undo")
  tab.click("Remove Anchor B")
  drag_slider(tab, "Sail A: slide days held", [0.5, 0.7, 0.99])
  drag_slider(tab, "Sail A: slide days held", [0.6, 0.3, 0.01])
  expect tab.value("Sail A: days held") == "1"
  tab.click("Undo")
  expect tab.value("Sail A: days held") == "60"
  tab.press("ctrl+z")
  expect schedules(tab) == ["Open at launch, drops on day 24."]
  tab.click("Undo")
  expect schedules(tab) == first_schedules
  tab.click("Redo")
  tab.reload()
  expect schedules(tab) == ["Open at launch, drops on day 24."]
}

test "Undo reaches neither a duck at sea nor another errand's rig" {
  tab = open_page()
  tab.click("Remove Sail A")
  tab.click("Launch the duck")
  tab.press("ctrl+z")
  expect part_names(tab) == ["Anchor A"]
  tab.click("Wake the serpent")
  expect tab.is_disabled("Undo")
}

test "days that are typed but not yet entered are used by the launch" {
  tab = open_page()
  tab.type("Sail A: days held", "43")
  sail_to_the_end(tab)
  expect tab.is_visible("Washed up at Soap Dish Island on day 224.")
}

test "a cap is added by hand, has no fold, and its drop has a knot, a postcard and a link" {
  set_time_limit(2m)
  bare = sailed(Rig {})
  tab = open_voyage(bare)
  tab.click("Add cap")
  tab.click("Cap A: held by a tie")
  tab.type("Cap A: slide days held", "30")
  expect tab.count(css(".tie")) == 1 and schedules(tab) == ["Worn at launch, drops on day 30."]
  expect tab.count(role(:img, "Cap A: open, days 0 to 30")) == 1
  expect chart_color(tab, "#course", bare.track[30]) == white

  link = share(tab)
  tab.click("Remove Cap A")
  tab.visit(link)
  expect schedules(tab) == ["Worn at launch, drops on day 30."]
  sail_to_the_end(tab)
  expect tab.is_visible("Washed up at Flannel Head on day 152.")
  expect tab.has_text(css(".postcard", showing: "Cap away!"), "Day 30")
}

// Where a point is in a control, given as a share of its width, once that's between the phone's
// chart and its helm.
fn reach_for(tab: BrowserTab, control: Str, share: F64) -> Point {
  tab.scroll_by(css(".helm"), 0.0, tab.bounding_box(control).y - 480.0)
  box = tab.bounding_box(control)
  point(box.width * share, box.height / 2.0)
}

// Returns whether the page scrolled.
fn swipe(tab: BrowserTab, control: Str, share: F64, by: Point) -> Bool {
  from = reach_for(tab, control, share)
  top = tab.bounding_box(css("body")).y
  tab.finger_down(control, from.x, from.y)
  tab.finger_move(control, from.x + by.x, from.y + by.y)
  has_scrolled = tab.bounding_box(css("body")).y != top
  tab.finger_up()
  wait(1s)
  has_scrolled
}

test "a swipe that scrolls from a tie's slider leaves the tie, and a sideways one sets it" {
  set_time_limit(2m)
  (tab, other, slider) = (open_phone(), open_page(), "Sail A: slide days held")
  tab.click("Add weight")
  tab.click("Undo")
  for down in [-100.0, 100.0] {
    expect swipe(tab, slider, 0.8, point(0.0, down))
    expect tab.value(slider) == "24" and other.value(slider) == "24"
    expect tab.is_disabled("Undo") and tab.is_enabled("Redo")
  }

  expect not swipe(tab, slider, 0.4, point(0.4 * tab.bounding_box(slider).width, 0.0))
  expect other.value(slider) == "50" and forecast(tab) == "On course for Pumice Rock, day 156."
  tab.click("Undo")
  expect tab.value(slider) == "24" and tab.is_disabled("Undo")
}

const sliders: List<Text> = ["Sail A: slide days held", "Anchor B: slide days folded"]

// How far a swipe goes across for each pixel up or down.
const slants: List<F64> = [0.0, 0.5, 0.9, 1.0, 1.1, 2.0, 9.0]

// All that a scroll has to leave alone.
fn desk(tab: BrowserTab) -> (Text?, List<Text>, Bool, Bool) {
  ties = sliders.map(slider => tab.value(slider))
  (tab.stored(:local, "logbook"), ties, tab.is_enabled("Undo"), tab.is_enabled("Redo"))
}

test "from any control and at any slant, a swipe scrolls or else drags a slider, and never both" {
  set_time_limit(3m)
  var rng = random.new(1)
  tab = open_phone()
  tab.click("Add weight")
  tab.click("Undo")
  others: List<Text> = [
    "Sail A: held by a tie",
    "Anchor B: ties covered by",
    "Remove Sail A",
    "Add sail",
  ]
  for control in sliders + others {
    is_slider = sliders.has(control)
    for slant in if is_slider { slants[..] } else { slants[..1] } {
      share = if is_slider { 0.05 + 0.9 * rng.float() } else { 0.5 }
      way = point(
        if share < 0.5 { slant } else { -slant },
        if rng.chance(0.5) { 1.0 } else { -1.0 },
      )
      by = way * (F64(rng.between(5, 9)) * 8.0 / max(slant, 1.0))
      before = desk(tab)
      has_scrolled = swipe(tab, control, share, by)

      // The browser rounds an exact diagonal either way.
      if slant != 1.0 {
        expect (control, by, has_scrolled) == (control, by, slant < 1.0)
      }

      if has_scrolled {
        expect (control, by, desk(tab)) == (control, by, before)
        continue
      }

      // The thumb is under the finger, to within its own width.
      ended = 1.0 + 59.0 * (share + by.x / tab.bounding_box(control).width)
      expect (tab.value(control).to_float() else 0.0).is_near(ended, 4.0)
      expect tab.value(control.replace("slide ", "")) == tab.value(control)
      tab.press("ctrl+z")
      expect desk(tab) == before
    }
  }
}

test "a tap sets a tie, even if the finger wobbles, but a touch that's interrupted doesn't" {
  set_time_limit(2m)
  (tab, slider) = (open_phone(), "Sail A: slide days held")
  at = reach_for(tab, slider, 0.8)
  before = desk(tab)
  tab.finger_down(slider, at.x, at.y)
  tab.cancel_touch()
  expect desk(tab) == before
  wait(1s)
  tab.finger_down(slider, at.x, at.y)
  tab.finger_move(slider, at.x, at.y + each(0.0, 5.0))
  tab.finger_up()
  expect tab.value("Sail A: days held") == "50"
  tab.press_in(slider, "right")
  expect tab.value("Sail A: days held") == "51"
  for _ in 0..2 { tab.click("Undo") }
  expect tab.value(slider) == "24" and tab.is_disabled("Undo")
}

test "a tap that just misses a slider still sets its tie" {
  (tab, slider) = (open_phone(), "Sail A: slide days held")
  at = reach_for(tab, slider, 0.8)
  box = tab.bounding_box(slider)
  press_at(tab, point(box.x + at.x, box.y - 1.5), is_finger: true)
  expect tab.value("Sail A: days held") == "50"
}

test "days that are left in a field for another errand's button are entered in their own errand" {
  tab = open_page()
  tab.type("Sail A: days held", "44")
  tab.click("Wake the serpent")
  expect tab.texts(css("h2")) == ["Wake the serpent"] and tab.count(css(".part")) == 0
  tab.click("Fetch the soap")
  expect schedules(tab) == ["Open at launch, drops on day 44.", "Opens on day 54, and stays on."]
  expect forecast(tab) == "On course for Soap Dish Island, day 223."
}
