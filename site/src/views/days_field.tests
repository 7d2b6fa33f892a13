import random
import test_tabs { BrowserTab, css, wait }
import ../browsing {
  first_schedules, forecast, open_page, open_phone, order_button, order_titles, promise, promises,
  sail_to_the_end, schedules,
}
import ./orders_open { expect_early_anchor }

with test_tabs

fn expect_refusal(tab: BrowserTab) {
  expect tab.has_text(css(".toast"), "A tie lasts a whole number of days from 1 to 60.")
  expect not tab.has_text(css("body"), "isn't valid")
  tab.press_in("Dismiss", "enter")
}

test "a tie only takes a whole number of days, from 1 to 60, and says so" {
  set_time_limit(2m)
  tab = open_page()
  for typed in ["75", "0", "61", "2.5", "-3", "", "soon"] {
    tab.type("Sail A: days held", typed)
    tab.press("tab")
    expect_refusal(tab)
    expect schedules(tab)[0] == "Open at launch, drops on day 24."
    expect tab.value("Sail A: days held") == "24"
  }

  tab.type("Sail A: days held", "60")
  tab.press("enter")
  expect schedules(tab)[0] == "Open at launch, drops on day 60."
}

test "each field for a tie takes its days however they're spelled, and explains any other entry" {
  set_time_limit(2m)
  tab = open_page()
  tab.click("Add sail")
  tab.click("Sail C: folded by a tie")
  for field in ["Sail A: days held", "Anchor B: days folded", "Sail C: days folded"] {
    for (typed, days) in [
      ("1", 1), (" 31 ", 31), ("+32", 32), ("033", 33), ("٣٤", 34), ("３５", 35),
    ] {
      tab.type(field, typed)
      tab.press("enter")
      expect tab.value(field.replace(": ", ": slide ")) == "{days}"
    }

    expect tab.count(css(".toast")) == 0
    before = schedules(tab)
    for typed in ["3e1", "3 0", "30 days", "99999999999999999999"] {
      tab.type(field, typed)
      tab.press("enter")
      expect_refusal(tab)
      expect tab.value(field) == "35" and schedules(tab) == before
    }
  }
}

test "days that are typed but not yet entered are used by the launch" {
  tab = open_page()
  tab.type("Sail A: days held", "43")
  sail_to_the_end(tab)
  expect tab.is_visible("Washed up at Soap Dish Island on day 224.")
}

test "days that are left in a field for another errand's button are entered in their own errand" {
  tab = open_page()
  tab.type("Sail A: days held", "44")
  tab.click("Wake the serpent")
  expect tab.texts(css("h2")) == ["Wake the serpent"] and tab.count(css(".part")) == 0
  tab.click("Fetch the soap")
  expect schedules(tab) == ["Open at launch, drops on day 44.", "Opens on day 54, and stays on."]
  expect forecast(tab) == "On course for Soap Dish Island, day 223."
}

test "an order keeps its promise, and drops the days that were typed for a tie but not entered" {
  set_time_limit(2m)
  is_tap = each(false, true)
  tab = if is_tap { open_phone() } else { open_page() }
  tab.type("Day of the voyage", "10")
  tab.type("Sail A: days held", "44")
  expect promise(tab, "Open Anchor B") == "Towel Bay on day 231. Doesn't do the errand."
  if is_tap {
    tab.tap(order_button("Open Anchor B"))
  } else {
    tab.click(order_button("Open Anchor B"))
  }

  expect_early_anchor(tab)
  expect tab.value("Sail A: days held") == "24"
  tab.press_in("Undo", "enter")
  expect schedules(tab) == first_schedules and tab.is_disabled("Undo")
}

test "days that are entered before an order change its promise, which is then kept" {
  set_time_limit(2m)
  tab = open_page()
  tab.type("Day of the voyage", "10")
  tab.type("Sail A: days held", "44")
  match each("tab", "enter", "click") {
    "click" => tab.click(css(".orders h3"))
    key => tab.press(key)
  }

  expect promise(tab, "Open Anchor B").starts_with("Sponge Atoll on day 271.")
  tab.click(order_button("Open Anchor B"))
  expect forecast(tab) == "On course for Sponge Atoll, day 271."
}

test "an order that says it can't be given isn't, whatever has been typed for a tie" {
  tab = open_page()
  tab.type("Day of the voyage", "100")
  tab.type("Anchor B: days folded", "40")
  expect promise(tab, "Drop Anchor B").starts_with("Can't")
  tab.click(order_button("Drop Anchor B"))
  expect schedules(tab) == first_schedules and tab.is_disabled("Undo")
  expect tab.has_text(css(".toast"), "Anchor B would drop over 60 days after opening on day 34.")
  expect tab.value("Anchor B: days folded") == "10"
  expect forecast(tab) == "On course for Sponge Atoll, day 304."
}

// A screen reader moves the focus to a button, and then presses it.
type Way = mouse | finger | reader

const tie_fields: List<Text> = ["Sail A: days held", "Anchor B: days folded"]

test "whatever is half typed, and however an order is pressed, the duck does what it said" {
  set_time_limit(3m)
  way = each(Way.mouse, Way.finger, Way.reader)
  var rng = random.new(Int(way))
  tab = open_page()
  tab.resize(1280, 1100)
  for _ in 0..12 {
    day = [24, 34, rng.between(1, 60), rng.between(61, 140)][rng.below(4)]
    tab.type("Day of the voyage", "{day}")
    for change in tab.texts(css(".move h4")) {
      tab.type("{change}: move to day", "{rng.between(1, 99)}")
    }

    // One number in seven is too large for a tie.
    tab.type(tie_fields[rng.below(2)], "{rng.between(1, 70)}")
    at = rng.below(order_titles(tab).size)
    (order, said) = (order_button(order_titles(tab)[at]), promises(tab)[at])
    match way {
      :mouse => tab.click(order)
      :finger => tab.tap(order)
      :reader => tab.press_in(order, "enter")
    }

    wait(1s)
    for field in tie_fields {
      slider = field.replace(": ", ": slide ")
      if tab.is_visible(slider) { expect tab.value(field) == tab.value(slider) }
    }

    if said.strip_prefix("Can't: ") is some(reason) {
      expect tab.count(css(".toast")) == 1 and tab.has_text(css(".toast"), reason)
      tab.press_in("Dismiss", "enter")
    } else {
      expect forecast(tab) == forecast_for(said) and tab.count(css(".toast")) == 0
      tab.press_in("Undo", "enter")
    }

    expect schedules(tab) == first_schedules and tab.is_disabled("Undo")
  }
}

fn forecast_for(promised: Str) -> Text {
  (beach, day) = promised.cut('.').0.cut_text(" on day ")
  "On course for {beach}, day {day else return "This course finds no beach in three years."}."
}
