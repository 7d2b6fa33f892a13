import test_tabs { becomes_true, css, wait }
import ../browsing { open_page, open_rig, part_names, postcard_titles, sail_to_the_end, today }
import ../rules/samples { busiest_rig }

with test_tabs

test "postcards arrive as the duck sails, and the last is from the beach that was forecast" {
  set_time_limit(2m)
  tab = open_page()
  tab.type("Sail A: slide days held", "43")
  expect tab.is_visible("On course for Soap Dish Island, day 224.")
  tab.click("Launch the duck")
  expect postcard_titles(tab) == ["Off from Tap Point"] and tab.is_visible("The duck is at sea.")
  expect becomes_true(6s, () => postcard_titles(tab) == ["Sail away!", "Off from Tap Point"])
  wait(25s)
  expect tab.is_visible("Washed up at Soap Dish Island on day 224.")
  expect postcard_titles(tab) == [
    "Greetings from Soap Dish Island",
    "Passing the Whale Road",
    "Anchor out!",
    "Sail away!",
    "Off from Tap Point",
  ]
  expect tab.texts(css(".postmark b"))[2..] == ["Day 53", "Day 43", "Day 0"]
  expect tab.texts(css(".postmark span"))[0] == "Autumn 45"
}

test "the rig is out of reach at sea, and a refit starts again from the buoy" {
  tab = open_page()
  expect tab.count(css(".part")) == 2
  tab.click("Launch the duck")
  expect tab.count(css(".part")) == 0
  wait(1s)
  tab.click("Refit")
  wait(1s)
  expect today(tab) == "Day 0" and postcard_titles(tab).is_empty() and tab.count(css(".part")) == 2
}

test "at sea, no control and no key can change the rig or the start" {
  tab = open_page()
  tab.click("The open sea")
  tab.click("Add sail")
  tab.click("Add anchor")
  tab.click("Add weight")
  tab.click("Undo")
  controls = css(".cabin :is(button, input, select)")
  expect tab.count(controls) > 10
  tab.click("Launch the duck")
  expect tab.texts(controls) == ["Refit", "Skip to the end", "Pause"]
  for key in ["ctrl+z", "ctrl+shift+z"] {
    tab.press(key)
    expect part_names(tab) == ["Sail A", "Anchor B"]
  }

  tab.click("Skip to the end")
  expect tab.texts(controls) == ["Refit", "Watch again"]
  tab.click("Refit")
  tab.press("ctrl+shift+z")
  expect part_names(tab) == ["Sail A", "Anchor B", "Weight C"]
}

test "the rack gets a card for each of twelve transformations, on its day" {
  set_time_limit(2m)
  tab = open_rig(busiest_rig)
  tab.click("Launch the duck")
  tab.type("Day of the voyage", "12")
  expect tab.texts(css(".postmark b")) == List.filled_by(13, i => "Day {12 - i}")
  expect tab.texts(css(".message"))[0].starts_with("Weight F slipped its tie and sank.")
  tab.type("Day of the voyage", "11")
  expect tab.texts(css(".postmark b"))[0] == "Day 11"
}

test "a pause holds the duck still, and so does dragging the day" {
  tab = open_page()
  tab.click("Launch the duck")
  wait(1s)
  tab.click("Pause")
  paused_on = today(tab)
  wait(2s)
  expect today(tab) == paused_on and paused_on != "Day 0"
  tab.click("Sail on")
  wait(1s)
  expect today(tab) != paused_on
  tab.type("Day of the voyage", "24")
  wait(1s)
  expect today(tab) == "Day 24" and postcard_titles(tab) == ["Sail away!", "Off from Tap Point"]
}

test "a duck that finds no beach says so" {
  tab = open_page()
  tab.click("Add weight")
  expect tab.is_visible("This course finds no beach in three years.")
  sail_to_the_end(tab)
  expect tab.is_visible("Still at sea after three years.")
    and postcard_titles(tab)[0] == "Still at sea"
}

test "the last card gives the length of the voyage, and pictures the beach" {
  tab = open_page()
  tab.type("Sail A: slide days held", "43")
  sail_to_the_end(tab)
  expect tab.has_text(css(".today"), "1,383 leagues")
  expect tab.texts(css(".message"))[0].starts_with("Ashore after 224 days and 1,383 leagues.")

  // Soap Dish Island's sand is pink.
  sand = tab.color_at(css(".postcard:first-child canvas"), 140.0, 200.0)
  expect (sand.r, sand.g, sand.b) == (0xf8, 0xdd, 0xe0)
}
