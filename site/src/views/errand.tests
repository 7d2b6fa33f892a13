import test_tabs { BrowserTab, css }
import ../browsing {
  chart_color, forecast, open_page, postcard_titles, sail_to_the_end, schedules, today,
}
import ../rules/geometry { point }

with test_tabs

const praise = "That's the course! Launch the duck, and wait for the post."

fn ticked(tab: BrowserTab) -> List<Text> { tab.texts(css("li.met")) }

test "README.md's first duck goes from errand 1's first rig to the stamp, in the words shown" {
  set_time_limit(2m)
  tab = open_page()
  expect tab.texts(css("h2")) == ["Fetch the soap"]
  expect forecast(tab) == "On course for Sponge Atoll, day 304."
  tab.type("Sail A: days held", "44")
  tab.press("enter")
  expect schedules(tab)[1] == "Opens on day 54, and stays on."
  expect forecast(tab) == "On course for Soap Dish Island, day 223."
  sail_to_the_end(tab)
  expect postcard_titles(tab).reversed() == [
    "Off from Tap Point",
    "Sail away!",
    "Anchor out!",
    "Passing the Whale Road",
    "Greetings from Soap Dish Island",
  ]
  expect tab.texts(css(".postmark b"))[1..4] == ["Day 181", "Day 54", "Day 44"]
  expect forecast(tab) == "Washed up at Soap Dish Island on day 223."
  expect tab.texts(css(".stamp")) == ["Errand done"]
}

test "an errand is done by sailing it, and not by planning it or by missing" {
  tab = open_page()
  sail_to_the_end(tab)
  expect tab.texts(css(".stamp")) == ["Not this time"] and tab.is_visible("Watch again")
  tab.click("Refit")
  expect not tab.is_visible(praise)
  tab.type("Sail A: slide days held", "43")
  expect tab.is_visible(praise)
  expect ticked(tab) == ["Land at Soap Dish Island"]
  tab.type("Day of the voyage", "224")
  expect tab.count(css("nav .done")) == 0
  sail_to_the_end(tab)
  expect tab.texts(css(".stamp")) == ["Errand done"] and tab.texts(css("nav .done")) == ["1"]
  tab.click("Next errand")
  expect tab.texts(css("h2")) == ["Wake the serpent"] and tab.count(css(".part")) == 0
  expect tab.is_visible("From Bathmat Flats, on the first day of summer")
}

test "neither the wrong beach, nor the right one without its sight, does an errand" {
  set_time_limit(2m)
  tab = open_page()
  expect tab.is_visible("On course for Sponge Atoll, day 304.") and ticked(tab).is_empty()
  tab.click("Wake the serpent")
  tab.click("Add sail")
  tab.click("Sail A: folded by a tie")
  sail_to_the_end(tab)
  expect ticked(tab) == ["Land at Goosebump Sound"]
  expect tab.texts(css(".stamp")) == ["Not this time"] and tab.count(css("nav .done")) == 0
  expect tab.is_visible("Album, 1 of 14")
}

test "a launched duck ticks off each sight as it gets there" {
  tab = open_page()
  tab.click("Dare the Plughole")
  tab.click("Show me a rig that works")
  expect ticked(tab) == ["Pass the Plughole", "Pass the Jelly Glow", "Land at Kettle Springs"]
  tab.click("Launch the duck")
  expect ticked(tab).is_empty()
  tab.type("Day of the voyage", "45")
  expect ticked(tab) == ["Pass the Plughole"]
}

test "the chart rings the sights that the errand asks for" {
  tab = open_page()
  beside_the_plughole = point(715.0, 385.0)
  expect chart_color(tab, "#course", beside_the_plughole).a == 0
  tab.click("Dare the Plughole")
  expect chart_color(tab, "#course", beside_the_plughole).a > 0
}

test "each errand keeps its own rig, through a reload" {
  tab = open_page()
  tab.type("Sail A: slide days held", "31")
  tab.click("The open sea")
  tab.type("Launch from", "Towel Bay")
  tab.type("At the start of", "Winter")
  expect tab.is_visible("On course for Towel Bay, day 19.")
  tab.reload()
  expect tab.is_visible("On course for Towel Bay, day 19.")
  tab.click("Fetch the soap")
  expect tab.value("Sail A: days held") == "31"
}

test "turning to another errand in mid-ocean calls the voyage off" {
  tab = open_page()
  tab.click("Show me a rig that works")
  tab.click("Launch the duck")
  tab.type("Day of the voyage", "200")
  tab.click("Wake the serpent")
  expect tab.is_visible("Launch the duck") and tab.texts(css(".today b")) == ["Day 0"]
  expect tab.count(css("nav .done")) == 0
}

test "another tab can't refit a duck that's at sea, and both tabs' errands are kept" {
  set_time_limit(2m)
  (first, second) = (open_page(), open_page())
  first.click("Show me a rig that works")
  first.click("Launch the duck")
  second.click("Remove Sail A")
  second.click("Against the tide")
  second.click("Show me a rig that works")
  sail_to_the_end(second)
  first.click("Skip to the end")
  expect first.has_text(css(".forecast"), "Washed up at Soap Dish Island")
  expect first.texts(css("nav .done")) == ["1", "3"]
    and second.texts(css("nav .done")) == ["1", "3"]
}

test "the page works with a damaged logbook, and with no room to save one" {
  tab = open_page()
  tab.store(:local, "logbook", `{"last_errand":"atlantis"}`)
  tab.reload()
  tab.set_storage_full(true)
  tab.type("Sail A: slide days held", "43")
  sail_to_the_end(tab)
  expect tab.texts(css(".stamp")) == ["Errand done"]
}

test "after the last errand comes the open sea, with a bare duck on day 0" {
  set_time_limit(2m)
  tab = open_page()
  tab.click("The grand tour")
  tab.click("Show me a rig that works")
  sail_to_the_end(tab)
  expect forecast(tab) == "Washed up at Sponge Atoll on day 257."
  tab.click("Next errand")
  expect tab.texts(css("h2")) == ["The open sea"] and today(tab) == "Day 0"
  expect tab.value("Launch from") == "west" and tab.value("At the start of") == "spring"
  expect tab.count(css(".part")) == 0 and forecast(tab) == "On course for Flannel Head, day 152."
  expect tab.texts(css("nav .done")) == ["7"]
}

test "Undo takes back a change of season, and then a change of buoy" {
  tab = open_page()
  tab.click("The open sea")
  tab.type("Launch from", "Towel Bay")
  expect forecast(tab) == "On course for Towel Bay, day 13."
  tab.type("At the start of", "Winter")
  expect forecast(tab) == "On course for Towel Bay, day 19."
  tab.click("Undo")
  expect forecast(tab) == "On course for Towel Bay, day 13."
  tab.click("Undo")
  expect forecast(tab) == "On course for Flannel Head, day 152."
  expect tab.is_disabled("Undo") and tab.is_enabled("Redo")
}

test "the present errand's own button neither forgets Undo nor calls the duck back" {
  tab = open_page()
  tab.click("Add sail")
  tab.click("Fetch the soap")
  expect tab.is_enabled("Undo")
  tab.click("Launch the duck")
  tab.type("Day of the voyage", "50")
  tab.click("Fetch the soap")
  expect forecast(tab) == "The duck is at sea." and today(tab) == "Day 50"
}
