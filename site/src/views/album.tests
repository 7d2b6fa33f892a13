import test_tabs { BrowserTab, css }
import ../browsing { open_page, open_voyage, sail_to_the_end }
import ../rules/rig { Part, Rig }
import ../rules/voyage { Start }

with test_tabs

test "the album keeps one card for each beach, and can rig its duck again" {
  set_time_limit(2m)
  tab = open_page()
  tab.click("Album, 0 of 14")
  expect tab.count(css(".gap")) == 14
  tab.click("Close")

  sail_to_the_end(tab)
  tab.click("Watch again")
  tab.click("Skip to the end")
  tab.click("Refit")
  tab.type("Sail A: slide days held", "43")
  sail_to_the_end(tab)
  tab.reload()
  tab.click("Album, 2 of 14")
  expect tab.texts(css("dialog h3"))
    == ["Greetings from Soap Dish Island", "Greetings from Sponge Atoll"]
  expect tab.count(css(".gap")) == 12

  tab.click("Rig the duck for Sponge Atoll again")
  expect tab.texts(css("h2")) == ["The open sea"]
    and tab.is_visible("On course for Sponge Atoll, day 304.")
}

test "a later voyage to a beach takes the earlier one's place, even from another tab" {
  set_time_limit(2m)
  (first, second) = (open_page(), open_page())
  first.type("Sail A: slide days held", "43")
  first.click("Launch the duck")
  second.type("Sail A: slide days held", "44")
  sail_to_the_end(second)
  first.click("Skip to the end")
  second.reload()
  second.click("Album, 1 of 14")
  expect second.texts(css("dialog .postmark b")) == ["Day 224"]
  second.click("Rig the duck for Soap Dish Island again")
  expect second.value("Sail A: days held") == "43"
}

test "rigging an album's duck calls back the one at sea, and doesn't refit it there" {
  set_time_limit(2m)
  tab = open_page()
  sail_to_the_end(tab)
  tab.click("The open sea")
  tab.click("Launch the duck")
  tab.type("Day of the voyage", "10")
  tab.click("Album, 1 of 14")
  tab.click("Rig the duck for Sponge Atoll again")
  expect tab.is_visible("Launch the duck") and tab.texts(css(".today b")) == ["Day 0"]
}

test "a duck that's called back, or never lands, leaves the album empty" {
  tab = open_page()
  tab.click("Launch the duck")
  tab.type("Day of the voyage", "303")
  tab.click("Refit")
  tab.click("Add weight")
  sail_to_the_end(tab)
  expect tab.is_visible("Album, 0 of 14")
}

fn parts(tab: BrowserTab) -> List<Text> { tab.texts(css(".names span")) }

// A reload forgets Undo, so what's found after it has been saved.
fn take_back(tab: BrowserTab, description: Str) {
  tab.reload()
  tab.click(css(".tools button", showing: "Album"))
  tab.click("Take back {description}")
}

test "opening a friend's link doesn't cost the navigator their own duck" {
  set_time_limit(2m)
  tab = open_page()
  tab.click("The open sea")
  tab.click("Add sail")
  tab.type("Launch from", "Towel Bay")
  tab.close()

  weighted = Rig { parts: [Part { kind: :weight }] }
  linked = open_voyage(Voyage(weighted, Start { buoy: :west, season: :winter }))
  expect parts(linked) == ["Weight A"]
  linked.click("Add anchor")
  take_back(linked, "The open sea: sail, from Towel Bay in spring")
  expect parts(linked) == ["Sail A"] and linked.value("Launch from") == "east"

  // Nor does taking it back cost them what they made of the friend's.
  take_back(linked, "The open sea: weight, anchor, from Tap Point in winter")
  expect parts(linked) == ["Weight A", "Anchor B"]
}

test "nor does rigging one from the album" {
  set_time_limit(2m)
  tab = open_page()
  sail_to_the_end(tab)
  tab.click("The open sea")
  tab.click("Add weight")
  for _ in 0..2 {
    tab.click("Album, 1 of 14")
    tab.click("Rig the duck for Sponge Atoll again")
  }

  take_back(tab, "The open sea: weight, from Tap Point in spring")
  expect parts(tab) == ["Weight A"]
}

test "nor does looking at an errand's answer" {
  set_time_limit(2m)
  tab = open_page()
  tab.click("Add weight")
  tab.click("Show me a rig that works")
  tab.click("Wake the serpent")
  take_back(
    tab,
    "Fetch the soap: sail A held 24, anchor folded 10 covered by sail A, weight, from Tap Point in spring",
  )
  expect tab.texts(css("h2")) == ["Fetch the soap"] and tab.value("Sail A: days held") == "24"
  expect parts(tab) == ["Sail A", "Anchor B", "Weight C"]
}
