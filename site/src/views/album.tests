import json
import random
import test_tabs { BrowserTab, css, wait }
import ../browsing {
  forecast, hold_enter, open_page, open_voyage, part_names, sail_to_the_end, today,
}
import ../rules/logbook { Logbook, Plan }
import ../rules/places { Beach }
import ../rules/rig { Part, Rig }
import ../rules/samples { tap_point_in_spring }
import ../rules/voyage { Start }

with test_tabs

test "the album keeps one card for each beach, and can rig its duck again" {
  set_time_limit(2m)
  tab = open_page()
  tab.click("Album, 0 of 14")
  expect tab.count(css(".gap")) == 14
  tab.click("Close")

  sail_to_the_end(tab)
  tab.click("Watch again")
  tab.click("Skip to the end")
  tab.click("Refit")
  tab.type("Sail A: slide days held", "43")
  sail_to_the_end(tab)
  tab.reload()
  tab.click("Album, 2 of 14")
  expect tab.texts(css("dialog h3"))
    == ["Greetings from Soap Dish Island", "Greetings from Sponge Atoll"]
  expect tab.count(css(".gap")) == 12

  tab.click("Rig the duck for Sponge Atoll again")
  expect tab.texts(css("h2")) == ["The open sea"]
    and tab.is_visible("On course for Sponge Atoll, day 304.")
}

test "a later voyage to a beach takes the earlier one's place, even from another tab" {
  set_time_limit(2m)
  (first, second) = (open_page(), open_page())
  first.type("Sail A: slide days held", "43")
  first.click("Launch the duck")
  second.type("Sail A: slide days held", "44")
  sail_to_the_end(second)
  first.click("Skip to the end")
  second.reload()
  second.click("Album, 1 of 14")
  expect second.texts(css("dialog .postmark b")) == ["Day 224"]
  second.click("Rig the duck for Soap Dish Island again")
  expect second.value("Sail A: days held") == "43"
}

// The day on each of the album's cards.
fn album_days(tab: BrowserTab) -> List<Text> {
  tab.press_in(css(".tools button", showing: "Album"), "enter")
  days = tab.texts(css("dialog .postmark b"))
  tab.press("escape")
  days
}

test "looking back over a voyage leaves a later one in the album, and a new launch doesn't" {
  set_time_limit(2m)
  (first, second) = (open_page(), open_page())
  sail_to_the_end(first)
  expect album_days(second) == ["Day 304"]
  second.click("Against the tide")
  second.click("Show me a rig that works")
  sail_to_the_end(second)

  for key in ["left", "right"] { first.press_in("Day of the voyage", key) }
  for tab in [first, second] { expect album_days(tab) == ["Day 111"] }
  for button in ["Watch again", "Skip to the end"] { first.press_in(button, "enter") }
  for tab in [first, second] {
    expect album_days(tab) == ["Day 111"] and tab.is_visible("Against the tide, done")
  }

  first.press_in("Refit", "enter")
  sail_to_the_end(first)
  for tab in [first, second] { expect album_days(tab) == ["Day 304"] }
}

// A tab whose duck lands on Sponge Atoll on this day.
data Sailor { tab: BrowserTab, lands_on: Int, is_launched: Bool = false, has_landed: Bool = false }

test "whatever two tabs do at sea, the album has the voyage whose first landing was the latest" {
  set_time_limit(3m)
  var rng = random.new(each(0..2)), latest = List<Text>()
  var sailors = [304, 111].map(lands_on => Sailor { tab: open_page(), lands_on })
  for button in ["Against the tide", "Show me a rig that works"] { sailors[1].tab.click(button) }
  for _ in 0..30 {
    edit sailor = sailors[rng.below(2)]
    (tab, end) = (sailor.tab, sailor.lands_on)
    match rng.below(8) {
      _ if not sailor.is_launched => {
        for button in ["Launch the duck", "Pause"] { tab.press_in(button, "enter") }
        sailor.is_launched = true
      }
      0 => {
        tab.press_in("Refit", "enter")
        sailor = Sailor { tab, lands_on: end }
      }
      1 | 2 if tab.is_visible("Watch again") => {
        for button in ["Watch again", "Pause"] { tab.press_in(button, "enter") }
      }
      1 | 2 => tab.type("Day of the voyage", "{rng.below(end)}")
      3 | 4 if tab.is_visible("Skip to the end") => tab.press_in("Skip to the end", "enter")
      3 | 4 | 5 => for day in [end - 1, end] { tab.type("Day of the voyage", "{day}") }
      else => {
        tab.type("Day of the voyage", "{end - 1}")
        tab.press_in("Sail on", "enter")
        wait(2s)
      }
    }

    if today(tab) == "Day {end}" and not sailor.has_landed {
      sailor.has_landed = true
      latest = ["Day {end}"]
    }

    expect album_days(sailors[rng.below(2)].tab) == latest
  }
}

test "rigging an album's duck calls back the one at sea, and doesn't refit it there" {
  set_time_limit(2m)
  tab = open_page()
  sail_to_the_end(tab)
  tab.click("The open sea")
  tab.click("Launch the duck")
  tab.type("Day of the voyage", "10")
  tab.click("Album, 1 of 14")
  tab.click("Rig the duck for Sponge Atoll again")
  expect tab.is_visible("Launch the duck") and tab.texts(css(".today b")) == ["Day 0"]
}

test "a duck that's called back, or never lands, leaves the album empty" {
  tab = open_page()
  tab.click("Launch the duck")
  tab.type("Day of the voyage", "303")
  tab.click("Refit")
  tab.click("Add weight")
  sail_to_the_end(tab)
  expect tab.is_visible("Album, 0 of 14")
}

// A reload forgets Undo, so what's found after it has been saved.
fn take_back(tab: BrowserTab, description: Str) {
  tab.reload()
  tab.click(css(".tools button", showing: "Album"))
  tab.click("Take back {description}")
}

test "opening a friend's link doesn't cost the navigator their own duck" {
  set_time_limit(2m)
  tab = open_page()
  tab.click("The open sea")
  tab.click("Add sail")
  tab.type("Launch from", "Towel Bay")
  tab.close()

  weighted = Rig { parts: [Part { kind: :weight }] }
  linked = open_voyage(Voyage(weighted, Start { buoy: :west, season: :winter }))
  expect part_names(linked) == ["Weight A"]
  linked.click("Add anchor")
  take_back(linked, "The open sea: sail, from Towel Bay in spring")
  expect part_names(linked) == ["Sail A"] and linked.value("Launch from") == "east"

  // Nor does taking it back cost them what they made of the friend's.
  take_back(linked, "The open sea: weight, anchor, from Tap Point in winter")
  expect part_names(linked) == ["Weight A", "Anchor B"]
}

test "rigging a duck from the album doesn't cost the navigator their own" {
  set_time_limit(2m)
  tab = open_page()
  sail_to_the_end(tab)
  tab.click("The open sea")
  tab.click("Add weight")
  for _ in 0..2 {
    tab.click("Album, 1 of 14")
    tab.click("Rig the duck for Sponge Atoll again")
  }

  take_back(tab, "The open sea: weight, from Tap Point in spring")
  expect part_names(tab) == ["Weight A"]
}

test "looking at an errand's answer doesn't cost the navigator their own duck" {
  set_time_limit(2m)
  tab = open_page()
  tab.click("Add weight")
  tab.click("Show me a rig that works")
  tab.click("Wake the serpent")
  take_back(
    tab,
    "Fetch the soap: sail A held 24, anchor folded 10 covered by sail A, weight, from Tap Point in spring",
  )
  expect tab.texts(css("h2")) == ["Fetch the soap"] and tab.value("Sail A: days held") == "24"
  expect part_names(tab) == ["Sail A", "Anchor B", "Weight C"]
}

// Opens the album of a logbook that has these rigs set aside from the open sea, the oldest first.
// It also has a stamp, a beach, and a weight on the open sea's desk.
pub fn open_album(set_aside: [List<Part>]) -> BrowserTab {
  var book = Logbook()
  for parts in set_aside + [[Part { kind: :weight }]] {
    _ = book.swap_in(:open_sea, Plan { start: tap_point_in_spring, rig: Rig { parts } })
  }

  book.log_arrival(:soap, book.draft_for(:soap), Beach.sponge, true)
  book.last_errand = :open_sea
  tab = open_page()
  tab.store(:local, "logbook", json.encode(book))
  tab.reload()
  tab.click("Album, 1 of 14")
  tab
}

pub fn set_aside_line(gear: Str) -> Text { "The open sea: {gear}, from Tap Point in spring" }

pub fn rigs_set_aside(tab: BrowserTab) -> List<Text> {
  tab.texts(css(".set-aside p")).map(row => Text(row.cut('.').0))
}

test "Discard asks first, and then removes that rig alone, for good" {
  set_time_limit(2m)
  (sail, anchor) = (Part { kind: :sail, hold: 24 }, Part { kind: :anchor, fold: 10 })
  tab = open_album([[sail, anchor], [sail, Part { ..anchor, cover: 0 }]])
  bare = set_aside_line("sail held 24, anchor folded 10")
  covered = set_aside_line("sail A held 24, anchor folded 10 covered by sail A")
  expect rigs_set_aside(tab) == [covered, bare]

  tab.click("Discard {covered}")
  expect tab.has_text(css("dialog.confirm"), covered)
  tab.click("Keep it")
  expect rigs_set_aside(tab) == [covered, bare]
  tab.click("Discard {covered}")
  tab.press("escape")
  expect rigs_set_aside(tab) == [covered, bare]

  tab.click("Discard {covered}")
  tab.click("Discard it")
  expect rigs_set_aside(tab) == [bare] and tab.count(css("dialog.confirm")) == 0
  tab.reload()
  expect part_names(tab) == ["Weight A"] and tab.is_visible("Fetch the soap, done")
  tab.click("Album, 1 of 14")
  expect rigs_set_aside(tab) == [bare]
    and tab.texts(css("dialog li h3")) == ["Greetings from Sponge Atoll"]
}

test "a yes is about the rig that was asked about, whichever one another tab discards meanwhile" {
  set_time_limit(3m)
  first = open_album([1, 2, 3].map(hold => [Part { kind: :sail, hold }]))
  second = open_page()
  second.click("Album, 1 of 14")
  first.click("Discard {set_aside_line("sail held 2")}")
  gone = each(1, 2, 3)
  second.click("Discard {set_aside_line("sail held {gone}")}")
  second.click("Discard it")
  first.click("Discard it")
  left = [3, 1].filter(hold => hold != gone).map(hold => set_aside_line("sail held {hold}"))
  expect rigs_set_aside(first) == left and rigs_set_aside(second) == left

  // Nor does the other tab's next save bring it back.
  second.click("Close")
  second.click("Add sail")
  expect rigs_set_aside(first) == left
}

test "a held key can't both ask and answer, or go on to the next rig" {
  set_time_limit(2m)
  tab = open_album([1, 2, 3].map(hold => [Part { kind: :sail, hold }]))
  hold_enter(tab, "Discard {set_aside_line("sail held 2")}")
  expect rigs_set_aside(tab).size == 3
  hold_enter(tab, "Discard it")
  expect rigs_set_aside(tab) == [set_aside_line("sail held 3"), set_aside_line("sail held 1")]
  expect tab.count(css("dialog.confirm")) == 0
}

test "an answer doesn't set an untouched first rig aside, and Undo gives that back" {
  tab = open_page()
  tab.click("Show me a rig that works")
  expect forecast(tab) == "On course for Soap Dish Island, day 223."
  expect tab.count(css(".toast")) == 0
  tab.click("Album, 0 of 14")
  expect tab.count(css("dialog")) == 1 and rigs_set_aside(tab).is_empty()
  tab.click("Close")
  tab.click("Undo")
  expect part_names(tab) == ["Sail A", "Anchor B"] and tab.value("Sail A: days held") == "24"
  expect tab.value("Anchor B: days folded") == "10"
    and tab.value("Anchor B: ties covered by") == "0"
  expect forecast(tab) == "On course for Sponge Atoll, day 304." and tab.is_disabled("Undo")
}
