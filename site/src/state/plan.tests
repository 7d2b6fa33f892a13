import random
import test_tabs { BrowserTab, css, wait }
import ../browsing { open_page, part_names }
import ../rules/rig { letter }
import ../rules/errands { Errand }

with test_tabs

test "a change in a tab that was left open keeps what was rigged in another meanwhile" {
  set_time_limit(2m)
  (left_open, other) = (open_page(), open_page())
  other.click("Add weight")
  other.close()
  left_open.type("Sail A: slide days held", "30")
  left_open.reload()
  expect part_names(left_open) == ["Sail A", "Anchor B", "Weight C"]
  expect left_open.value("Sail A: days held") == "30"
}

test "Undo in one tab doesn't erase what was rigged in another" {
  set_time_limit(2m)
  first = open_page()
  first.click("Add sail")
  second = open_page()
  second.click("Add weight")
  second.close()
  first.press("ctrl+z")
  first.reload()
  expect part_names(first) == ["Sail A", "Anchor B", "Sail C", "Weight D"]
}

test "a tab keeps its Undo when another only turns to a different errand, and rigs that" {
  set_time_limit(2m)
  (first, second) = (open_page(), open_page())
  first.click("Add sail")
  second.click("The open sea")
  second.click("Add weight")
  first.click("Undo")
  expect part_names(first) == ["Sail A", "Anchor B"] and part_names(second) == ["Weight A"]
}

test "with no room to save, a rig can still be changed, undone and come back to" {
  tab = open_page()
  tab.set_storage_full(true)
  for button in ["Add weight", "Add sail", "Undo", "The open sea", "Fetch the soap"] {
    tab.click(button)
  }

  expect part_names(tab) == ["Sail A", "Anchor B", "Weight C"]
}

fn notices(tab: BrowserTab) -> Int {
  tab.count(
    css(".toast"),
    showing: "Your saved logbook couldn't be read, so a new one has been started.",
  )
}

// Whether the browser holds this text, under any key.
fn keeps(tab: BrowserTab, text: Str) -> Bool {
  tab.stored_keys(:local).any(key => tab.stored(:local, key) == text)
}

test "a logbook that can't be read gets a notice that stays, and its text is kept" {
  set_time_limit(2m)
  tab = open_page()
  expect tab.count(css(".toast")) == 0
  tab.store(:local, "logbook", "\{broken", is_heard: false)
  tab.reload()
  expect tab.texts(css("h2")) == ["Fetch the soap"] and notices(tab) == 1
  wait(1m)
  expect notices(tab) == 1
  tab.click("Dismiss")
  tab.click("Add sail")
  expect notices(tab) == 0
  tab.reload()
  expect part_names(tab) == ["Sail A", "Anchor B", "Sail C"] and tab.count(css(".toast")) == 0
  expect keeps(tab, "\{broken")
}

// A link saves to the logbook as the page opens, and a full browser can't save at all.
type Arrival = plain | by_link | with_no_room | already_open

test "however the logbook is damaged, and however that's met, there's one notice and no loss" {
  set_time_limit(3m)
  too_long =
    `{"start":{"buoy":"west","season":"spring"},"rig":{"parts":[{"kind":"sail","hold":61}]}}`
  damaged = each("", "null", `{"last_errand":"moon"}`, `{"drafts":[["soap",` + too_long + "]]}")
  for arrival in Arrival.all {
    tab = open_page()
    tab.store(:local, "logbook", damaged, is_heard: arrival == :already_open)
    tab.set_storage_full(arrival == :with_no_room)
    match arrival {
      :plain | :with_no_room => tab.reload()
      :by_link => tab.visit("/?voyage={too_long.replace("61", "60").percent_encode()}")
      :already_open => {}
    }

    expect (arrival, notices(tab)) == (arrival, 1)
    tab.click("Add weight")
    expect notices(tab) == 1 and keeps(tab, damaged)
    tab.set_storage_full(false)
    for key in tab.stored_keys(:local) { tab.store(:local, key, none) }
    tab.close()
  }
}

// What a tab should know by itself. The rigs belong to the errands, and are the same in every tab.
data Visitor {
  tab: BrowserTab,
  errand: Errand = :serpent,
  at_sea: List<Kind>? = none,
  undoable: List<List<Kind>> = [],
}

test "two tabs that take turns work on one rig for each errand, and undo only their own steps" {
  set_time_limit(3m)

  // A session takes some ten seconds in Chromium, so there are only a few.
  seed = each(0..4)
  var rng = random.new(seed), rigs = Map<Errand, List<Kind>>()
  var visitors = List.filled_by(2, _ => Visitor { tab: open_page() })
  for visitor in visitors { visitor.tab.click(visitor.errand.title) }
  for _ in 0..30 {
    turn = rng.below(2)
    var visitor = visitors[turn]
    (tab, chosen) = (visitor.tab, visitor.errand)
    before = copy rigs.get_or_insert(chosen, [])
    match rng.below(8) {
      _ if visitor.at_sea is not none => {
        tab.press_in("Refit", "enter")
        visitor.at_sea = none
      }
      0 => {
        tab.press_in("Launch the duck", "enter")
        visitor.at_sea = before
      }
      1 => {
        visitor = Visitor { tab, errand: if chosen == :serpent { :open_sea } else { :serpent } }
        tab.click(visitor.errand.title)
      }
      2 | 3 => {
        tab.press("ctrl+z")
        if visitor.undoable.pop() is some(earlier) { rigs[chosen] = earlier }
      }
      else => {
        visitor.undoable.push(before)
        if before.size < 4 {
          kind = Kind.all[rng.below(3)]
          tab.press_in("Add {kind.name}", "enter")
          rigs[chosen] = before + [kind]
        } else {
          tab.press_in("Remove {before[0].title} A", "enter")
          rigs[chosen] = before[1..]
        }
      }
    }

    visitors[turn] = visitor
    edit other = visitors[1 - turn]
    if other.errand == chosen and rigs.get(chosen) != before { other.undoable.clear() }
    for seen in visitors {
      kinds = seen.at_sea else rigs.get(seen.errand) else []
      expect part_names(seen.tab)
        == List.filled_by(kinds.size, at => "{kinds[at].title} {letter(at)}")
    }
  }
}
