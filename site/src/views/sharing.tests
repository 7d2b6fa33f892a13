import test_tabs { css }
import ../browsing { forecast, open_page, postcard_titles, schedules, share }

with test_tabs

test "a link gives a friend the same voyage, and a reload then keeps their changes" {
  set_time_limit(2m)
  tab = open_page()
  tab.type("Sail A: slide days held", "43")
  friend = open_page(share(tab), browser: "friend")
  expect friend.texts(css("h2")) == ["The open sea"]
  expect friend.is_visible("On course for Soap Dish Island, day 224.")
  friend.click("Remove Anchor B")
  friend.reload()
  expect friend.texts(css(".part h3")) == ["Sail A"]
}

test "a link carries the buoy and the season" {
  tab = open_page()
  tab.click("The open sea")
  tab.type("Launch from", "Towel Bay")
  tab.type("At the start of", "Winter")
  link = share(tab)
  tab.click("Fetch the soap")
  tab.visit(link)
  tab.click("Launch the duck")
  expect tab.is_visible("From Towel Bay, on the first day of winter")
  expect postcard_titles(tab) == ["Off from Towel Bay"]
}

fn link_to(parts: Str) -> Text {
  plan = `{"start":{"buoy":"west","season":"spring"},"rig":{"parts":[` + parts + `]}}`
  "/?voyage={plan.percent_encode()}"
}

test "a link that breaks a rule of the rig is turned down" {
  set_time_limit(2m)
  tab = open_page()
  seven_sails = List.filled(7, Text(`{"kind":"sail"}`)).join(",")
  for parts in [
    `{"kind":"sail","hold":0}`,
    `{"kind":"sail","cover":1}`,
    `{"kind":"cap","fold":5}`,
    seven_sails[..],
  ] {
    tab.visit(link_to(parts))
    expect tab.is_visible("That link doesn't hold a voyage that can be sailed.")
    expect tab.texts(css("h2")) == ["Fetch the soap"]
  }
}

test "two parts that cover each other, as only a link can make them, can be freed" {
  tab = open_page(
    link_to(`{"kind":"sail","fold":5,"cover":1},{"kind":"anchor","hold":5,"cover":0}`)
  )
  expect schedules(tab) == ["Never opens.", "Open at launch, and stays on."]
  expect tab.value("Anchor B: ties covered by") == "0"
  tab.type("Anchor B: ties covered by", "nothing")
  expect schedules(tab)[0] == "Opens on day 10, and stays on."
}

test "a link that holds no voyage gets one notice, and leaves the desk as it was" {
  tab = open_page()
  tab.click("Add sail")
  tab.visit("/?voyage=quack")
  expect tab.has_text(css(".toast"), "That link doesn't hold a voyage that can be sailed.")
  tab.reload()
  expect tab.count(css(".toast")) == 0 and tab.texts(css("h2")) == ["Fetch the soap"]
  expect tab.texts(css(".part h3")) == ["Sail A", "Anchor B", "Sail C"]
  expect forecast(tab) == "On course for Pumice Rock, day 134."
}
