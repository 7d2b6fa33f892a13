// The list of orders as a whole. Each kind of order has a file of its own beside this one.
import test_tabs { css, role, wait }
import ../browsing {
  click_at, first_schedules, in_frame, open_page, open_phone, open_rig, order_button, schedules,
  today,
}
import ../rules/marks { marks }
import ../rules/rig { Kind, Part, Rig }
import ../rules/samples { first_voyage }

with test_tabs

test "the first screen points to orders, and there are none on the first or last day, or at sea" {
  tab = open_page()
  expect tab.has_text(css(".orders"), "Click or tap the course on the chart")
  for (day, orders) in [(0, 0), (1, 5), (303, 5), (304, 0)] {
    tab.type("Day of the voyage", "{day}")
    expect tab.count(css(".order")) == orders
  }

  tab.click("Launch the duck")
  tab.type("Day of the voyage", "100")
  expect tab.count(css(".orders")) == 0
}

test "a tie's slider stays still while it's dragged, though the orders above it change" {
  tab = open_page()
  tab.resize(1366, 900)
  tab.type("Day of the voyage", "280")
  slider = "Sail A: slide days held"
  box = tab.bounding_box(slider)
  tab.point_at(slider, box.width * 0.4, box.height / 2.0)
  tab.pointer_down()
  tab.point_at(slider, box.width * 0.7, box.height / 2.0)
  expect tab.count(css(".order")) == 0 and tab.bounding_box(slider).y.is_near(box.y, 1.0)
  tab.pointer_up()
  expect tab.bounding_box(slider).y < box.y - 100.0
}

test "a phone's timeline stays still while it's dragged, though the orders above it change" {
  tab = open_phone()
  width = tab.bounding_box(css(".bars")).width
  tab.finger_down(css(".bars"), 1.0, 30.0)
  top = tab.bounding_box(css(".bars")).y
  height = tab.bounding_box(css(".orders")).height
  tab.finger_move(css(".bars"), width * 96.0 / 406.0, 30.0)
  expect today(tab) == "Day 24" and tab.bounding_box(css(".bars")).y.is_near(top, 1.0)
  tab.finger_up()
  expect tab.bounding_box(css(".orders")).height > height + 100.0
}

test "another tab's change reaches the orders on show, even if it takes off their part" {
  set_time_limit(2m)
  (tab, other) = (open_page(), open_page())
  tab.type("Day of the voyage", "34")
  tab.type("Anchor B opens: move to day", "40")
  tab.hover(order_button("Move to that day"))
  other.click("Remove Anchor B")
  expect tab.count(css(".move")) == 0 and tab.count(role(:alert)) == 0
  tab.click(order_button("Open a new anchor"))
  expect schedules(other) == first_schedules
}

test "random clicking and typing at a crowded knot breaks nothing" {
  set_time_limit(3m)
  parts =
    [Kind.sail, Kind.anchor, Kind.weight].map(kind => Part { kind, fold: 1, hold: 60, cover: 0 })
  tab = open_rig(Rig { parts: [Part { kind: :cap, hold: 60 }] + parts })
  tab.type("Day of the voyage", "61")
  expect tab.count(css(".move")) == 3
  tab.run_random_steps(40)
}

test "picking a day on the chart scrolls to the orders, unless that would scroll the chart away" {
  set_time_limit(2m)
  (width, height, scrolls) = each(
    (1000, 520, true),
    (1000, 519, false),
    (900, 700, false),
    (360, 566, true),
    (360, 565, false),
  )
  tab = open_page(size: (width, height))
  click_at(tab, css(".chart"), in_frame(tab, marks(first_voyage())[0].tag))

  // This is read after the click, since a test scrolls to what it points at.
  top = tab.bounding_box(css(".orders")).y
  wait(1s)
  expect today(tab) == "Day 24"
  expect (tab.bounding_box(css(".orders")).y < top - 1.0) == scrolls
}
