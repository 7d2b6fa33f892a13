import test_tabs { open_tab }
import ../browsing { chart_color, surface_teal, white, wind_orange }
import ../rules/geometry { point }
import ../rules/rig { Part, Rig }
import ../rules/voyage { Start, Voyage }

with test_tabs

// The voyage that a first visit shows.
fn first_voyage() -> Voyage {
  parts = [Part { kind: :sail, hold: 24 }, Part { kind: :anchor, fold: 10, cover: 0 }]
  Voyage(Rig { parts }, Start { buoy: :west, season: :spring })
}

test "the chart has land at its edge and on an island, and sea between" {
  tab = open_tab("/")
  expect chart_color(tab, "#land", point(20.0, 420.0)).a == 255
  expect chart_color(tab, "#land", point(850.0, 280.0)).a == 255
  expect chart_color(tab, "#land", point(550.0, 350.0)).a == 0
}

test "each transformation and the landing are marked where they happen" {
  tab = open_tab("/")
  voyage = first_voyage()
  expect chart_color(tab, "#course", voyage.track[24]) == white
  expect chart_color(tab, "#course", voyage.track[34]) == white
  expect chart_color(tab, "#course", voyage.track[100]) != white
  expect chart_color(tab, "#course", voyage.track[voyage.last_day()]).r == 0x22
}

test "the course is inked as far as the chosen day, in the color of what carries the duck" {
  tab = open_tab("/")
  voyage = first_voyage()
  tab.type("Day of the voyage", "150")
  for day in 8..16 {
    expect chart_color(tab, "#course", voyage.track[day]) == wind_orange
  }

  for day in 110..118 {
    expect chart_color(tab, "#course", voyage.track[day]) == surface_teal
  }

  expect [200, 201, 202, 203, 204].any(day => chart_color(tab, "#course", voyage.track[day]).a == 0)

  // The duck's yellow body is over its position.
  body = chart_color(tab, "#course", voyage.track[150] + point(11.0, -4.0))
  expect (body.r, body.g, body.b) == (0xff, 0xd2, 0x3e)
}
