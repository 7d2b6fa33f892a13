// A small picture of each sight, about 50 units wide, with the origin on the water.
import browser
import ../rules/places { Sight }
import ./strokes { Pen, ink, layer_color, paper, red_ink, shape }

pub fn paint_sight(pen: Pen, sight: Sight) {
  match sight {
    :plughole => {
      whirl = "M0 0A3 2 0 0 1 6 0A8 5 0 0 1-10 0A12 8 0 0 1 14 0A17 11 0 0 1-20 0A22 14 0 0 1 22-4"
      shape(pen, whirl, edge: layer_color(:deep), width: 2.2)
    }
    :whales => {
      shape(
        pen,
        "M-23 4Q-24-14-5-13Q8-12 14-2Q18-4 17-10L12-16 19-14 26-17 22-9Q23 1 18 4Z",
        fill: "#7896b0",
        edge: ink,
      )
      shape(
        pen,
        "M-10-15V-21Q-12-26-17-23M-10-21Q-8-26-3-23M-16-4H-15M-22 0Q-15 3-10 0",
        edge: ink,
        width: 1.4,
      )
    }
    :lightship => {
      shape(pen, "M0-18L-26-26V-12ZM0-18L26-26V-12Z", fill: "#ffe27acc")
      shape(pen, "M-4-3L-3-14H3L4-3ZM-4-14V-21L0-25 4-21V-14Z", fill: paper, edge: ink)
      shape(pen, "M-18-3H18L13 6H-13Z", fill: red_ink, edge: ink)
    }
    :jellies => {
      shape(
        pen,
        "M-16-4Q-19 2-15 8M-10-4Q-13 3-9 10M-4-4Q-6 2-3 7M9 3Q7 7 10 11M14 3Q12 8 15 13M19 3Q17 7 20 10",
        edge: "#b0508f",
        width: 1.3,
      )
      shape(pen, "M-21-4A11 12 0 0 1 1-4ZM6 3A8 9 0 0 1 22 3Z", fill: "#f5b8dc", edge: ink)
    }
    :wreck => {
      shape(pen, "M-5-6L-9-18-1-21 3-9Z", fill: red_ink, edge: ink)
      shape(pen, "M-22 4L19-14Q21-3 13 4Z", fill: "#5d9c72", edge: ink)
      shape(pen, "M10-4H10.5M3-1H3.5", edge: paper, width: 3.0)
    }
    :serpent => {
      coils = "M-24 4Q-20-10-13 4M-7 4Q-2-16 5 4M12 4Q9-20 20-17"
      shape(pen, coils, edge: ink, width: 6.4)
      shape(pen, coils, edge: "#aebfc9", width: 4.0)
      shape(pen, "M17-20L27-22 24-10Z", fill: "#dfe8ec", edge: ink)
      shape(pen, "M30-18L35-16M29-14L33-10M27-10L29-6", edge: layer_color(:surface), width: 1.3)
    }
  }
}
