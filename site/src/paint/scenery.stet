// What stands on the land, on the chart and in the postcards. Each is about 30 units wide.
import browser
import ./strokes { Pen, shape }

pub table Scenery | outline: Str                                         | color: Str {
  peak            | "M-15 8L-2-13 4-4 8-8 17 8M-2-13L0-2-3 8"            | "#e2cc96"
  ice             | "M-13 7A6 6 0 0 1-8-3 8 8 0 0 1 7-3 6 6 0 0 1 13 7Z" | "#ffffff"
  pine            | "M0 9V5H-6L-2-1H-5L0-11 5-1H2L6 5H0"                 | "#a9b986"
  palm            | "M0 10Q2 2 1-5Q-5-7-10-1Q-7-11 1-7Q4-14 10-11Q5-9 3-6Q10-6 11 1Q6-4 2-4Q3 3 0 10" | "#a9b986"
  dune            | "M-16 4Q-5-9 3-1Q9-5 17 4"                           | "#e8d19a"
}

pub fn paint_scenery(pen: Pen, scenery: Scenery, edge_width: F64 = 1.2) {
  shape(pen, scenery.outline, fill: scenery.color, edge: "#8a7147", width: edge_width)
}
