// The shape of the land. The chart draws these same lines, so a duck lands just where it seems to.
import random
import ./geometry { Point, point }
import ./patch { Patch }
import ./places { Beach }

// A stretch of coast, which runs through its points in order.
pub data Shore { beach: Beach, points: List<Point> }

// These join end to end, clockwise, and enclose the whole ocean.
pub const mainland: List<Shore> = [
  shore(:tap_point, [(110, 470), (128, 425), (168, 385), (135, 350), (108, 300), (100, 250)]),
  shore(:goosebump, [
    (100, 250), (135, 205), (118, 150), (175, 138), (215, 92), (272, 108), (330, 75),
  ]),
  shore(:suds, [(330, 75), (400, 62), (470, 82), (518, 128), (562, 85), (640, 62), (700, 70)]),
  shore(:flannel, [(700, 70), (768, 92), (830, 68), (895, 90), (930, 152), (975, 120)]),
  shore(:towel, [(975, 120), (1040, 115), (1090, 165), (1102, 230), (1072, 288), (1038, 320)]),
  shore(:slipper, [(1038, 320), (1082, 360), (1108, 420), (1088, 480), (1102, 540)]),
  shore(:talcum, [(1102, 540), (1072, 605), (1010, 645), (940, 688), (860, 680)]),
  shore(:loofah, [(860, 680), (802, 638), (750, 674), (680, 698), (600, 690)]),
  shore(:bathmat, [(600, 690), (540, 672), (470, 692), (400, 680), (352, 640)]),
  shore(:kettle, [(352, 640), (305, 585), (242, 592), (180, 568), (128, 530), (110, 470)]),
]

// Each of these ends where it begins.
pub const islands: List<Shore> = [
  shore(:soap_dish, [
    (800, 268), (828, 245), (878, 246), (900, 272), (870, 292), (826, 290), (800, 268),
  ]),
  shore(:pumice, [(408, 232), (424, 210), (450, 220), (452, 246), (426, 254), (408, 232)]),
  shore(:sponge, [(838, 530), (852, 506), (884, 508), (892, 536), (864, 552), (838, 530)]),
  shore(:knees, [(408, 482), (420, 460), (444, 464), (448, 492), (424, 504), (408, 482)]),
  shore(:knees, [(466, 496), (478, 472), (502, 478), (504, 506), (482, 518), (466, 496)]),
]

// Makes a rugged shore from a few corners, which comes out the same every time.
fn shore(beach: Beach, corners: [(Int, Int)]) -> Shore {
  var rng = random.new(corners[0].0)
  var points = corners.map(((x, y)) => point(F64(x), F64(y)))
  for _ in 0..3 { points = roughened(points, edit rng) }
  Shore { beach, points }
}

// Puts a bend in the middle of each edge.
fn roughened(points: [Point], edit rng: random.Rng) -> List<Point> {
  var rough: List<Point> = [points[0]]
  for i in 1..points.size {
    edge = points[i] - points[i - 1]
    rough.push(points[i - 1] + edge * 0.5 + edge.perpendicular() * (0.36 * (rng.float() - 0.5)))
    rough.push(points[i])
  }

  rough
}

// A shore and the box around it, by which most of the coast can be ruled out at a glance.
data Boxed { shore: Shore, low: Point, high: Point }

const boxed_shores: List<Boxed> = (mainland + islands).map(boxed)

fn boxed(shore: Shore) -> Boxed {
  var low = shore.points[0], high = shore.points[0]
  for corner in shore.points { (low, high) = (low.min(corner), high.max(corner)) }
  Boxed { shore, low, high }
}

// The room that each island takes up, with the outline that an errand may draw round it.
pub const island_patches: List<Patch> = islands.map(boxed).map(box => Patch {
  middle: box.low.mix(box.high, 0.5),
  width: box.high.x - box.low.x + 13.0,
  height: box.high.y - box.low.y + 13.0,
})

pub data Landfall { beach: Beach, at: Point }

// Where a straight run first touches land, if it does.
pub fn first_landfall(from: Point, to: Point) -> Landfall? {
  (low, high) = (from.min(to), from.max(to))
  var first: Landfall? = none, nearest = F64.infinity()
  for box in boxed_shores {
    if high.x < box.low.x or low.x > box.high.x or high.y < box.low.y or low.y > box.high.y {
      continue
    }

    points = box.shore.points
    for i in 1..points.size {
      along = crossing(from, to, points[i - 1], points[i]) else continue
      if along < nearest {
        nearest = along
        first = Landfall { beach: box.shore.beach, at: from.mix(to, along) }
      }
    }
  }

  first
}

// The fraction of the run at which it crosses an edge. Each edge counts as a hair longer than it
// is, so that rounding can't let a duck slip between two.
fn crossing(from: Point, to: Point, edge_start: Point, edge_end: Point) -> F64? {
  (run, edge, gap) = (to - from, edge_end - edge_start, edge_start - from)
  slant = run.cross(edge)
  if slant == 0.0 { return none }
  (along_run, along_edge) = (gap.cross(edge) / slant, gap.cross(run) / slant)
  if 0.0 <= along_run <= 1.0 and -1e-9 <= along_edge <= 1.0 + 1e-9 { along_run } else { none }
}
