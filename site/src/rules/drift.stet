// How the gear that's open decides which way the duck goes.
import ./geometry { Point }
import ./ocean { Layer, flow }
import ./rig { Kind, Part, most_parts }
import ./ties { Stage }

// The parts that are open at one moment.
pub data Deployed { sails: Size = 0, anchors: Size = 0, weights: Size = 0 }

pub fn deployed(parts: [Part], stages: [Stage]) -> Deployed {
  require stages.size == parts.size
  claim result.sails == open_count(parts, stages, :sail)
  claim result.anchors == open_count(parts, stages, :anchor)
  claim result.weights == open_count(parts, stages, :weight)

  var gear = Deployed {}
  for at, part in parts {
    if stages[at] != :open { continue }
    match part.kind {
      :sail => gear.sails += 1
      :anchor => gear.anchors += 1
      :weight => gear.weights += 1
      :cap => {}
    }
  }

  gear
}

pub spec fn open_count(parts: [Part], stages: [Stage], kind: Kind) -> Int {
  range_list(0, parts.size).count(at => parts[at].kind == kind and stages[at] == :open)
}

// Each weight drags one anchor down into the deep water.
pub fn Deployed.sunk_anchors(self) -> Size { min(@anchors, @weights) }

// A weight that has no anchor to sink holds the duck low in the water, out of the wind.
pub fn Deployed.is_ballasted(self) -> Bool { @weights > @anchors }

// How strongly each layer has hold of the duck.
pub data Grip { wind: Int, surface: Int, deep: Int }

const sail_grip = 20
const anchor_grip = 35

// The weights that README.md gives the wind, the surface and the deep. This shares no constant or
// helper with the code, so that a slip in one of those can't change both.
spec fn stated_weights(sails: Int, anchors: Int, weights: Int) -> (Int, Int, Int) {
  if weights > anchors {
    // Every anchor is sunk, and the spare weight ballasts the hull.
    (20 * sails, 5, 35 * anchors)
  } else {
    (2 + 20 * sails, 3 + 35 * (anchors - weights), 35 * weights)
  }
}

pub fn Deployed.grip(self) -> Grip {
  claim (result.wind, result.surface, result.deep) == stated_weights(@sails, @anchors, @weights)

  // Something always carries the duck, and no layer pushes it backward.
  claim result.wind >= 0 and result.surface > 0 and result.deep >= 0

  // The deep water has no hold unless an anchor and a weight are both open.
  claim (result.deep > 0) == (@anchors > 0 and @weights > 0)

  // A sail puts the wind in charge, unless an anchor is out. Without one, the water is.
  claim if @sails > 0 and @anchors == 0 { result.wind > result.surface }
  claim if @sails == 0 { result.wind < result.surface + result.deep }

  hull_in_wind = if @is_ballasted() { 0 } else { 2 }
  Grip {
    wind: hull_in_wind + sail_grip * @sails,
    surface: 5 - hull_in_wind + anchor_grip * (@anchors - @sunk_anchors()),
    deep: anchor_grip * @sunk_anchors(),
  }
}

// A navigator who ties on one more part never finds that it does nothing, or that it helps the
// wrong layer. Only a weight beyond the hull's ballast is idle.
pub proof fn another_part_counts(gear: Deployed) {
  require gear.sails < most_parts, gear.anchors < most_parts, gear.weights < most_parts

  spec grip = gear.grip()
  spec with_sail = Deployed { ..gear, sails: gear.sails + 1 }.grip()
  spec with_anchor = Deployed { ..gear, anchors: gear.anchors + 1 }.grip()
  spec with_weight = Deployed { ..gear, weights: gear.weights + 1 }.grip()
  claim with_sail.wind > grip.wind
    and with_sail.surface == grip.surface
    and with_sail.deep == grip.deep
  claim with_anchor.surface + with_anchor.deep > grip.surface + grip.deep
  claim (with_weight.deep > grip.deep) == (gear.weights < gear.anchors)
  claim (with_weight.wind < grip.wind) == (gear.weights == gear.anchors)
}

pub fn Grip.of(self, layer: Layer) -> Int {
  match layer {
    :wind => @wind
    :surface => @surface
    :deep => @deep
  }
}

// A layer's part of the whole grip, from 0 to 1.
pub fn Grip.share(self, layer: Layer) -> F64 { F64(@of(layer)) / F64(@wind + @surface + @deep) }

// The shares as whole percents. The surface's is what's left, so that they add up to 100.
pub fn Grip.percent(self, layer: Layer) -> Int {
  if layer == :surface { return 100 - @percent(:wind) - @percent(:deep) }
  (100.0 * @share(layer)).round().to_int_clamped()
}

pub fn Grip.strongest(self) -> Layer {
  claim every layer: Layer { @of(result) >= @of(layer) }

  if @wind > max(@surface, @deep) { :wind } else if @deep > @surface { :deep } else { :surface }
}

// The duck moves with the average of the three layers, each counted by its share of the grip.
pub fn Grip.velocity(self, at: Point, date: F64) -> Point {
  flow(:wind, at, date) * @share(:wind)
    + flow(:surface, at, date) * @share(:surface)
    + flow(:deep, at, date) * @share(:deep)
}

// Where a day's drift ends, if no land is in the way. It goes by the velocity at noon.
pub fn Grip.after_a_day(self, from: Point, date: Int) -> Point {
  at_noon = from + @velocity(from, F64(date)) * 0.5
  from + @velocity(at_noon, F64(date) + 0.5)
}

// Rule 4, for one day. Of the code, it relies only on the three flows.
pub spec fn stated_drift(parts: [Part], stages: [Stage], from: Point, date: Int) -> Point {
  weights = stated_weights(
    open_count(parts, stages, :sail),
    open_count(parts, stages, :anchor),
    open_count(parts, stages, :weight),
  )
  at_noon = from + weighted_average(weights, from, F64(date)) * 0.5
  from + weighted_average(weights, at_noon, F64(date) + 0.5)
}

spec fn weighted_average(weights: (Int, Int, Int), at: Point, date: F64) -> Point {
  (wind, surface, deep) = weights
  whole = F64(wind + surface + deep)
  flow(:wind, at, date) * (F64(wind) / whole)
    + flow(:surface, at, date) * (F64(surface) / whole)
    + flow(:deep, at, date) * (F64(deep) / whole)
}
