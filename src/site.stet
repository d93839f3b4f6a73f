// Places on the site plan, and the crane's reach between them.
import ./units { Metres }

// Within 1,000 km of the origin, a squared distance in millimetres fits in an Int.
pub type Coordinate = Metres where -1_000_000 <= it <= 1_000_000

// A place seen from above. A chart's radius is horizontal, so height plays no part.
pub data Point { x_m: Coordinate, y_m: Coordinate }

// In square millimetres.
pub spec fn squared_distance(from: Point, to: Point) -> Int {
  (to.x_m.units - from.x_m.units) * (to.x_m.units - from.x_m.units)
    + (to.y_m.units - from.y_m.units) * (to.y_m.units - from.y_m.units)
}

// Returns the distance rounded up to a millimetre, so that a place just past a chart row can't be
// given that row's capacity.
pub fn reach(from: Point, to: Point) -> Metres {
  claim result >= 0 and result.units * result.units >= squared_distance(from, to)
  claim result == 0 or (result.units - 1) * (result.units - 1) < squared_distance(from, to)

  east = to.x_m.units - from.x_m.units
  north = to.y_m.units - from.y_m.units
  squared = east * east + north * north
  root = squared.isqrt()
  Metres.units(if root * root == squared { root } else { root + 1 })
}
