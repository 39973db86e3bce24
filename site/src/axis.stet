// How a find of several points lies.
import ./space { Meters, Position }

// A shorter axis has no direction worth giving.
const shortest_directed: Meters = 0.02

pub type Degrees = Decimal(1)

// The bearing runs toward the lower end, clockwise from grid north. The plunge is below level.
pub data Axis { length: Meters, bearing: Degrees? = none, plunge: Degrees? = none }

// `points` are in point order. One point has no axis.
pub fn of(points: [Position]) -> Axis? {
  claim (result is none) == (points.size < 2)
  claim if result is some(axis) {
    any second in 0..points.size {
      any first in 0..second {
        are_ends(points, first, second) and axis == between(points[first], points[second])
      }
    }
  }

  if points.size < 2 { return none }
  (first, second) = ends_of(points)
  between(points[first], points[second])
}

// No two points are further apart, and any two that are as far apart come later in point order.
pub spec fn are_ends(points: [Position], first: Int, second: Int) -> Bool {
  0 <= first < second < points.size and every b in 0..points.size {
    every a in 0..b {
      (other, own) = (squared_gap(points[a], points[b]), squared_gap(points[first], points[second]))
      other < own or (other == own and (first < a or (first == a and second <= b)))
    }
  }
}

// They're the ends, as far as the pairs before `next_a` and `next_b` go.
spec fn lead_before(points: [Position], first: Int, second: Int, next_a: Int, next_b: Int) -> Bool {
  0 <= first < second < points.size
    and ((first, second) == (0, 1) or first < next_a or (first == next_a and second < next_b))
    and every b in 0..points.size {
      every a in 0..b {
        (other, own) =
          (squared_gap(points[a], points[b]), squared_gap(points[first], points[second]))
        if a < next_a or (a == next_a and b < next_b) {
          other < own or (other == own and (first < a or (first == a and second <= b)))
        }
      }
    }
}

fn ends_of(points: [Position]) -> (Size, Size) {
  require points.size >= 2
  claim are_ends(points, result.0, result.1)

  var first: Size = 0, second: Size = 1, furthest = squared_gap(points[0], points[1])
  for a in 0..points.size {
    invariant furthest == squared_gap(points[first], points[second])

    for b in a + 1..points.size {
      invariant furthest == squared_gap(points[first], points[second])
      invariant lead_before(points, first, second, a, b)

      gap = squared_gap(points[a], points[b])
      if gap > furthest { (first, second, furthest) = (a, b, gap) }
    }
  }

  (first, second)
}

// It's in whole square millimeters, so that a tie is exact.
fn squared_gap(a: Position, b: Position) -> Int {
  (east, north, height) =
    ((a.east - b.east).units, (a.north - b.north).units, (a.height - b.height).units)
  east * east + north * north + height * height
}

fn between(a: Position, b: Position) -> Axis {
  claim (result.plunge is none) == (result.length < 0.02)
  claim (result.bearing is none)
    == (result.length < 0.02 or (a.east == b.east and a.north == b.north))
  claim if result.bearing is some(bearing) {
    0 <= bearing < 360 and (a.height != b.height or bearing < 180)
  }

  length = Meters.units(nearest(F64(squared_gap(a, b)).sqrt()))
  if length < shortest_directed { return Axis { length } }
  (upper, lower) = if a.height >= b.height { (a, b) } else { (b, a) }
  (east, north) = (F64(lower.east - upper.east), F64(lower.north - upper.north))
  plunge = Degrees.units(tenths(F64(upper.height - lower.height).atan2(east.hypot(north))))
  if a.east == b.east and a.north == b.north { return Axis { length, plunge } }

  // It's brought into range after it's rounded, or 359.96 would be written as 360.0.
  circle = if a.height == b.height { 1800 } else { 3600 }
  Axis { length, bearing: Degrees.units(tenths(east.atan2(north)).floor_mod(circle)), plunge }
}

fn tenths(radians: F64) -> Int { nearest(radians.to_degrees() * 10.0) }

fn nearest(number: F64) -> Int {
  number.round().to_int() else panic("lengths are limited as they are read")
}
