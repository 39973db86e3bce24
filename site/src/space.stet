// Lengths and positions on the site. East, north and up are positive.

// An exact length, to the millimeter, so that a boundary is never decided by a float.
pub type Meters = Decimal(3)

// The size of an error, to a tenth of a millimeter.
pub type Millimeters = Decimal(1)

// A coordinate that someone gives. The range has room for any national grid.
pub type Coordinate = Meters where -100_000_000 <= it <= 100_000_000

// A position as the register records it.
pub data Position { east: Meters, north: Meters, height: Meters }

// A position or a displacement in meters, while it's being worked out.
pub data Vector { east: F64 = 0.0, north: F64 = 0.0, height: F64 = 0.0 }

pub fn Vector.plus(self, other: Vector) -> Vector {
  Vector { east: @east + other.east, north: @north + other.north, height: @height + other.height }
}

pub fn Vector.minus(self, other: Vector) -> Vector {
  Vector { east: @east - other.east, north: @north - other.north, height: @height - other.height }
}

pub fn Vector.length(self) -> F64 { @plan_length().hypot(@height) }

pub fn Vector.plan_length(self) -> F64 { @east.hypot(@north) }

// Turns it clockwise as seen from above, which is how bearings run.
pub fn Vector.turned(self, radians: F64) -> Vector {
  (sin, cos) = (radians.sin(), radians.cos())
  Vector { east: @east * cos + @north * sin, north: @north * cos - @east * sin, height: @height }
}

pub fn Vector.rounded(self) -> Position {
  claim is_nearest(result.east.units, 1000, @east)
  claim is_nearest(result.north.units, 1000, @north)
  claim is_nearest(result.height.units, 1000, @height)

  Position { east: to_meters(@east), north: to_meters(@north), height: to_meters(@height) }
}

pub fn mean(positions: [Position]) -> Position {
  require not positions.is_empty()
  claim result.is_mean_of(positions)

  Position {
    east: share(positions.sum(at => at.east.units), positions.size),
    north: share(positions.sum(at => at.north.units), positions.size),
    height: share(positions.sum(at => at.height.units), positions.size),
  }
}

fn share(millimeters: Int, count: Size) -> Meters {
  require count > 0
  claim is_nearest_share(result, millimeters, count)

  Meters.units((2 * millimeters + count).floor_div(2 * count))
}

// It's their mean, to the nearest millimeter, and with a half going up.
pub spec fn Position.is_mean_of(self, positions: [Position]) -> Bool {
  is_nearest_share(@east, positions.sum(at => at.east.units), positions.size)
    and is_nearest_share(@north, positions.sum(at => at.north.units), positions.size)
    and is_nearest_share(@height, positions.sum(at => at.height.units), positions.size)
}

pub spec fn is_nearest_share(mean: Meters, millimeters: Int, count: Int) -> Bool {
  -count <= 2 * (millimeters - mean.units * count) < count
}

// Rounds to the nearest millimeter. A half goes up, on both sides of zero.
pub fn to_meters(meters: F64) -> Meters {
  Meters.units((micrometers(meters) + 500).floor_div(1000))
}

pub fn to_millimeters(meters: F64) -> Millimeters {
  claim is_nearest(result.units, 100, meters)

  Millimeters.units((micrometers(meters) + 50).floor_div(100))
}

// The length is `count` steps of `step` micrometers, to the nearest, and with a half going up.
pub spec fn is_nearest(count: Int, step: Int, meters: F64) -> Bool {
  -step <= 2 * (micrometers(meters) - count * step) < step
}

// Rounding to this first removes the noise in a float's last digits, which would otherwise decide
// an exact half one way from one setup, and the other way from the next.
fn micrometers(meters: F64) -> Int {
  claim if meters.abs() <= 1e8 { (F64(result) - meters * 1e6).abs() <= 0.6 }

  (meters * 1_000_000.0).round().to_int() else panic("lengths are limited as they are read")
}
