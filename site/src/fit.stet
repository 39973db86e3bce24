// Works out where a leveled instrument stood, and which way it faced, from its shots to markers.
import ./space { Millimeters, Vector }

// A displacement that was measured, and the known position of what it was measured to.
pub data Tie { sight: Vector, target: Vector }

// `turn` is the grid bearing of the horizontal circle's zero, in radians.
pub data Pose { station: Vector, turn: F64 }

pub fn Pose.place(self, sight: Vector) -> Vector { @station.plus(sight.turned(@turn)) }

// Runs from the marker to where the shot lands.
pub fn Pose.residual(self, tie: Tie) -> Vector { @place(tie.sight).minus(tie.target) }

pub fn Pose.miss(self, tie: Tie) -> Millimeters { space.to_millimeters(@residual(tie).length()) }

// Returns the pose that has the least sum of squared misses. It only turns and shifts the shots,
// since a free scale or tilt would soak up the very errors that the markers are there to show.
pub fn best_pose(ties: [Tie]) -> Pose {
  require not ties.is_empty()

  sight_center = center(ties.map(tie => tie.sight))
  target_center = center(ties.map(tie => tie.target))
  var across = 0.0, along = 0.0
  for tie in ties {
    (sight, target) = (tie.sight.minus(sight_center), tie.target.minus(target_center))
    across += target.east * sight.north - target.north * sight.east
    along += target.east * sight.east + target.north * sight.north
  }

  turn = across.atan2(along)
  Pose { station: target_center.minus(sight_center.turned(turn)), turn }
}

fn center(points: [Vector]) -> Vector {
  count = F64(points.size)
  Vector {
    east: points.sum(point => point.east) / count,
    north: points.sum(point => point.north) / count,
    height: points.sum(point => point.height) / count,
  }
}
