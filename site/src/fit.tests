fn in_meters(centimeters: (i16, i16, i16)) -> Vector {
  (east, north, height) = centimeters
  Vector { east: F64(east) / 100.0, north: F64(north) / 100.0, height: F64(height) / 100.0 }
}

fn squared_error(pose: Pose, ties: [Tie]) -> F64 {
  ties.sum(tie => pose.residual(tie).length().powi(2))
}

test "an instrument that faces east is found" {
  pose = best_pose([
    Tie { sight: Vector { north: 2.0 }, target: Vector { east: 12.0, north: 20.0, height: 5.0 } },
    Tie { sight: Vector { east: 3.0 }, target: Vector { east: 10.0, north: 17.0, height: 5.0 } },
  ])
  expect pose.station.rounded() == space.Position { east: 10, north: 20, height: 5 }
  expect pose.turn.to_degrees().is_near(90.0, 1e-9)
}

test "distances that are too long show as misses, and aren't scaled away" {
  ties = [
    Tie { sight: Vector { north: 2.02 }, target: Vector { north: 2.0 } },
    Tie { sight: Vector { north: -2.02 }, target: Vector { north: -2.0 } },
  ]
  expect ties.map(tie => best_pose(ties).miss(tie)) == [20.0, 20.0]
}

// The claims on a setup take its misses from `Pose.miss`, just as the code does.
test "a miss is the straight distance from where a shot lands to its marker" {
  pose = Pose { station: in_meters((1000, 2000, 500)), turn: 90.0.to_radians() }

  // It lands at east 12, north 19 and height 5.5, and 2² + 3² + 6² = 7².
  target = in_meters((each(1198, 1202), each(1897, 1903), each(544, 556)))
  expect pose.miss(Tie { sight: in_meters((100, 200, 50)), target }) == 70.0
}

test "any pose is recovered, even on a national grid" (station: (i16, i16, i16), degrees: i16) {
  truth = Pose {
    station: in_meters(station).plus(Vector { east: 573_000.0, north: 7_123_000.0 }),
    turn: F64(degrees).to_radians(),
  }

  sights = [in_meters((200, 10, 50)), in_meters((-90, 140, 0)), in_meters((0, -310, -20))]
  pose = best_pose(sights.map(sight => Tie { sight, target: truth.place(sight) }))
  find = in_meters((120, 340, -150))
  expect pose.place(find).minus(truth.place(find)).length() < 1e-6
}

test "no nearby pose fits better" (
  pairs: List<((i16, i16, i16), (i16, i16, i16))>,
  nudge: (i8, i8, i8, i8),
) {
  if pairs.is_empty() { return }
  ties = pairs.map(pair => Tie { sight: in_meters(pair.0), target: in_meters(pair.1) })
  best = best_pose(ties)
  other = Pose {
    station: best.station.plus(in_meters((nudge.0, nudge.1, nudge.2))),
    turn: best.turn + F64(nudge.3) / 40.0,
  }

  expect squared_error(best, ties) <= squared_error(other, ties) + 1e-6
}
