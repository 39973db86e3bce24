import ./chamber { close_markers, close_shots, far_finds }
import ./checks { Limits }
import ./grid { Grid }
import ./project { Project }
import ./register
import ./tenths { shot_to, squared }

fn reasons(project: Project) -> List<Text> {
  register.held(project.outcomes(), project.grid).map(held => "{held.find}: {held.reason}")
}

test "a find is held if it's over the limit by a tenth of a millimeter, and says by how much" {
  log = "{close_shots}F1 180 90 0.50004 1\nF2 180 90 0.5001 1"
  expect reasons(Project { markers: close_markers, log })
    == ["F2: It's 1.5001 m from its setup's nearest marker, where 1.5000 m is allowed"]
}

test "any other reason is named before the reach" {
  log = "{close_shots}F1 180 90 1\nF2 180 90 1 1\nF2 180 90 1 1\nF3 180 90 2 1\n"
  expect reasons(Project { markers: "{close_markers}Pin 0 0 0", log }) == [
    "F1: It's above the datum, at E 0.000, N 1.000, H 1.000",
    "F2: Its number is in the log more than once",
    "F2: Its number is in the log more than once",
    "F3: It lands on marker Pin, so its name may be mistyped",
  ]
}

test "a setup's reach doesn't grow with a marker that only another setup uses" {
  log = "{close_shots}{far_finds}{close_shots}D 90 90 4\nF3 135 90 0.71 1.25"
  expect reasons(Project { markers: "{close_markers}D 4 2 1", log })
    == ["F2: It's 1.502 m from its setup's nearest marker, where 1.500 m is allowed"]
}

test "a find that's exactly at the limit is released, at every reach and far from the origin" {
  reach: Reach = each(1..=100)
  origin: space.Coordinate = each(0, 4_500_000.7)

  // The spread is half the root of two, which no number of decimals gives exactly.
  markers = "A {origin} 0 1\nB {origin + 0.5} 0.5 1\nC {origin} 0 2"
  root = F64(0.5).sqrt()
  shots = "A 45 90 {root}\nB 45 90 {2.0 * root}\nC 45 90 {root} -1\n"
  limit = root * F64(reach + 2)
  log = "{shots}F1 45 90 {limit} 1\nF2 45 90 {limit + 0.0001} 1"
  grid = Grid { west: origin, square_size: 100 }
  outcome = Project { markers, log, grid, limits: Limits { reach } }.outcomes()[0]
  expect outcome.finds[0].is_released() and outcome.finds[1].fate is :beyond_reach(_, _, _)
}

// Positions are in tenths of a meter.
type Near = Int where 0 <= it <= 8
type Far = Int where 0 <= it < 40
type SmallReach = Int where 1 <= it <= 4
data Pin { east: Near, north: Near, is_excluded: Bool }
data Spot { east: Far, north: Far }

test "a find is released exactly when it's within reach of the markers that are in use" (
  others: List<Pin>,
  spots: List<Spot>,
  reach: SmallReach,
) {
  pins = [(0, 0), (3, 4), (3, 4)].map(((east, north)) => Pin { east, north, is_excluded: false })
    + others
  var project = Project { limits: Limits { reach } }
  for index, pin in pins {
    project.markers.add("M{index} {F64(pin.east) / 10.0} {F64(pin.north) / 10.0} {index + 1}\n")
    project.log.add(shot_to("M{index}", pin.east, pin.north, 10 * (index + 1)))
  }

  for index, spot in spots {
    project.log.add(shot_to("F{index}", spot.east, spot.north, 0))
  }

  for index, shot in project.outcomes()[0].check.shots {
    project = project.with_shot_used(shot.id, not pins[index].is_excluded)
  }

  used = pins.filter(pin => not pin.is_excluded)
  gaps = used.flat_map(a => used.map(b => squared(a.east - b.east, a.north - b.north)))
  outcome = project.outcomes()[0]
  expect outcome.check.verdict == :accepted
  expect outcome.finds.map(find => find.is_released()) == spots.map(
    spot => used.any(
      pin => gaps.any(
        gap => squared(pin.east - spot.east, pin.north - spot.north) <= gap * reach * reach
      )
    )
  )
}
