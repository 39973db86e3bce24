// Each point is east, north and height, in millimeters.
fn lie(points: [(Int, Int, Int)]) -> Text {
  positions = points.map(((east, north, height)) => Position {
    east: Meters.units(east),
    north: Meters.units(north),
    height: Meters.units(height),
  })

  axis = of(positions) else return "none"
  "{axis.length} {axis.bearing.map(it => "{it}") else "-"} {axis.plunge.map(it => "{it}") else "-"}"
}

test "the bearing runs toward the lower end, whichever point that is" {
  (east, north, bearing) =
    each((240, 320, "36.9"), (320, -240, "126.9"), (-240, -320, "216.9"), (-320, 240, "306.9"))
  expect lie([(0, 0, 0), (east, north, -300)]) == "0.500 {bearing} 36.9"
  expect lie([(east, north, -300), (0, 0, 0)]) == "0.500 {bearing} 36.9"
}

test "a bearing as written is under 360, or under 180 if the ends are level" {
  expect lie([(0, 0, 0), (-1, 2000, -1)]) == "2.000 0.0 0.0"
  expect lie([(0, 0, 0), (-1, 1000, -1)]) == "1.000 359.9 0.1"
  expect lie([(0, 0, 0), (1, -2000, -1)]) == "2.000 180.0 0.0"
  expect lie([(0, 0, 0), (each(-1, 0, 1), each(-2000, 2000), 0)]) == "2.000 0.0 0.0"
  expect lie([(0, 0, 0), (-1, 1000, 0)]) == "1.000 179.9 0.0"
  expect lie([(0, 0, 0), (each(-100, 100), 0, 0)]) == "0.100 90.0 0.0"
}

test "a vertical axis has no bearing, and one that's written as under 2 cm has no plunge either" {
  expect lie([(0, 0, 0), (0, 0, 20)]) == "0.020 - 90.0"
  expect lie([(0, 0, 0), (1, 0, -2000)]) == "2.000 90.0 90.0"
  expect lie([(0, 0, 0), (19, 4, 0)]) == "0.019 - -"
  expect lie([(0, 0, 0), (19, 5, 0)]) == "0.020 75.3 0.0"
  expect lie([(7, 7, 7), (7, 7, 7)]) == "0.000 - -"
  expect lie([(7, 7, 7)]) == "none"
}

test "the ends are the furthest apart in three dimensions" {
  expect lie([(0, 0, 0), (300, 0, 0), (100, 0, -400)]) == "0.447 270.0 63.4"
}

test "the lowest point numbers win a tie" {
  // The diagonals of a square are 1 to 3 and 2 to 4, and then 1 to 4 and 2 to 3.
  expect lie([(0, 0, 0), (100, 0, 0), (100, 100, 0), (0, 100, 0)]) == "0.141 45.0 0.0"
  expect lie([(0, 0, 0), (100, 0, 0), (0, 100, 0), (100, 100, 0)]) == "0.141 45.0 0.0"
  expect lie([(0, 0, 0), (300, 400, 0), (400, 300, 0)]) == "0.500 36.9 0.0"
}
