test "half a millimeter goes up, whatever the sign or the noise" {
  expect to_meters(0.9994) == 0.999
  expect to_meters(0.9995 - 1e-12) == 1.000 and to_meters(0.9995 + 1e-12) == 1.000
  expect to_meters(-1.0005) == -1.000 and to_meters(-1.0006) == -1.001
}

test "an error is rounded to a tenth of a millimeter" {
  expect to_millimeters(0.01004) == 10.0 and to_millimeters(0.01005) == 10.1
}

test "a quarter turn takes north to east" {
  turned = Vector { north: 2.0, height: 1.0 }.turned(90.0.to_radians())
  expect turned.rounded() == Position { east: 2, north: 0, height: 1 }
}

test "a mean's half millimeter goes up, whatever the sign" {
  low = Position { east: 0.21, north: -0.21, height: -0.001 }
  high = Position { east: 0.261, north: -0.261, height: 0 }
  expect mean([low, high]) == Position { east: 0.236, north: -0.235, height: 0 }
  expect mean([low, low, high]) == Position { east: 0.227, north: -0.227, height: -0.001 }
}
