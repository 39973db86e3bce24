test "half a millimeter goes up, whatever the sign or the noise" {
  expect to_meters(0.9994) == 0.999
  expect to_meters(0.9995 - 1e-12) == 1.000 and to_meters(0.9995 + 1e-12) == 1.000
  expect to_meters(-1.0005) == -1.000 and to_meters(-1.0006) == -1.001
}

test "an error is rounded to a tenth of a millimeter" {
  expect to_millimeters(0.01004) == 10.0 and to_millimeters(0.01005) == 10.1
}

test "a quarter turn takes north to east" {
  turned = Vector { north: 2.0, height: 1.0 }.turned(90.0.to_radians())
  expect turned.rounded() == Position { east: 2, north: 0, height: 1 }
}
