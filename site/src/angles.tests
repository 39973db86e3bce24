fn in_degrees(unit: AngleUnit, written: F64) -> Text {
  unit.to_radians(written)?.to_degrees().to_fixed(5) else "refused"
}

test "each unit is converted" {
  expect in_degrees(:degrees, 12.35) == "12.35000" and in_degrees(:gon, 350.0) == "315.00000"
  expect in_degrees(:dms, 12.35) == "12.58333" and in_degrees(:dms, 12.34565) == "12.58236"
}

test "an angle that can't be in the unit is refused" {
  expect in_degrees(:degrees, each(-0.1, 360.1)) == "refused"
  expect in_degrees(:dms, each(12.6, 12.006)) == "refused"
  expect in_degrees(:gon, 400.1) == "refused"
}
