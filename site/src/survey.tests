import ./chamber { bad_shot, good_shots, wall_markers }
import ./digs { fates_in, survey_of }

test "a find is placed from its setup" {
  find = survey_of(good_shots + "F1 30 120 2.5").convert([])[0].finds[0]
  at = Position { east: 3.875, north: 0.917, height: -0.25 }
  expect find.fate == :released(at, Cell { column: 3, row: 0, layer: 2 }, [at])
}

test "only the setups that pass release their finds" {
  log = "SETUP A\n{good_shots}F1 30 120 2.5\nSETUP B\n{good_shots}{bad_shot}F2 30 120 2.5\n"
  expect fates_in(log + "SETUP C\nE 0 90 3\nS 90 90 3\nF3 30 120 2.5")
    == ["F1 D1/3", "F2 held", "F3 held"]
}

test "a corner goes to the same square and layer from either side" {
  from_west = "SETUP A\n{good_shots}F1 0 90 1 1.3\n"

  // This one stands at east 5, north 5, and its zero faces south.
  from_north = "SETUP B\nE 0 90 3\nN 90 90 3\nW 63.434949 90 6.708204\nF2 33.690068 90 3.605551 1.3"
  expect fates_in(from_west + from_north) == ["F1 D3/4", "F2 D3/4"]
}

test "a find outside the grid, or on a marker, is held back" {
  expect fates_in(good_shots + "F1 0 90 1\nNN 270 90 3.01") == ["F1 outside", "NN on N"]
}

test "a find is released once it's over 2 cm from a marker" {
  list = wall_markers + "Pin 3 2 -0.5"
  finds = survey_of(
    good_shots + "F1 0 90 1.019 1.5\nF2 0 90 1.021 1.5\nF3 0 90 1 1.521",
    list: list,
  ).convert([])[0].finds
  expect finds.map(find => find.is_released()) == [false, true, true]
}

test "the limits on distances fall in the same place, wherever the site's origin is" {
  origin = space.Meters.units(each(0, 4_500_000_000) + each(0..300) * 7)
  apart: space.Meters = each(0.499, 0.5)
  beyond: space.Meters = each(0.02, 0.021)
  list = "A 0 {origin} 0\nB 0 {origin + apart} 0\nC 0 {origin} 1"
  log = "A 0 90 1\nB 0 90 {apart + 1}\nC 0 90 1 -1\nF1 0 90 {beyond + 1}"
  fate = survey_of(log, list: list).convert([])[0].finds[0].fate
  expect (fate is :setup_held) == (apart < 0.5)
  expect (fate is :on_marker(_, _)) == (apart == 0.5 and beyond == 0.02)
}
