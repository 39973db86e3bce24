import ./chamber { bad_shot, good_shots, wall_markers }
import ./digs { fates_in, places, survey_of, verdicts_in }
import ./slips { shifts }

test "a find is placed from its setup" {
  find = survey_of(good_shots + "F1 30 120 2.5").convert([])[0].finds[0]
  at = Position { east: 3.875, north: 0.917, height: -0.25 }
  expect find.fate == :released(at, Cell { column: 3, row: 0, layer: 2 }, [at])
}

test "only the setups that pass release their finds" {
  log = "SETUP A\n{good_shots}F1 30 120 2.5\nSETUP B\n{good_shots}{bad_shot}F2 30 120 2.5\n"
  expect fates_in(log + "SETUP C\nE 0 90 3\nS 90 90 3\nF3 30 120 2.5")
    == ["F1 D1/3", "F2 held", "F3 held"]
}

test "a corner goes to the same square and layer from either side" {
  from_west = "SETUP A\n{good_shots}F1 0 90 1 1.3\n"

  // This one stands at east 5, north 5, and its zero faces south.
  from_north = "SETUP B\nE 0 90 3\nN 90 90 3\nW 63.434949 90 6.708204\nF2 33.690068 90 3.605551 1.3"
  expect fates_in(from_west + from_north) == ["F1 D3/4", "F2 D3/4"]
}

test "a find outside the grid, or on a marker, is held back" {
  expect fates_in(good_shots + "F1 0 90 1\nNN 270 90 3.01") == ["F1 outside", "NN on N"]
}

test "excluding a shot leaves alone a twin setup with the same name and readings" {
  setup = "SETUP A\n{good_shots}{bad_shot}"
  log = "{setup}F1 30 120 2.5\n{setup}F2 30 120 2.5"
  second_bad_shot = survey_of(log).convert([])[1].check.shots[3].id
  expect fates_in(log, excluded: [second_bad_shot]) == ["F1 held", "F2 D1/3"]
}

test "a bad shot holds its setup, even if its marker is named like a heading" {
  name = each("STN 4", "Station:4", "stn")
  log = "SETUP A\n{good_shots}F1 30 120 2.5\n{name},270,90,3.08"
  outcomes = survey_of(log, list: "{wall_markers}{name},2,5,1").convert([])
  expect outcomes.map(outcome => outcome.check.verdict) == [:too_much_error]
}

test "a find is released once it's over 2 cm from a marker" {
  list = wall_markers + "Pin 3 2 -0.5"
  finds = survey_of(
    good_shots + "F1 0 90 1.019 1.5\nF2 0 90 1.021 1.5\nF3 0 90 1 1.521",
    list: list,
  ).convert([])[0].finds
  expect finds.map(find => find.is_released()) == [false, true, true]
}

test "an exclusion outlasts a new setup above its own, even one with the same name" {
  log = "SETUP A\n{good_shots}{bad_shot}F1 30 120 2.5"
  excluded = [survey_of(log).convert([])[0].check.shots[3].id]
  expect fates_in("SETUP B\n{log}", excluded: excluded) == ["F1 D1/3"]
  expect fates_in("SETUP A\n{log}", excluded: excluded) == ["F1 D1/3"]
}

test "a bad shot holds its setup, even if there's a space in its marker's name" {
  shot = each("STN 4 270 90 3.08", "WM 4 270 90 3.08", "STN 4,,90,3.08")
  list = "{wall_markers}STN 4,2,5,1\nWM 4,2,5,1"
  outcomes = survey_of("{good_shots}F1 30 120 2.5\n{shot}", list: list).convert([])
  expect outcomes.map(outcome => outcome.finds.map(find => find.fate)) == [[:setup_held]]
}

test "the limits on distances fall in the same place, wherever the site's origin is" {
  origin = space.Meters.units(each(0, 4_500_000_000) + each(0..300) * 7)
  apart: space.Meters = each(0.499, 0.5)
  beyond: space.Meters = each(0.02, 0.021)
  list = "A 0 {origin} 0\nB 0 {origin + apart} 0\nC 0 {origin} 1"
  log = "A 0 90 1\nB 0 90 {apart + 1}\nC 0 90 1 -1\nF1 0 90 {beyond + 1}"
  fate = survey_of(log, list: list).convert([])[0].finds[0].fate
  expect (fate is :setup_held) == (apart < 0.5)
  expect (fate is :on_marker(_, _)) == (apart == 0.5 and beyond == 0.02)
}

test "a quote in a note doesn't part a point from its find" {
  points = [
    `"F1(1)",36.8699,90,1,1.15,femur`,
    `"F1(2)",36.8699,90,1.2,1.3,femur`,
    `"F1(3)",36.8699,90,1.4,1.45,2" chip`,
  ]
  survey = survey_of(good_shots + points.join("\n"))
  expect places(survey) == ["C2/4 2.960 1.280 -0.300"]
  expect survey.convert([])[0].finds.map(it => (it.group.name(), it.group.note()))
    == [("F1", `femur; 2" chip`)]
}

test "a quote in a note doesn't hide a repeated number, or a bad marker shot" {
  expect fates_in("{good_shots}\"F2\", 30, 120, 2.5\n\"F2\", 30, 120, 2.4, 0, \"rib\"")
    == ["F2 repeated", "F2 repeated"]
  expect verdicts_in("{good_shots}F1,35,120,2.5\n\"N\",275,90,3,0,2\" bolt") == [:too_much_error]
}

test "whatever separators come first, a shot to a marker isn't taken for a heading" {
  name = each("STN 4", "SETUP 4", "stn")
  line = [name, "275", "90", "3"].join(each(" ", ",", ";", "\t"))
  for shift in shifts() {
    expect verdicts_in("{good_shots}{shift}{line}", list: "{wall_markers}{name},2,5,1")
      == [:unreadable_lines]
  }
}

const stations = "STN 1,2,5,1\nSTN 2,5,2,1\nSTN 3,2,-1,1\nSTN 4,-1,2,1"
const station_shots = "SETUP A\nSTN 2,0,90,3\nSTN 3,90,90,3\nSTN 4,180,90,3\nF1,35,120,2.5\n"

test "a shot to a new bolt named STN 5 is a find, and doesn't cut its setup in two" {
  log = "{station_shots}{each("STN 5,328.1301,90,5", "STN 5 328.1301 90 5")}\nSTN 1,275,90,3"
  knocked = survey_of(log, list: stations).convert([])
  expect knocked.map(outcome => outcome.check.verdict) == [:too_much_error]
  expect knocked[0].finds.map(find => (find.group.name(), find.fate))
    == [("F1", :setup_held), ("STN 5", :setup_held)]

  steady = survey_of(log.replace("275", "270"), list: stations).convert([])
  expect steady.map(outcome => outcome.check.verdict) == [:accepted]
  expect steady[0].finds[1].marker_at == Position { east: 6.246, north: 4.64, height: 1 }
}

test "STN still begins a setup if no figures follow, or no marker is named so" {
  expect verdicts_in("{station_shots}STN 9", list: stations) == [:accepted, :too_few_markers]
  expect verdicts_in("{good_shots}STN 5 14 7 2026") == [:accepted, :too_few_markers]
}
