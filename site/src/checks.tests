import ./chamber { bad_shot, good_shots, wall_markers }
import ./digs { checked, places, survey_of, verdicts_in }

test "three good markers place the instrument" {
  check = checked(good_shots)
  expect check.verdict == :accepted and check.worst_miss() == 0.0
  expect check.pose?.station.rounded() == space.Position { east: 2, north: 2, height: 1 }
}

test "a marker counts once, however often it's shot" {
  log = "E 0 90 3\ne 0 90 3\nS 90 90 3"
  expect checked(log).verdict == :too_few_markers
  expect checked(log, limits: Limits { least_markers: 2 }).verdict == :accepted
  expect checked("F1 0 90 4").verdict == :too_few_markers
}

test "markers above one another fit perfectly, but fix no direction" {
  log = "A 0 90 1\nB 0 45 1.41421\nC 0 135 1.41421"
  expect checked(log, list: "A 0 1 0\nB 0 1 1\nC 0 1 -1").verdict == :markers_too_close
}

test "a miss may equal the tolerance, but not pass it" {
  log = good_shots + bad_shot
  expect checked(log).worst_miss() == 60.0
  expect checked(log, limits: Limits { tolerance: 60.0 }).verdict == :accepted
  expect checked(log, limits: Limits { tolerance: 59.9 }).verdict == :too_much_error
}

test "the tolerance is 10 mm until it's changed" {
  // The fit takes up a quarter of the error, which leaves 10.0 mm and 10.1 mm.
  expect checked(good_shots + "N 270 90 3 0.0133").verdict == :accepted
  expect checked(good_shots + "N 270 90 3 0.0135").verdict == :too_much_error
}

test "a miss in height alone counts" {
  check = checked(good_shots + "N 270 90 3 0.04")
  expect check.verdict == :too_much_error and check.worst_miss() == 30.0
}

test "an excluded shot is neither fitted nor counted" {
  log = good_shots + bad_shot
  ids = checked(log).shots.map(shot => shot.id)
  expect checked(log, excluded: [ids[3]]).verdict == :accepted
  expect checked(log, excluded: [ids[3]]).worst_miss() == 0.0
  expect checked(log, excluded: [ids[3], ids[0]]).verdict == :too_few_markers
}

test "a line that can't be read holds back a setup that otherwise fits" {
  expect checked(good_shots + "STEUP B").verdict == :unreadable_lines
}

test "markers have to be half a meter apart in plan" {
  two = Limits { least_markers: 2 }
  expect checked("A 0 90 1\nB 0 90 1.5", limits: two, list: "A 0 1 0\nB 0 1.5 0").verdict
    == :accepted
  expect checked("A 0 90 1\nB 0 90 1.499", limits: two, list: "A 0 1 0\nB 0 1.499 0").verdict
    == :markers_too_close
}

test "a shot to a marker that has no position holds its setup" {
  list = wall_markers + "N 2 6 1"
  expect checked(good_shots + bad_shot, list: list).shots.map(shot => shot.line) == [1, 2, 3]
  expect checked(good_shots + "N 270 90 3", list: list).verdict == :unreadable_lines
  expect checked("E 0 90 3\nS 90 90 3\nN 270 90 3", list: list).verdict == :unreadable_lines
}

test "markers at 0.2 and 0.7 are half a meter apart" {
  two = Limits { least_markers: 2 }
  expect checked("A 0 90 1\nB 0 90 1.5", limits: two, list: "A 0 0.2 0\nB 0 0.7 0").verdict
    == :accepted
}

test "one bolt that's listed under two names counts as one marker" {
  list = "{wall_markers}E2 5 2 1"
  log = "SETUP A\nE 0 90 3\nE2 0 90 3\nS 90 90 3\nF1 30 120 2.5\n"
  check = survey_of(log, list: list).convert([])[0].check
  expect check.verdict == :too_few_markers and check.count_markers() == 2
  expect places(survey_of("{log}W 180 90 3", list: list)) == ["D1/3 3.875 0.917 -0.250"]
  expect verdicts_in("{log}W 180 90 3\nE2 0 90 3.08", list: list) == [:too_much_error]
}

test "markers are one only if all three coordinates are equal, however they're written" {
  (second, verdict) = each(
    ("-0 1.0 0e0", Verdict.too_few_markers),
    ("0.0001 1 0", :accepted),
    ("0 1.0001 0", :accepted),
    ("0 1 0.0001", :accepted),
  )
  expect verdicts_in("A 0 90 1\nB 0 90 1\nC 0 90 2", list: "A 0 1 0\nB {second}\nC 0 2 0")
    == [verdict]
}
