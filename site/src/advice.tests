import ./chamber { bad_shot, good_shots, wall_markers }
import ./field_log

fn advice_on(log: Str) -> Text {
  list = markers.read(wall_markers)
  check = checks.check_setups(field_log.read(log, :degrees, list), list, Limits {}, [])[0]
  expect check.verdict == :too_much_error
  match advise(check, list, Limits {}) {
    :moved(from, to) => "moved between {from} and {to}"
    :bad_shot(shot, miss, lands_on) =>
      "line {shot.line}, others {miss}, on {lands_on else "nothing"}"
    :no_single_cause => "unknown"
  }
}

test "the one shot that disagrees is named" {
  expect advice_on(good_shots + bad_shot) == "line 4, others 0.0, on nothing"
  expect advice_on(bad_shot + good_shots) == "line 1, others 0.0, on nothing"
}

test "a shot under the wrong name is traced to its marker" {
  expect advice_on(good_shots + "S 270 90 3") == "line 4, others 0.0, on N"
}

test "a missing SETUP line is noticed" {
  expect advice_on(good_shots + "E 10 90 3\nS 100 90 3\nW 190 90 3") == "moved between 3 and 4"
}

test "a failed closing shot isn't blamed on the shot" {
  expect advice_on(good_shots + "F1 30 120 2\nE 1 90 3") == "moved between 3 and 5"
}

test "no shot is blamed if the setup wouldn't pass without it" {
  expect advice_on("E 0 90 3\nS 90 90 3\n" + bad_shot) == "unknown"
}
