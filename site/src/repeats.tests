import ./chamber { good_shots }
import ./digs { fates_in }

test "a number that's used twice is never released, even if one use is in a held setup" {
  expect fates_in(good_shots + "F1 30 120 2.5\nf1 0 120 2.5") == ["F1 repeated", "f1 repeated"]
  expect fates_in(good_shots + "F1 30 120 2.5\nSETUP B\nF1 0 120 2.5") == ["F1 repeated", "F1 held"]
}

test "numbers that are only alike aren't repeats" {
  log = ["F1", "F1a", "F10", "F01"].map(name => "{name} 30 120 2.5\n").join("")
  expect fates_in(good_shots + log) == ["F1 D1/3", "F1a D1/3", "F10 D1/3", "F01 D1/3"]
}
