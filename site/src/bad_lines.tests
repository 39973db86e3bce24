import ./chamber { bad_shot, good_shots, wall_markers }
import ./digs { fates_in, places, problems, survey_of, verdicts_in }
import ./slips { shifts, with_each_slip }

// A bad line in the marker list holds the setups that shoot its marker.

test "a slip in the marker list doesn't release a setup that has a bad shot" {
  list = wall_markers.replace("N 2 5 1", each("N 2 5 1\nN 2 5 1", "N 2 5 l", "N 2,0 5 1"))
  outcome = survey_of("{good_shots}F1 30 120 2.5\n{bad_shot}", list: list).convert([])[0]
  expect outcome.finds.map(find => (find.group.name(), find.fate)) == [("F1", :setup_held)]
}

test "a slip after a marker's name holds the setups that use that marker, and no other" {
  line = ["N", "2.0", "5.0", "1.0"].join(each(" ", ",", ";", "\t"))
  slipped = with_each_slip(line, 2, ["\nN "])
  log = "SETUP A\n{good_shots}F1 30 120 2.5\n{bad_shot}SETUP B\n{good_shots}F2 30 120 2.5"
  outcomes = survey_of(log, list: wall_markers.replace("N 2 5 1", slipped)).convert([])
  expect outcomes.map(outcome => outcome.finds.map(find => find.is_released())) == [[false], [true]]
}

test "a marker whose line is shifted, or has a stray sign, holds the setup that shoots it" {
  list = wall_markers.replace("N 2 5 1", each(",N,2,5,1", "\tN 2 5 1", "N ?, 5, 1", "N 2 5 oops"))
  outcome = survey_of("{good_shots}F1 35 120 2.5\nN 275 90 3", list: list).convert([])[0]
  expect outcome.check.verdict == :unreadable_lines
  expect outcome.finds.map(find => (find.group.name(), find.fate)) == [("F1", :setup_held)]
}

test "whatever separators come first, a marker's line holds just the setups that shoot it" {
  name = each("N", "BM 4", "STN 4", "Big wall bolt")
  line = [each(Text(name), "\"{name}\""), "2", "5", "1"].join(each(" ", ",", ";", "\t"))
  log = "SETUP A\n{good_shots}{name},275,90,3\nSETUP B\n{good_shots}N2 30 120 2.5"
  for shift in shifts() {
    list = wall_markers.replace("N 2 5 1", "{shift}{line}")
    expect verdicts_in(log, list: list) == [:unreadable_lines, :accepted]
  }
}

test "whatever signs follow its name, a bad marker line holds just the setups that shoot it" {
  name = each("N", "BM A", "STN 4", "Big wall bolt")
  signs = "{each("", " ")}{each("?", "??", "-", "*", ":", "=2", "…", "? ?", "\"")}"
  line = [name + signs, "5", "oops"].join(each(", ", ";", "\t"))
  list = wall_markers.replace("N 2 5 1", each("", ",") + line)
  log = "SETUP A\n{good_shots}{name},275,90,3\nSETUP B\n{good_shots}N2 30 120 2.5"
  expect verdicts_in(log, list: list) == [:unreadable_lines, :accepted]
}

test "any bad line with a marker's name makes that marker listed twice" {
  bad = each("N 2 5 oops", ",N,2,5,1", "\tN 2 5 1", "N ?, 5, 1")
  list = each("{bad}\n{wall_markers}", "{wall_markers}{bad}")
  expect verdicts_in("{good_shots}N 270 90 3", list: list) == [:unreadable_lines]
}

test "a bad line counts against its name and its first word, and not against names that are alike" {
  list = "{wall_markers}BM 4,2,5,oops"
  for name in ["BM", "bm 4"] {
    survey = survey_of("SETUP A\n{good_shots}{name} 30 120 2.5", list: list)
    expect survey.convert([]).map(outcome => outcome.check.verdict) == [:unreadable_lines]
    expect problems(survey) == ["5: The marker list has a mistake in the line for {name}."]
  }

  for line in ["BM2 30 120 2.5", "BM 5,30,120,2.5"] {
    expect places(survey_of("SETUP A\n{good_shots}{line}", list: list))
      == ["D1/3 3.875 0.917 -0.250"]
  }
}

// A bad line in the log holds the other finds that have its number.

test "a number is held back if an unreadable line has it too" {
  log = "SETUP A\n{good_shots}F1 30 120 2.5\nSETUP B\n{good_shots}f1 40 120 oops"
  expect survey_of(log).convert([]).map(outcome => outcome.check.verdict)
    == [:accepted, :unreadable_lines]
  expect fates_in(log) == ["F1 repeated"]
  expect fates_in(log.replace("f1", "F2")) == ["F1 D1/3"]
}

test "no slip after a number releases the other find that has it, or holds any else" {
  line = ["f1", "40.0", "120.0", "2.5"].join(each(" ", ",", ";", "\t"))
  slipped = with_each_slip(line, 3, ["\n"])
  log = "SETUP A\n{good_shots}F1 30 120 2.5\nF10 30 120 2.5\nSETUP B\n{good_shots}{slipped}"
  expect fates_in(log)[..2] == ["F1 repeated", "F10 D1/3"]
}

test "an unreadable line uses the whole of a number that has a space in it" {
  log = "{good_shots}UW 12,30,120,2.5\nUW 13,30,120,2.5\nF1 30 120 2.5\nSETUP B\nF1 b,40,120,oops\n"
  expect fates_in(log + each("uw 12,40,120,oops", "UW 12 40,5 120 2.5"))
    == ["UW 12 repeated", "UW 13 D1/3", "F1 D1/3"]
}

test "a number is held back if a shifted line has it too" {
  expect fates_in("SETUP A\n{good_shots}F1 30 120 2.5\nSETUP B\n\tF1 40 120 2.5") == ["F1 repeated"]
}

test "whatever separators come first, a line of the log holds just the find that has its number" {
  (number, name) = each(
    ("F1", "f1"),
    ("F1", `"F1"`),
    ("F1", `"F1`),
    ("F1", "F1 (2)"),
    ("F1", "F1 ?"),
    ("UW 12", "UW 12"),
  )
  line = [name, "40", "120", "2.5"].join(each(" ", ",", ";", "\t"))
  log = "{good_shots}{number},30,120,2.5\nF10 30 120 2.5\nSETUP B\n{good_shots}"
  for shift in shifts() {
    expect fates_in("{log}{shift}{line}") == ["{number} repeated", "F10 D1/3"]
    expect verdicts_in("{log}{shift}{line}") == [:accepted, :unreadable_lines]
  }
}
