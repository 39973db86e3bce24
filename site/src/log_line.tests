import ./angles { AngleUnit }
import ./chamber { good_shots, one_station, wall_markers }
import ./digs { fates_in, places, problems, survey_of, verdicts_in }
import ./field_log
import ./markers
import ./project { Project }
import ./space { Vector }

fn sight_of(line: Str, unit: AngleUnit = :degrees) -> Text {
  setup = field_log.read(line, unit, one_station)[0]
  if setup.problems.first() is some(problem) { return problem.message }
  at = setup.shots[0].sight.rounded()
  "{at.east} {at.north} {at.height}"
}

test "angles and a distance become a displacement" {
  expect sight_of("F1 90 90 2") == "2.000 0.000 0.000"
  expect sight_of("F1 30 120 2") == "0.866 1.500 -1.000"
  expect sight_of("F1 30 120 2 0.25 a rib") == "0.866 1.500 -1.250"
  expect sight_of("F1 200 100 2", unit: :gon) == "0.000 -2.000 0.000"
}

test "a shot on the instrument's second face gives the same point" {
  expect sight_of("F1 210 240 2") == "0.866 1.500 -1.000"
}

test "the same angles give another place in D.MMSS, which has no sixtieth minute" {
  dig = Project { markers: wall_markers, log: "SETUP A\n{good_shots}F1 30.3000 120.1500 2.5" }
  expect places(dig.survey()) == ["D1/3 3.866 0.909 -0.256"]
  expect places(Project { ..dig, angle_unit: :dms }.survey()) == ["D1/3 3.861 0.904 -0.259"]
  log = dig.log.replace("30.3000", "30.6000")
  expect problems(Project { ..dig, log, angle_unit: :dms }.survey())
    == ["5: The horizontal angle has to be from 0 to 360, with minutes and seconds under 60."]
}

test "a bad shot says what's wrong with it" {
  expect sight_of("F1 30 120") == "The distance is missing."
  expect sight_of("F1 30 120 0") == "The distance has to be more than zero."
  expect sight_of("F1 30 120 1e300") == "The distance is over 10 km. It has to be in meters."
  expect sight_of("F1 380 120 2") == "The horizontal angle has to be from 0 to 360 degrees."
  expect sight_of("F1 30 120 2 rib") == "The rod height has to be a number, not “rib”."
  expect sight_of(",30,120,2") == "The point has no name."
}

test "a line that's aimed at a marker is its shot or a problem, however it's written" {
  name = each("M4", "WM 4", "STN 4", "Station:4", "stn", "setup bolt A", "Point 4")
  separator = each(" ", "   ", "\t", ",", ", ", ";")
  list = markers.read("{name},2,5,1")
  whole = field_log.read("SETUP A\n{[name, "270", "90", "3.08"].join(separator)}", :degrees, list)
  expect whole.map(setup => setup.shots.map(shot => (shot.point, shot.sight.rounded())))
    == [[(name, space.Position { east: -3.08, north: 0, height: 0 })]]

  damaged = each(["", "90", "3.08"], ["27O", "90", "3.08"], ["270", "90", ""], ["", "", "3.08"])
  setups = field_log.read("SETUP A\n{name}{separator}{damaged.join(separator)}", :degrees, list)
  expect setups.map(setup => (setup.shots.size, setup.problems.size)) == [(0, 1)]
}

fn label_in(line: Str, list: Str = "") -> Label? {
  field_log.read(line, :degrees, markers.read(list))[0].shots.first()?.label
}

test "a name that ends in one or two digits in brackets is a point, whatever spaces come first" {
  (digits, index) = each(("1", 1), ("02", 2), ("0", 0), ("99", 99))
  name = "F12{each("", " ", "   ", "\u{a0}")}({digits})"
  line = [name, "30", "120", "2.5", "0", "rib (1)"].join(each(" ", "\t", ",", "; "))
  expect label_in(line) == Label { number: "F12", index }
  expect field_log.read(line, :degrees, one_station)[0].shots[0].note == "rib (1)"
}

test "a point's bracket doesn't count as a word of its name" {
  number = each("UW 101", "UW 101 a", "#12")
  expect label_in("{number}{each("", " ")}(3),30,120,2.5") == Label { number, index: 3 }
}

test "any other name is a number of its own" {
  name = each(
    "F1",
    "F1.2",
    "F1(2026)",
    "F1(100)",
    "F1()",
    "F1(a)",
    "F1(-1)",
    "F1(+1)",
    "F1(1)a",
    "F1[1]",
    "F1(1",
    "(1)",
  )
  expect label_in("{name} 30 120 2.5 0 rib (1)") == Label { number: name }
}

test "a space before any other bracket still makes a line unreadable" {
  line = each("F1 (2026) 30 120 2.5", "F1 (1)30 120 2.5 1", "F1 30 (1) 2.5", "N (1) 270 90 3")
  expect label_in(line, list: "N 2 5 1") is none
}

test "a marker's name isn't a point, even if it ends in brackets" {
  name = each("M(1)", "M (1)")
  expect label_in("{name}{each(" 30 120 2.5", ",30,120,2.5")}", list: "{name},2,5,1")
    == Label { number: name }
}

const note_pieces: List<Text> = ["\"", "rib", "2", " ", ",", ";", "\t", "(1)", "é"]

// Returns every note of up to three pieces.
fn all_notes() -> List<Text> {
  pieces = note_pieces + [""]
  pieces.flat_map(a => pieces.flat_map(b => pieces.map(c => "{a}{b}{c}")))
}

test "a line has the name and figures that were written, whatever its note is" {
  (name, written) = each(
    ("F1", "F1"),
    ("F1", `"F1"`),
    ("F1(2)", `"F1(2)"`),
    ("STN 4", `"STN 4"`),
    (`2"`, `"2"""`),
    (`"a"b`, `"a"b`),
  )
  gap = each(" ", "\t", ",", ", ", " ; ")
  for note in all_notes() {
    shots = field_log.read(
      [written, "90", "90", "2", "1", note].join(gap),
      :degrees,
      one_station,
    )[0].shots
    expect shots.map(shot => (shot.point, shot.sight.rounded()))
      == [(name, space.Position { east: 2, north: 0, height: -1 })]
    expect markers.read([written, "1", "2", "3", note].join(gap)).get(name)?.at
      == Vector { east: 1.0, north: 2.0, height: 3.0 }
  }
}

test "a name whose quote is left open is unreadable, whatever its note is" {
  gap = each(" ", "\t", ",", ", ", " ; ")
  for note in all_notes() {
    setup = field_log.read([`"F1`, "90", "90", "2", "1", note].join(gap), :degrees, one_station)[0]
    expect setup.shots.is_empty() and setup.problems.size == 1
  }
}

test "a quote in a note doesn't part a point from its find" {
  points = [
    `"F1(1)",36.8699,90,1,1.15,femur`,
    `"F1(2)",36.8699,90,1.2,1.3,femur`,
    `"F1(3)",36.8699,90,1.4,1.45,2" chip`,
  ]
  survey = survey_of(good_shots + points.join("\n"))
  expect places(survey) == ["C2/4 2.960 1.280 -0.300"]
  expect survey.convert([])[0].finds.map(it => (it.group.name(), it.group.note()))
    == [("F1", `femur; 2" chip`)]
}

test "a quote in a note doesn't hide a repeated number, or a bad marker shot" {
  expect fates_in("{good_shots}\"F2\", 30, 120, 2.5\n\"F2\", 30, 120, 2.4, 0, \"rib\"")
    == ["F2 repeated", "F2 repeated"]
  expect verdicts_in("{good_shots}F1,35,120,2.5\n\"N\",275,90,3,0,2\" bolt") == [:too_much_error]
}

// This is one of README.md's known limits.
test "a note that begins with a number gives the rod height, unless that has an empty column" {
  (line, place, note) = each(
    ("F1,30,120,2.5,,0.5 cm flake", "D1/3 3.875 0.917 -0.250", "0.5 cm flake"),
    ("F1 30 120 2.5 0.5 cm flake", "D1/8 3.875 0.917 -0.750", "cm flake"),
  )
  survey = survey_of("SETUP A\n{good_shots}{line}")
  expect places(survey) == [place] and survey.convert([])[0].finds[0].group.note() == note
}

test "only blanks, comments and titles are ignored" {
  expect is_ignored(columns.split(each("", " \t ", ",,,", "  # 1 2 3", "Point,Hz,V,SD")))
  expect is_ignored(columns.split(each("\u{feff}# 14 7 26", "\u{a0}# 30 120 2.5")))
  expect not is_ignored(columns.split(each("point 1 2 3", "STEUP morning", "#12 1 2 3")))
}
