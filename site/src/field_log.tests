import ./slips { with_each_slip }

const stations = markers.read("STN 4,2,5,1")

fn outline(log: Str) -> List<Text> {
  read(log, :degrees, stations).map(setup => {
    points = setup.shots.map(shot => "{shot.point}@{shot.line}").join(" ")
    "{setup.id.label()}@{setup.line}: {points}"
  })
}

fn sight_of(line: Str, unit: AngleUnit = :degrees) -> Text {
  setup = read(line, unit, stations)[0]
  if setup.problems.first() is some(problem) { return problem.message }
  at = setup.shots[0].sight.rounded()
  "{at.east} {at.north} {at.height}"
}

test "each shot goes to the setup above it" {
  log = "SETUP A\nM1 0 90 1\n\n# lunch\nF1 0 90 1\nstation,B,,,\nStn: C\nF2 0 90 1"
  expect outline(log) == ["A@1: M1@2 F1@5", "B@6: ", "C@7: F2@8"]
  expect outline("").is_empty()
}

test "setups that share a name, or have none, stay apart" {
  log = "F1 0 90 1\nSETUP\nSETUP A\nSETUP A"
  expect outline(log) == ["Unnamed@1: F1@1", "Unnamed (2)@2: ", "A@3: ", "A (2)@4: "]
}

test "the rest of a heading is its note" {
  heading = each("SETUP A 3 May, café", "SETUP,A,\"3 May, café\",,")
  expect read(heading, :degrees, stations)[0].note == "3 May, café"
}

// Joining two exported files leaves a byte order mark, and a word processor leaves no-break spaces.
test "an invisible character doesn't turn a heading into a find" {
  heading = each("\u{feff}SETUP 2 14 7 26", "SETUP\u{a0}2 14 7 26", "\u{a0}SETUP 2\u{a0}14 7 26")
  expect outline("SETUP 1\n{heading}\nF1 0 90 1") == ["1@1: ", "2@2: F1@3"]
}

test "a marker's name begins a shot if a reading follows it, and otherwise may be a heading" {
  log = "STN 4,,,\nSTN 4,0,90,1\nSTN 4 wet\nSTN 5,0,90,1"
  expect outline(log) == ["4@1: STN 4@2", "4 (2)@3: STN 5@4"]
}

test "a shot isn't taken for a heading while its marker's line is wrong" {
  list = markers.read(each("STN 4,2,5", "STN 4 2,5,1"))
  setups = read("SETUP A\n{each("STN 4,0,90,1", "STN 4 0 90 1")}", :degrees, list)
  expect setups.map(setup => setup.problems.size) == [1]
}

test "a row of titles in the marker list casts no doubt on a heading" {
  list = markers.read(each("Station name,East,North,Height", "Station name,X,Y,Z"))
  expect read("STATION A\nSTATION B", :degrees, list).map(setup => setup.id.name) == ["A", "B"]
}

test "a line that can't be read stays with its setup" {
  setups = read("SETUP A\nSETUP B\nSTEUP C\nF1 0 90 1", :degrees, stations)
  expect setups[0].problems.is_empty() and setups[1].problems.map(it => it.line) == [3]
}

test "angles and a distance become a displacement" {
  expect sight_of("F1 90 90 2") == "2.000 0.000 0.000"
  expect sight_of("F1 30 120 2") == "0.866 1.500 -1.000"
  expect sight_of("F1 30 120 2 0.25 a rib") == "0.866 1.500 -1.250"
  expect sight_of("F1 200 100 2", unit: :gon) == "0.000 -2.000 0.000"
}

test "a shot on the instrument's second face gives the same point" {
  expect sight_of("F1 210 240 2") == "0.866 1.500 -1.000"
}

test "a bad shot says what's wrong with it" {
  expect sight_of("F1 30 120") == "The distance is missing."
  expect sight_of("F1 30 120 0") == "The distance has to be more than zero."
  expect sight_of("F1 30 120 1e300") == "The distance is over 10 km. It has to be in meters."
  expect sight_of("F1 380 120 2") == "The horizontal angle has to be from 0 to 360 degrees."
  expect sight_of("F1 30 120 2 rib") == "The rod height has to be a number, not “rib”."
  expect sight_of(",30,120,2") == "The point has no name."
}

test "any text can be read" (text: Text, unit: AngleUnit) {
  expect read("SETUP {text}\n{text}", unit, stations).size >= 1
}

test "a file always starts a setup of its own" {
  expect with_file("SETUP A", "day 2.csv", "F1 0 90 1", stations)
    == "SETUP A\nSETUP day-2\nF1 0 90 1"
  expect with_file("SETUP A\n", "b.txt", "# wet\nSETUP B", stations) == "SETUP A\n# wet\nSETUP B"
  expect with_file("", "c.csv", "STN 4,0,90,1", stations) == "SETUP c\nSTN 4,0,90,1"
}

test "a line that's aimed at a marker is its shot or a problem, however it's written" {
  name = each("M4", "WM 4", "STN 4", "Station:4", "stn", "setup bolt A", "Point 4")
  separator = each(" ", "   ", "\t", ",", ", ", ";")
  list = markers.read("{name},2,5,1")
  whole = read("SETUP A\n{[name, "270", "90", "3.08"].join(separator)}", :degrees, list)
  expect whole.map(setup => setup.shots.map(shot => (shot.point, shot.sight.rounded())))
    == [[(name, space.Position { east: -3.08, north: 0, height: 0 })]]

  damaged = each(["", "90", "3.08"], ["27O", "90", "3.08"], ["270", "90", ""], ["", "", "3.08"])
  setups = read("SETUP A\n{name}{separator}{damaged.join(separator)}", :degrees, list)
  expect setups.map(setup => (setup.shots.size, setup.problems.size)) == [(0, 1)]
}

// Some instruments put the station in the first column, which makes every line a heading.
test "a season of headings with one name is read in good time" {
  log = "STN 1,F1,30,120,2.5\n".repeat(4800)
  setups = read(log, :degrees, markers.read("M4,2,5,1"))
  expect setups.size == 4800 and setups[4799].id.label() == "1 (4800)"
  expect read(log, :degrees, stations).map(setup => setup.problems.size) == [4800]
}

fn label_in(line: Str, list: Str = "") -> Label? {
  read(line, :degrees, markers.read(list))[0].shots.first()?.label
}

test "a name that ends in one or two digits in brackets is a point, whatever spaces come first" {
  (digits, index) = each(("1", 1), ("02", 2), ("0", 0), ("99", 99))
  name = "F12{each("", " ", "   ", "\u{a0}")}({digits})"
  line = [name, "30", "120", "2.5", "0", "rib (1)"].join(each(" ", "\t", ",", "; "))
  expect label_in(line) == Label { number: "F12", index }
  expect read(line, :degrees, stations)[0].shots[0].note == "rib (1)"
}

test "a point's bracket doesn't count as a word of its name" {
  number = each("UW 101", "UW 101 a", "#12")
  expect label_in("{number}{each("", " ")}(3),30,120,2.5") == Label { number, index: 3 }
}

test "any other name is a number of its own" {
  name = each(
    "F1",
    "F1.2",
    "F1(2026)",
    "F1(100)",
    "F1()",
    "F1(a)",
    "F1(-1)",
    "F1(+1)",
    "F1(1)a",
    "F1[1]",
    "F1(1",
    "(1)",
  )
  expect label_in("{name} 30 120 2.5 0 rib (1)") == Label { number: name }
}

test "a space before any other bracket still makes a line unreadable" {
  line = each("F1 (2026) 30 120 2.5", "F1 (1)30 120 2.5 1", "F1 30 (1) 2.5", "N (1) 270 90 3")
  expect label_in(line, list: "N 2 5 1") is none
}

test "a marker's name isn't a point, even if it ends in brackets" {
  name = each("M(1)", "M (1)")
  expect label_in("{name}{each(" 30 120 2.5", ",30,120,2.5")}", list: "{name},2,5,1")
    == Label { number: name }
}

const note_pieces: List<Text> = ["\"", "rib", "2", " ", ",", ";", "\t", "(1)", "é"]

// Returns every note of up to three pieces.
fn all_notes() -> List<Text> {
  pieces = note_pieces + [""]
  pieces.flat_map(a => pieces.flat_map(b => pieces.map(c => "{a}{b}{c}")))
}

test "a line has the name and figures that were written, whatever its note is" {
  (name, written) = each(
    ("F1", "F1"),
    ("F1", `"F1"`),
    ("F1(2)", `"F1(2)"`),
    ("STN 4", `"STN 4"`),
    (`2"`, `"2"""`),
    (`"a"b`, `"a"b`),
  )
  gap = each(" ", "\t", ",", ", ", " ; ")
  for note in all_notes() {
    shots = read([written, "90", "90", "2", "1", note].join(gap), :degrees, stations)[0].shots
    expect shots.map(shot => (shot.point, shot.sight.rounded()))
      == [(name, space.Position { east: 2, north: 0, height: -1 })]
    expect markers.read([written, "1", "2", "3", note].join(gap)).get(name)?.at
      == Vector { east: 1.0, north: 2.0, height: 3.0 }
  }
}

test "a name whose quote is left open is unreadable, whatever its note is" {
  gap = each(" ", "\t", ",", ", ", " ; ")
  for note in all_notes() {
    setup = read([`"F1`, "90", "90", "2", "1", note].join(gap), :degrees, stations)[0]
    expect setup.shots.is_empty() and setup.problems.size == 1
  }
}

test "a shot to a new name that begins as a marker's does is read, however it's written" {
  (word, list) = each(
    ("STN", "STN 4,2,5,1"),
    ("stn", "\u{feff}\"Stn A\";2;5;1"),
    ("Station", "M1 1 2 3\nSTATION:4 2 5 1"),
  )
  name = "{word} {each("5", "B", "5(2)")}"
  written = each(Text(name), "\"{name}\"", name.replace(" ", "  "), name.replace(" ", "\u{a0}"))
  (first_gap, gap) = each((" ", " "), (",", ","), ("\t", "\t"), ("; ", "; "), (" ", ","))
  if written.has('"') and first_gap != gap { return }
  line = "{written}{first_gap}{["90", "90", "2", "1", each("", "bolt, 2\" long")].join(gap)}"
  setups = read("SETUP A\n{line}", :degrees, markers.read(list))
  expect setups.map(setup => setup.shots.map(shot => (shot.point, shot.sight.rounded())))
    == [[(name, space.Position { east: 2, north: 0, height: -1 })]]
}

test "no slip after such a name makes its line a heading" {
  line = ["STN 5", "90.0", "90.0", "2.0"].join(each(" ", ",", ";", "\t"))
  slipped = each("", ",", "\t") + with_each_slip(line, 5, ["?", " oops "])
  setups = read("SETUP A\n{slipped}", :degrees, stations)
  expect setups.map(setup => setup.shots.size + setup.problems.size) == [1]
}

test "any other heading is still one" {
  (list, heading) = each(
    ("STN 4,2,5,1", "STN 9"),
    ("STN 4,2,5,1", "STN,9,,,"),
    ("STN 4,2,5,1", "STN 9 entrance ledge, 14 July"),
    ("STN 4,2,5,1", "STATION 9 14 7 2026"),
    ("STN 4,2,5,1", "SETUP 9 14 7 2026"),
    ("SETUP 4,2,5,1", "SETUP 9 14 7 2026"),
    ("STN4,2,5,1\nOld STN,1,2,3\n# STN 4,2,5,1", "STN 9 14 7 2026"),
    ("Station name,X,Y,Z", "STATION 9 14 7 2026"),
  )
  expect read(heading, :degrees, markers.read(list)).map(setup => setup.id.name) == ["9"]
}
