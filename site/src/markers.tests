import ./field_log
import ./marker_lists { ListLine }
import ./space { Coordinate }

test "markers are read, and found whatever their case" {
  markers = read("name,east,north,height\nM1,1.5,-2,3,by the drip\n\nM2 4 5 6")
  expect markers.problems.is_empty()
  expect markers.usable().map(marker => marker.name) == ["M1", "M2"]
  expect markers.get("m1")?.at == Vector { east: 1.5, north: -2.0, height: 3.0 }
  expect not markers.has("M3")
}

// This is one of README.md's known limits.
test "a marker's name of two words needs quotes or a separator" {
  expect read("BM 4 2 5 1").get("BM")?.at == Vector { east: 4.0, north: 2.0, height: 5.0 }
  expect read(each(`"BM 4" 2 5 1`, "BM 4,2,5,1")).get("BM 4")?.at
    == Vector { east: 2.0, north: 5.0, height: 1.0 }
}

test "a marker with a bad line is still a marker, but has no position" {
  markers = read("M1 1 2 3\nM2 1 x 3\nM3 1 2\nM4 1e9 0 0")
  expect markers.problems == [
    Problem { line: 2, message: "The northing has to be a number, not “x”." },
    Problem { line: 3, message: "The height is missing." },
    Problem { line: 4, message: "The easting is too large." },
  ]
  expect markers.has("M2") and markers.get("M2") is none
}

test "a name that's listed twice is trusted neither time" {
  markers = read("M1 1 2 3\nm1 4 5 6")
  expect markers.problems.map(problem => problem.line) == [2]
  expect markers.has("M1") and markers.usable().is_empty()
}

const bolt = Position { east: 6, north: 5, height: -0.25 }
const placing_shot = Measurement { horizontal: 323.1301, zenith: 90.0, distance: 5.0, rod: -0.3 }

fn offer_of(name: Str, at: Position = bolt) -> Offer { Offer { name, at, placed_by: placing_shot } }

test "a new marker's line goes at the end, in the order that's in force there" {
  (list, added) = each(
    ("M1 1 2 3", "\nT1 6.000 5.000 -0.250"),
    ("M1,1,2,3\n\n", "T1 6.000 5.000 -0.250"),
    ("M1 1 2 3\n# P N E Z", "\nT1 6.000 5.000 -0.250"),
    ("P N E Z\nM1 1 2 3\n", "T1 5.000 6.000 -0.250"),
    ("M1 1 2 3\nP N E Z", "\nT1 5.000 6.000 -0.250"),
    ("P N E Z\nM1 1 2 3\nPoint X Y Z\n", "T1 6.000 5.000 -0.250"),
  )
  expect with_marker(list, offer_of("T1")) == "{list}{added} from-shot:323.1301/90/5/-0.3"
}

test "a new marker's name is given separators or quotes only if it needs them" {
  (name, start) = each(
    ("#12", "#12 6.000 "),
    ("Target", "Target 6.000 "),
    (`2"`, `2" 6.000 `),
    ("Bolt 7", "Bolt 7,6.000,"),
    ("north east", "north east,6.000,"),
    ("#new", `"#new",6.000,`),
    ("T1, left", `"T1, left",6.000,`),
    (`T1;"a",b`, `"T1;""a"",b";6.000;`),
  )
  expect with_marker("", offer_of(name))?.starts_with(start) == true
}

test "a marker isn't added if its name is taken, even by a bad line" {
  expect with_marker(each("t1 1 2 3", "T1 6 5 -0.25", "T1 1 2"), offer_of("T1")) is none
}

test "a marker is added only as far out as the list can hold" {
  expect with_marker("", offer_of("T1", at: Position { ..bolt, north: -100_000_000 })) is not none
  expect with_marker("", offer_of("T1", at: Position { ..bolt, north: -100_000_000.001 })) is none
}

const name_pieces: List<Text> = [
  "T",
  "7",
  "é",
  " ",
  "\u{a0}",
  "\u{feff}",
  "\t",
  ",",
  ";",
  "\"",
  "#",
  "(",
  ")",
  "N",
  "east",
  "pt",
]

// The names that the log gives to shots that begin with this, quoted or not.
fn logged_names(start: Str) -> List<Text> {
  lines = [" ", ",", ";", "\t"].flat_map(
    gap => [Text(start), "\"{start.replace("\"", "\"\"")}\""].map(
      name => "{name}{gap}0{gap}90{gap}1"
    )
  )
  field_log.read(lines.join("\n"), :degrees, Markers {})
    .flat_map(setup => setup.shots.map(shot => shot.point))
}

test "any three pieces that the log takes for a name can be a marker's" {
  first = each(0..name_pieces.size)
  for second in name_pieces {
    for third in name_pieces {
      for name in logged_names("{name_pieces[first]}{second}{third}") {
        expect read(with_marker("", offer_of(name)) else "").usable().map(it => it.name) == [name]
      }
    }
  }
}

test "a new marker is read as it was given, and the rest of the list as it was" (
  lines: List<ListLine>,
  pieces: List<u8>,
  east: Coordinate,
  north: Coordinate,
  height: Coordinate,
  logged: (i32, i32, i32, i8),
) {
  origin = Measurement {
    horizontal: F64(logged.0) / 7.0,
    zenith: F64(logged.1) / 1e4,
    distance: F64(logged.2) * 1e-12,
    rod: F64(logged.3),
  }

  list = lines
    .map(line => match line {
      :titles(titles) => Text(titles.cells)
      :marker(number, figure) => "M{number} {figure} 2 {if figure < 0 { "oops" } else { "3" }}"
      :comment => "# Point,N,E,Z"
      :blank => ""
    })
    .join("\n")
  (was, at) = (read(list), Position { east, north, height })
  for name in logged_names(pieces.map(piece => name_pieces[piece % 16]).join("")) {
    longer =
      with_marker(list, Offer { name, at, placed_by: origin }) else panic("“{name}” was refused")
    (now, count) = (read(longer), was.usable().size)
    expect longer.lines()[..longer.lines().size - 1] == list.lines()
    expect now.problems == was.problems and now.usable()[..count] == was.usable()
    expect now.usable()[count..].map(it => (it.name, it.at.rounded(), it.placed_by))
      == [(name, at, some(origin))]
  }
}

test "a bolt's origin is read from anywhere in its note, and only if it's whole" {
  line = each(
    "T1 6 5 1 from-shot:323.1301/90/5/-0.3",
    "T1,6,5,1,by the drip,from-shot:323.1301/90.0/5/-0.30,wet,,",
    "T1 6 5 1 (from-shot:323.1301/90/5/-0.3), by the drip",
    "T1;6;5;1;from-shot:323,1301/90/5/-0,3",
  )
  expect read(line).get("T1")?.placed_by == placing_shot
  note = each("", "323.1301/90/5/-0.3", "from-shot:323.1301/90/5", "from-shot:x/90/5/-0.3")
  expect read("T1 6 5 1 {note}").usable().map(marker => marker.placed_by) == [none]
}
