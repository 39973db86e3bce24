import ./field_log
import ./space { Coordinate }

test "markers are read, and found whatever their case" {
  markers = read("name,east,north,height\nM1,1.5,-2,3,by the drip\n\nM2 4 5 6")
  expect markers.problems.is_empty()
  expect markers.usable().map(marker => marker.name) == ["M1", "M2"]
  expect markers.get("m1")?.at == Vector { east: 1.5, north: -2.0, height: 3.0 }
  expect not markers.has("M3")
}

test "a marker with a bad line is still a marker, but has no position" {
  markers = read("M1 1 2 3\nM2 1 x 3\nM3 1 2\nM4 1e9 0 0")
  expect markers.problems == [
    Problem { line: 2, message: "The northing has to be a number, not “x”." },
    Problem { line: 3, message: "The height is missing." },
    Problem { line: 4, message: "The easting is too large." },
  ]
  expect markers.has("M2") and markers.get("M2") is none
}

test "a name that's listed twice is trusted neither time" {
  markers = read("M1 1 2 3\nm1 4 5 6")
  expect markers.problems.map(problem => problem.line) == [2]
  expect markers.has("M1") and markers.usable().is_empty()
}

table Titles  | cells: Str                               | is_north_first: Bool {
  northing    | "Point,Northing,Easting,Height"          | true
  letters     | "Pt,n,e,z"                               | true
  capitals    | "\u{feff}NAME,NORTH (m),EAST (m),H"      | true
  mixed       | "Point ID,N,easting,Elevation"           | true
  other_name  | "P,N,E,Z,D"                              | true
  no_name     | ",Northing,Easting,Height"               | true
  with_digits | "Point,Northing OSGB36,Easting OSGB36,Z" | true
  units       | "Point,N (m),E (m),Z (m)"                | true
  close_units | "P,n(m),e(m),z(m)"                       | true
  square_unit | "Point,N [m],Easting,Z [m]"              | true
  east_units  | "Station,E (m),N (m),Z (m)"              | false
  alike_units | "Name,Next (m),Elevation (m),Note"       | false
  easting     | "Point,East,North,Height"                | false
  other_east  | "Station,E,N,Z"                          | false
  with_errors | "Point,E,N,Z,East error,North error"     | false
  only_alike  | "Name,Next,Elevation,Note"               | false
  north_alone | "Point,Northing,Elevation,Z"             | false
  east_alone  | "Name,Easting,Y,Z"                       | false
  axes        | "Point,X,Y,Z"                            | false
}

type ListLine = titles(Titles) | marker(east: i8, north: i8) | comment | blank

test "every marker is where its titles say, whatever else is in the list" (
  lines: List<ListLine>,
  style: u8,
) {
  var list = "", expected = List<Vector>(), is_north_first = false
  for line in lines {
    match line {
      :titles(titles) => {
        list.add(titles.cells)
        is_north_first = titles.is_north_first
      }
      :marker(east, north) => {
        pair = if is_north_first { "{north},{east}" } else { "{east},{north}" }
        list.add("M{expected.size},{pair},7,north,east")
        expected.push(Vector { east: F64(east), north: F64(north), height: 7.0 })
      }
      :comment => list.add("# Point,N,E,Z")
      :blank => list.add(",,,")
    }

    list.add("\n")
  }

  markers = read(list.replace(",", [",", ";", "\t", " ", " , "][style % 5]))
  expect markers.usable().map(marker => marker.at) == expected
  expect markers.problems.is_empty()
}

const title_words: List<Text> = ["Name", "wall", "/", "East", "northern", "ID, name", "no; tag"]

test "titles set the order, however they're worded, quoted and separated" (
  picks: List<u8>,
  unit_words: u8,
) {
  first = (picks.map(pick => title_words[pick % 7]) + ["marker"]).join(" ")
  unit = " meters".repeat(unit_words % 6)
  for (gap, quote) in [(",", ""), (";", ""), ("\t", ""), (",", "\""), ("; ", "\""), (" ", "\"")] {
    // A title that has the separator in it needs quotes.
    if quote.is_empty() and first.contains(gap) { continue }
    for (second, third, east) in [("Northing", "Easting", 2.0), ("Easting", "Northing", 1.0)] {
      titles = [first, "{second}{unit}", "{third}{unit}", "Height"]
      row = titles.map(title => "{quote}{title}{quote}").join(gap)
      markers = read("P,{third},{second},Z\n{row}\n{["M1", "1", "2", "3"].join(gap)}")
      expect markers.get("M1")?.at.east == east and markers.problems.is_empty()
    }
  }
}

test "a marker's bad line isn't taken for titles, even if it names both axes" {
  line = each("M1 north east corner", "N e 5 1", "Pin,2,,1,north wall,east end", "Pin north wall")
  markers = read("{line}\nM2 1 2 3")
  expect markers.problems.map(problem => problem.line) == [1] and markers.north_first_count == 0
}

test "the names' title may mention both axes" {
  expect read("northern no; East marker,Easting,Northing,Height\nM1,1,2,3").get("M1")?.at.east
    == 1.0
}

test "a marker's note isn't taken for titles, however it's punctuated" {
  note = each("north wall, east end", "x; north; east", `"north" "east"`, "x\tN\tE")
  line = [each("Pin", `"Pin"`), "2.5", "1.5", "0.5", note].join(each(" ", ", ", "; ", "\t"))
  expect read(line).usable().map(marker => marker.name) == ["Pin"]
}

test "a note doesn't turn a marker that has no coordinates yet into titles" {
  (gap, blank) = each((",", ""), (";", "?"), ("\t", "-"), (" ", "?"))
  (name, note) = (each("N", "Pin"), each("", "east wall", "x, north wall, east end", "north east"))
  markers = read(each("", ",") + [name, blank, blank, blank, note].join(gap))
  expect markers.is_in_doubt(name) and markers.problems.size == 1
}

test "a bad coordinate is named by its title" {
  expect read("Point,N,E,Z\nM1,x,2,3\nM2,1,,3").problems.map(problem => problem.message)
    == ["The northing has to be a number, not “x”.", "The easting is missing."]
}

const bolt = Position { east: 6, north: 5, height: -0.25 }
const placing_shot = Figures { horizontal: 323.1301, zenith: 90.0, distance: 5.0, rod: -0.3 }

test "a new marker's line goes at the end, in the order that's in force there" {
  (list, added) = each(
    ("M1 1 2 3", "\nT1 6.000 5.000 -0.250"),
    ("M1,1,2,3\n\n", "T1 6.000 5.000 -0.250"),
    ("M1 1 2 3\n# P N E Z", "\nT1 6.000 5.000 -0.250"),
    ("P N E Z\nM1 1 2 3\n", "T1 5.000 6.000 -0.250"),
    ("M1 1 2 3\nP N E Z", "\nT1 5.000 6.000 -0.250"),
    ("P N E Z\nM1 1 2 3\nPoint X Y Z\n", "T1 6.000 5.000 -0.250"),
  )
  expect with_marker(list, "T1", bolt, placing_shot) == "{list}{added} from-shot:323.1301/90/5/-0.3"
}

test "a new marker's name is given separators or quotes only if it needs them" {
  (name, start) = each(
    ("#12", "#12 6.000 "),
    ("Target", "Target 6.000 "),
    (`2"`, `2" 6.000 `),
    ("Bolt 7", "Bolt 7,6.000,"),
    ("north east", "north east,6.000,"),
    ("#new", `"#new",6.000,`),
    ("T1, left", `"T1, left",6.000,`),
    (`T1;"a",b`, `"T1;""a"",b";6.000;`),
  )
  expect with_marker("", name, bolt, placing_shot)?.starts_with(start) == true
}

test "a marker isn't added if its name is taken, even by a bad line" {
  expect with_marker(each("t1 1 2 3", "T1 6 5 -0.25", "T1 1 2"), "T1", bolt, placing_shot) is none
}

test "a marker is added only as far out as the list can hold" {
  expect with_marker("", "T1", Position { ..bolt, north: -100_000_000 }, placing_shot) is not none
  expect with_marker("", "T1", Position { ..bolt, north: -100_000_000.001 }, placing_shot) is none
}

const name_pieces: List<Text> = [
  "T",
  "7",
  "é",
  " ",
  "\u{a0}",
  "\u{feff}",
  "\t",
  ",",
  ";",
  "\"",
  "#",
  "(",
  ")",
  "N",
  "east",
  "pt",
]

// The names that the log gives to shots that begin with this, quoted or not.
fn logged_names(start: Str) -> List<Text> {
  lines = [" ", ",", ";", "\t"].flat_map(
    gap => [Text(start), "\"{start.replace("\"", "\"\"")}\""].map(
      name => "{name}{gap}0{gap}90{gap}1"
    )
  )
  field_log.read(lines.join("\n"), :degrees, Markers {})
    .flat_map(setup => setup.shots.map(shot => shot.point))
}

test "any three pieces that the log takes for a name can be a marker's" {
  first = each(0..name_pieces.size)
  for second in name_pieces {
    for third in name_pieces {
      for name in logged_names("{name_pieces[first]}{second}{third}") {
        expect read(with_marker("", name, bolt, placing_shot) else "").usable().map(it => it.name)
          == [name]
      }
    }
  }
}

test "a new marker is read as it was given, and the rest of the list as it was" (
  lines: List<ListLine>,
  pieces: List<u8>,
  east: Coordinate,
  north: Coordinate,
  height: Coordinate,
  logged: (i32, i32, i32, i8),
) {
  origin = Figures {
    horizontal: F64(logged.0) / 7.0,
    zenith: F64(logged.1) / 1e4,
    distance: F64(logged.2) * 1e-12,
    rod: F64(logged.3),
  }

  list = lines
    .map(line => match line {
      :titles(titles) => Text(titles.cells)
      :marker(number, figure) => "M{number} {figure} 2 {if figure < 0 { "oops" } else { "3" }}"
      :comment => "# Point,N,E,Z"
      :blank => ""
    })
    .join("\n")
  (was, at) = (read(list), Position { east, north, height })
  for name in logged_names(pieces.map(piece => name_pieces[piece % 16]).join("")) {
    longer = with_marker(list, name, at, origin) else panic("“{name}” was refused")
    (now, count) = (read(longer), was.usable().size)
    expect longer.lines()[..longer.lines().size - 1] == list.lines()
    expect now.problems == was.problems and now.usable()[..count] == was.usable()
    expect now.usable()[count..].map(it => (it.name, it.at.rounded(), it.placed_by))
      == [(name, at, some(origin))]
  }
}

test "a bolt's origin is read from anywhere in its note, and only if it's whole" {
  line = each(
    "T1 6 5 1 from-shot:323.1301/90/5/-0.3",
    "T1,6,5,1,by the drip,from-shot:323.1301/90.0/5/-0.30,wet,,",
    "T1 6 5 1 (from-shot:323.1301/90/5/-0.3), by the drip",
    "T1;6;5;1;from-shot:323,1301/90/5/-0,3",
  )
  expect read(line).get("T1")?.placed_by == placing_shot
  note = each("", "323.1301/90/5/-0.3", "from-shot:323.1301/90/5", "from-shot:x/90/5/-0.3")
  expect read("T1 6 5 1 {note}").usable().map(marker => marker.placed_by) == [none]
}
