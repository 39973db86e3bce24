test "markers are read, and found whatever their case" {
  markers = read("name,east,north,height\nM1,1.5,-2,3,by the drip\n\nM2 4 5 6")
  expect markers.problems.is_empty()
  expect markers.usable().map(marker => marker.name) == ["M1", "M2"]
  expect markers.get("m1")?.at == Vector { east: 1.5, north: -2.0, height: 3.0 }
  expect not markers.has("M3")
}

test "a marker with a bad line is still a marker, but has no position" {
  markers = read("M1 1 2 3\nM2 1 x 3\nM3 1 2\nM4 1e9 0 0")
  expect markers.problems == [
    Problem { line: 2, message: "The northing has to be a number, not “x”." },
    Problem { line: 3, message: "The height is missing." },
    Problem { line: 4, message: "The easting is too large." },
  ]
  expect markers.has("M2") and markers.get("M2") is none
}

test "a name that's listed twice is trusted neither time" {
  markers = read("M1 1 2 3\nm1 4 5 6")
  expect markers.problems.map(problem => problem.line) == [2]
  expect markers.has("M1") and markers.usable().is_empty()
}

table Titles  | cells: Str                               | is_north_first: Bool {
  northing    | "Point,Northing,Easting,Height"          | true
  letters     | "Pt,n,e,z"                               | true
  capitals    | "\u{feff}NAME,NORTH (m),EAST (m),H"      | true
  mixed       | "Point ID,N,easting,Elevation"           | true
  other_name  | "P,N,E,Z,D"                              | true
  no_name     | ",Northing,Easting,Height"               | true
  with_digits | "Point,Northing OSGB36,Easting OSGB36,Z" | true
  units       | "Point,N (m),E (m),Z (m)"                | true
  close_units | "P,n(m),e(m),z(m)"                       | true
  square_unit | "Point,N [m],Easting,Z [m]"              | true
  east_units  | "Station,E (m),N (m),Z (m)"              | false
  alike_units | "Name,Next (m),Elevation (m),Note"       | false
  easting     | "Point,East,North,Height"                | false
  other_east  | "Station,E,N,Z"                          | false
  with_errors | "Point,E,N,Z,East error,North error"     | false
  only_alike  | "Name,Next,Elevation,Note"               | false
  north_alone | "Point,Northing,Elevation,Z"             | false
  east_alone  | "Name,Easting,Y,Z"                       | false
  axes        | "Point,X,Y,Z"                            | false
}

type ListLine = titles(Titles) | marker(east: i8, north: i8) | comment | blank

test "every marker is where its titles say, whatever else is in the list" (
  lines: List<ListLine>,
  style: u8,
) {
  var list = "", expected = List<Vector>(), is_north_first = false
  for line in lines {
    match line {
      :titles(titles) => {
        list.add(titles.cells)
        is_north_first = titles.is_north_first
      }
      :marker(east, north) => {
        pair = if is_north_first { "{north},{east}" } else { "{east},{north}" }
        list.add("M{expected.size},{pair},7,north,east")
        expected.push(Vector { east: F64(east), north: F64(north), height: 7.0 })
      }
      :comment => list.add("# Point,N,E,Z")
      :blank => list.add(",,,")
    }

    list.add("\n")
  }

  markers = read(list.replace(",", [",", ";", "\t", " ", " , "][style % 5]))
  expect markers.usable().map(marker => marker.at) == expected
  expect markers.problems.is_empty()
}

test "a marker's bad line isn't taken for titles, even if it names both axes" {
  line = each("M1 north east corner", "N e 5 1", "Pin,2,,1,north wall,east end", "Pin north wall")
  markers = read("{line}\nM2 1 2 3")
  expect markers.problems.map(problem => problem.line) == [1] and markers.north_first_count == 0
}

test "a bad coordinate is named by its title" {
  expect read("Point,N,E,Z\nM1,x,2,3\nM2,1,,3").problems.map(problem => problem.message)
    == ["The northing has to be a number, not “x”.", "The easting is missing."]
}
