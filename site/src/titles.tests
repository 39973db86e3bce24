import ./digs { places, survey_of }
import ./marker_lists { ListLine }
import ./markers
import ./space { Vector }
import ./survey { Survey }

test "every marker is where its titles say, whatever else is in the list" (
  lines: List<ListLine>,
  style: u8,
) {
  var list = "", expected = List<Vector>(), is_north_first = false
  for line in lines {
    match line {
      :titles(titles) => {
        list.add(titles.cells)
        is_north_first = titles.is_north_first
      }
      :marker(east, north) => {
        pair = if is_north_first { "{north},{east}" } else { "{east},{north}" }
        list.add("M{expected.size},{pair},7,north,east")
        expected.push(Vector { east: F64(east), north: F64(north), height: 7.0 })
      }
      :comment => list.add("# Point,N,E,Z")
      :blank => list.add(",,,")
    }

    list.add("\n")
  }

  listed = markers.read(list.replace(",", [",", ";", "\t", " ", " , "][style % 5]))
  expect listed.usable().map(marker => marker.at) == expected
  expect listed.problems.is_empty()
}

const title_words: List<Text> = ["Name", "wall", "/", "East", "northern", "ID, name", "no; tag"]

test "titles set the order, however they're worded, quoted and separated" (
  picks: List<u8>,
  unit_words: u8,
) {
  first = (picks.map(pick => title_words[pick % 7]) + ["marker"]).join(" ")
  unit = " meters".repeat(unit_words % 6)
  for (gap, quote) in [(",", ""), (";", ""), ("\t", ""), (",", "\""), ("; ", "\""), (" ", "\"")] {
    // A title that has the separator in it needs quotes.
    if quote.is_empty() and first.contains(gap) { continue }
    for (second, third, east) in [("Northing", "Easting", 2.0), ("Easting", "Northing", 1.0)] {
      titles = [first, "{second}{unit}", "{third}{unit}", "Height"]
      row = titles.map(title => "{quote}{title}{quote}").join(gap)
      listed = markers.read("P,{third},{second},Z\n{row}\n{["M1", "1", "2", "3"].join(gap)}")
      expect listed.get("M1")?.at.east == east and listed.problems.is_empty()
    }
  }
}

test "the names' title may mention both axes" {
  expect markers.read("northern no; East marker,Easting,Northing,Height\nM1,1,2,3")
      .get("M1")?.at.east
    == 1.0
}

test "a bad coordinate is named by its title" {
  expect markers.read("Point,N,E,Z\nM1,x,2,3\nM2,1,,3").problems.map(problem => problem.message)
    == ["The northing has to be a number, not “x”.", "The easting is missing."]
}

test "a marker's bad line isn't taken for titles, even if it names both axes" {
  line = each("M1 north east corner", "N e 5 1", "Pin,2,,1,north wall,east end", "Pin north wall")
  listed = markers.read("{line}\nM2 1 2 3")
  expect listed.problems.map(problem => problem.line) == [1] and listed.north_first_count == 0
}

test "a marker's note isn't taken for titles, however it's punctuated" {
  note = each("north wall, east end", "x; north; east", `"north" "east"`, "x\tN\tE")
  line = [each("Pin", `"Pin"`), "2.5", "1.5", "0.5", note].join(each(" ", ", ", "; ", "\t"))
  expect markers.read(line).usable().map(marker => marker.name) == ["Pin"]
}

test "a note doesn't turn a marker that has no coordinates yet into titles" {
  (gap, blank) = each((",", ""), (";", "?"), ("\t", "-"), (" ", "?"))
  (name, note) = (each("N", "Pin"), each("", "east wall", "x, north wall, east end", "north east"))
  listed = markers.read(each("", ",") + [name, blank, blank, blank, note].join(gap))
  expect listed.is_in_doubt(name) and listed.problems.size == 1
}

const along_wall = "A,3,1,1\nB,3,2,1\nC,3,3,1\n"
const wall_log = "SETUP A\nA 315 90 1.4142\nB 0 90 1\nC 45 90 1.4142\nF1 120 135 1.5\n"

test "markers along one wall don't mirror a find if they're titled north first" {
  list =
    "{each("Point,Northing,Easting,Height", "Pt,n,e,z", "Point,N (m),E (m),Z (m)")}\n{along_wall}"
  expect places(survey_of(wall_log, list: list)) == ["C2/1 2.919 1.470 -0.061"]

  longer = "{list}Point,East,North,Height\nD,4,3,1"
  expect places(survey_of("{wall_log}D 63.4349 90 2.2361", list: longer))
    == ["C2/1 2.919 1.470 -0.061"]
}

test "markers are east first under other titles, or none" {
  list = "{each("Point,X,Y,Z\n", "")}{along_wall}"
  expect places(survey_of(wall_log, list: list)) == ["E3/1 4.530 2.919 -0.061"]
}

test "a long first title doesn't mirror a find" {
  first = each("Name of wall marker", "Point ID / name", "Wall marker ID number")
  quote = each("", "\"")
  titles = [first, "Northing", "Easting", "Height"].map(title => "{quote}{title}{quote}").join(",")
  survey = survey_of(wall_log, list: "{titles}\n{along_wall}".replace(",", each(",", ";")))
  expect places(survey) == ["C2/1 2.919 1.470 -0.061"]
  expect survey.markers.problems.is_empty() and survey.markers.north_first_count == 3
}

fn under_titles(words: Str) -> Survey {
  survey_of(wall_log, list: "Point,Northing,Easting,Height\n{words}\n{along_wall}")
}

test "a line of words under the titles is pointed out, and leaves their order in force" {
  survey = under_titles("Entrance bolts")
  expect survey.markers.problems.map(it => (it.line, it.message))
    == [(2, "The easting is missing.")]
  expect places(survey) == ["C2/1 2.919 1.470 -0.061"]
}

// The rest are among README.md's known limits.

test "a line of words that begins as the names' title does is a new row of titles" {
  survey = under_titles("Marker bolts of the entrance")
  expect survey.markers.problems.is_empty() and places(survey) == ["E3/1 4.530 2.919 -0.061"]
}

test "a caption that names north and then east is taken for titles" {
  listed = markers.read("Bolts on the north and east walls\n{along_wall}")
  expect listed.problems.is_empty() and listed.north_first_count == 3
}
