import ./chamber { bad_shot, good_shots, one_station, wall_markers }
import ./digs { places, problems, survey_of, verdicts_in }
import ./field_log
import ./markers
import ./slips { shifts, with_each_slip }
import ./space { Position }

// A shot to a marker that's named as a heading could be.

test "a bad shot holds its setup, even if its marker is named like a heading" {
  name = each("STN 4", "Station:4", "stn")
  log = "SETUP A\n{good_shots}F1 30 120 2.5\n{name},270,90,3.08"
  outcomes = survey_of(log, list: "{wall_markers}{name},2,5,1").convert([])
  expect outcomes.map(outcome => outcome.check.verdict) == [:too_much_error]
}

test "a bad shot holds its setup, even if there's a space in its marker's name" {
  shot = each("STN 4 270 90 3.08", "WM 4 270 90 3.08", "STN 4,,90,3.08")
  list = "{wall_markers}STN 4,2,5,1\nWM 4,2,5,1"
  outcomes = survey_of("{good_shots}F1 30 120 2.5\n{shot}", list: list).convert([])
  expect outcomes.map(outcome => outcome.finds.map(find => find.fate)) == [[:setup_held]]
}

test "whatever separators come first, a shot to a marker isn't taken for a heading" {
  name = each("STN 4", "SETUP 4", "stn")
  line = [name, "275", "90", "3"].join(each(" ", ",", ";", "\t"))
  for shift in shifts() {
    expect verdicts_in("{good_shots}{shift}{line}", list: "{wall_markers}{name},2,5,1")
      == [:unreadable_lines]
  }
}

test "a shot isn't taken for a heading while its marker's line is wrong" {
  list = markers.read(each("STN 4,2,5", "STN 4 2,5,1"))
  setups = field_log.read("SETUP A\n{each("STN 4,0,90,1", "STN 4 0 90 1")}", :degrees, list)
  expect setups.map(setup => setup.problems.size) == [1]
}

test "a row of titles in the marker list casts no doubt on a heading" {
  list = markers.read(each("Station name,East,North,Height", "Station name,X,Y,Z"))
  expect field_log.read("STATION A\nSTATION B", :degrees, list).map(setup => setup.id.name)
    == ["A", "B"]
}

// A shot to a new station, which isn't a marker yet.

const four_stations = "STN 1,2,5,1\nSTN 2,5,2,1\nSTN 3,2,-1,1\nSTN 4,-1,2,1"
const opening_shots = "SETUP A\nSTN 2,0,90,3\nSTN 3,90,90,3\nSTN 4,180,90,3\n"
const station_shots = "{opening_shots}F1,35,120,2.5\n"

test "a shot to a new bolt named STN 5 is a find, and doesn't cut its setup in two" {
  log = "{station_shots}{each("STN 5,328.1301,90,5", "STN 5 328.1301 90 5")}\nSTN 1,275,90,3"
  knocked = survey_of(log, list: four_stations).convert([])
  expect knocked.map(outcome => outcome.check.verdict) == [:too_much_error]
  expect knocked[0].finds.map(find => (find.group.name(), find.fate))
    == [("F1", :setup_held), ("STN 5", :setup_held)]

  steady = survey_of(log.replace("275", "270"), list: four_stations).convert([])
  expect steady.map(outcome => outcome.check.verdict) == [:accepted]
  expect steady[0].finds[1].offer?.at == Position { east: 6.246, north: 4.64, height: 1 }
}

test "a new station's name may be in two columns, or have a colon or a point's brackets" {
  (lines, name, points, place) = each(
    ("STN,5,30,120,2.5", "STN 5", 1, "D1/3 3.875 0.917 -0.250"),
    ("STN:5 30 120 2.5", "STN:5", 1, "D1/3 3.875 0.917 -0.250"),
    (
      "STN 5 (1) 36.8699 90 1 1.15\nSTN 5 (2) 36.8699 90 1.4 1.45",
      "STN 5",
      2,
      "C2/4 2.960 1.280 -0.300",
    ),
  )
  survey = survey_of(opening_shots + lines, list: four_stations)
  [outcome] = survey.convert([]) else panic("there's one setup")
  expect outcome.finds.map(find => (find.group.name(), find.group.points.size)) == [(name, points)]
  expect places(survey) == [place]
}

test "a date after a new station's name makes an unreadable line, and not a heading" {
  survey = survey_of("{opening_shots}STN 9 14 July", list: four_stations)
  expect survey.setups.size == 1
  expect problems(survey) == ["5: The zenith angle has to be a number, not “July”."]
}

test "STN still begins a setup if no figures follow, or no marker is named so" {
  expect verdicts_in("{station_shots}STN 9", list: four_stations) == [:accepted, :too_few_markers]
  expect verdicts_in("{good_shots}STN 5 14 7 2026") == [:accepted, :too_few_markers]
}

test "a shot to a new name that begins as a marker's does is read, however it's written" {
  (word, list) = each(
    ("STN", "STN 4,2,5,1"),
    ("stn", "\u{feff}\"Stn A\";2;5;1"),
    ("Station", "M1 1 2 3\nSTATION:4 2 5 1"),
  )
  name = "{word} {each("5", "B", "5(2)")}"
  written = each(Text(name), "\"{name}\"", name.replace(" ", "  "), name.replace(" ", "\u{a0}"))
  (first_gap, gap) = each((" ", " "), (",", ","), ("\t", "\t"), ("; ", "; "), (" ", ","))
  if written.has('"') and first_gap != gap { return }
  line = "{written}{first_gap}{["90", "90", "2", "1", each("", "bolt, 2\" long")].join(gap)}"
  setups = field_log.read("SETUP A\n{line}", :degrees, markers.read(list))
  expect setups.map(setup => setup.shots.map(shot => (shot.point, shot.sight.rounded())))
    == [[(name, Position { east: 2, north: 0, height: -1 })]]
}

test "no slip after such a name makes its line a heading" {
  line = ["STN 5", "90.0", "90.0", "2.0"].join(each(" ", ",", ";", "\t"))
  slipped = each("", ",", "\t") + with_each_slip(line, 5, ["?", " oops "])
  setups = field_log.read("SETUP A\n{slipped}", :degrees, one_station)
  expect setups.map(setup => setup.shots.size + setup.problems.size) == [1]
}

test "any other heading is still one" {
  (list, heading) = each(
    ("STN 4,2,5,1", "STN 9"),
    ("STN 4,2,5,1", "STN,9,,,"),
    ("STN 4,2,5,1", "STN 9 entrance ledge, 14 July"),
    ("STN 4,2,5,1", "STATION 9 14 7 2026"),
    ("STN 4,2,5,1", "SETUP 9 14 7 2026"),
    ("SETUP 4,2,5,1", "SETUP 9 14 7 2026"),
    ("STN4,2,5,1\nOld STN,1,2,3\n# STN 4,2,5,1", "STN 9 14 7 2026"),
    ("Station name,X,Y,Z", "STATION 9 14 7 2026"),
  )
  expect field_log.read(heading, :degrees, markers.read(list)).map(setup => setup.id.name) == ["9"]
}
