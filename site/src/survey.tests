import ./chamber { bad_shot, good_shots, wall_markers }
import ./project { Project }
import ./slips { shifts, with_each_slip }

fn survey_of(log: Str, list: Str = wall_markers) -> Survey {
  Project { markers: list, log }.survey()
}

fn fates(log: Str, excluded: [ShotId] = []) -> List<Text> {
  survey_of(log).convert(excluded).flat_map(outcome => outcome.finds).map(find => {
    fate = match find.fate {
      :released(_, cell, _) => "{cell.square_name()}/{cell.layer_number()}"
      :setup_held => "held"
      :repeated_name => "repeated"
      :misnumbered => "misnumbered"
      :on_marker(name, _) => "on {name}"
      :outside_grid(_) => "outside"
      :beyond_reach(_, _, _) => "too far"
    }

    "{find.group.name()} {fate}"
  })
}

test "a find is placed from its setup" {
  find = survey_of(good_shots + "F1 30 120 2.5").convert([])[0].finds[0]
  at = Position { east: 3.875, north: 0.917, height: -0.25 }
  expect find.fate == :released(at, Cell { column: 3, row: 0, layer: 2 }, [at])
}

test "only the setups that pass release their finds" {
  log = "SETUP A\n{good_shots}F1 30 120 2.5\nSETUP B\n{good_shots}{bad_shot}F2 30 120 2.5\n"
  expect fates(log + "SETUP C\nE 0 90 3\nS 90 90 3\nF3 30 120 2.5")
    == ["F1 D1/3", "F2 held", "F3 held"]
}

test "a corner goes to the same square and layer from either side" {
  from_west = "SETUP A\n{good_shots}F1 0 90 1 1.3\n"

  // This one stands at east 5, north 5, and its zero faces south.
  from_north = "SETUP B\nE 0 90 3\nN 90 90 3\nW 63.434949 90 6.708204\nF2 33.690068 90 3.605551 1.3"
  expect fates(from_west + from_north) == ["F1 D3/4", "F2 D3/4"]
}

test "a find outside the grid, or on a marker, is held back" {
  expect fates(good_shots + "F1 0 90 1\nNN 270 90 3.01") == ["F1 outside", "NN on N"]
}

test "a number that's used twice is never released, even if one use is in a held setup" {
  expect fates(good_shots + "F1 30 120 2.5\nf1 0 120 2.5") == ["F1 repeated", "f1 repeated"]
  expect fates(good_shots + "F1 30 120 2.5\nSETUP B\nF1 0 120 2.5") == ["F1 repeated", "F1 held"]
}

test "excluding a shot leaves alone a twin setup with the same name and readings" {
  setup = "SETUP A\n{good_shots}{bad_shot}"
  log = "{setup}F1 30 120 2.5\n{setup}F2 30 120 2.5"
  second_bad_shot = survey_of(log).convert([])[1].check.shots[3].id
  expect fates(log, excluded: [second_bad_shot]) == ["F1 held", "F2 D1/3"]
}

test "a bad shot holds its setup, even if its marker is named like a heading" {
  name = each("STN 4", "Station:4", "stn")
  log = "SETUP A\n{good_shots}F1 30 120 2.5\n{name},270,90,3.08"
  outcomes = survey_of(log, list: "{wall_markers}{name},2,5,1").convert([])
  expect outcomes.map(outcome => outcome.check.verdict) == [:too_much_error]
}

test "a find is released once it's over 2 cm from a marker" {
  list = wall_markers + "Pin 3 2 -0.5"
  finds = survey_of(
    good_shots + "F1 0 90 1.019 1.5\nF2 0 90 1.021 1.5\nF3 0 90 1 1.521",
    list: list,
  ).convert([])[0].finds
  expect finds.map(find => find.is_released()) == [false, true, true]
}

test "numbers that are only alike aren't repeats" {
  log = ["F1", "F1a", "F10", "F01"].map(name => "{name} 30 120 2.5\n").join("")
  expect fates(good_shots + log) == ["F1 D1/3", "F1a D1/3", "F10 D1/3", "F01 D1/3"]
}

test "an exclusion outlasts a new setup above its own, even one with the same name" {
  log = "SETUP A\n{good_shots}{bad_shot}F1 30 120 2.5"
  excluded = [survey_of(log).convert([])[0].check.shots[3].id]
  expect fates("SETUP B\n{log}", excluded: excluded) == ["F1 D1/3"]
  expect fates("SETUP A\n{log}", excluded: excluded) == ["F1 D1/3"]
}

test "a slip in the marker list doesn't release a setup that has a bad shot" {
  list = wall_markers.replace("N 2 5 1", each("N 2 5 1\nN 2 5 1", "N 2 5 l", "N 2,0 5 1"))
  outcome = survey_of("{good_shots}F1 30 120 2.5\n{bad_shot}", list: list).convert([])[0]
  expect outcome.finds.map(find => (find.group.name(), find.fate)) == [("F1", :setup_held)]
}

test "a slip after a marker's name holds the setups that use that marker, and no other" {
  line = ["N", "2.0", "5.0", "1.0"].join(each(" ", ",", ";", "\t"))
  slipped = with_each_slip(line, 2, ["\nN "])
  log = "SETUP A\n{good_shots}F1 30 120 2.5\n{bad_shot}SETUP B\n{good_shots}F2 30 120 2.5"
  outcomes = survey_of(log, list: wall_markers.replace("N 2 5 1", slipped)).convert([])
  expect outcomes.map(outcome => outcome.finds.map(find => find.is_released())) == [[false], [true]]
}

test "a bad shot holds its setup, even if there's a space in its marker's name" {
  shot = each("STN 4 270 90 3.08", "WM 4 270 90 3.08", "STN 4,,90,3.08")
  list = "{wall_markers}STN 4,2,5,1\nWM 4,2,5,1"
  outcomes = survey_of("{good_shots}F1 30 120 2.5\n{shot}", list: list).convert([])
  expect outcomes.map(outcome => outcome.finds.map(find => find.fate)) == [[:setup_held]]
}

test "the limits on distances fall in the same place, wherever the site's origin is" {
  origin = space.Meters.units(each(0, 4_500_000_000) + each(0..300) * 7)
  apart: space.Meters = each(0.499, 0.5)
  beyond: space.Meters = each(0.02, 0.021)
  list = "A 0 {origin} 0\nB 0 {origin + apart} 0\nC 0 {origin} 1"
  log = "A 0 90 1\nB 0 90 {apart + 1}\nC 0 90 1 -1\nF1 0 90 {beyond + 1}"
  fate = survey_of(log, list: list).convert([])[0].finds[0].fate
  expect (fate is :setup_held) == (apart < 0.5)
  expect (fate is :on_marker(_, _)) == (apart == 0.5 and beyond == 0.02)
}

const along_wall = "A,3,1,1\nB,3,2,1\nC,3,3,1\n"
const wall_log = "SETUP A\nA 315 90 1.4142\nB 0 90 1\nC 45 90 1.4142\nF1 120 135 1.5\n"

fn places(survey: Survey) -> List<Text> {
  survey.convert([]).flat_map(outcome => outcome.finds).filter_map(find => {
    :released(at, cell, _) = find.fate else return none
    some("{cell.square_name()}/{cell.layer_number()} {at.east} {at.north} {at.height}")
  })
}

test "markers along one wall don't mirror a find if they're titled north first" {
  list =
    "{each("Point,Northing,Easting,Height", "Pt,n,e,z", "Point,N (m),E (m),Z (m)")}\n{along_wall}"
  expect places(survey_of(wall_log, list: list)) == ["C2/1 2.919 1.470 -0.061"]

  longer = "{list}Point,East,North,Height\nD,4,3,1"
  expect places(survey_of("{wall_log}D 63.4349 90 2.2361", list: longer))
    == ["C2/1 2.919 1.470 -0.061"]
}

test "markers are east first under other titles, or none" {
  list = "{each("Point,X,Y,Z\n", "")}{along_wall}"
  expect places(survey_of(wall_log, list: list)) == ["E3/1 4.530 2.919 -0.061"]
}

test "a number is held back if an unreadable line has it too" {
  log = "SETUP A\n{good_shots}F1 30 120 2.5\nSETUP B\n{good_shots}f1 40 120 oops"
  expect survey_of(log).convert([]).map(outcome => outcome.check.verdict)
    == [:accepted, :unreadable_lines]
  expect fates(log) == ["F1 repeated"]
  expect fates(log.replace("f1", "F2")) == ["F1 D1/3"]
}

test "no slip after a number releases the other find that has it, or holds any else" {
  line = ["f1", "40.0", "120.0", "2.5"].join(each(" ", ",", ";", "\t"))
  slipped = with_each_slip(line, 3, ["\n"])
  log = "SETUP A\n{good_shots}F1 30 120 2.5\nF10 30 120 2.5\nSETUP B\n{good_shots}{slipped}"
  expect fates(log)[..2] == ["F1 repeated", "F10 D1/3"]
}

test "an unreadable line uses the whole of a number that has a space in it" {
  log = "{good_shots}UW 12,30,120,2.5\nUW 13,30,120,2.5\nF1 30 120 2.5\nSETUP B\nF1 b,40,120,oops\n"
  expect fates(log + each("uw 12,40,120,oops", "UW 12 40,5 120 2.5"))
    == ["UW 12 repeated", "UW 13 D1/3", "F1 D1/3"]
}

fn verdicts(log: Str, list: Str = wall_markers) -> List<checks.Verdict> {
  survey_of(log, list: list).convert([]).map(outcome => outcome.check.verdict)
}

test "a quote in a note doesn't part a point from its find" {
  points = [
    `"F1(1)",36.8699,90,1,1.15,femur`,
    `"F1(2)",36.8699,90,1.2,1.3,femur`,
    `"F1(3)",36.8699,90,1.4,1.45,2" chip`,
  ]
  survey = survey_of(good_shots + points.join("\n"))
  expect places(survey) == ["C2/4 2.960 1.280 -0.300"]
  expect survey.convert([])[0].finds.map(it => (it.group.name(), it.group.note()))
    == [("F1", `femur; 2" chip`)]
}

test "a quote in a note doesn't hide a repeated number, or a bad marker shot" {
  expect fates("{good_shots}\"F2\", 30, 120, 2.5\n\"F2\", 30, 120, 2.4, 0, \"rib\"")
    == ["F2 repeated", "F2 repeated"]
  expect verdicts("{good_shots}F1,35,120,2.5\n\"N\",275,90,3,0,2\" bolt") == [:too_much_error]
}

test "a long first title doesn't mirror a find" {
  first = each("Name of wall marker", "Point ID / name", "Wall marker ID number")
  quote = each("", "\"")
  titles = [first, "Northing", "Easting", "Height"].map(title => "{quote}{title}{quote}").join(",")
  survey = survey_of(wall_log, list: "{titles}\n{along_wall}".replace(",", each(",", ";")))
  expect places(survey) == ["C2/1 2.919 1.470 -0.061"]
  expect survey.markers.problems.is_empty() and survey.markers.north_first_count == 3
}

test "a marker whose line is shifted, or has a stray sign, holds the setup that shoots it" {
  list = wall_markers.replace("N 2 5 1", each(",N,2,5,1", "\tN 2 5 1", "N ?, 5, 1", "N 2 5 oops"))
  outcome = survey_of("{good_shots}F1 35 120 2.5\nN 275 90 3", list: list).convert([])[0]
  expect outcome.check.verdict == :unreadable_lines
  expect outcome.finds.map(find => (find.group.name(), find.fate)) == [("F1", :setup_held)]
}

test "a number is held back if a shifted line has it too" {
  expect fates("SETUP A\n{good_shots}F1 30 120 2.5\nSETUP B\n\tF1 40 120 2.5") == ["F1 repeated"]
}

test "whatever separators come first, a marker's line holds just the setups that shoot it" {
  name = each("N", "BM 4", "STN 4", "Big wall bolt")
  line = [each(Text(name), "\"{name}\""), "2", "5", "1"].join(each(" ", ",", ";", "\t"))
  log = "SETUP A\n{good_shots}{name},275,90,3\nSETUP B\n{good_shots}N2 30 120 2.5"
  for shift in shifts() {
    list = wall_markers.replace("N 2 5 1", "{shift}{line}")
    expect verdicts(log, list: list) == [:unreadable_lines, :accepted]
  }
}

test "whatever signs follow its name, a bad marker line holds just the setups that shoot it" {
  name = each("N", "BM A", "STN 4", "Big wall bolt")
  signs = "{each("", " ")}{each("?", "??", "-", "*", ":", "=2", "…", "? ?", "\"")}"
  line = [name + signs, "5", "oops"].join(each(", ", ";", "\t"))
  list = wall_markers.replace("N 2 5 1", each("", ",") + line)
  log = "SETUP A\n{good_shots}{name},275,90,3\nSETUP B\n{good_shots}N2 30 120 2.5"
  expect verdicts(log, list: list) == [:unreadable_lines, :accepted]
}

test "any bad line with a marker's name makes that marker listed twice" {
  bad = each("N 2 5 oops", ",N,2,5,1", "\tN 2 5 1", "N ?, 5, 1")
  list = each("{bad}\n{wall_markers}", "{wall_markers}{bad}")
  expect verdicts("{good_shots}N 270 90 3", list: list) == [:unreadable_lines]
}

test "whatever separators come first, a line of the log holds just the find that has its number" {
  (number, name) = each(
    ("F1", "f1"),
    ("F1", `"F1"`),
    ("F1", `"F1`),
    ("F1", "F1 (2)"),
    ("F1", "F1 ?"),
    ("UW 12", "UW 12"),
  )
  line = [name, "40", "120", "2.5"].join(each(" ", ",", ";", "\t"))
  log = "{good_shots}{number},30,120,2.5\nF10 30 120 2.5\nSETUP B\n{good_shots}"
  for shift in shifts() {
    expect fates("{log}{shift}{line}") == ["{number} repeated", "F10 D1/3"]
    expect verdicts("{log}{shift}{line}") == [:accepted, :unreadable_lines]
  }
}

test "whatever separators come first, a shot to a marker isn't taken for a heading" {
  name = each("STN 4", "SETUP 4", "stn")
  line = [name, "275", "90", "3"].join(each(" ", ",", ";", "\t"))
  for shift in shifts() {
    expect verdicts("{good_shots}{shift}{line}", list: "{wall_markers}{name},2,5,1")
      == [:unreadable_lines]
  }
}

const stations = "STN 1,2,5,1\nSTN 2,5,2,1\nSTN 3,2,-1,1\nSTN 4,-1,2,1"
const station_shots = "SETUP A\nSTN 2,0,90,3\nSTN 3,90,90,3\nSTN 4,180,90,3\nF1,35,120,2.5\n"

test "a shot to a new bolt named STN 5 is a find, and doesn't cut its setup in two" {
  log = "{station_shots}{each("STN 5,328.1301,90,5", "STN 5 328.1301 90 5")}\nSTN 1,275,90,3"
  knocked = survey_of(log, list: stations).convert([])
  expect knocked.map(outcome => outcome.check.verdict) == [:too_much_error]
  expect knocked[0].finds.map(find => (find.group.name(), find.fate))
    == [("F1", :setup_held), ("STN 5", :setup_held)]

  steady = survey_of(log.replace("275", "270"), list: stations).convert([])
  expect steady.map(outcome => outcome.check.verdict) == [:accepted]
  expect steady[0].finds[1].marker_at == Position { east: 6.246, north: 4.64, height: 1 }
}

test "STN still begins a setup if no figures follow, or no marker is named so" {
  expect verdicts("{station_shots}STN 9", list: stations) == [:accepted, :too_few_markers]
  expect verdicts("{good_shots}STN 5 14 7 2026") == [:accepted, :too_few_markers]
}

test "one bolt that's listed under two names counts as one marker" {
  list = "{wall_markers}E2 5 2 1"
  log = "SETUP A\nE 0 90 3\nE2 0 90 3\nS 90 90 3\nF1 30 120 2.5\n"
  check = survey_of(log, list: list).convert([])[0].check
  expect check.verdict == :too_few_markers and checks.count_markers(check.used()) == 2
  expect places(survey_of("{log}W 180 90 3", list: list)) == ["D1/3 3.875 0.917 -0.250"]
  expect verdicts("{log}W 180 90 3\nE2 0 90 3.08", list: list) == [:too_much_error]
}

test "markers are one only if all three coordinates are equal, however they're written" {
  (second, verdict) = each(
    ("-0 1.0 0e0", checks.Verdict.too_few_markers),
    ("0.0001 1 0", :accepted),
    ("0 1.0001 0", :accepted),
    ("0 1 0.0001", :accepted),
  )
  expect verdicts("A 0 90 1\nB 0 90 1\nC 0 90 2", list: "A 0 1 0\nB {second}\nC 0 2 0") == [verdict]
}
