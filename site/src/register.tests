import ./chamber {
  close_markers, close_shots, femur, good_shots, main_chamber, other_bolts, passage, skull, tiny,
  upright, wall_markers,
}
import ./project { Project }

const trench = Grid { datum: 0.5 }

fn outcomes_of(log: Str) -> List<Outcome> {
  Project { markers: wall_markers, log, grid: trench }.survey().convert([])
}

test "the file has a row for each released find, and for no other" {
  log = "SETUP A\n{good_shots}F1 30 120 2.5 0 rib, left\nF2 0 90 1 1.3 =1+1\nSETUP B\nF3 30 120 2"
  rows = csv.rows(to_csv(entries(outcomes_of(log), trench)), ',')
  expect rows.map(row => row.join("|")) == [
    "find|square|layer|east_m|north_m|height_m|depth_m|setup|setup_worst_miss_mm|near_edge|log_line|note|unclosed|points|length_m|bearing_deg|plunge_deg|spans",
    "F1|D1|8|3.875|0.917|-0.250|0.750|A|0.0|no|5|rib, left|yes|1||||no",
    "F2|D3|9|3.000|2.000|-0.300|0.800|A|0.0|yes|6|'=1+1|yes|1||||no",
  ]
}

test "a find is near an edge if it's within its setup's worst miss of one" {
  // The shot to N is 8 mm low, which raises the station 2 mm and leaves a miss of 6.
  log = "{good_shots}N 270 90 3 0.008\nF1 45 90 1 1.008\nF2 45 90 1 1.009"
  register = entries(outcomes_of(log), trench)
  expect register.map(it => "{it.depth} {it.setup_miss} {it.is_near_edge}")
    == ["0.506 6.0 true", "0.507 6.0 false"]
}

test "each held find says why" {
  log =
    "{good_shots}A 0 90 1\nB 0 90 1 2\nC 0 90 4\nD 90 90 4\nF 180 90 4\nG 270 90 4\nH 270 90 3\n"
  expect held(outcomes_of(log + "I 0 90 1 1\nJ 0 90 1 1\nSETUP B\nJ 0 90 1"), trench)
      .map(it => it.reason)
    == [
      "It's above the datum, at E 3.000, N 2.000, H 1.000",
      "It's below the last layer, at E 3.000, N 2.000, H -1.000",
      "It's east of the grid, at E 6.000, N 2.000, H 1.000",
      "It's south of the grid, at E 2.000, N -2.000, H 1.000",
      "It's west of the grid, at E -2.000, N 2.000, H 1.000",
      "It's north of the grid, at E 2.000, N 6.000, H 1.000",
      "It lands on marker N, so its name may be mistyped",
      "Its number is in the log more than once",
      "Its setup has too few markers",
    ]
}

fn entries_of(finds: Str) -> List<Entry> {
  entries(
    Project { markers: wall_markers, log: "SETUP A\n{good_shots}{finds}" }.outcomes(),
    Grid {},
  )
}

fn rows_of(file: Str) -> List<Text> { csv.rows(file, ',')[1..].map(row => row.join(",")) }

fn lie_of(entry: Entry) -> Text {
  row = csv.rows(to_csv([entry]), ',')[1]
  (row[..6] + row[14..]).join(",")
}

test "a long bone has one row, whichever end is shot first or numbered first" {
  log = each(
    femur,
    femur.lines().reversed().join("\n"),
    "F1(2) 36.8699 90 1 1.15 femur\nF1(1) 36.8699 90 1.4 1.45",
  )
  expect rows_of(to_csv(entries_of(log)))
    == ["F1,C2,4,2.960,1.280,-0.300,0.300,A,0.0,yes,5,femur,yes,2,0.500,126.9,36.9,yes"]
}

test "a bone that dips the other way has the opposite bearing" {
  expect entries_of("F1(1) 36.8699 90 1 1.45 femur\nF1(2) 36.8699 90 1.4 1.15").map(lie_of)
    == ["F1,C2,4,2.960,1.280,-0.300,0.500,306.9,36.9,yes"]
}

test "a level, an upright and a tiny find give just what applies" {
  level = "F2(1) 323.1301 90 1.5 1.25\nF2(2) 323.1301 90 1.3 1.25\n"
  expect entries_of(level + upright + tiny).map(lie_of) == [
    "F2,D3,3,3.120,2.840,-0.250,0.200,53.1,0.0,no",
    "F3,D1,3,3.600,0.800,-0.235,0.051,,90.0,no",
    "F4,D1,3,3.600,0.800,-0.219,0.019,,,no",
  ]
  expect entries_of(tiny.replace("1.229", "1.23")).map(lie_of)
    == ["F4,D1,3,3.600,0.800,-0.220,0.020,,90.0,no"]
}

test "a skull's row comes where its first shot does" {
  expect rows_of(to_csv(entries_of(skull))) == [
    "F5,C3,3,2.600,2.567,-0.260,0.260,A,0.0,no,5,skull; jaw,yes,3,0.539,21.8,0.0,no",
    "F6,D1,3,3.875,0.917,-0.250,0.250,A,0.0,no,6,,no,1,,,,no",
  ]
}

test "a find spans if a point is outside the grid, or only in another square or layer" {
  expect entries_of("F7(1) 323.1301 90 3 1.25\nF7(2) 323.1301 90 3.5 1.25").map(lie_of)
    == ["F7,E4,3,4.600,3.950,-0.250,0.500,53.1,0.0,yes"]
  log = "{close_shots}F1(1) 90 90 0.3 1.25\nF1(2) 135 90 0.70711 1.25"
  expect entries(Project { markers: close_markers, log }.outcomes(), Grid {}).map(lie_of)
    == ["F1,A2,3,0.400,1.750,-0.250,0.539,158.2,0.0,yes"]
  expect ["1.299", "1.3"].map(rod => entries_of("F1(1) 30 90 1 1.2\nF1(2) 30 90 1 {rod}")[0].spans)
    == [false, true]
}

test "a bearing and a plunge are in degrees, whatever the log's unit" {
  log = "E 0 100 3\nS 100 100 3\nW 200 100 3\nF1(1) 40.9666 100 1 1.15\nF1(2) 40.9666 100 1.4 1.45"
  expect entries(Project { markers: wall_markers, log, angle_unit: :gon }.outcomes(), Grid {})
      .map(lie_of)
    == ["F1,C2,4,2.960,1.280,-0.300,0.500,126.9,36.9,yes"]
}

test "the points file lists each find's points, in register and then point order" {
  expect csv.rows(points_to_csv(entries_of(femur)), ',').map(row => row.join(",")) == [
    "find,point,east_m,north_m,height_m,log_line",
    "F1,1,2.800,1.400,-0.150,5",
    "F1,2,3.120,1.160,-0.450,6",
  ]
  expect rows_of(points_to_csv(entries_of(skull))) == [
    "F5,1,2.400,2.300,-0.250,7",
    "F5,2,2.800,2.600,-0.280,9",
    "F5,3,2.600,2.800,-0.250,5",
    "F6,1,3.875,0.917,-0.250,6",
  ]
}

test "a released find's point is exported even if it's outside the grid, and a held find's never is" {
  first = "F7(1) 323.1301 90 3 1.25\n"
  expect rows_of(points_to_csv(entries_of("{first}F7(2) 323.1301 90 3.5 1.25")))
    == ["F7,1,4.400,3.800,-0.250,5", "F7,2,4.800,4.100,-0.250,6"]
  register = entries_of(first + each("F7(2) 323.1301 90 3.7 1.25", "F7(2) 270 90 3"))
  expect rows_of(to_csv(register)).is_empty() and rows_of(points_to_csv(register)).is_empty()
}

fn offers(project: Project) -> List<Text> {
  held(project.outcomes(), project.grid).map(row => {
    Offer { name, at, .. } = row.offer else return row.find
    "{name} {at.east} {at.north} {at.height}"
  })
}

test "a bolt is offered as a marker only from a setup that's accepted" {
  expect offers(Project { markers: wall_markers, log: main_chamber + passage })
    == ["T1 6.000 5.000 1.000", "T1", "F2"]
}

test "a find isn't offered as a marker if it's beyond reach, lands on one or has brackets" {
  expect offers(Project { markers: wall_markers, log: main_chamber + other_bolts })
    == ["T1 6.000 5.000 1.000", "T2 23.000 2.000 1.250", "T3", "T4", "T5", "T6"]
}

test "each row of a repeated name is judged on its own shot" {
  shots = "T 0 90 1 1.2\nt 0 90 21.001\nT 270 90 3.02\nt 270 90 3.0205\nT(1) 0 90 1 1.2"
  expect offers(Project { markers: wall_markers, log: good_shots + shots })
    == ["T 3.000 2.000 -0.200", "t", "T", "t 2.000 5.021 1.000", "T"]
}
