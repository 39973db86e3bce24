import ./chamber { good_shots, wall_markers }
import ./project { Project }

const trench = Grid { datum: 0.5 }

fn outcomes_of(log: Str) -> List<Outcome> {
  Project { markers: wall_markers, log, grid: trench }.survey().convert([])
}

test "the file has a row for each released find, and for no other" {
  log = "SETUP A\n{good_shots}F1 30 120 2.5 0 rib, left\nF2 0 90 1 1.3 =1+1\nSETUP B\nF3 30 120 2"
  rows = csv.rows(to_csv(entries(outcomes_of(log), trench)), ',')
  expect rows.map(row => row.join("|")) == [
    "find|square|layer|east_m|north_m|height_m|depth_m|setup|setup_worst_miss_mm|near_edge|log_line|note|unclosed",
    "F1|D1|8|3.875|0.917|-0.250|0.750|A|0.0|no|5|rib, left|yes",
    "F2|D3|9|3.000|2.000|-0.300|0.800|A|0.0|yes|6|'=1+1|yes",
  ]
}

test "a find is near an edge if it's within its setup's worst miss of one" {
  // The shot to N is 8 mm low, which raises the station 2 mm and leaves a miss of 6.
  log = "{good_shots}N 270 90 3 0.008\nF1 45 90 1 1.008\nF2 45 90 1 1.009"
  register = entries(outcomes_of(log), trench)
  expect register.map(it => "{it.depth} {it.setup_miss} {it.is_near_edge}")
    == ["0.506 6.0 true", "0.507 6.0 false"]
}

test "each held find says why" {
  log =
    "{good_shots}A 0 90 1\nB 0 90 1 2\nC 0 90 4\nD 90 90 4\nF 180 90 4\nG 270 90 4\nH 270 90 3\n"
  expect held(outcomes_of(log + "I 0 90 1 1\nJ 0 90 1 1\nSETUP B\nJ 0 90 1"), trench)
      .map(it => it.reason)
    == [
      "It's above the datum, at E 3.000, N 2.000, H 1.000",
      "It's below the last layer, at E 3.000, N 2.000, H -1.000",
      "It's east of the grid, at E 6.000, N 2.000, H 1.000",
      "It's south of the grid, at E 2.000, N -2.000, H 1.000",
      "It's west of the grid, at E -2.000, N 2.000, H 1.000",
      "It's north of the grid, at E 2.000, N 6.000, H 1.000",
      "It lands on marker N, so its name may be mistyped",
      "Its number is in the log more than once",
      "Its setup has too few markers",
    ]
}
