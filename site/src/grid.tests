// It straddles zero, where division that rounds toward zero would go wrong.
const trench = Grid {
  west: -1,
  south: 10,
  datum: 0.2,
  square_size: 0.5,
  columns: 4,
  rows: 3,
  layers: 5,
}

fn place(east: Meters, north: Meters, height: Meters) -> Text {
  cell = trench.locate(Position { east, north, height }) else return "outside"
  "{cell.square_name()}/{cell.layer_number()}"
}

test "a position on a line goes east, north and down" {
  expect place(-0.501, 10.499, 0.101) == "A1/1"
  expect place(-0.5, 10.499, 0.101) == "B1/1"
  expect place(-0.501, 10.5, 0.101) == "A2/1"
  expect place(-0.501, 10.499, 0.1) == "A1/2"
  expect place(0, 11, -0.1) == "C3/4"
}

test "the grid's own edges follow the same rule" {
  expect place(-1, 10, 0.2) == "A1/1" and place(0.999, 11.499, -0.299) == "D3/5"
  expect place(-1.001, 10, 0.2) == "outside" and place(1, 10, 0.2) == "outside"
  expect place(-1, 9.999, 0.2) == "outside" and place(-1, 11.5, 0.2) == "outside"
  expect place(-1, 10, 0.201) == "outside" and place(-1, 10, -0.3) == "outside"
}

test "clearance is to the nearest of a cell's six faces" {
  expect trench.clearance(Position { east: -0.503, north: 10.2, height: 0.15 }) == 0.003
  expect trench.clearance(Position { east: -0.7, north: 10.504, height: 0.15 }) == 0.004
  expect trench.clearance(Position { east: -0.7, north: 10.2, height: -0.095 }) == 0.005
}

test "every column has a name of its own" {
  expect [0, 25, 26, 27, 199].map(n => column_name(n)) == ["A", "Z", "AA", "AB", "GR"]
  expect Set.of(List.filled_by(200, n => column_name(n))).size == 200
}

test "a grid moves around positions by whole squares and layers" {
  positions = [
    Position { east: -3.2, north: 20, height: 7 },
    Position { east: -2, north: 20.4, height: 6.75 },
  ]
  expect trench.moved_around(positions)
    == Grid { ..trench, west: -3.5, south: 20, datum: 7, columns: 4, rows: 1, layers: 3 }
  expect trench.moved_around([positions[0], Position { east: 500, north: 0, height: 0 }]) is none
}
