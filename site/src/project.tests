import ./register
import ./space

// The claims say nothing of a call that panics.
test "the largest numbers that can be entered are converted without a panic" {
  far = each("1e8", "-1e8")
  list = each("A {far} {far} {far}\nB 0 0 0\nC 0 {far} 0", "A {far} 1e4 {far}\nB {far} -1e4 {far}")
  log = "A 0 90 1e4 1e4\nB 180 90 1e4 1e4\nF1 360 360 1e4 -1e4\nF2 0 0 5e-324"
  corner: space.Coordinate = each(-100_000_000, 100_000_000)
  step: grid.Step = each(0.001, 100)
  layout = Grid {
    west: corner,
    south: corner,
    datum: corner,
    square_size: step,
    layer_thickness: step,
    columns: 200,
    rows: 200,
    layers: 200,
  }

  limits = Limits { least_markers: 2, tolerance: 1_000_000_000_000, reach: 100 }
  outcomes = Project { markers: list, log, limits, grid: layout }.outcomes()
  expect outcomes[0].check.verdict == :accepted
  expect register.entries(outcomes, layout).size + register.held(outcomes, layout).size == 2
}

test "the longest axis that can be entered is measured without a panic" {
  list = "A 0 1e4 0\nB 0 -1e4 0\nC 1e4 0 0"
  log = "A 0 90 1e4\nB 180 90 1e4\nC 90 90 1e4\nF1(1) 0 0 1e4 -1e4\nF1(2) 0 180 1e4 1e4"
  entries = register.entries(Project { markers: list, log }.outcomes(), Grid {})
  expect entries.map(entry => entry.axis?.length) == [some(40_000)]
}
