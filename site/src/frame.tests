test "the plan makes room for a landmark beyond the grid" {
  frame = plan(Grid {}, [Vector { east: -5.0, north: 2.0 }], 800.0)
  expect frame.x.at(-5) == 30.0 and frame.x.at(5) == 770.0
  expect frame.y.at(4) == 102.0 and frame.y.at(0) == 398.0
}

test "labels thin out as bands narrow" {
  scale = Scale { origin: 0.0, start: 0.0, per_meter: -100.0 }
  expect scale.label_stride(1, 25.0) == 1 and scale.label_stride(0.1, 25.0) == 3
}
