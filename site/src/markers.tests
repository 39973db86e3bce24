test "markers are read, and found whatever their case" {
  markers = read("name,east,north,height\nM1,1.5,-2,3,by the drip\n\nM2 4 5 6")
  expect markers.problems.is_empty()
  expect markers.usable().map(marker => marker.name) == ["M1", "M2"]
  expect markers.get("m1")?.at == Vector { east: 1.5, north: -2.0, height: 3.0 }
  expect not markers.has("M3")
}

test "a marker with a bad line is still a marker, but has no position" {
  markers = read("M1 1 2 3\nM2 1 x 3\nM3 1 2\nM4 1e9 0 0")
  expect markers.problems == [
    Problem { line: 2, message: "The northing has to be a number, not “x”." },
    Problem { line: 3, message: "The height is missing." },
    Problem { line: 4, message: "The easting is too large." },
  ]
  expect markers.has("M2") and markers.get("M2") is none
}

test "a name that's listed twice is trusted neither time" {
  markers = read("M1 1 2 3\nm1 4 5 6")
  expect markers.problems.map(problem => problem.line) == [2]
  expect markers.has("M1") and markers.usable().is_empty()
}
