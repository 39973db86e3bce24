// Where the site's meters fall in the drawings.
import ./grid { Grid }
import ./space { Meters, Vector }

const shortest_plan = 330.0
const plan_margin = 30.0

// Maps one of the site's axes to one of a drawing's, on which `origin` is drawn at `start`.
pub data Scale { origin: F64, start: F64, per_meter: F64 }

pub fn Scale.at(self, meters: Meters) -> F64 { @exactly_at(F64(meters)) }

pub fn Scale.exactly_at(self, meters: F64) -> F64 {
  (@start + (meters - @origin) * @per_meter).round_to(2)
}

pub data Frame { width: F64, height: F64, x: Scale, y: Scale }

// Centers the grid and the landmarks, with north up and the same scale each way.
pub fn plan(grid: Grid, landmarks: [Vector], width: F64) -> Frame {
  var west = F64(grid.west), east = F64(grid.east())
  var south = F64(grid.south), north = F64(grid.north())
  for point in landmarks {
    (west, east) = (min(west, point.east), max(east, point.east))
    (south, north) = (min(south, point.north), max(north, point.north))
  }

  height = max(width * 5.0 / 8.0, shortest_plan)
  per_meter =
    min((width - 2.0 * plan_margin) / (east - west), (height - 2.0 * plan_margin) / (north - south))
  Frame {
    width,
    height,
    x: Scale { origin: (west + east) / 2.0, start: width / 2.0, per_meter },
    y: Scale { origin: (south + north) / 2.0, start: height / 2.0, per_meter: -per_meter },
  }
}

// Returns how many bands to step between labels, so that each label gets `room`.
pub fn Scale.label_stride(self, band: Meters, room: F64) -> Int {
  (room / (F64(band) * @per_meter.abs())).ceil().to_int_clamped(1, 1000)
}

// Runs from pale yellow at the top, through red, to violet at the bottom.
pub fn layer_hue(layer_number: Int, grid: Grid) -> Int {
  418 - 150 * (layer_number - 1) / max(grid.layers - 1, 1)
}
