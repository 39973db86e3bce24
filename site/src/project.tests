import ./chamber { wall_markers }
import ./register

// Positions are in tenths of a meter, so that every find is on a layer's boundary, and many are on
// a square's.
type Tenths = Int where 0 <= it < 40
data Spot { east: Tenths, north: Tenths, down: Tenths }
data Day { station: Spot, bearing: u8, finds: List<Spot> }

// Writes the line that an instrument would, without using any of the page's geometry.
fn logged(name: Str, day: Day, east: Int, north: Int, down: Int) -> Text {
  x = F64(east - day.station.east) / 10.0
  y = F64(north - day.station.north) / 10.0
  z = F64(day.station.down - down) / 10.0 - 1.55
  horizontal = (x.atan2(y).to_degrees() - 1.41 * F64(day.bearing)).floor_mod(360.0)
  "{name} {horizontal} {x.hypot(y).atan2(z).to_degrees()} {x.hypot(y).hypot(z)}\n"
}

test "a find's square and layer don't depend on where the instrument stood" (days: List<Day>) {
  var log = "", expected = List<Text>()
  for day in days {
    log.add("SETUP daily\n")
    for (name, east, north) in [("N", 20, 50), ("E", 50, 20), ("S", 20, -10)] {
      log.add(logged(name, day, east, north, -10))
    }

    for spot in day.finds {
      log.add(logged("F{expected.size}", day, spot.east, spot.north, spot.down))
      letter = ["A", "B", "C", "D"][spot.east / 10]
      expected.push("{letter}{spot.north / 10 + 1}/{spot.down + 1}")
    }
  }

  project = Project { markers: wall_markers, log, grid: Grid { layers: 40 } }
  entries = register.entries(project.survey().convert([]), project.grid)
  expect entries.map(entry => "{entry.square}/{entry.layer}") == expected
}
