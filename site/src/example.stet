// An invented dig, for a first visit. Its third setup has a bad marker shot, its fifth could see
// only two markers, and one find lies beyond the grid.
import ./grid { Grid }
import ./project { Project }

const marker_list: Str = embed "example_markers.txt"
const log: Str = embed "example_log.txt"

pub const bear_cave = Project {
  markers: marker_list,
  log,
  grid: Grid { west: 100, south: 200, datum: 50, columns: 6, rows: 4, layers: 8 },
}
