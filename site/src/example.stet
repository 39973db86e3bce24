// An invented dig, for a first visit. Its third setup has a bad marker shot, its fourth has no
// closing shot, its fifth could see only two markers, and one find lies beyond the grid.
import ./grid { Grid }
import ./project { Project }

const marker_list: Str = embed "example_markers.txt"
const log: Str = embed "example_log.txt"

// Earlier versions of the page may have saved the same log with no finds of several points, and
// before that with no closing shots either.
const earlier_log: Text = log.lines().filter(line => not line.has('(')).join("\n") + "\n"

const earliest_log: Text =
  earlier_log.lines().filter(line => not line.ends_with("closing shot")).join("\n") + "\n"

pub const bear_cave = Project {
  markers: marker_list,
  log,
  grid: Grid { west: 100, south: 200, datum: 50, columns: 6, rows: 4, layers: 8 },
}

pub fn is_in(project: Project) -> Bool {
  is_invented(project.log) and project.markers == bear_cave.markers
}

fn is_invented(text: Str) -> Bool {
  text == bear_cave.log or text == earlier_log or text == earliest_log
}

// Makes way for a file, since real shots mustn't be mixed with the invented ones.
pub fn cleared_from(was: Project) -> Project {
  claim result.markers != bear_cave.markers and result.log != bear_cave.log
  claim result.log != earlier_log and result.log != earliest_log
  claim if is_in(was) and was.grid == bear_cave.grid { result.grid == Grid {} }

  // Nothing that she entered is lost.
  claim result.angle_unit == was.angle_unit and result.limits == was.limits
  claim result.markers == was.markers or (was.markers == bear_cave.markers and result.markers == "")
  claim (result.log == was.log and result.excluded_shots == was.excluded_shots)
    or ((was.log == bear_cave.log or was.log == earlier_log or was.log == earliest_log)
      and result.log == "")
  claim result.grid == was.grid or (is_in(was) and was.grid == bear_cave.grid)

  var now = was
  if was.markers == bear_cave.markers { now.markers = "" }
  if is_invented(was.log) { (now.log, now.excluded_shots) = ("", []) }
  if is_in(was) and was.grid == bear_cave.grid { now.grid = Grid {} }
  now
}
