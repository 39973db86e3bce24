// The second stage, which checks each setup against the wall markers.
import ./field_log { Setup, SetupId }
import ./fit { Pose, Tie }
import ./markers { Marker, Markers }
import ./space { Millimeters, Position, Vector }

// Markers that are closer than this in plan can fit perfectly, and still leave the direction loose.
pub const least_spread_meters = 0.5

// It takes two markers to fix a direction.
pub type MarkerCount = Int where it >= 2
pub type Tolerance = Millimeters where it > 0

pub data Limits { least_markers: MarkerCount = 3, tolerance: Tolerance = 10 }

// A shot is known by what it measured and not by its line, so that an exclusion stays with it as
// the log is edited. `repeat` tells identical shots apart.
pub data ShotId { setup: SetupId, marker: Text, sight: Position, repeat: Int }

pub data MarkerShot {
  id: ShotId,
  key line: Size,
  marker: Marker,
  sight: Vector,
  is_used: Bool = true,
}

pub fn MarkerShot.tie(self) -> Tie { Tie { sight: @sight, target: @marker.at } }

pub table Verdict   | label: Str {
  accepted          | "Accepted"
  unreadable_lines  | "Unreadable lines"
  too_few_markers   | "Too few markers"
  markers_too_close | "Markers too close"
  too_much_error    | "Too much error"
}

// `pose` is none if the shots that are used can't fix one.
pub data Check { setup: Setup, shots: List<MarkerShot>, pose: Pose?, verdict: Verdict }

pub fn Check.used(self) -> List<MarkerShot> { @shots.filter(shot => shot.is_used) }

pub fn Check.worst_miss(self) -> Millimeters? {
  pose = try @pose
  @used().map(shot => pose.miss(shot.tie())).max()
}

// Where the instrument stood, if the fit can be trusted.
pub fn Check.station(self) -> Vector? {
  if @verdict == :accepted { @pose?.station } else { none }
}

// What it takes for a setup to release its finds.
pub spec fn Check.meets(self, limits: Limits) -> Bool {
  pose = @pose else return false
  @setup.problems.is_empty()
    and Set.of(@used().map(shot => shot.marker.name)).size >= limits.least_markers
    and every shot in @shots {
      not shot.is_used or pose.miss(shot.tie()) <= limits.tolerance
    }
}

pub fn check_setup(setup: Setup, markers: Markers, limits: Limits, excluded: [ShotId]) -> Check {
  claim every shot in result.shots {
    shot.id.setup == setup.id and shot.is_used == not excluded.has(shot.id)
  }

  shots = marker_shots(setup, markers)
  judge(setup, shots.map(shot => MarkerShot { ..shot, is_used: not excluded.has(shot.id) }), limits)
}

fn marker_shots(setup: Setup, markers: Markers) -> List<MarkerShot> {
  claim every shot in result { shot.id.setup == setup.id }

  var found = List<MarkerShot>()
  for shot in setup.shots {
    marker = markers.get(shot.point) else continue
    sight = shot.sight.rounded()
    repeat = found.count(other => other.id.marker == marker.name and other.id.sight == sight)
    id = ShotId { setup: setup.id, marker: marker.name, sight, repeat }
    found.push(MarkerShot { id, line: shot.line, marker, sight: shot.sight })
  }

  found
}

pub fn judge(setup: Setup, shots: [MarkerShot], limits: Limits) -> Check {
  claim (result.verdict == :accepted) == result.meets(limits)

  // However the limits are set, no number of shots at a single marker can pass.
  claim if result.verdict == :accepted {
    any a in shots {
      any b in shots { a.is_used and b.is_used and are_apart(a.marker, b.marker) }
    }
  }

  used = shots.filter(shot => shot.is_used)
  pose = pose_from(used)

  // A line that can't be read may be a marker shot that would fail, or the next setup's heading.
  verdict = if setup.problems.is_empty() {
    verdict_on(used, pose, limits)
  } else {
    Verdict.unreadable_lines
  }

  Check { setup, shots, pose, verdict }
}

fn pose_from(used: [MarkerShot]) -> Pose? {
  if not used.any(a => used.any(b => are_apart(a.marker, b.marker))) { return none }
  fit.best_pose(used.map(shot => shot.tie()))
}

fn are_apart(a: Marker, b: Marker) -> Bool {
  a.name != b.name and a.at.minus(b.at).plan_length() >= least_spread_meters
}

fn verdict_on(used: [MarkerShot], fitted: Pose?, limits: Limits) -> Verdict {
  if count_markers(used) < limits.least_markers { return :too_few_markers }
  pose = fitted else return :markers_too_close
  if used.any(shot => pose.miss(shot.tie()) > limits.tolerance) { return :too_much_error }
  :accepted
}

pub fn count_markers(shots: [MarkerShot]) -> Size {
  Set.of(shots.map(shot => shot.marker.name)).size
}

// Returns the exclusions, with one shot taken out of use or put back.
pub fn with_shot_used(excluded: [ShotId], shot: ShotId, is_used: Bool) -> List<ShotId> {
  claim every id: ShotId {
    result.has(id) == if id == shot { not is_used } else { excluded.has(id) }
  }

  var others = excluded.filter(other => other != shot)
  if not is_used { others.push(shot) }
  others
}
