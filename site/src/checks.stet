// The second stage, which checks each setup against the wall markers.
import ./field_log { Setup, Shot }
import ./fit { Pose, Tie }
import ./markers { Marker, Markers }
import ./space { Millimeters, Position, Vector }

// Markers that are closer than this in plan can fit perfectly, and still leave the direction loose.
pub const least_spread: Millimeters = 500

// It takes two markers to fix a direction.
pub type MarkerCount = Int where it >= 2
pub type Tolerance = Millimeters where it > 0

// How far a find may be from its setup's markers, as a multiple of their spread.
pub type Reach = Int where 1 <= it <= 100

pub data Limits { least_markers: MarkerCount = 3, tolerance: Tolerance = 10, reach: Reach = 3 }

// What a shot measured, with the names of its setup and its marker.
pub data Reading { setup: Text, marker: Text, sight: Position }

// A shot is known by its reading and not by its line or its setup's place, so that an exclusion
// stays with it as the log is edited. `repeat` counts the earlier shots that have the same reading.
pub data ShotId { reading: Reading, repeat: Int }

pub data MarkerShot {
  id: ShotId,
  key line: Size,
  marker: Marker,
  sight: Vector,
  is_used: Bool = true,
}

pub fn MarkerShot.tie(self) -> Tie { Tie { sight: @sight, target: @marker.at } }

pub table Verdict   | label: Str {
  accepted          | "Accepted"
  unreadable_lines  | "Unreadable lines"
  too_few_markers   | "Too few markers"
  markers_too_close | "Markers too close"
  too_much_error    | "Too much error"
}

// `pose` is none if the shots that are used can't fix one.
pub data Check { setup: Setup, shots: List<MarkerShot>, pose: Pose?, verdict: Verdict }

pub fn Check.used(self) -> List<MarkerShot> { @shots.filter(shot => shot.is_used) }

// Returns each marker once, however often it was shot.
pub fn Check.markers_used(self, markers: Markers) -> List<Marker> {
  markers.usable()
    .filter(marker => @shots.any(shot => shot.is_used and shot.marker.name == marker.name))
}

pub fn Check.worst_miss(self) -> Millimeters? {
  claim if (@pose, result) is (some(pose), some(worst)) {
    (every shot in @shots { not shot.is_used or pose.miss(shot.tie()) <= worst })
      and any shot in @shots { shot.is_used and pose.miss(shot.tie()) == worst }
  }

  pose = try @pose
  @used().map(shot => pose.miss(shot.tie())).max()
}

// Where the instrument stood, if the fit can be trusted.
pub fn Check.station(self) -> Vector? {
  if @verdict == :accepted { @pose?.station } else { none }
}

// What it takes for a setup to release its finds.
pub spec fn Check.meets(self, limits: Limits) -> Bool {
  pose = @pose else return false
  @setup.problems.is_empty()
    and Set.of(@used().map(shot => shot.marker.name)).size >= limits.least_markers
    and every shot in @shots {
      not shot.is_used or pose.miss(shot.tie()) <= limits.tolerance
    }
}

// `found` is all of the logged shots to usable markers, in order, and nothing else.
pub spec fn are_marker_shots_of(found: [MarkerShot], logged: [Shot], markers: Markers) -> Bool {
  aimed = logged.filter(shot => markers.get(shot.point) is not none)
  found.size == aimed.size and every index, shot in found {
    shot.line == aimed[index].line
      and identical(shot.sight, aimed[index].sight)
      and identical(some(shot.marker), markers.get(aimed[index].point))
  }
}

// No two shots in the log have one id, so excluding one never excludes another.
pub spec fn have_distinct_shots(all: [Check]) -> Bool {
  every own, check in all {
    every at, shot in check.shots {
      every other, other_check in all {
        every other_at, other_shot in other_check.shots {
          shot.id != other_shot.id or (own == other and at == other_at)
        }
      }
    }
  }
}

pub fn check_setups(
  setups: [Setup],
  markers: Markers,
  limits: Limits,
  excluded: [ShotId],
) -> List<Check> {
  claim identical(result.map(check => check.setup), setups)

  // Each is judged on all of its shots to usable markers, each with its own reading and marker.
  claim every check in result {
    identical(check, judge(check.setup, check.shots, limits))
      and are_marker_shots_of(check.shots, check.setup.shots, markers)
  }

  claim every check in result {
    every shot in check.shots {
      shot.is_known_by_reading(check.setup) and shot.is_used == not excluded.has(shot.id)
    }
  }

  claim have_distinct_shots(result)

  // A setup never passes with a bad shot in its log, unless someone excluded that very reading.
  claim every check in result {
    if (check.verdict, check.pose) is (:accepted, some(pose)) {
      every shot in check.setup.shots {
        if markers.get(shot.point) is some(marker) {
          pose.miss(Tie { sight: shot.sight, target: marker.at }) <= limits.tolerance
            or any id in excluded {
              id.reading == Reading {
                setup: check.setup.id.name,
                marker: marker.name,
                sight: shot.sight.rounded(),
              }
            }
        }
      }
    }
  }

  shots = all_marker_shots(setups, markers)
  List.filled_by(setups.size, index => check_setup(setups[index], shots[index], limits, excluded))
}

fn check_setup(setup: Setup, shots: [MarkerShot], limits: Limits, excluded: [ShotId]) -> Check {
  judge(setup, shots.map(shot => MarkerShot { ..shot, is_used: not excluded.has(shot.id) }), limits)
}

pub spec fn MarkerShot.is_known_by_reading(self, setup: Setup) -> Bool {
  @id.reading == Reading { setup: setup.id.name, marker: @marker.name, sight: @sight.rounded() }
}

// Returns a list for each setup.
fn all_marker_shots(setups: [Setup], markers: Markers) -> List<List<MarkerShot>> {
  var all = List<List<MarkerShot>>(), times_read = Map<Reading, Int>()
  for setup in setups { all.push(marker_shots(setup, markers, edit times_read)) }

  all
}

fn marker_shots(
  setup: Setup,
  markers: Markers,
  edit times_read: Map<Reading, Int>,
) -> List<MarkerShot> {
  claim are_marker_shots_of(result, setup.shots, markers)
  claim every shot in setup.shots {
    if markers.get(shot.point) is some(marker) {
      any found in result {
        identical(found.sight, shot.sight) and identical(found.marker, marker)
      }
    }
  }

  claim every shot in result { shot.is_known_by_reading(setup) }
  claim every later, shot in result {
    every earlier in 0..later { result[earlier].id != shot.id }
  }

  var found = List<MarkerShot>()
  for shot in setup.shots {
    marker = markers.get(shot.point) else continue
    reading = Reading { setup: setup.id.name, marker: marker.name, sight: shot.sight.rounded() }
    id = ShotId { reading, repeat: times_read.get(reading) else 0 }
    times_read[reading] = id.repeat + 1
    found.push(MarkerShot { id, line: shot.line, marker, sight: shot.sight })
  }

  found
}

pub fn judge(setup: Setup, shots: [MarkerShot], limits: Limits) -> Check {
  claim identical(result.setup, setup) and identical(result.shots, shots)
  claim (result.verdict == :accepted) == result.meets(limits)

  // There's a fit whenever two of the markers that are used are half a meter apart in plan.
  claim (result.pose is not none) == any a in shots {
    any b in shots {
      a.is_used
        and b.is_used
        and a.marker.name != b.marker.name
        and space.to_millimeters(a.marker.at.minus(b.marker.at).plan_length()) >= 500
    }
  }

  // It's fitted to all the shots that are used, and to no other.
  claim if result.pose is some(pose) {
    ties = shots
      .filter(shot => shot.is_used)
      .map(shot => Tie { sight: shot.sight, target: shot.marker.at })
    identical(pose, fit.best_pose(ties))
  }

  // However the limits are set, no number of shots at a single marker can pass.
  claim if result.verdict == :accepted {
    any a in shots {
      any b in shots { a.is_used and b.is_used and are_apart(a.marker, b.marker) }
    }
  }

  used = shots.filter(shot => shot.is_used)
  pose = pose_from(used)

  // A line that can't be read may be a marker shot that would fail, or the next setup's heading.
  verdict = if setup.problems.is_empty() {
    verdict_on(used, pose, limits)
  } else {
    Verdict.unreadable_lines
  }

  Check { setup, shots, pose, verdict }
}

// An excluded shot has no part in the fit or the verdict. It could say anything, or not be there.
pub proof fn excluded_shots_have_no_part(
  setup: Setup,
  shots: List<MarkerShot>,
  others: List<MarkerShot>,
  limits: Limits,
) {
  require identical(shots.filter(shot => shot.is_used), others.filter(shot => shot.is_used))
  claim if judge(setup, shots, limits) returns one {
    if judge(setup, others, limits) returns other {
      identical(one.pose, other.pose) and one.verdict == other.verdict
    }
  }
}

fn pose_from(used: [MarkerShot]) -> Pose? {
  if not used.any(a => used.any(b => are_apart(a.marker, b.marker))) { return none }
  fit.best_pose(used.map(shot => shot.tie()))
}

fn are_apart(a: Marker, b: Marker) -> Bool {
  a.name != b.name and space.to_millimeters(a.at.minus(b.at).plan_length()) >= least_spread
}

fn verdict_on(used: [MarkerShot], fitted: Pose?, limits: Limits) -> Verdict {
  if count_markers(used) < limits.least_markers { return :too_few_markers }
  pose = fitted else return :markers_too_close
  if used.any(shot => pose.miss(shot.tie()) > limits.tolerance) { return :too_much_error }
  :accepted
}

pub fn count_markers(shots: [MarkerShot]) -> Size {
  Set.of(shots.map(shot => shot.marker.name)).size
}

// Returns the exclusions, with one shot taken out of use or put back.
pub fn with_shot_used(excluded: [ShotId], shot: ShotId, is_used: Bool) -> List<ShotId> {
  claim every id: ShotId {
    result.has(id) == if id == shot { not is_used } else { excluded.has(id) }
  }

  var others = excluded.filter(other => other != shot)
  if not is_used { others.push(shot) }
  others
}
