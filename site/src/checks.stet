// The second stage, which judges each setup's fit to the wall markers.
import ./exclusions { Reading, ShotId }
import ./field_log { Setup }
import ./fit { Pose, Tie }
import ./marker_shots { MarkerShot }
import ./markers { Marker, Markers }
import ./own_bolts
import ./space { Millimeters, Vector }

// Markers that are closer than this in plan can fit perfectly, and still leave the direction loose.
pub const least_spread: Millimeters = 500

// It takes two markers to fix a direction.
pub type MarkerCount = Int where it >= 2
pub type Tolerance = Millimeters where it > 0

// How far a find may be from its setup's markers, as a multiple of their spread.
pub type Reach = Int where 1 <= it <= 100

pub data Limits { least_markers: MarkerCount = 3, tolerance: Tolerance = 10, reach: Reach = 3 }

pub table Verdict   | label: Str {
  accepted          | "Accepted"
  unreadable_lines  | "Unreadable lines"
  too_few_markers   | "Too few markers"
  markers_too_close | "Markers too close"
  too_much_error    | "Too much error"
}

// `pose` is none if the shots that are used can't fix one.
pub data Check { setup: Setup, shots: List<MarkerShot>, pose: Pose?, verdict: Verdict }

pub fn Check.used(self) -> List<MarkerShot> { @shots.filter(shot => shot.is_used) }

// Returns each marker that vouches for it once, however often it was shot.
pub fn Check.vouching_markers(self, markers: Markers) -> List<Marker> {
  claim identical(result, markers_vouching_for(self, markers))

  markers.usable()
    .filter(marker => @shots.any(shot => shot.vouches() and shot.marker.name == marker.name))
}

// How many markers it has toward its minimum.
pub fn Check.count_markers(self) -> Size { count_places(@shots.filter(shot => shot.vouches())) }

pub fn Check.worst_miss(self) -> Millimeters? {
  claim if (@pose, result) is (some(pose), some(worst)) {
    (every shot in @shots { not shot.is_used or pose.miss(shot.tie()) <= worst })
      and any shot in @shots { shot.is_used and pose.miss(shot.tie()) == worst }
  }

  pose = try @pose
  @used().map(shot => pose.miss(shot.tie())).max()
}

// Where the instrument stood, if the fit can be trusted.
pub fn Check.station(self) -> Vector? {
  if @verdict == :accepted { @pose?.station } else { none }
}

// What it takes for a setup to release its finds.
pub spec fn Check.meets(self, limits: Limits) -> Bool {
  pose = @pose else return false
  @setup.problems.is_empty()
    and different_places(@shots.filter(shot => shot.is_used and not shot.is_to_own_bolt))
      >= limits.least_markers
    and every shot in @shots {
      not shot.is_used or pose.miss(shot.tie()) <= limits.tolerance
    }
}

// How many of the shots are the first to a place, whatever its markers are called.
pub spec fn different_places(shots: [MarkerShot]) -> Int {
  range_list(0, shots.size).count(at => is_first_to_its_place(shots, at))
}

spec fn is_first_to_its_place(shots: [MarkerShot], at: Int) -> Bool {
  0 <= at < shots.size
    and every earlier in 0..at { shots[earlier].marker.at != shots[at].marker.at }
}

pub spec fn markers_vouching_for(check: Check, markers: Markers) -> [Marker] {
  markers.usable().filter(marker => any shot in check.used() {
    not shot.is_to_own_bolt and shot.marker.name == marker.name
  })
}

pub spec fn Check.passes_no_bad_shot(
  self,
  markers: Markers,
  limits: Limits,
  excluded: [ShotId],
) -> Bool {
  (:accepted, some(pose)) = (@verdict, @pose) else return true
  every shot in @setup.shots {
    if markers.get(shot.point) is some(marker) {
      pose.miss(Tie { sight: shot.sight, target: marker.at }) <= limits.tolerance
        or any id in excluded {
          id.reading
            == Reading { setup: @setup.id.name, marker: marker.name, sight: shot.sight.rounded() }
        }
    }
  }
}

pub fn check_setups(
  setups: [Setup],
  markers: Markers,
  limits: Limits,
  excluded: [ShotId],
) -> List<Check> {
  claim identical(result.map(check => check.setup), setups)

  // Each is judged on all of its shots to usable markers, each with its own reading and marker.
  claim every check in result {
    identical(check, judge(check.setup, check.shots, limits))
      and marker_shots.are_marker_shots_of(check.shots, check.setup.shots, markers)
  }

  claim every check in result {
    every shot in check.shots {
      shot.is_known_by_reading(check.setup) and shot.is_used == not excluded.has(shot.id)
    }
  }

  claim marker_shots.have_distinct_ids(result.map(check => check.shots))

  // Whichever shots are excluded, a bolt is a setup's own exactly when that setup placed it.
  claim every check in result {
    every shot in check.shots {
      shot.is_to_own_bolt == own_bolts.has_placed(check.setup, shot.marker, markers)
    }
  }

  // A setup never passes with a bad shot in its log, unless someone excluded that very reading.
  claim every check in result { check.passes_no_bad_shot(markers, limits, excluded) }

  shots = marker_shots.of_setups(setups, markers)
  checked =
    List.filled_by(setups.size, index => check_setup(setups[index], shots[index], limits, excluded))
  prove every index, check in checked {
    check.shots.size == shots[index].size
      and every at, shot in check.shots { shot.id == shots[index][at].id }
  }

  checked
}

fn check_setup(setup: Setup, shots: [MarkerShot], limits: Limits, excluded: [ShotId]) -> Check {
  claim identical(result, judge(setup, result.shots, limits)) and identical(result.setup, setup)
  claim every markers: Markers {
    if marker_shots.are_found_in(shots, setup, markers) {
      result.passes_no_bad_shot(markers, limits, excluded)
    }
  }

  claim result.shots.size == shots.size and every at, shot in shots {
    identical(result.shots[at], MarkerShot { ..shot, is_used: not excluded.has(shot.id) })
  }

  judge(setup, shots.map(shot => MarkerShot { ..shot, is_used: not excluded.has(shot.id) }), limits)
}

// A setup's check depends on whether its own shots are excluded, and on no other exclusion.
pub proof fn only_own_exclusions_count(
  setups: List<Setup>,
  markers: Markers,
  limits: Limits,
  excluded: List<ShotId>,
  changed: List<ShotId>,
) {
  claim if check_setups(setups, markers, limits, excluded) returns before {
    if check_setups(setups, markers, limits, changed) returns after {
      every index, check in before {
        (any shot in check.shots { changed.has(shot.id) != excluded.has(shot.id) })
          or identical(after[index], check)
      }
    }
  }
}

pub fn judge(setup: Setup, shots: [MarkerShot], limits: Limits) -> Check {
  claim identical(result.setup, setup) and identical(result.shots, shots)
  claim (result.verdict == :accepted) == result.meets(limits)

  // There's a fit whenever two of the markers that are used, besides its own bolts, are half a
  // meter apart in plan.
  claim (result.pose is not none) == any a in shots {
    any b in shots {
      a.is_used
        and b.is_used
        and not a.is_to_own_bolt
        and not b.is_to_own_bolt
        and a.marker.name != b.marker.name
        and space.to_millimeters(a.marker.at.minus(b.marker.at).plan_length()) >= 500
    }
  }

  // It's fitted to all the shots that are used, and to no other.
  claim if result.pose is some(pose) {
    used_ties = shots
      .filter(shot => shot.is_used)
      .map(shot => Tie { sight: shot.sight, target: shot.marker.at })
    identical(pose, fit.best_pose(used_ties))
  }

  // However the limits are set, no number of shots at a single marker can pass.
  claim if result.verdict == :accepted {
    any a in shots {
      any b in shots { a.is_used and b.is_used and are_apart(a.marker, b.marker) }
    }
  }

  // Every shot that's used is fitted and can hold the setup, but only those that vouch can pass it.
  ties = shots.filter(shot => shot.is_used).map(shot => shot.tie())
  vouching = shots.filter(shot => shot.vouches())
  fixes_direction = vouching.any(a => vouching.any(b => are_apart(a.marker, b.marker)))
  pose = if fixes_direction { some(fit.best_pose(ties)) } else { none }

  // A line that can't be read may be a marker shot that would fail, or the next setup's heading.
  verdict = if setup.problems.is_empty() {
    verdict_on(count_places(vouching), ties, pose, limits)
  } else {
    Verdict.unreadable_lines
  }

  Check { setup, shots, pose, verdict }
}

// An excluded shot has no part in the fit or the verdict. It could say anything, or not be there.
pub proof fn excluded_shots_have_no_part(
  setup: Setup,
  shots: List<MarkerShot>,
  others: List<MarkerShot>,
  limits: Limits,
) {
  require identical(shots.filter(shot => shot.is_used), others.filter(shot => shot.is_used))
  claim if judge(setup, shots, limits) returns one {
    if judge(setup, others, limits) returns other {
      identical(one.pose, other.pose) and one.verdict == other.verdict
    }
  }

  the_same_shots_vouch(shots)
  the_same_shots_vouch(others)
}

// A setup that passes would have enough markers, far enough apart, if it had never shot its own
// bolts.
pub proof fn own_bolts_make_up_nothing(setup: Setup, shots: List<MarkerShot>, limits: Limits) {
  claim if judge(setup, shots, limits) returns one {
    if judge(setup, shots.filter(shot => not shot.is_to_own_bolt), limits) returns other {
      one.verdict != :accepted or other.verdict is :accepted | :too_much_error
    }
  }

  the_same_shots_vouch(shots)
}

// The same shots vouch once the excluded ones are left out, or those to own bolts.
proof fn the_same_shots_vouch(shots: [MarkerShot]) {
  spec vouching = shots.filter(shot => shot.vouches())
  claim identical(shots.filter(shot => shot.is_used).filter(shot => shot.vouches()), vouching)
  claim identical(
    shots.filter(shot => not shot.is_to_own_bolt).filter(shot => shot.vouches()),
    vouching,
  )

  if shots.size > 0 { the_same_shots_vouch(shots[..shots.size - 1]) }
}

fn are_apart(a: Marker, b: Marker) -> Bool {
  a.name != b.name and space.to_millimeters(a.at.minus(b.at).plan_length()) >= least_spread
}

fn verdict_on(marker_count: Size, ties: [Tie], fitted: Pose?, limits: Limits) -> Verdict {
  if marker_count < limits.least_markers { return :too_few_markers }
  pose = fitted else return :markers_too_close
  if ties.any(tie => pose.miss(tie) > limits.tolerance) { return :too_much_error }
  :accepted
}

// One bolt may be listed under two names, so markers that have the same coordinates count as one.
fn count_places(shots: [MarkerShot]) -> Size {
  claim result == different_places(shots)

  var places = List<Vector>()
  for at, shot in shots {
    invariant places.size == range_list(0, at).count(own => is_first_to_its_place(shots, own))
    invariant every place: Vector {
      (any known in places { known == place })
        == any earlier in shots[..at] { earlier.marker.at == place }
    }

    if not places.any(known => known == shot.marker.at) { places.push(shot.marker.at) }
  }

  places.size
}
