// The third stage, which decides for every find whether it's released, and where it belongs.
import unicode
import ./checks { Check, Limits, ShotId }
import ./field_log { Setup, SetupId, Shot }
import ./fit { Pose }
import ./grid { Cell, Grid }
import ./groups { Group }
import ./markers { Marker, Markers }
import ./reach { Zone }
import ./space { Millimeters, Position, Vector }

// A find that's this near to a marker is taken for that marker under a mistyped name.
const on_marker_within: Millimeters = 20

// All that has been read and chosen, apart from the exclusions.
pub data Survey { setups: List<Setup>, markers: Markers, limits: Limits, grid: Grid }

// `index` is that of the point at fault, and is none if the find has no brackets.
pub type Fate =
  | released(at: Position, cell: Cell, points: List<Position>)
  | setup_held
  | on_marker(name: Text, index: Int?)
  | repeated_name
  | misnumbered
  | outside_grid(at: Position)
  | beyond_reach(distance: Millimeters, allowed: Millimeters, index: Int?)

pub data Find { group: Group, setup: SetupId, fate: Fate }

pub fn Find.is_released(self) -> Bool { @fate is :released(_, _, _) }

// Whether it's released with a point that has no later marker shot to show that the instrument
// hadn't moved.
pub fn Find.is_unclosed(self, check: Check) -> Bool {
  @is_released()
    and @group.points.any(
      point => not check.shots.any(shot => shot.is_used and shot.line > point.line)
    )
}

// What came of one setup.
pub data Outcome { check: Check, finds: List<Find> }

pub fn Outcome.count_unclosed(self) -> Size { @finds.count(find => find.is_unclosed(@check)) }

pub fn Survey.convert(self, excluded: [ShotId]) -> List<Outcome> {
  claim identical(result.map(outcome => outcome.check.setup), @setups)

  // Each setup is checked on its own shots, and its finds are put down to it.
  claim identical(
    result.map(outcome => outcome.check),
    checks.check_setups(@setups, @markers, @limits, excluded),
  )

  claim every outcome in result {
    every find in outcome.finds { find.setup == outcome.check.setup.id }
  }

  // A setup with too few markers or too much error releases no finds, and no other is held.
  claim every outcome in result {
    every find in outcome.finds {
      (find.fate is :setup_held) == not outcome.check.meets(@limits)
    }
  }

  // A released find lies in its own square and layer, and in no other.
  claim every outcome in result {
    every find in outcome.finds {
      if find.fate is :released(at, own, _) {
        every cell: Cell { @grid.holds(cell, at) == (cell == own) }
      }
    }
  }

  // The finds are gathered from all of the setup's shots that aren't to a marker.
  claim every outcome in result {
    identical(
      outcome.finds.map(find => find.group),
      groups.gather(outcome.check.setup.shots.filter(shot => not @markers.has(shot.point))),
    )
  }

  // No find is released if a line besides its own points has its number, whether or not it can be
  // read.
  claim every outcome in result {
    every find in outcome.finds {
      not find.is_released()
        or @times_logged(unicode.name_key(find.group.name())) <= find.group.points.size
    }
  }

  // A good find is released, at its fitted position. Any other is held for a reason that's true.
  claim every outcome in result {
    every find in outcome.finds { @is_deserved(find.fate, find.group, outcome.check) }
  }

  uses = tally(@point_names())
  checked = checks.check_setups(@setups, @markers, @limits, excluded)
  prove @is_counted_in(uses)
  prove every check in checked { (check.verdict == :accepted) == check.meets(@limits) }
  outcomes = checked.map(check => Outcome { check, finds: @finds_of(check, uses) })
  prove every index, outcome in outcomes {
    identical(outcome.check, checked[index])
      and identical(outcome.finds, @finds_of(outcome.check, uses))
  }

  prove every outcome in outcomes {
    (outcome.check.verdict == :accepted) == outcome.check.meets(@limits)
  }

  prove every outcome in outcomes {
    every find in @finds_of(outcome.check, uses) {
      @is_deserved(find.fate, find.group, outcome.check)
    }
  }

  outcomes
}

// Each reason is named only if none before it applies.
pub spec fn Survey.is_deserved(self, fate: Fate, group: Group, check: Check) -> Bool {
  if not check.meets(@limits) { return fate is :setup_held }
  pose = check.pose else return false
  used = checks.markers_used_by(check, @markers)
  rounded = group.points.map(point => pose.place(point.sight).rounded())
  match fate {
    :released(at, cell, points) => @is_well_logged(group, pose)
      and identical(points, rounded)
      and at.is_mean_of(rounded)
      and @grid.holds(cell, at)
      and @are_in_reach(group.points, pose, used)
    :setup_held => false
    :on_marker(name, index) => any at, point in group.points {
      point.label.index == index
        and @miss_markers(group.points[..at], pose)
        and any marker in @markers.usable() {
          marker.name == name and is_on(marker, pose.place(point.sight))
        }
    }
    :repeated_name => @miss_markers(group.points, pose) and @is_repeated(group)
    :misnumbered =>
      @miss_markers(group.points, pose) and not @is_repeated(group) and not has_no_gap(group)
    :outside_grid(at) => @is_well_logged(group, pose)
      and at.is_mean_of(rounded)
      and every cell: Cell { not @grid.holds(cell, at) }
    :beyond_reach(distance, allowed, index) => @is_well_logged(group, pose)
      and space.mean(rounded).is_mean_of(rounded)
      and (any cell: Cell { @grid.holds(cell, space.mean(rounded)) })
      and distance > allowed
      and reach.is_allowance(allowed, used, @limits.reach)
      and any at, point in group.points {
        point.label.index == index
          and @are_in_reach(group.points[..at], pose, used)
          and reach.is_nearest(distance, used, pose.place(point.sight))
      }
  }
}

spec fn Survey.is_well_logged(self, group: Group, pose: Pose) -> Bool {
  @miss_markers(group.points, pose) and not @is_repeated(group) and has_no_gap(group)
}

// None of them is a marker under a mistyped name.
spec fn Survey.miss_markers(self, points: [Shot], pose: Pose) -> Bool {
  every point in points {
    every marker in @markers.usable() { not is_on(marker, pose.place(point.sight)) }
  }
}

// Another line has its number, or it has one point twice.
spec fn Survey.is_repeated(self, group: Group) -> Bool {
  @times_logged(unicode.name_key(group.first.label.number)) > group.points.size
    or any point in group.points {
      group.points.count(other => other.label.index == point.label.index) > 1
    }
}

spec fn has_no_gap(group: Group) -> Bool {
  group.first.label.index is none
    or (group.points.size >= 2 and every at, point in group.points { point.label.index == at + 1 })
}

spec fn Survey.are_in_reach(self, points: [Shot], pose: Pose, used: [Marker]) -> Bool {
  every point in points { reach.covers(used, @limits.reach, pose.place(point.sight)) }
}

pub spec fn Survey.times_logged(self, name_key: Text) -> Int {
  @setups.sum(setup => times_logged_in(setup, name_key))
}

pub spec fn times_logged_in(setup: Setup, name_key: Text) -> Int {
  setup.shots.count(shot => unicode.name_key(shot.label.number) == name_key)
    + setup.problems
      .flat_map(problem => problem.points)
      .count(point => unicode.name_key(point) == name_key)
}

spec fn Survey.is_counted_in(self, uses: Map<Text, Int>) -> Bool {
  every name: Text { (uses.get(name) else 0) == @times_logged(name) }
}

spec fn is_on(marker: Marker, point: Vector) -> Bool {
  space.to_millimeters(marker.at.minus(point).length()) <= 20
}

fn Survey.finds_of(self, check: Check, uses: Map<Text, Int>) -> List<Find> {
  claim every find in result { find.setup == check.setup.id }
  claim identical(
    result.map(find => find.group),
    groups.gather(check.setup.shots.filter(shot => not @markers.has(shot.point))),
  )

  claim every find in result {
    if find.fate is :released(at, own, _) {
      every cell: Cell { @grid.holds(cell, at) == (cell == own) }
    }
  }

  claim if @is_counted_in(uses) and (check.verdict == :accepted) == check.meets(@limits) {
    every find in result { @is_deserved(find.fate, find.group, check) }
  }

  shots = check.setup.shots.filter(shot => not @markers.has(shot.point))
  zone = reach.zone_of(check.markers_used(@markers), @limits.reach)
  groups.gather(shots)
    .map(group => Find { group, setup: check.setup.id, fate: @fate_of(group, check, zone, uses) })
}

fn Survey.fate_of(self, group: Group, check: Check, zone: Zone, uses: Map<Text, Int>) -> Fate {
  proved require identical(zone.markers, checks.markers_used_by(check, @markers))
  proved require zone.markers.is_empty()
    or reach.is_allowance(zone.allowed, zone.markers, @limits.reach)
  claim if @is_counted_in(uses) and (check.verdict == :accepted) == check.meets(@limits) {
    @is_deserved(result, group, check)
  }

  claim if result is :released(at, own, _) {
    every cell: Cell { @grid.holds(cell, at) == (cell == own) }
  }

  claim if result is :outside_grid(at) {
    every cell: Cell { not @grid.holds(cell, at) }
  }

  (:accepted, some(pose)) = (check.verdict, check.pose) else return :setup_held
  for point in group.points {
    if @marker_near(pose.place(point.sight)) is some(name) {
      return :on_marker(name, point.label.index)
    }
  }

  times_logged = uses.get(unicode.name_key(group.name())) else 0
  if times_logged > group.points.size or group.repeats_a_point() { return :repeated_name }
  if not group.is_well_numbered() { return :misnumbered }

  // The cell comes from the rounded position, so that it agrees with the register's figures.
  points = group.points.map(point => pose.place(point.sight).rounded())
  at = space.mean(points)
  cell = @grid.locate(at) else return :outside_grid(at)
  for point in group.points {
    distance = zone.distance_to(pose.place(point.sight))
    if distance > zone.allowed {
      return :beyond_reach(distance, zone.allowed, point.label.index)
    }
  }

  :released(at, cell, points)
}

fn Survey.marker_near(self, point: Vector) -> Text? {
  @markers.usable()
    .first_where(
      marker => space.to_millimeters(marker.at.minus(point).length()) <= on_marker_within
    )?.name
}

// One number in two places would put a find in two squares. Held setups are searched too, or
// excluding a shot in one setup could hold back a find in another.
fn Survey.point_names(self) -> List<Text> {
  claim every wanted: Text {
    result.count(name => name == wanted) == @times_logged(wanted)
  }

  @setups.flat_map(setup => point_names_in(setup))
}

fn point_names_in(setup: Setup) -> List<Text> {
  claim every wanted: Text {
    result.count(name => name == wanted) == times_logged_in(setup, wanted)
  }

  unread = setup.problems.flat_map(problem => problem.points)
  setup.shots.map(shot => unicode.name_key(shot.label.number))
    + unread.map(point => unicode.name_key(point))
}

fn tally(names: [Text]) -> Map<Text, Int> {
  claim every wanted: Text {
    (result.get(wanted) else 0) == names.count(name => name == wanted)
  }

  var counts = Map<Text, Int>()
  for name in names { counts.get_or_insert(name, 0) += 1 }

  counts
}

// Excluding a marker shot, or putting it back, changes nothing about any other setup in the log.
pub proof fn exclusion_stays_in_its_setup(
  survey: Survey,
  excluded: List<ShotId>,
  changed: List<ShotId>,
  shot: ShotId,
) {
  require every id: ShotId { id == shot or changed.has(id) == excluded.has(id) }
  claim if survey.convert(excluded) returns before {
    if survey.convert(changed) returns after {
      every index, outcome in before {
        (any listed in outcome.check.shots { listed.id == shot })
          or identical(after[index], outcome)
      }
    }
  }

  checks.only_own_exclusions_count(survey.setups, survey.markers, survey.limits, excluded, changed)
}
