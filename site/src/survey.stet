// The third stage, which decides for every find whether it's released, and where it belongs.
import unicode
import ./checks { Check, Limits }
import ./exclusions { ShotId }
import ./field_log { Setup, SetupId }
import ./fit { Pose }
import ./grid { Cell, Grid }
import ./groups { Group }
import ./log_line { Shot }
import ./markers { Marker, Markers, Offer }
import ./reach { Zone }
import ./repeats { Tally }
import ./space { Millimeters, Position, Vector }

// A find that's this near to a marker is taken for that marker under a mistyped name.
const on_marker_within: Millimeters = 20

// All that has been read and chosen, apart from the exclusions.
pub data Survey { setups: List<Setup>, markers: Markers, limits: Limits, grid: Grid }

// `index` is that of the point at fault, and is none if the find has no brackets.
pub type Fate =
  | released(at: Position, cell: Cell, points: List<Position>)
  | setup_held
  | on_marker(name: Text, index: Int?)
  | repeated_name
  | misnumbered
  | outside_grid(at: Position)
  | beyond_reach(distance: Millimeters, allowed: Millimeters, index: Int?)

// `offer` is none if it can't be made a marker.
pub data Find { group: Group, setup: SetupId, fate: Fate, offer: Offer? }

pub fn Find.is_released(self) -> Bool { @fate is :released(_, _, _) }

// Whether it's released with a point that has no later marker shot to show that the instrument
// hadn't moved.
pub fn Find.is_unclosed(self, check: Check) -> Bool {
  @is_released()
    and @group.points.any(
      point => not check.shots.any(shot => shot.vouches() and shot.line > point.line)
    )
}

// What came of one setup.
pub data Outcome { check: Check, finds: List<Find> }

pub fn Outcome.count_unclosed(self) -> Size { @finds.count(find => find.is_unclosed(@check)) }

pub fn Survey.convert(self, excluded: [ShotId]) -> List<Outcome> {
  claim identical(result.map(outcome => outcome.check.setup), @setups)

  // Each setup is checked on its own shots, and its finds are put down to it.
  claim identical(
    result.map(outcome => outcome.check),
    checks.check_setups(@setups, @markers, @limits, excluded),
  )

  claim every outcome in result {
    every find in outcome.finds { find.setup == outcome.check.setup.id }
  }

  // A setup with too few markers or too much error releases no finds, and no other is held.
  claim every outcome in result {
    every find in outcome.finds {
      (find.fate is :setup_held) == not outcome.check.meets(@limits)
    }
  }

  // A released find lies in its own square and layer, and in no other.
  claim every outcome in result {
    every find in outcome.finds {
      if find.fate is :released(at, own, _) {
        every cell: Cell { @grid.holds(cell, at) == (cell == own) }
      }
    }
  }

  // The finds are gathered from all of the setup's shots that aren't to a marker.
  claim every outcome in result {
    identical(
      outcome.finds.map(find => find.group),
      groups.gather(outcome.check.setup.shots.filter(shot => not @markers.has(shot.point))),
    )
  }

  // No find is released if a line besides its own points has its number, whether or not it can be
  // read.
  claim every outcome in result {
    every find in outcome.finds {
      not find.is_released()
        or repeats.times_logged(@setups, unicode.name_key(find.group.name()))
          <= find.group.points.size
    }
  }

  // A good find is released, at its fitted position. Any other is held for a reason that's true.
  claim every outcome in result {
    every find in outcome.finds { @is_deserved(find.fate, find.group, outcome.check) }
  }

  claim every outcome in result {
    every find in outcome.finds {
      @is_offered_rightly(find.offer, find.group.first, find.fate, outcome.check)
    }
  }

  // No marker is ever placed from a setup that has too few markers or too much error.
  claim every outcome in result {
    every find in outcome.finds { find.offer is none or outcome.check.meets(@limits) }
  }

  tally = repeats.tally(@setups)
  checked = checks.check_setups(@setups, @markers, @limits, excluded)
  prove every check in checked { (check.verdict == :accepted) == check.meets(@limits) }
  outcomes = checked.map(check => Outcome { check, finds: @finds_of(check, tally) })
  prove every outcome in outcomes {
    (outcome.check.verdict == :accepted) == outcome.check.meets(@limits)
  }

  prove every outcome in outcomes { identical(outcome.finds, @finds_of(outcome.check, tally)) }
  prove every outcome in outcomes {
    every find in outcome.finds {
      @is_offered_rightly(find.offer, find.group.first, find.fate, outcome.check)
    }
  } by {
    offers_are_right(self, outcome.finds, outcome.check, tally)
  }

  prove every outcome in outcomes {
    every find in outcome.finds { @is_deserved(find.fate, find.group, outcome.check) }
  } by {
    fates_are_deserved(self, outcome.finds, outcome.check, tally)
  }

  outcomes
}

// The two rules are too large for the prover to carry through lists without these lemmas.
proof fn fates_are_deserved(survey: Survey, finds: List<Find>, check: Check, tally: Tally) {
  require identical(finds, survey.finds_of(check, tally))
  claim if tally.is_of(survey.setups)
      and (check.verdict == :accepted) == check.meets(survey.limits) {
    every find in finds { survey.is_deserved(find.fate, find.group, check) }
  }
}

proof fn offers_are_right(survey: Survey, finds: List<Find>, check: Check, tally: Tally) {
  require identical(finds, survey.finds_of(check, tally))
  claim every find in finds {
    survey.is_offered_rightly(find.offer, find.group.first, find.fate, check)
  }
}

// A reason is named only if none before it applies.
pub spec fn Survey.is_deserved(self, fate: Fate, group: Group, check: Check) -> Bool {
  if not check.meets(@limits) { return fate is :setup_held }
  pose = check.pose else return false
  vouching = checks.markers_vouching_for(check, @markers)
  match fate {
    :released(at, cell, points) => @is_well_logged(group, pose)
      and are_placed(points, group.points, pose)
      and at.is_mean_of(points)
      and @grid.holds(cell, at)
      and @are_in_reach(group.points, pose, vouching)
    :setup_held => false
    :on_marker(name, index) => @is_first_on_marker(index, name, group.points, pose)
    :repeated_name => @miss_markers(group.points, pose) and repeats.is_repeated(group, @setups)
    :misnumbered => @miss_markers(group.points, pose)
      and not repeats.is_repeated(group, @setups)
      and not group.has_no_gap()
    :outside_grid(at) => @is_well_logged(group, pose)
      and is_position_of(at, group.points, pose)
      and every cell: Cell { not @grid.holds(cell, at) }
    :beyond_reach(distance, allowed, index) => {
      far = (index else 1) - 1
      @is_well_logged(group, pose)
        and (any at: Position {
          is_position_of(at, group.points, pose) and any cell: Cell { @grid.holds(cell, at) }
        })
        and 0 <= far < group.points.size
        and @are_in_reach(group.points[..far], pose, vouching)
        and reach.is_nearest(distance, vouching, pose.place(group.points[far].sight))
        and reach.is_allowance(allowed, vouching, @limits.reach)
        and distance > allowed
    }
  }
}

// It can be made a marker exactly when it's held, has no brackets, is from an accepted setup,
// misses the markers and is within reach. The marker would have its shot's name and measurement,
// and be where the fit puts that shot, rounded.
pub spec fn Survey.is_offered_rightly(
  self,
  offer: Offer?,
  shot: Shot,
  fate: Fate,
  check: Check,
) -> Bool {
  opaque
  (:accepted, some(pose)) = (check.verdict, check.pose) else return offer is none
  point = pose.place(shot.sight)
  if fate is not :released(_, _, _)
      and shot.label.index is none
      and (every marker in @markers.usable() { not is_on(marker, point) })
      and reach.covers(checks.markers_vouching_for(check, @markers), @limits.reach, point) {
    identical(offer, some(Offer {
      name: shot.label.number,
      at: point.rounded(),
      placed_by: shot.measured,
    }))
  } else {
    offer is none
  }
}

spec fn Survey.is_well_logged(self, group: Group, pose: Pose) -> Bool {
  @miss_markers(group.points, pose)
    and not repeats.is_repeated(group, @setups)
    and group.has_no_gap()
}

// None of them is a marker under a mistyped name.
spec fn Survey.miss_markers(self, points: [Shot], pose: Pose) -> Bool {
  every point in points {
    every marker in @markers.usable() { not is_on(marker, pose.place(point.sight)) }
  }
}

spec fn Survey.is_first_on_marker(
  self,
  index: Int?,
  name: Text,
  points: [Shot],
  pose: Pose,
) -> Bool {
  any at, point in points {
    point.label.index == index
      and @miss_markers(points[..at], pose)
      and any marker in @markers.usable() {
        marker.name == name and is_on(marker, pose.place(point.sight))
      }
  }
}

// Each is where the fit puts its shot, rounded.
pub spec fn are_placed(points: [Position], shots: [Shot], pose: Pose) -> Bool {
  points.size == shots.size
    and every at, shot in shots { points[at] == pose.place(shot.sight).rounded() }
}

spec fn is_position_of(at: Position, shots: [Shot], pose: Pose) -> Bool {
  any points: List<Position> { are_placed(points, shots, pose) and at.is_mean_of(points) }
}

spec fn Survey.are_in_reach(self, points: [Shot], pose: Pose, vouching: [Marker]) -> Bool {
  every point in points {
    reach.covers(vouching, @limits.reach, pose.place(point.sight))
  }
}

spec fn Survey.is_zone_of(self, zone: Zone, check: Check) -> Bool {
  identical(zone.markers, checks.markers_vouching_for(check, @markers))
    and (zone.markers.is_empty() or reach.is_allowance(zone.allowed, zone.markers, @limits.reach))
}

spec fn is_on(marker: Marker, point: Vector) -> Bool {
  space.to_millimeters(marker.at.minus(point).length()) <= 20
}

fn Survey.finds_of(self, check: Check, tally: Tally) -> List<Find> {
  claim every find in result { find.setup == check.setup.id }
  claim identical(
    result.map(find => find.group),
    groups.gather(check.setup.shots.filter(shot => not @markers.has(shot.point))),
  )

  claim every find in result {
    if find.fate is :released(at, own, _) {
      every cell: Cell { @grid.holds(cell, at) == (cell == own) }
    }
  }

  claim if tally.is_of(@setups) and (check.verdict == :accepted) == check.meets(@limits) {
    every find in result { @is_deserved(find.fate, find.group, check) }
  }

  claim every find in result {
    @is_offered_rightly(find.offer, find.group.first, find.fate, check)
  }

  claim every find in result {
    (find.fate is :setup_held) == (check.verdict != :accepted or check.pose is none)
  }

  claim if tally.is_of(@setups) {
    every find in result {
      not find.is_released()
        or repeats.times_logged(@setups, unicode.name_key(find.group.name()))
          <= find.group.points.size
    }
  }

  shots = check.setup.shots.filter(shot => not @markers.has(shot.point))
  zone = reach.zone_of(check.vouching_markers(@markers), @limits.reach)
  var finds = List<Find>()
  for group in groups.gather(shots) {
    invariant every find in finds { @fate_of(find.group, check, zone, tally) returns _ }
    invariant every find in finds {
      identical(find.fate, @fate_of(find.group, check, zone, tally))
    }

    invariant every find in finds {
      @is_offered_rightly(find.offer, find.group.first, find.fate, check)
    }

    fate = @fate_of(group, check, zone, tally)
    offer = @offer_for(group.first, fate, check, zone)
    finds.push(Find { group, setup: check.setup.id, fate, offer })
  }

  finds
}

fn Survey.fate_of(self, group: Group, check: Check, zone: Zone, tally: Tally) -> Fate {
  proved require @is_zone_of(zone, check)
  claim if tally.is_of(@setups) and (check.verdict == :accepted) == check.meets(@limits) {
    @is_deserved(result, group, check)
  }

  claim if result is :released(at, own, _) {
    every cell: Cell { @grid.holds(cell, at) == (cell == own) }
  }

  claim (result is :setup_held) == (check.verdict != :accepted or check.pose is none)
  claim if tally.is_of(@setups) and result is :released(_, _, _) {
    repeats.times_logged(@setups, unicode.name_key(group.name())) <= group.points.size
  }

  claim if result is :outside_grid(at) {
    every cell: Cell { not @grid.holds(cell, at) }
  }

  (:accepted, some(pose)) = (check.verdict, check.pose) else return :setup_held
  if @first_on_marker(group.points, pose) is some((name, index)) { return :on_marker(name, index) }
  if tally.repeats(group) { return :repeated_name }
  if not group.is_well_numbered() { return :misnumbered }
  prove if tally.is_of(@setups) { @is_well_logged(group, pose) }

  // The cell comes from the rounded position, so that it agrees with the register's figures.
  points = group.points.map(point => pose.place(point.sight).rounded())
  at = space.mean(points)
  prove are_placed(points, group.points, pose) and at.is_mean_of(points)
  cell = @grid.locate(at) else return :outside_grid(at)
  prove @grid.holds(cell, at)
  (far, distance) = @first_beyond(zone, group.points, pose) else return :released(at, cell, points)
  index = group.points[far].label.index
  spec vouching = checks.markers_vouching_for(check, @markers)
  prove @are_in_reach(group.points[..far], pose, vouching)
  prove reach.is_allowance(zone.allowed, vouching, @limits.reach)
  :beyond_reach(distance, zone.allowed, index)
}

// A find is held for just its first reason, so the reach may not have been looked at yet.
fn Survey.offer_for(self, shot: Shot, fate: Fate, check: Check, zone: Zone) -> Offer? {
  proved require @is_zone_of(zone, check)
  claim @is_offered_rightly(result, shot, fate, check)

  if fate is :released(_, _, _) { return none }
  (:accepted, some(pose), none) = (check.verdict, check.pose, shot.label.index) else return none
  point = pose.place(shot.sight)
  if @marker_near(point) is not none or zone.distance_to(point) > zone.allowed { return none }
  Offer { name: shot.label.number, at: point.rounded(), placed_by: shot.measured }
}

// Returns the marker's name, and the point's index.
fn Survey.first_on_marker(self, points: [Shot], pose: Pose) -> (Text, Int?)? {
  claim if result is some((name, index)) {
    @is_first_on_marker(index, name, points, pose)
  } else {
    @miss_markers(points, pose)
  }

  for at, point in points {
    invariant @miss_markers(points[..at], pose)

    if @marker_near(pose.place(point.sight)) is some(name) { return (name, point.label.index) }
  }

  none
}

// Returns the point's place in the list, and its distance from the nearest marker.
fn Survey.first_beyond(self, zone: Zone, points: [Shot], pose: Pose) -> (Size, Millimeters)? {
  proved require zone.markers.is_empty()
    or reach.is_allowance(zone.allowed, zone.markers, @limits.reach)
  claim if result is some((at, distance)) {
    at < points.size
      and distance > zone.allowed
      and reach.is_nearest(distance, zone.markers, pose.place(points[at].sight))
      and @are_in_reach(points[..at], pose, zone.markers)
  } else {
    @are_in_reach(points, pose, zone.markers)
  }

  for at, point in points {
    distance = zone.distance_to(pose.place(point.sight))
    if distance > zone.allowed { return (at, distance) }
  }

  none
}

fn Survey.marker_near(self, point: Vector) -> Text? {
  @markers.usable()
    .first_where(
      marker => space.to_millimeters(marker.at.minus(point).length()) <= on_marker_within
    )?.name
}

// Excluding a marker shot, or putting it back, changes nothing about any other setup in the log.
pub proof fn exclusion_stays_in_its_setup(
  survey: Survey,
  excluded: List<ShotId>,
  changed: List<ShotId>,
  shot: ShotId,
) {
  require every id: ShotId { id == shot or changed.has(id) == excluded.has(id) }
  claim if survey.convert(excluded) returns before {
    if survey.convert(changed) returns after {
      every index, outcome in before {
        (any listed in outcome.check.shots { listed.id == shot })
          or identical(after[index], outcome)
      }
    }
  }

  checks.only_own_exclusions_count(survey.setups, survey.markers, survey.limits, excluded, changed)
}
