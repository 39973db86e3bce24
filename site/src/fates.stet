// The six reasons for which a find is held back. It's released if none of them applies.
part of survey

// A find that's this near to a marker is taken for that marker under a mistyped name.
const on_marker_within: Millimeters = 20

// `index` is that of the point at fault, and is none if the find has no brackets.
pub type Fate =
  | released(at: Position, cell: Cell, points: List<Position>)
  | setup_held
  | on_marker(name: Text, index: Int?)
  | repeated_name
  | misnumbered
  | outside_grid(at: Position)
  | beyond_reach(distance: Millimeters, allowed: Millimeters, index: Int?)

fn Survey.fate_of(self, group: Group, check: Check, zone: Zone, tally: Tally) -> Fate {
  proved require @is_zone_of(zone, check) and tally.is_of(@setups)
  claim @is_deserved(result, group, check)

  // 1. Its setup is held.
  (:accepted, some(pose)) = (check.verdict, check.pose) else return :setup_held

  // 2. A point lands on a marker.
  if @first_on_marker(group.points, pose) is some((name, index)) { return :on_marker(name, index) }

  // 3. Its number is in the log more than once.
  if tally.repeats(group) { return :repeated_name }

  // 4. Its points aren't numbered 1, 2 and so on.
  if not group.is_well_numbered() { return :misnumbered }

  // 5. It's outside the grid. That goes by the rounded position, to agree with the register.
  points = group.points.map(point => pose.place(point.sight).rounded())
  at = space.mean(points)
  prove are_placed(points, group.points, pose) and at.is_mean_of(points)
  cell = @grid.locate(at) else return :outside_grid(at)
  prove @grid.holds(cell, at)

  // 6. A point is beyond reach.
  spec vouching = checks.markers_vouching_for(check, @markers)
  if @first_beyond(zone, group.points, pose) is some((far, distance)) {
    prove @are_in_reach(group.points[..far], pose, vouching)
    prove reach.is_allowance(zone.allowed, vouching, @limits.reach)
    return :beyond_reach(distance, zone.allowed, group.points[far].label.index)
  }

  prove @are_in_reach(group.points, pose, vouching)
  :released(at, cell, points)
}

// Returns the marker's name, and the point's index.
fn Survey.first_on_marker(self, points: [Shot], pose: Pose) -> (Text, Int?)? {
  claim if result is some((name, index)) {
    @is_first_on_marker(index, name, points, pose)
  } else {
    @miss_markers(points, pose)
  }

  for at, point in points {
    invariant @miss_markers(points[..at], pose)

    if @marker_near(pose.place(point.sight)) is some(name) { return (name, point.label.index) }
  }

  none
}

fn Survey.marker_near(self, point: Vector) -> Text? {
  @markers.usable()
    .first_where(
      marker => space.to_millimeters(marker.at.minus(point).length()) <= on_marker_within
    )?.name
}

// Returns the point's place in the list, and its distance from the nearest marker.
fn Survey.first_beyond(self, zone: Zone, points: [Shot], pose: Pose) -> (Size, Millimeters)? {
  proved require zone.markers.is_empty()
    or reach.is_allowance(zone.allowed, zone.markers, @limits.reach)
  claim if result is some((at, distance)) {
    at < points.size
      and distance > zone.allowed
      and reach.is_nearest(distance, zone.markers, pose.place(points[at].sight))
      and @are_in_reach(points[..at], pose, zone.markers)
  } else {
    @are_in_reach(points, pose, zone.markers)
  }

  for at, point in points {
    distance = zone.distance_to(pose.place(point.sight))
    if distance > zone.allowed { return (at, distance) }
  }

  none
}

// The rest states the same reasons for the prover, apart from the code above.

// A reason is named only if none before it applies. `convert` claims which setups are held.
pub spec fn Survey.is_deserved(self, fate: Fate, group: Group, check: Check) -> Bool {
  (:accepted, some(pose)) = (check.verdict, check.pose) else return fate is :setup_held
  vouching = checks.markers_vouching_for(check, @markers)
  match fate {
    :released(at, cell, points) => @is_well_logged(group, pose)
      and are_placed(points, group.points, pose)
      and at.is_mean_of(points)
      and @grid.holds(cell, at)
      and @are_in_reach(group.points, pose, vouching)
    :setup_held => false
    :on_marker(name, index) => @is_first_on_marker(index, name, group.points, pose)
    :repeated_name => @miss_markers(group.points, pose) and repeats.is_repeated(group, @setups)
    :misnumbered => @miss_markers(group.points, pose)
      and not repeats.is_repeated(group, @setups)
      and not group.has_no_gap()
    :outside_grid(at) => @is_well_logged(group, pose)
      and is_position_of(at, group.points, pose)
      and every cell: Cell { not @grid.holds(cell, at) }
    :beyond_reach(distance, allowed, index) => {
      far = (index else 1) - 1
      @is_well_logged(group, pose)
        and (any at: Position {
          is_position_of(at, group.points, pose) and any cell: Cell { @grid.holds(cell, at) }
        })
        and 0 <= far < group.points.size
        and @are_in_reach(group.points[..far], pose, vouching)
        and reach.is_nearest(distance, vouching, pose.place(group.points[far].sight))
        and reach.is_allowance(allowed, vouching, @limits.reach)
        and distance > allowed
    }
  }
}

spec fn Survey.is_well_logged(self, group: Group, pose: Pose) -> Bool {
  @miss_markers(group.points, pose)
    and not repeats.is_repeated(group, @setups)
    and group.has_no_gap()
}

// None of them is a marker under a mistyped name.
spec fn Survey.miss_markers(self, points: [Shot], pose: Pose) -> Bool {
  every point in points {
    every marker in @markers.usable() { not is_on(marker, pose.place(point.sight)) }
  }
}

spec fn Survey.is_first_on_marker(
  self,
  index: Int?,
  name: Text,
  points: [Shot],
  pose: Pose,
) -> Bool {
  any at, point in points {
    point.label.index == index
      and @miss_markers(points[..at], pose)
      and any marker in @markers.usable() {
        marker.name == name and is_on(marker, pose.place(point.sight))
      }
  }
}

spec fn is_on(marker: Marker, point: Vector) -> Bool {
  space.to_millimeters(marker.at.minus(point).length()) <= 20
}

// Each is where the fit puts its shot, rounded.
pub spec fn are_placed(points: [Position], shots: [Shot], pose: Pose) -> Bool {
  points.size == shots.size
    and every at, shot in shots { points[at] == pose.place(shot.sight).rounded() }
}

spec fn is_position_of(at: Position, shots: [Shot], pose: Pose) -> Bool {
  any points: List<Position> { are_placed(points, shots, pose) and at.is_mean_of(points) }
}

spec fn Survey.are_in_reach(self, points: [Shot], pose: Pose, vouching: [Marker]) -> Bool {
  every point in points {
    reach.covers(vouching, @limits.reach, pose.place(point.sight))
  }
}

spec fn Survey.is_zone_of(self, zone: Zone, check: Check) -> Bool {
  identical(zone.markers, checks.markers_vouching_for(check, @markers))
    and (zone.markers.is_empty() or reach.is_allowance(zone.allowed, zone.markers, @limits.reach))
}
