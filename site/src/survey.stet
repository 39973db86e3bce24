// The third stage, which decides for every find whether it's released, and where it belongs.
import unicode
import ./checks { Check, Limits, ShotId }
import ./field_log { Setup, SetupId, Shot }
import ./grid { Cell, Grid }
import ./markers { Marker, Markers }
import ./reach { Zone }
import ./space { Millimeters, Position, Vector }

// A find that's this near to a marker is taken for that marker under a mistyped name.
const on_marker_within: Millimeters = 20

// All that has been read and chosen, apart from the exclusions.
pub data Survey { setups: List<Setup>, markers: Markers, limits: Limits, grid: Grid }

pub type Fate =
  | released(at: Position, cell: Cell)
  | setup_held
  | repeated_name
  | on_marker(name: Text)
  | outside_grid(at: Position)
  | beyond_reach(distance: Millimeters, allowed: Millimeters)

pub data Find { shot: Shot, setup: SetupId, fate: Fate }

pub fn Find.is_released(self) -> Bool { @fate is :released(_, _) }

// Whether it's released with no later marker shot to show that the instrument hadn't moved.
pub fn Find.is_unclosed(self, check: Check) -> Bool {
  @is_released() and not check.shots.any(shot => shot.is_used and shot.line > @shot.line)
}

// What came of one setup.
pub data Outcome { check: Check, finds: List<Find> }

pub fn Outcome.count_unclosed(self) -> Size { @finds.count(find => find.is_unclosed(@check)) }

pub fn Survey.convert(self, excluded: [ShotId]) -> List<Outcome> {
  claim identical(result.map(outcome => outcome.check.setup), @setups)

  // Each setup is checked on its own shots, and its finds are put down to it.
  claim identical(
    result.map(outcome => outcome.check),
    checks.check_setups(@setups, @markers, @limits, excluded),
  )

  claim every outcome in result {
    every find in outcome.finds { find.setup == outcome.check.setup.id }
  }

  // A setup with too few markers or too much error releases no finds, and no other is held.
  claim every outcome in result {
    every find in outcome.finds {
      (find.fate is :setup_held) == not outcome.check.meets(@limits)
    }
  }

  // A released find lies in its own square and layer, and in no other.
  claim every outcome in result {
    every find in outcome.finds {
      if find.fate is :released(at, own) {
        every cell: Cell { @grid.holds(cell, at) == (cell == own) }
      }
    }
  }

  // Every shot that isn't to a marker is accounted for, once.
  claim every outcome in result {
    identical(
      outcome.finds.map(find => find.shot),
      outcome.check.setup.shots.filter(shot => not @markers.has(shot.point)),
    )
  }

  // No find is released under a number that another line has too, whether or not it can be read.
  claim every outcome in result {
    every find in outcome.finds {
      not find.is_released() or @times_logged(unicode.name_key(find.shot.point)) <= 1
    }
  }

  // A good find is released, at its fitted position. Any other is held for a reason that's true.
  claim every outcome in result {
    every find in outcome.finds { @is_deserved(find.fate, find.shot, outcome.check) }
  }

  repeated = repeats_in(@point_names())
  checked = checks.check_setups(@setups, @markers, @limits, excluded)
  prove @repeats_just(repeated)
  prove every check in checked { (check.verdict == :accepted) == check.meets(@limits) }
  outcomes = checked.map(check => Outcome { check, finds: @finds_of(check, repeated) })
  prove every index, outcome in outcomes {
    identical(outcome.check, checked[index])
      and identical(outcome.finds, @finds_of(outcome.check, repeated))
  }

  prove every outcome in outcomes {
    (outcome.check.verdict == :accepted) == outcome.check.meets(@limits)
  }

  prove every outcome in outcomes {
    every find in @finds_of(outcome.check, repeated) {
      @is_deserved(find.fate, find.shot, outcome.check)
    }
  }

  outcomes
}

pub spec fn Survey.is_deserved(self, fate: Fate, shot: Shot, check: Check) -> Bool {
  if not check.meets(@limits) { return fate is :setup_held }
  exact = check.pose?.place(shot.sight) else return false
  match fate {
    :released(at, cell) => at == exact.rounded()
      and @grid.holds(cell, at)
      and @has_clear_name(shot, exact)
      and reach.covers(checks.markers_used_by(check, @markers), @limits.reach, exact)
    :setup_held => false
    :repeated_name => @times_logged(unicode.name_key(shot.point)) > 1
    :on_marker(name) => any marker in @markers.usable() {
      marker.name == name and is_on(marker, exact)
    }
    :outside_grid(at) => at == exact.rounded() and every cell: Cell { not @grid.holds(cell, at) }
    // This is named only if there's no other reason.
    :beyond_reach(distance, allowed) => distance > allowed
      and reach.is_nearest(distance, checks.markers_used_by(check, @markers), exact)
      and reach.is_allowance(allowed, checks.markers_used_by(check, @markers), @limits.reach)
      and @has_clear_name(shot, exact)
      and any cell: Cell { @grid.holds(cell, exact.rounded()) }
  }
}

// No other line has its number, and it isn't a marker under a mistyped name.
spec fn Survey.has_clear_name(self, shot: Shot, exact: Vector) -> Bool {
  @times_logged(unicode.name_key(shot.point)) <= 1
    and every marker in @markers.usable() { not is_on(marker, exact) }
}

pub spec fn Survey.times_logged(self, name_key: Text) -> Int {
  @setups.sum(setup => times_logged_in(setup, name_key))
}

pub spec fn times_logged_in(setup: Setup, name_key: Text) -> Int {
  setup.shots.count(shot => unicode.name_key(shot.point) == name_key)
    + setup.problems
      .flat_map(problem => problem.points)
      .count(point => unicode.name_key(point) == name_key)
}

spec fn Survey.repeats_just(self, names: Set<Text>) -> Bool {
  every name: Text { names.has(name) == (@times_logged(name) > 1) }
}

spec fn is_on(marker: Marker, point: Vector) -> Bool {
  space.to_millimeters(marker.at.minus(point).length()) <= 20
}

fn Survey.finds_of(self, check: Check, repeated: Set<Text>) -> List<Find> {
  claim every find in result { find.setup == check.setup.id }
  claim identical(
    result.map(find => find.shot),
    check.setup.shots.filter(shot => not @markers.has(shot.point)),
  )

  claim every find in result {
    if find.fate is :released(at, own) {
      every cell: Cell { @grid.holds(cell, at) == (cell == own) }
    }
  }

  claim if @repeats_just(repeated) and (check.verdict == :accepted) == check.meets(@limits) {
    every find in result { @is_deserved(find.fate, find.shot, check) }
  }

  claim every find in result {
    not find.is_released() or not repeated.has(unicode.name_key(find.shot.point))
  }

  shots = check.setup.shots.filter(shot => not @markers.has(shot.point))
  zone = reach.zone_of(check.markers_used(@markers), @limits.reach)
  shots.map(shot => Find {
    shot,
    setup: check.setup.id,
    fate: @fate_of(shot, check, zone, repeated),
  })
}

fn Survey.fate_of(self, shot: Shot, check: Check, zone: Zone, repeated: Set<Text>) -> Fate {
  proved require identical(zone.markers, checks.markers_used_by(check, @markers))
  proved require zone.markers.is_empty()
    or reach.is_allowance(zone.allowed, zone.markers, @limits.reach)
  claim if @repeats_just(repeated) and (check.verdict == :accepted) == check.meets(@limits) {
    @is_deserved(result, shot, check)
  }

  claim result is not :released(_, _) or not repeated.has(unicode.name_key(shot.point))
  claim if result is :released(at, own) {
    every cell: Cell { @grid.holds(cell, at) == (cell == own) }
  }

  claim if result is :released(at, _) { check.pose?.place(shot.sight).rounded() == at }
  claim if result is :outside_grid(at) {
    every cell: Cell { not @grid.holds(cell, at) }
  }

  (:accepted, some(pose)) = (check.verdict, check.pose) else return :setup_held
  exact = pose.place(shot.sight)
  if @marker_near(exact) is some(name) { return :on_marker(name) }
  if repeated.has(unicode.name_key(shot.point)) { return :repeated_name }

  // The cell comes from the rounded position, so that it agrees with the register's figures.
  at = exact.rounded()
  cell = @grid.locate(at) else return :outside_grid(at)
  distance = zone.distance_to(exact)
  if distance > zone.allowed { :beyond_reach(distance, zone.allowed) } else { :released(at, cell) }
}

fn Survey.marker_near(self, point: Vector) -> Text? {
  @markers.usable()
    .first_where(
      marker => space.to_millimeters(marker.at.minus(point).length()) <= on_marker_within
    )?.name
}

// One number in two places would put a find in two squares. Held setups are searched too, or
// excluding a shot in one setup could hold back a find in another.
fn Survey.point_names(self) -> List<Text> {
  claim every wanted: Text {
    result.count(name => name == wanted) == @times_logged(wanted)
  }

  @setups.flat_map(setup => point_names_in(setup))
}

fn point_names_in(setup: Setup) -> List<Text> {
  claim every wanted: Text {
    result.count(name => name == wanted) == times_logged_in(setup, wanted)
  }

  unread = setup.problems.flat_map(problem => problem.points)
  setup.shots.map(shot => unicode.name_key(shot.point))
    + unread.map(point => unicode.name_key(point))
}

fn repeats_in(names: [Text]) -> Set<Text> {
  claim every wanted: Text {
    result.has(wanted) == (names.count(name => name == wanted) > 1)
  }

  var seen = Set<Text>(), repeated = Set<Text>()
  for index, name in names {
    invariant every wanted: Text {
      times = names[..index].count(other => other == wanted)
      seen.has(wanted) == (times > 0) and repeated.has(wanted) == (times > 1)
    }

    if not seen.add(name) { repeated.add(name) }
  }

  repeated
}

// Excluding a marker shot, or putting it back, changes nothing about any other setup in the log.
pub proof fn exclusion_stays_in_its_setup(
  survey: Survey,
  excluded: List<ShotId>,
  changed: List<ShotId>,
  shot: ShotId,
) {
  require every id: ShotId { id == shot or changed.has(id) == excluded.has(id) }
  claim if survey.convert(excluded) returns before {
    if survey.convert(changed) returns after {
      every index, outcome in before {
        (any listed in outcome.check.shots { listed.id == shot })
          or identical(after[index], outcome)
      }
    }
  }

  checks.only_own_exclusions_count(survey.setups, survey.markers, survey.limits, excluded, changed)
}
