import ./chamber { bad_shot, good_shots, wall_markers }
import ./digs { checked, fates_in, survey_of }
import ./project { Project }
import ./twins { DayName, NamedDay, log_of, marker_shots_in }

test "excluding a shot leaves alone a twin setup with the same name and readings" {
  setup = "SETUP A\n{good_shots}{bad_shot}"
  log = "{setup}F1 30 120 2.5\n{setup}F2 30 120 2.5"
  second_bad_shot = survey_of(log).convert([])[1].check.shots[3].id
  expect fates_in(log, excluded: [second_bad_shot]) == ["F1 held", "F2 D1/3"]
}

test "an exclusion follows its shot through edits, until the reading itself changes" {
  excluded = [checked(good_shots + bad_shot).shots[3].id]
  moved = checked("# a note\n" + bad_shot + good_shots + bad_shot, excluded: excluded)
  expect moved.shots.map(shot => shot.is_used) == [false, true, true, true, true]
  expect checked(good_shots + "N 270 90 3", excluded: excluded).used().size == 4
}

test "an exclusion outlasts a new setup above its own, even one with the same name" {
  log = "SETUP A\n{good_shots}{bad_shot}F1 30 120 2.5"
  excluded = [survey_of(log).convert([])[0].check.shots[3].id]
  expect fates_in("SETUP B\n{log}", excluded: excluded) == ["F1 D1/3"]
  expect fates_in("SETUP A\n{log}", excluded: excluded) == ["F1 D1/3"]
}

// Each shot's setup name, marker and reading, and how many shots above it have all three.
fn ranked(days: [NamedDay]) -> List<((DayName, Bool, Bool), Int)> {
  kinds = days.flat_map(day => day.aims.map(aim => (day.name, aim.is_north, aim.is_long)))
  List.filled_by(kinds.size, at => (kinds[at], kinds[..at].count(kind => kind == kinds[at])))
}

test "however the log is edited, only a shot's twins can change whether it's excluded" (
  days: List<NamedDay>,
  above: List<NamedDay>,
  deleted: u8,
) {
  var project = Project { markers: wall_markers, log: log_of(days) }
  var unticked = List<((DayName, Bool, Bool), Int)>()
  (shots, ranks) = (marker_shots_in(project), ranked(days))
  for at, aim in days.flat_map(day => day.aims) {
    if not aim.is_unticked { continue }
    project = project.with_shot_used(shots[at].id, false)
    unticked.push(ranks[at])
  }

  edited = above + days[Int(deleted) % (days.size + 1)..]
  project.log = log_of(edited)
  expect marker_shots_in(project).map(shot => shot.is_used)
    == ranked(edited).map(rank => not unticked.has(rank))
}
