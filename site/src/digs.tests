// Converts a log, and sums up what came of it.
import ./chamber { wall_markers }
import ./checks { Check, Limits, Verdict }
import ./exclusions { ShotId }
import ./field_log
import ./markers
import ./project { Project }
import ./survey { Survey }

pub fn survey_of(log: Str, list: Str = wall_markers) -> Survey {
  Project { markers: list, log }.survey()
}

pub fn verdicts_in(log: Str, list: Str = wall_markers) -> List<Verdict> {
  survey_of(log, list: list).convert([]).map(outcome => outcome.check.verdict)
}

pub fn fates_in(log: Str, excluded: [ShotId] = []) -> List<Text> {
  survey_of(log).convert(excluded).flat_map(outcome => outcome.finds).map(find => {
    fate = match find.fate {
      :released(_, cell, _) => "{cell.square_name()}/{cell.layer_number()}"
      :setup_held => "held"
      :repeated_name => "repeated"
      :misnumbered => "misnumbered"
      :on_marker(name, _) => "on {name}"
      :outside_grid(_) => "outside"
      :beyond_reach(_, _, _) => "too far"
    }

    "{find.group.name()} {fate}"
  })
}

pub fn places(survey: Survey) -> List<Text> {
  survey.convert([]).flat_map(outcome => outcome.finds).filter_map(find => {
    :released(at, cell, _) = find.fate else return none
    some("{cell.square_name()}/{cell.layer_number()} {at.east} {at.north} {at.height}")
  })
}

// Judges the log's first setup.
pub fn checked(
  log: Str,
  limits: Limits = Limits {},
  excluded: [ShotId] = [],
  list: Str = wall_markers,
) -> Check {
  known = markers.read(list)
  checks.check_setups(field_log.read(log, :degrees, known), known, limits, excluded)[0]
}

// What's wrong with each line of the log that can't be read.
pub fn problems(survey: Survey) -> List<Text> {
  survey.setups.flat_map(setup => setup.problems).map(it => "{it.line}: {it.message}")
}
