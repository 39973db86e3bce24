// Everything that the archaeologist has entered. All else is worked out from it.
import json { Json }
import ./angles { AngleUnit }
import ./checks { Limits }
import ./columns
import ./exclusions { ShotId }
import ./field_log
import ./grid { Grid }
import ./markers { Markers, Offer }
import ./old_exclusions { OldShotId }
import ./survey { Outcome, Survey }

pub data Project {
  markers: Text = "",
  log: Text = "",
  angle_unit: AngleUnit = :degrees,
  limits: Limits = Limits {},
  grid: Grid = Grid {},
  excluded_shots: List<ShotId> = [],
  // Only a dig that an earlier version saved has these, until `from_saved` converts them.
  excluded: List<OldShotId> = [],
}

pub Project is Json

pub fn from_saved(text: Str) -> Project? {
  var project = try json.try_decode<Project>(text)

  // An earlier version of the page saved line breaks just as they came.
  project.markers = columns.with_newlines(project.markers)
  project.log = columns.with_newlines(project.log)
  if project.excluded.is_empty() { return project }

  setups = project.outcomes().map(outcome => outcome.check)
  converted = project.excluded.filter_map(id => id.to_new(setups))
  Project { ..project, excluded_shots: project.excluded_shots + converted, excluded: [] }
}

pub fn Project.wall_markers(self) -> Markers { markers.read(@markers) }

pub fn Project.survey(self) -> Survey {
  claim field_log.have_distinct_ids(result.setups)
  claim identical(result.markers, markers.read(@markers))
  claim identical(result.setups, field_log.read(@log, @angle_unit, result.markers))
  claim every setup in result.setups { setup.can_be_checked(result.markers) }
  claim result.limits == @limits and result.grid == @grid

  wall_markers = @wall_markers()
  setups = field_log.read(@log, @angle_unit, wall_markers)
  Survey { setups, markers: wall_markers, limits: @limits, grid: @grid }
}

pub fn Project.outcomes(self) -> List<Outcome> {
  claim identical(result, @survey().convert(@excluded_shots))

  // A setup never passes with a shot that's neither a find nor checked against its marker.
  claim every outcome in result {
    outcome.check.verdict != :accepted or outcome.check.setup.can_be_checked(@wall_markers())
  }

  read = @survey()
  prove every setup in read.setups { setup.can_be_checked(read.markers) }
  read.convert(@excluded_shots)
}

// Why a find wasn't made a marker.
pub type Refusal = not_offered | cannot_be_listed

pub fn Project.with_marker(self, offer: Offer) -> Project {
  claim if succeeds { adds_marker(self, result, offer) }

  // Another tab may have changed the dig since the offer was shown.
  is_offered = @outcomes().any(outcome => outcome.finds.any(find => find.offer == offer))
  if not is_offered { fail Refusal.not_offered }
  longer = markers.with_marker(@markers, offer) else fail Refusal.cannot_be_listed
  Project { ..self, markers: longer }
}

// One of the dig's finds is now a marker too, and all else that was entered is as it was.
pub spec fn adds_marker(was: Project, now: Project, offer: Offer) -> Bool {
  identical(now, Project { ..was, markers: now.markers })
    and now.markers.starts_with(was.markers)
    and markers.gains_only(was.wall_markers(), now.wall_markers(), offer)
    and any outcome in was.outcomes() {
      any find in outcome.finds { find.offer == offer }
    }
}

pub fn Project.with_shot_used(self, shot: ShotId, is_used: Bool) -> Project {
  claim changes_one_shot(self, result, shot, is_used)
  claim spares_other_setups(self, result, shot)

  now = Project {
    ..self,
    excluded_shots: exclusions.with_shot_used(@excluded_shots, shot, is_used),
  }

  proof one_shot_spares_other_setups(self, now, shot, is_used)
  now
}

// That shot is now used or excluded, and all else that was entered is as it was.
pub spec fn changes_one_shot(was: Project, now: Project, shot: ShotId, is_used: Bool) -> Bool {
  identical(now, Project { ..was, excluded_shots: now.excluded_shots }) and every id: ShotId {
    now.excluded_shots.has(id) == if id == shot { not is_used } else { was.excluded_shots.has(id) }
  }
}

// Every setup has the same fit, verdict and finds as before, apart from the one that has the shot.
pub spec fn spares_other_setups(was: Project, now: Project, shot: ShotId) -> Bool {
  if was.outcomes() returns before {
    if now.outcomes() returns after {
      after.size == before.size and every own, outcome in before {
        if any listed in outcome.check.shots { listed.id == shot } {
          every other in 0..before.size { other == own or identical(after[other], before[other]) }
        } else {
          // This also covers a shot that another tab has just taken out of the log.
          identical(after[own], outcome)
        }
      }
    }
  }
}

proof fn one_shot_spares_other_setups(was: Project, now: Project, shot: ShotId, is_used: Bool) {
  require changes_one_shot(was, now, shot, is_used)
  claim spares_other_setups(was, now, shot)

  if was.outcomes() returns before {
    if now.outcomes() returns after {
      prove identical(now.survey(), was.survey()) and after.size == before.size
      prove every own, outcome in before {
        every other, other_outcome in before {
          every listed in outcome.check.shots {
            every twin in other_outcome.check.shots { other == own or listed.id != twin.id }
          }
        }
      }

      survey.exclusion_stays_in_its_setup(
        was.survey(),
        was.excluded_shots,
        now.excluded_shots,
        shot,
      )
    }
  }
}
