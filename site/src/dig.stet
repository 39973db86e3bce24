// The project that's open, what follows from it, and the ways to change it.
import storage
import ./angles { AngleUnit }
import ./checks { MarkerCount, ShotId, Tolerance }
import ./example
import ./grid { Grid }
import ./project { Project }
import ./register

live saved = storage.slot("project", example.bear_cave)

pub live current = @saved.value
pub live was_unreadable = @saved.is_unreadable

pub live is_example =
  @current.log == example.bear_cave.log and @current.markers == example.bear_cave.markers

pub live is_blank = @current == Project {}

live survey = @current.survey()
pub live markers = @survey.markers
pub live setups = @survey.setups
pub live outcomes = @survey.convert(@current.excluded)

pub live held_setups = @outcomes.filter_map(it => if it.check.verdict == :accepted {
  none
} else {
  some(it.check.setup.id)
})

pub live entries = register.entries(@outcomes, @current.grid)
pub live held = register.held(@outcomes, @current.grid)
pub live strays = register.strays(@outcomes)

pub fn open(other: Project) { @saved.set(other) }

pub fn set_markers(text: Str) { @saved.change(it => it.markers = text) }

pub fn set_log(text: Str) { @saved.change(it => it.log = text) }

pub fn set_angle_unit(unit: AngleUnit) { @saved.change(it => it.angle_unit = unit) }

pub fn set_least_markers(count: MarkerCount) {
  @saved.change(it => it.limits.least_markers = count)
}

pub fn set_tolerance(tolerance: Tolerance) { @saved.change(it => it.limits.tolerance = tolerance) }

pub fn use_shot(shot: ShotId, is_used: Bool) {
  @saved.change(it => it.excluded = checks.with_shot_used(it.excluded, shot, is_used))
}

pub fn set_grid(grid: Grid) { @saved.change(it => it.grid = grid) }
