// The project that's open, what follows from it, and the ways to change it.
import storage
import ./angles { AngleUnit }
import ./checks { MarkerCount, Reach, Tolerance }
import ./columns
import ./example
import ./exclusions { ShotId }
import ./grid { Grid }
import ./markers { Offer }
import ./project { Project }
import ./register

live saved = storage.slot("project", example.bear_cave, from_text: project.from_saved)

pub live current = @saved.value
pub live was_unreadable = @saved.is_unreadable

pub live is_example = example.is_in(@current)
pub live is_blank = @current == Project {}

pub live markers = @current.wall_markers()
pub live outcomes = @current.outcomes()
pub live setups = @outcomes.map(outcome => outcome.check.setup)

pub live held_setups = @outcomes.filter_map(it => if it.check.verdict == :accepted {
  none
} else {
  some(it.check.setup.id)
})

pub live entries = register.entries(@outcomes, @current.grid)
pub live held = register.held(@outcomes, @current.grid)
pub live strays = register.strays(@outcomes)

pub fn open(other: Project) { @saved.set(other) }

pub fn clear_example() { revise(example.cleared_from) }

pub fn set_markers(text: Str) {
  @saved.change(it => it.markers = columns.with_newlines(text))
}

pub fn set_log(text: Str) { @saved.change(it => it.log = columns.with_newlines(text)) }

pub fn set_angle_unit(unit: AngleUnit) { @saved.change(it => it.angle_unit = unit) }

pub fn set_least_markers(count: MarkerCount) {
  @saved.change(it => it.limits.least_markers = count)
}

pub fn set_tolerance(tolerance: Tolerance) { @saved.change(it => it.limits.tolerance = tolerance) }

pub fn set_reach(reach: Reach) { @saved.change(it => it.limits.reach = reach) }

pub fn use_shot(shot: ShotId, is_used: Bool) {
  claim never uses Storage.set except [revise]

  // `was` is the newest saved project, which another tab may have changed.
  revise(was => {
    claim project.changes_one_shot(was, result, shot, is_used)
    claim project.spares_other_setups(was, result, shot)

    was.with_shot_used(shot, is_used)
  })
}

pub fn add_marker(offer: Offer) {
  claim never uses Storage.set except [revise]

  revise(was => {
    claim if succeeds { project.adds_marker(was, result, offer) }

    was.with_marker(offer)
  })
}

// A closure that edits the saved project can't have claims about it, but one that returns it can.
fn revise<E>(revised: pure fn(Project) -> Project fails E) fails E {
  @saved.change(it => it = revised(it))
}

pub fn set_grid(grid: Grid) { @saved.change(it => it.grid = grid) }
