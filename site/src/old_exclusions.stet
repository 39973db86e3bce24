// Converts the exclusions that an earlier version of the page saved.
import ./checks { Check }
import ./exclusions { Reading, ShotId }
import ./field_log { SetupId }
import ./space { Position }

// It names its setup by its place among those of that name, and `repeat` counts only within it.
pub data OldShotId { setup: SetupId, marker: Text, sight: Position, repeat: Int }

// Returns the id of the same shot, given all of the log's setups, or none if the exclusion has
// lapsed.
pub fn OldShotId.to_new(self, setups: [Check]) -> ShotId? {
  reading = Reading { setup: @setup.name, marker: @marker, sight: @sight }
  if setups.any(check => check.shots.any(shot => shot.id.reading == reading)) {
    own = try setups.first_where(check => check.setup.id == @setup)
    return own.shots.filter(shot => shot.id.reading == reading).get(@repeat)?.id
  }

  // The shot may come back, as when its marker's line is mended. Both kinds of id count alike in
  // the first setup of a name, but for a later one there's no telling which twin it would be.
  if @setup.repeat == 0 { ShotId { reading, repeat: @repeat } } else { none }
}
