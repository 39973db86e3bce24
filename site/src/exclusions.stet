// Gives each marker shot an id, by which it can be excluded.
import ./space { Position }

// What a shot measured, with the names of its setup and its marker.
pub data Reading { setup: Text, marker: Text, sight: Position }

// A shot is known by its reading and not by its line or its setup's place, so that an exclusion
// stays with it as the log is edited. `repeat` counts the earlier shots that have the same reading.
pub data ShotId { reading: Reading, repeat: Int }

// Gives out the ids of a whole log's shots, in order.
pub type Ids { times_read: Map<Reading, Int> = Map() }

pub fn Ids.new() -> Ids { Ids {} }

pub fn Ids.next(edit self, reading: Reading) -> ShotId {
  claim result.reading == reading
  claim @has_given(result) and not (old self).has_given(result)
  claim every id: ShotId {
    if (old self).has_given(id) { @has_given(id) }
  }

  id = ShotId { reading, repeat: @times_read.get(reading) else 0 }
  @times_read[reading] = id.repeat + 1
  id
}

pub spec fn Ids.has_given(self, id: ShotId) -> Bool {
  id.repeat < (@times_read.get(id.reading) else 0)
}

// Returns the exclusions, with one shot taken out of use or put back.
pub fn with_shot_used(excluded: [ShotId], shot: ShotId, is_used: Bool) -> List<ShotId> {
  claim every id: ShotId {
    result.has(id) == if id == shot { not is_used } else { excluded.has(id) }
  }

  var others = excluded.filter(other => other != shot)
  if not is_used { others.push(shot) }
  others
}
