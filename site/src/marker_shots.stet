// Picks out each setup's shots to the wall markers.
import ./exclusions { Ids, Reading, ShotId }
import ./field_log { Setup }
import ./fit { Tie }
import ./log_line { Shot }
import ./markers { Marker, Markers }
import ./own_bolts
import ./space { Vector }

pub data MarkerShot {
  id: ShotId,
  key line: Size,
  marker: Marker,
  sight: Vector,
  is_used: Bool = true,
  is_to_own_bolt: Bool,
}

// A bolt fits the setup that placed it whatever went wrong. So a shot to it from there can hold
// that setup, but shows nothing in its favor.
pub fn MarkerShot.vouches(self) -> Bool { @is_used and not @is_to_own_bolt }

pub fn MarkerShot.tie(self) -> Tie { Tie { sight: @sight, target: @marker.at } }

// Returns a list for each setup.
pub fn of_setups(setups: [Setup], markers: Markers) -> List<List<MarkerShot>> {
  claim result.size == setups.size
  claim every index, shots in result { are_found_in(shots, setups[index], markers) }
  claim have_distinct_ids(result)

  var all = List<List<MarkerShot>>(), ids = Ids()
  for index, setup in setups {
    invariant all.size == index and have_distinct_ids(all)
    invariant every shots in all {
      every shot in shots { ids.has_given(shot.id) }
    }

    all.push(of_setup(setup, markers, edit ids))
  }

  all
}

fn of_setup(setup: Setup, markers: Markers, edit ids: Ids) -> List<MarkerShot> {
  claim are_found_in(result, setup, markers)
  claim every id: ShotId {
    if (old ids).has_given(id) { ids.has_given(id) }
  }

  claim every shot in result { ids.has_given(shot.id) and not (old ids).has_given(shot.id) }

  claim every later, shot in result {
    every earlier in 0..later { result[earlier].id != shot.id }
  }

  bolts = own_bolts.placed_by(setup, markers)
  var found = List<MarkerShot>()
  for shot in setup.shots {
    marker = markers.get(shot.point) else continue
    reading = Reading { setup: setup.id.name, marker: marker.name, sight: shot.sight.rounded() }
    id = ids.next(reading)
    is_to_own_bolt = bolts.any(at => at == marker.at)
    found.push(MarkerShot { id, line: shot.line, marker, sight: shot.sight, is_to_own_bolt })
  }

  found
}

pub spec fn are_found_in(shots: [MarkerShot], setup: Setup, markers: Markers) -> Bool {
  are_marker_shots_of(shots, setup.shots, markers)
    and (every shot in shots { shot.is_known_by_reading(setup) })
    and (every shot in shots {
      shot.is_to_own_bolt == own_bolts.has_placed(setup, shot.marker, markers)
    })
    and every logged in setup.shots {
      if markers.get(logged.point) is some(marker) {
        any shot in shots {
          identical(shot.sight, logged.sight) and identical(shot.marker, marker)
        }
      }
    }
}

// `found` is all of the logged shots to usable markers, in order, and nothing else.
pub spec fn are_marker_shots_of(found: [MarkerShot], logged: [Shot], markers: Markers) -> Bool {
  aimed = logged.filter(shot => markers.get(shot.point) is not none)
  found.size == aimed.size and every index, shot in found {
    shot.line == aimed[index].line
      and identical(shot.sight, aimed[index].sight)
      and identical(some(shot.marker), markers.get(aimed[index].point))
  }
}

pub spec fn MarkerShot.is_known_by_reading(self, setup: Setup) -> Bool {
  @id.reading == Reading { setup: setup.id.name, marker: @marker.name, sight: @sight.rounded() }
}

// No two shots in the log have one id, so excluding one never excludes another.
pub spec fn have_distinct_ids(all: [List<MarkerShot>]) -> Bool {
  every own, shots in all {
    every at, shot in shots {
      every other, other_shots in all {
        every other_at, other_shot in other_shots {
          shot.id != other_shot.id or (own == other and at == other_at)
        }
      }
    }
  }
}
