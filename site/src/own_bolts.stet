// Finds the bolts that a setup placed, which can't vouch for it.
import ./field_log { Setup }
import ./markers { Marker, Markers }
import ./space { Vector }

// Returns where they are, since a bolt may have a second name.
pub fn placed_by(setup: Setup, markers: Markers) -> List<Vector> {
  claim every bolt: Marker {
    (any at in result { at == bolt.at }) == has_placed(setup, bolt, markers)
  }

  setup.shots.filter_map(shot => {
    marker = try markers.get(shot.point)
    if marker.placed_by == shot.measured { some(marker.at) } else { none }
  })
}

// The setup has the shot that placed this bolt, whichever of the bolt's names that shot has.
pub spec fn has_placed(setup: Setup, bolt: Marker, markers: Markers) -> Bool {
  any shot in setup.shots {
    markers.get(shot.point) is some(aimed)
      and aimed.placed_by == shot.measured
      and aimed.at == bolt.at
  }
}
