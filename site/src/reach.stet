// How far from its markers a setup can be trusted. A miss that passes can turn the fit a little,
// and the closer together the markers are, the further that moves a distant find.
import ./checks { Reach }
import ./markers { Marker }
import ./space { Millimeters, Vector }

// The ground that's within `allowed` of one of the markers, seen from above.
pub data Zone { markers: List<Marker>, allowed: Millimeters }

pub fn zone_of(markers: [Marker], reach: Reach) -> Zone {
  claim identical(result.markers, markers)
  claim markers.is_empty() or is_allowance(result.allowed, markers, reach)

  // The spread is multiplied before it's rounded, or the reach would multiply the rounding too.
  farthest = markers.filter_map(
    a => markers.map(b => space.to_millimeters(a.at.minus(b.at).plan_length() * F64(reach))).max()
  )
  Zone { markers, allowed: farthest.max() else 0 }
}

// Returns how far the point is from the nearest marker, in plan.
pub fn Zone.distance_to(self, point: Vector) -> Millimeters {
  claim is_nearest(result, @markers, point)

  @markers.map(marker => space.to_millimeters(marker.at.minus(point).plan_length())).min()
    else panic("an accepted setup uses markers")
}

// The point is no further from one of the markers than the reach times the gap between two of them.
pub spec fn covers(markers: [Marker], reach: Reach, point: Vector) -> Bool {
  any near in markers {
    any a in markers {
      any b in markers { gap(near.at, point) <= gap_times(a.at, b.at, reach) }
    }
  }
}

pub spec fn is_nearest(distance: Millimeters, markers: [Marker], point: Vector) -> Bool {
  (any marker in markers { gap(marker.at, point) == distance })
    and every marker in markers { gap(marker.at, point) >= distance }
}

// It's the markers' spread times the reach.
pub spec fn is_allowance(allowed: Millimeters, markers: [Marker], reach: Reach) -> Bool {
  (any a in markers {
    any b in markers { gap_times(a.at, b.at, reach) == allowed }
  })
    and every a in markers {
      every b in markers { gap_times(a.at, b.at, reach) <= allowed }
    }
}

spec fn gap(a: Vector, b: Vector) -> Millimeters { space.to_millimeters(a.minus(b).plan_length()) }

spec fn gap_times(a: Vector, b: Vector, reach: Reach) -> Millimeters {
  space.to_millimeters(a.minus(b).plan_length() * F64(reach))
}
