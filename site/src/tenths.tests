// For the plain models that work in whole tenths of a meter. They compare squared distances, so
// they need no rounding.

// The instrument is a meter west and a meter south of the origin, at height 0, and `turn` degrees
// off north.
pub fn shot_to(name: Str, east: Int, north: Int, height: Int, turn: Int = 0) -> Text {
  (x, y) = (F64(east + 10) / 10.0, F64(north + 10) / 10.0)
  "{name} {x.atan2(y).to_degrees() + F64(turn)} 90 {x.hypot(y)} {F64(-height) / 10.0}\n"
}

pub fn squared(east: Int, north: Int) -> Int { east * east + north * north }
