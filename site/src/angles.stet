// The ways in which instruments write an angle.

pub table AngleUnit | label: Str                           | range: Str {
  degrees           | "Decimal degrees"                    | "from 0 to 360 degrees"
  dms               | "Degrees, minutes, seconds (D.MMSS)" | "from 0 to 360, with minutes and seconds under 60"
  gon               | "Gon (400 to a circle)"              | "from 0 to 400 gon"
}

// Returns none for a number that no instrument would show in this unit.
pub fn AngleUnit.to_radians(self, written: F64) -> F64? {
  if not (0.0 <= written <= if self == :gon { 400.0 } else { 360.0 }) { return none }
  degrees = match self {
    :degrees => written
    :dms => try unpack(written)
    :gon => written * 0.9
  }

  degrees.to_radians()
}

// 12.34565 is 12° 34' 56.5". The digits are taken apart as an integer, since the float nearest to
// 12.35 is a little less than it, and would read as 34' 99".
fn unpack(written: F64) -> F64? {
  digits = try (written * 1e6).round().to_int()
  minutes = digits / 10_000 % 100
  seconds = F64(digits % 10_000) / 100.0
  if minutes >= 60 or seconds >= 60.0 { return none }
  F64(digits / 1_000_000) + F64(minutes) / 60.0 + seconds / 3600.0
}
