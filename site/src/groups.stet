// Gathers the shots that make up each find.
import unicode
import ./field_log { Shot }

// One find's shots. `first` is the earliest in the log, and `points` has them all, in point order.
pub data Group { first: Shot, points: List<Shot> }

// `shots` are one setup's, in the log's order.
pub fn gather(shots: [Shot]) -> List<Group> {
  // There's a find for each shot that's the first of its own, in the log's order.
  claim identical(result.map(group => group.first), shots.filter(shot => is_first(shot, shots)))
  claim every group in result { group.is_gathered_from(shots) }

  by_number = points_by_number(shots)
  shots.filter_map(shot => group_led_by(shot, by_number))
}

// The shots that are in the same find as this one, itself included.
pub spec fn fellows(shot: Shot, shots: [Shot]) -> [Shot] {
  if shot.label.index is none {
    [shot]
  } else {
    points_of(unicode.name_key(shot.label.number), shots)
  }
}

pub spec fn points_of(name_key: Text, shots: [Shot]) -> [Shot] {
  shots.filter(
    shot => shot.label.index is not none and unicode.name_key(shot.label.number) == name_key
  )
}

pub spec fn is_first(shot: Shot, shots: [Shot]) -> Bool {
  fellows(shot, shots).first()?.line == shot.line
}

pub spec fn Group.is_gathered_from(self, shots: [Shot]) -> Bool {
  is_permutation(@points, fellows(@first, shots))
    and every at in 1..@points.size { @points[at - 1].point_number() <= @points[at].point_number() }
}

fn points_by_number(shots: [Shot]) -> Map<Text, List<Shot>> {
  var by_number = Map<Text, List<Shot>>()
  for shot in shots {
    if shot.label.index is none { continue }
    by_number.get_or_insert(unicode.name_key(shot.label.number), []).push(shot)
  }

  by_number
}

// Returns none if an earlier shot is in the same find.
fn group_led_by(shot: Shot, by_number: Map<Text, List<Shot>>) -> Group? {
  if shot.label.index is none { return Group { first: shot, points: [shot] } }
  points = by_number.get(unicode.name_key(shot.label.number)) else panic("every point is listed")
  if points[0].line != shot.line { return none }
  Group { first: shot, points: points.sorted_by(point => point.point_number()) }
}

pub fn Group.name(self) -> Text { @first.label.number }

// Joins the points' different notes.
pub fn Group.note(self) -> Text {
  var notes = List<Text>()
  for point in @points {
    if not point.note.is_empty() and not notes.has(point.note) { notes.push(point.note) }
  }

  notes.join("; ")
}

pub fn Group.repeats_a_point(self) -> Bool {
  @points.any(point => @points.count(other => other.label.index == point.label.index) > 1)
}

// Whether it has no brackets, or two or more points that are numbered 1, 2 and so on.
pub fn Group.is_well_numbered(self) -> Bool {
  if @first.label.index is none { return true }
  for at, point in @points {
    if point.label.index != at + 1 { return false }
  }

  @points.size >= 2
}
