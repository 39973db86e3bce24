// Gathers the shots that make up each find.
import unicode
import ./log_line { Shot }

// One find's shots. `first` is the earliest in the log, and `points` has them all, in point order.
pub data Group { first: Shot, points: List<Shot> }

// `shots` are one setup's, in the log's order.
pub fn gather(shots: [Shot]) -> List<Group> {
  // There's a find for each shot that's the first of its own, in the log's order.
  claim identical(result.map(group => group.first), shots.filter(shot => is_first(shot, shots)))
  claim every group in result { group.is_gathered_from(shots) }

  by_number = points_by_number(shots)
  var found = List<Group>()
  for shot in shots {
    if group_led_by(shot, by_number) is some(group) { found.push(group) }
  }

  found
}

// No shot is lost.
pub proof fn every_shot_is_in_a_find(shots: List<Shot>, shot: Shot) {
  require shots.count_of(shot) > 0
  claim if gather(shots) returns found {
    any group in found { group.points.count_of(shot) > 0 }
  }

  if gather(shots) returns found {
    first = fellows(shot, shots)[0]
    prove shots.count_of(first) > 0
    prove any group in found { identical(group.first, first) }
  }
}

// No shot is in two finds.
pub proof fn no_shot_is_in_two_finds(shots: List<Shot>, shot: Shot, one: Size, other: Size) {
  require have_distinct_lines(shots)
  claim if gather(shots) returns found {
    if one < other < found.size {
      found[one].points.count_of(shot) == 0 or found[other].points.count_of(shot) == 0
    }
  }

  if gather(shots) returns found {
    if one < other < found.size {
      firsts = shots.filter(it => is_first(it, shots))
      prove have_distinct_lines(firsts)
    }
  }
}

// The shots that are in the same find as this one, itself included.
pub spec fn fellows(shot: Shot, shots: [Shot]) -> [Shot] {
  if shot.label.index is none {
    [shot]
  } else {
    points_of(unicode.name_key(shot.label.number), shots)
  }
}

pub spec fn points_of(name_key: Text, shots: [Shot]) -> [Shot] {
  shots.filter(
    shot => shot.label.index is not none and unicode.name_key(shot.label.number) == name_key
  )
}

pub spec fn have_distinct_lines(shots: [Shot]) -> Bool {
  every later in 0..shots.size {
    every earlier in 0..later { shots[earlier].line != shots[later].line }
  }
}

pub spec fn is_first(shot: Shot, shots: [Shot]) -> Bool {
  fellows(shot, shots).first()?.line == shot.line
}

pub spec fn Group.is_gathered_from(self, shots: [Shot]) -> Bool {
  is_permutation(@points, fellows(@first, shots))
    and every at in 1..@points.size { @points[at - 1].point_number() <= @points[at].point_number() }
}

spec fn are_indexed(shots: [Shot], by_number: Map<Text, List<Shot>>) -> Bool {
  every name_key: Text {
    if by_number.get(name_key) is some(points) {
      identical(points, points_of(name_key, shots))
    } else {
      points_of(name_key, shots).is_empty()
    }
  }
}

fn points_by_number(shots: [Shot]) -> Map<Text, List<Shot>> {
  claim are_indexed(shots, result)

  var by_number = Map<Text, List<Shot>>()
  for at, shot in shots {
    invariant are_indexed(shots[..at], by_number)

    if shot.label.index is none { continue }
    by_number.get_or_insert(unicode.name_key(shot.label.number), []).push(shot)
  }

  by_number
}

// Returns none if an earlier shot is in the same find.
fn group_led_by(shot: Shot, by_number: Map<Text, List<Shot>>) -> Group? {
  claim if result is some(group) { identical(group.first, shot) }
  claim every shots: List<Shot> {
    if are_indexed(shots, by_number) {
      if result is some(group) {
        is_first(shot, shots) and group.is_gathered_from(shots)
      } else {
        not is_first(shot, shots)
      }
    }
  }

  if shot.label.index is none { return Group { first: shot, points: [shot] } }
  points = by_number.get(unicode.name_key(shot.label.number)) else panic("every point is listed")
  if points[0].line != shot.line { return none }
  Group { first: shot, points: points.sorted_by(point => point.point_number()) }
}

pub fn Group.name(self) -> Text { @first.label.number }

// Joins the points' different notes.
pub fn Group.note(self) -> Text {
  var notes = List<Text>()
  for point in @points {
    if not point.note.is_empty() and not notes.has(point.note) { notes.push(point.note) }
  }

  notes.join("; ")
}

// Whether it has no brackets, or two or more points that are numbered 1, 2 and so on.
pub fn Group.is_well_numbered(self) -> Bool {
  claim result == @has_no_gap()

  if @points is [only] { return only.label.index is none }
  for at, point in @points {
    if point.label.index != at + 1 { return false }
  }

  @points.size >= 2
}

pub spec fn Group.has_no_gap(self) -> Bool {
  (@points.size == 1 and @points[0].label.index is none)
    or (@points.size >= 2 and every at, point in @points { point.label.index == at + 1 })
}

// However a find's lines were ordered, it has the same sights in the same order, and its position
// and its axis are worked out from those alone.
pub proof fn order_of_lines_has_no_part(one: Group, other: Group) {
  require one.has_no_gap() and other.has_no_gap()
  require one.points.size == other.points.size
  require every point in one.points {
    any twin in other.points {
      twin.label.index == point.label.index and identical(twin.sight, point.sight)
    }
  }

  claim every at, point in one.points { identical(other.points[at].sight, point.sight) }
}
