// The last stage, which lists the finds that are released and those that are held back.
import csv
import fields
import ./axis { Axis }
import ./checks { Check }
import ./grid { Grid }
import ./log_line { Shot }
import ./markers { Offer }
import ./space { Meters, Millimeters, Position }
import ./survey { Find, Outcome }

pub data Point { number: Int, at: Position, line: Size }

pub data Entry {
  key line: Size,
  find: Text,
  square: Text,
  layer: Int,
  at: Position,
  depth: Meters,
  setup: Text,
  setup_miss: Millimeters,
  // The setup's error is enough to carry the find into a neighboring square or layer.
  is_near_edge: Bool,
  note: Text,
  is_unclosed: Bool,
  points: List<Point>,
  axis: Axis?,
  // One of its points is in another square or layer, or outside the grid.
  spans: Bool,
}

pub Entry is fields.Fields

pub data Held { key line: Size, find: Text, setup: Text, reason: Text, offer: Offer? }

pub Held is fields.Fields

// A find that's well measured, but lies outside the grid.
pub data Stray { key line: Size, find: Text, at: Position }

pub fn entries(outcomes: [Outcome], grid: Grid) -> List<Entry> {
  claim result.size == outcomes.sum(outcome => outcome.finds.count(find => find.is_released()))

  // The rows are the released finds, each once and in the log's order.
  claim are_rows_for(result, released_finds(outcomes), grid)

  // A row is marked unclosed exactly when no used marker shot follows one of its points in its own
  // setup. A shot to a bolt that the setup placed doesn't count.
  claim identical(result.map(row => row.is_unclosed), outcomes.flat_map(unclosed_marks))

  var rows = List<Entry>()
  for index, outcome in outcomes {
    invariant are_rows_for(rows, released_finds(outcomes[..index]), grid)

    rows.append(entries_from(outcome, grid))
  }

  rows
}

fn entries_from(outcome: Outcome, grid: Grid) -> List<Entry> {
  claim are_rows_for(result, outcome.finds.filter(find => find.is_released()), grid)
  claim identical(result.map(row => row.is_unclosed), unclosed_marks(outcome))

  outcome.finds.filter_map(find => entry_for(find, outcome.check, grid))
}

pub spec fn released_finds(outcomes: [Outcome]) -> [Find] {
  outcomes.flat_map(outcome => outcome.finds.filter(find => find.is_released()))
}

pub spec fn unclosed_marks(outcome: Outcome) -> [Bool] {
  outcome.finds
    .filter(find => find.is_released())
    .map(find => lacks_closing_shot(find, outcome.check))
}

pub spec fn lacks_closing_shot(find: Find, check: Check) -> Bool {
  opaque
  any point in find.group.points {
    every shot in check.shots {
      not shot.is_used or shot.is_to_own_bolt or shot.line <= point.line
    }
  }
}

pub spec fn are_rows_for(rows: [Entry], finds: [Find], grid: Grid) -> Bool {
  rows.size == finds.size and every index, row in rows { row.records(finds[index], grid) }
}

pub spec fn Entry.records(self, find: Find, grid: Grid) -> Bool {
  :released(at, cell, positions) = find.fate else return false
  (@find, @line, @note) == (find.group.first.label.number, find.group.first.line, find.group.note())
    and @square == cell.square_name()
    and @layer == cell.layer + 1
    and @at == at
    and @depth == grid.datum - at.height
    and @setup == find.setup.label()
    and are_points_of(@points, find.group.points, positions)
    and @axis == axis.of(positions)
    and @spans == any position in positions { not grid.holds(cell, position) }
}

pub spec fn are_points_of(points: [Point], shots: [Shot], positions: [Position]) -> Bool {
  points.size == shots.size <= positions.size and every at, point in points {
    point == Point { number: shots[at].point_number(), at: positions[at], line: shots[at].line }
  }
}

pub fn held(outcomes: [Outcome], grid: Grid) -> List<Held> {
  // Every other find is listed here, so none goes missing, and a row offers only its own shot as a
  // marker.
  claim identical(
    result.map(row => (row.line, row.find, row.offer)),
    outcomes.flat_map(
      outcome => outcome.finds
        .filter(find => find.fate is not :released(_, _, _))
        .map(find => (find.group.first.line, find.group.first.label.number, find.offer))
    ),
  )

  outcomes.flat_map(
    outcome => outcome.finds.filter_map(find => held_for(find, outcome.check, grid))
  )
}

pub fn strays(outcomes: [Outcome]) -> List<Stray> {
  outcomes.flat_map(outcome => outcome.finds.filter_map(stray_for))
}

fn stray_for(find: Find) -> Stray? {
  :outside_grid(at) = find.fate else return none
  Stray { line: find.group.first.line, find: find.group.name(), at }
}

fn entry_for(find: Find, check: Check, grid: Grid) -> Entry? {
  claim (result is not none) == find.is_released()
  claim if result is some(entry) {
    entry.records(find, grid) and check.worst_miss() == entry.setup_miss
  }

  claim if result is some(entry) { entry.is_unclosed == lacks_closing_shot(find, check) }

  :released(at, cell, positions) = find.fate else return none
  shots = find.group.points
  setup_miss = check.worst_miss() else panic("an accepted setup has been fitted")
  Entry {
    line: find.group.first.line,
    find: find.group.name(),
    square: cell.square_name(),
    layer: cell.layer_number(),
    at,
    depth: grid.depth_of(at),
    setup: find.setup.label(),
    setup_miss,
    is_near_edge: Millimeters(grid.clearance(at).units) <= setup_miss,
    note: find.group.note(),
    is_unclosed: find.is_unclosed(check),
    points: List.filled_by(shots.size, index => Point {
      number: shots[index].point_number(),
      at: positions[index],
      line: shots[index].line,
    }),
    axis: axis.of(positions),
    spans: positions.any(position => grid.locate(position) != cell),
  }
}

fn held_for(find: Find, check: Check, grid: Grid) -> Held? {
  claim (result is none) == find.is_released()

  reason = match find.fate {
    :released(_, _, _) => return none
    :setup_held => "Its setup has {check.verdict.label.lower_ascii()}"
    :repeated_name => "Its number is in the log more than once"
    :misnumbered => misnumbering(find.group.points)
    :on_marker(name, index) => {
      subject = index.map(point => "Point {point}") else "It"
      "{subject} lands on marker {name}, so its name may be mistyped"
    }
    :outside_grid(at) => "It's {side_of(grid, at)}, at E {at.east}, N {at.north}, H {at.height}"
    :beyond_reach(distance, allowed, index) => too_far(distance, allowed, index)
  }

  Held {
    line: find.group.first.line,
    find: find.group.name(),
    setup: find.setup.label(),
    reason,
    offer: find.offer,
  }
}

fn misnumbering(points: [Shot]) -> Text {
  numbers = points.map(point => "{point.point_number()}").join(", ")
  if points.size == 1 {
    "Its only point is numbered {numbers}, and brackets are for two or more"
  } else {
    "Its points are numbered {numbers}, and not 1, 2 and so on without a gap"
  }
}

fn too_far(distance: Millimeters, allowed: Millimeters, index: Int?) -> Text {
  (far, limit) = (F64(distance) / 1000.0, F64(allowed) / 1000.0)
  var figures = ("{space.to_meters(far)}", "{space.to_meters(limit)}")

  // It's judged to 0.1 mm, so whole millimeters may not show the difference.
  if figures.0 == figures.1 { figures = (far.to_fixed(4), limit.to_fixed(4)) }
  subject = index.map(point => "Point {point} is") else "It's"
  "{subject} {figures.0} m from its setup's nearest marker, where {figures.1} m is allowed"
}

fn side_of(grid: Grid, at: Position) -> Str {
  if at.east < grid.west { return "west of the grid" }
  if at.east >= grid.east() { return "east of the grid" }
  if at.north < grid.south { return "south of the grid" }
  if at.north >= grid.north() { return "north of the grid" }
  if at.height > grid.datum { "above the datum" } else { "below the last layer" }
}

const csv_header: List<Text> = [
  "find", "square", "layer", "east_m", "north_m", "height_m", "depth_m", "setup",
  "setup_worst_miss_mm", "near_edge", "log_line", "note", "unclosed", "points", "length_m",
  "bearing_deg", "plunge_deg", "spans",
]

pub fn to_csv(register: [Entry]) -> Text {
  var sheet = csv.Writer.for_people(',')
  sheet.write_row(csv_header)
  for entry in register {
    sheet.write_row([
      entry.find,
      entry.square,
      "{entry.layer}",
      "{entry.at.east}",
      "{entry.at.north}",
      "{entry.at.height}",
      "{entry.depth}",
      entry.setup,
      "{entry.setup_miss}",
      if entry.is_near_edge { "yes" } else { "no" },
      "{entry.line}",
      entry.note,
      if entry.is_unclosed { "yes" } else { "no" },
      "{entry.points.size}",
      entry.axis.map(it => "{it.length}") else "",
      (entry.axis?.bearing).map(bearing => "{bearing}") else "",
      (entry.axis?.plunge).map(plunge => "{plunge}") else "",
      if entry.spans { "yes" } else { "no" },
    ])
  }

  with_mark(sheet.take_text())
}

// Lists every point of the finds, for a GIS. Their numbers are written as in `to_csv`, so that the
// two files can be joined.
pub fn points_to_csv(register: [Entry]) -> Text {
  var sheet = csv.Writer.for_people(',')
  sheet.write_row(["find", "point", "east_m", "north_m", "height_m", "log_line"])
  for entry in register {
    for point in entry.points {
      sheet.write_row([
        entry.find,
        "{point.number}",
        "{point.at.east}",
        "{point.at.north}",
        "{point.at.height}",
        "{point.line}",
      ])
    }
  }

  with_mark(sheet.take_text())
}

// Without this mark, Excel misreads accented letters.
fn with_mark(file: Str) -> Text { "\u{feff}{file}" }
