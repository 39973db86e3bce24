// Compares digs that have finds of several points with a plain model of the README's rules.
import csv
import random
import ./chamber { wall_markers }
import ./checks { Limits }
import ./grid { Grid }
import ./project { Project }
import ./register

// The model works in whole millimeters.
data Spot { east: Int, north: Int, height: Int }

// These few places give boundaries, half millimeters and level, upright and tiny axes.
const easts = [1000, 1000, 1019, 1300, 1999, 2600, 3400]
const norths = [1000, 1000, 1300, 1300, 1601, 2000]
const heights = [-100, -100, -120, -251, -400, 90]
const on_north_marker = Spot { east: 2000, north: 5000, height: 1000 }
const beyond_reach = Spot { east: 1000, north: 12_000, height: -100 }
const notes: List<Text> = ["", "", "rib", "jaw"]

data Line { name: Text, index: Int?, at: Spot, note: Text, is_readable: Bool = true }
data Day { lines: List<Line>, is_closed_after: Int, has_too_few_markers: Bool }

fn pick(edit rng: random.Rng, choices: [Int]) -> Int { choices[rng.below(choices.size)] }

fn drawn_spot(edit rng: random.Rng) -> Spot {
  match rng.below(30) {
    0 => on_north_marker
    1 => beyond_reach
    else => Spot {
      east: pick(edit rng, easts),
      north: pick(edit rng, norths),
      height: pick(edit rng, heights),
    }
  }
}

// A cube's corners are often tied for being furthest apart.
fn drawn_corner(edit rng: random.Rng) -> Spot {
  Spot {
    east: 1000 + 300 * rng.below(2),
    north: 1000 + 300 * rng.below(2),
    height: -100 - 300 * rng.below(2),
  }
}

// Most finds are logged properly, and a few lines have a slip.
fn drawn_day(edit rng: random.Rng) -> Day {
  var lines = List<Line>()
  for _ in 0..rng.below(5) {
    (number, count, is_boxy) = (rng.below(20), rng.below(5), rng.below(3) == 0)
    for index in 1..=max(count, 1) {
      lines.push(Line {
        name: if rng.below(4) == 0 { "f{number}" } else { "F{number}" },
        index: if count == 0 { none } else if rng.below(15) == 0 { rng.below(5) } else { index },
        at: if is_boxy { drawn_corner(edit rng) } else { drawn_spot(edit rng) },
        note: notes[rng.below(notes.size)],
        is_readable: rng.below(60) > 0,
      })
    }
  }

  rng.shuffle(edit lines)
  Day { lines, is_closed_after: rng.below(lines.size + 1), has_too_few_markers: rng.below(10) == 0 }
}

// The instrument stands as it does in `chamber`. Its markers are 6 m apart, and the reach is 1.
fn written(line: Line) -> Text {
  (x, y) = (F64(line.at.east - 2000) / 1000.0, F64(line.at.north - 2000) / 1000.0)
  brackets =
    line.index.map(index => ["({index})", " ({index})", "(0{index})"][line.at.east % 3]) else ""
  distance: Text = if line.is_readable { "{x.hypot(y)}" } else { "oops" }
  horizontal = (x.atan2(y).to_degrees() - 90.0).floor_mod(360.0)
  "{line.name}{brackets} {horizontal} 90 {distance} {F64(1000 - line.at.height) / 1000.0} {line.note}"
}

// Each day has a heading, three lines for its markers, and one more marker shot among its finds.
fn exported(days: [Day]) -> (List<Text>, List<Text>, List<Text>) {
  var log = List<Text>()
  for day in days {
    var lines = day.lines.map(written)
    lines.insert(day.is_closed_after, "E 0 90 3")
    log.append([
      "SETUP A",
      "E 0 90 3",
      "W 180 90 3",
      if day.has_too_few_markers { "" } else { "N 270 90 3" },
    ])
    log.append(lines)
  }

  grid = Grid { columns: 3, rows: 10 }
  outcomes = Project {
    markers: wall_markers,
    log: log.join("\n"),
    grid,
    limits: Limits { reach: 1 },
  }.outcomes()

  entries = register.entries(outcomes, grid)
  (
    csv.rows(register.to_csv(entries), ',')[1..].map(row => (row[..6] + row[9..]).join(",")),
    csv.rows(register.points_to_csv(entries), ',')[1..].map(row => row.join(",")),
    register.held(outcomes, grid).map(row => {
      offer = (row.offer?.at).map(at => "{at.east},{at.north},{at.height}") else ""
      "{row.find} {row.line} [{offer}] {row.reason}"
    }),
  )
}

data Placed { line: Line, day: Int, row: Int, is_closed: Bool }

fn placed_lines(days: [Day]) -> List<Placed> {
  var placed = List<Placed>(), above = 0
  for number, day in days {
    for at, line in day.lines {
      is_closed = at < day.is_closed_after
      placed.push(Placed {
        line,
        day: number,
        row: above + at + if is_closed { 5 } else { 6 },
        is_closed,
      })
    }

    above += day.lines.size + 5
  }

  placed
}

fn meters(millimeters: Int) -> Text { (F64(millimeters) / 1000.0).to_fixed(3) }

fn figures(at: Spot) -> Text { "{meters(at.east)},{meters(at.north)},{meters(at.height)}" }

fn yes_or_no(is_so: Bool) -> Str {
  if is_so { "yes" } else { "no" }
}

fn middle(spots: [Spot]) -> Spot {
  sums = [spots.sum(it => it.east), spots.sum(it => it.north), spots.sum(it => it.height)]
  means =
    sums.map(sum => (F64(sum) / F64(spots.size) + 0.5).floor().to_int() else panic("it's small"))
  Spot { east: means[0], north: means[1], height: means[2] }
}

fn cell_of(at: Spot) -> Text? {
  if at.east >= 3000 or at.north >= 10_000 or at.height > 0 { return none }
  "{["A", "B", "C"][at.east / 1000]}{at.north / 1000 + 1},{-at.height / 100 + 1}"
}

fn modeled_lie(spots: [Spot]) -> Text {
  var pairs = List<(Int, Int, Int)>()
  for at, a in spots {
    for b in spots[at + 1..] {
      pairs.push((b.east - a.east, b.north - a.north, a.height - b.height))
    }
  }

  (x, y, drop) = pairs.sorted_by(((x, y, z)) => -(x * x + y * y + z * z)).first() else return ",,"
  length = F64(x * x + y * y + drop * drop).sqrt()
  start = (length / 1000.0).to_fixed(3)
  if length < 19.5 { return "{start},," }
  plunge = (F64(drop.abs()) / length).asin().to_degrees().to_fixed(1)
  if x == 0 and y == 0 { return "{start},,{plunge}" }
  (east, north) = if drop < 0 or (drop == 0 and (x, y) < (0, 0)) { (-x, -y) } else { (x, y) }
  bearing = (450.0 - F64(north).atan2(F64(east)).to_degrees()).floor_mod(360.0).to_fixed(1)
  "{start},{if bearing == "360.0" { "0.0" } else { bearing }},{plunge}"
}

// Returns words that the reason has to have, or none if the find is released.
fn modeled_reason(points: [Placed], all: [Placed], day: Day) -> Text? {
  lines = points.map(it => it.line)
  indexes = lines.filter_map(it => it.index)
  if day.has_too_few_markers or day.lines.any(it => not it.is_readable) { return "Its setup has" }
  if lines.first_where(it => it.at == on_north_marker) is some(line) {
    return "{line.index.map(index => "Point {index}") else "It"} lands on marker N"
  }

  uses = all.count(it => it.line.name[1..] == lines[0].name[1..])
  if uses > lines.size or Set.of(indexes).size < indexes.size { return "more than once" }
  if indexes.size == 1 or indexes != List.filled_by(indexes.size, at => at + 1) {
    return "numbered"
  }

  if cell_of(middle(lines.map(it => it.at))) is none { return ", at E " }
  far = try lines.first_where(it => it.at == beyond_reach)
  "Point {try far.index} is 7.071 m"
}

// Returns where a held find would be as a marker, or nothing if it can't be made one.
fn modeled_offer(line: Line, day: Day) -> Text {
  is_accepted = not day.has_too_few_markers and day.lines.all(it => it.is_readable)
  if line.index is none and is_accepted and line.at != on_north_marker and line.at != beyond_reach {
    figures(line.at)
  } else {
    ""
  }
}

test "finds of several points are exported and held as the model says" (seed: u64) {
  var rng = random.new(seed)
  days = List.filled_by(3, _ => drawn_day(edit rng))
  all = placed_lines(days)
  var rows = List<Text>(), point_rows = List<Text>(), reasons = List<(Text, Text)>()
  for first in all.filter(it => it.line.is_readable) {
    shots = all.filter(
      it => it == first
        or (it.day == first.day
          and it.line.is_readable
          and it.line.name[1..] == first.line.name[1..]
          and it.line.index is not none
          and first.line.index is not none)
    )
    if shots[0] != first { continue }
    (name, points) = (first.line.name, shots.sorted_by(it => it.line.index else 1))
    if modeled_reason(points, all, days[first.day]) is some(reason) {
      reasons.push(("{name} {first.row} [{modeled_offer(first.line, days[first.day])}] ", reason))
      continue
    }

    spots = points.map(it => it.line.at)
    at = middle(spots)
    cell = cell_of(at) else panic("it's released")
    is_on_edge = at.east % 1000 == 0 or at.north % 1000 == 0 or at.height % 100 == 0
    said = Set.of(points.map(it => it.line.note).filter(note => note != ""))
    var note = List<Text>()
    for each_note in said { note.push(each_note) }
    rows.push(
      [
        name,
        cell,
        figures(at),
        yes_or_no(is_on_edge),
        "{first.row}",
        note.join("; "),
        yes_or_no(points.any(it => not it.is_closed)),
        "{points.size}",
        modeled_lie(spots),
        yes_or_no(spots.any(spot => cell_of(spot) != cell)),
      ].join(",")
    )
    for index, point in points {
      point_rows.push("{name},{index + 1},{figures(point.line.at)},{point.row}")
    }
  }

  (finds, points, held) = exported(days)
  expect finds == rows
  expect points == point_rows
  expect held.size == reasons.size
  for at, (start, reason) in reasons {
    expect held[at].starts_with(start) and held[at].contains(reason)
  }
}

// Each released find's number, square, layer, position, note, points, axis and "spans" mark.
fn placings(day: Day) -> List<Text> {
  exported([day]).0
    .map(row => {
      cells = row.lower_ascii().split(',').list()
      (cells[..7] + cells[8..9] + cells[10..]).join(",")
    })
    .sorted()
}

test "reordering a setup's lines never changes where a find is, or how it lies" (seed: u64) {
  var rng = random.new(seed)
  var day = drawn_day(edit rng)
  before = placings(day)
  rng.shuffle(edit day.lines)
  expect placings(day) == before
}
