// Reads one line of the instrument's log.
import unicode
import ./angles { AngleUnit }
import ./bad_lines { Problem }
import ./columns { Unreadable }
import ./headings { Heading }
import ./markers { Markers }
import ./measurement { Measurement }
import ./space { Vector }
import ./stations
import ./titles

// No total station reaches this many meters.
const longest_sight = 10_000.0

// What a shot's name says. `F12(1)` is point 1 of the number F12, and any name that isn't written
// like that is a number with no `index`.
pub data Label { number: Text, index: Int? = none }

// `sight` runs from the instrument to the point, with north wherever the circle read zero.
pub data Shot {
  key line: Size,
  point: Text,
  label: Label,
  measured: Measurement,
  sight: Vector,
  note: Text = "",
}

// A find that has no brackets is its own point 1.
pub fn Shot.point_number(self) -> Int { @label.index else 1 }

pub type Entry = ignored | heading(Heading) | shot(Shot) | unreadable(Problem)

// A line that's been taken apart. `heading` is none unless it begins a setup. `name` is its first
// column that isn't empty.
data Parts { heading: Heading?, name: Text?, cells: List<Text> }

pub fn read(text: Str, line: Size, unit: AngleUnit, markers: Markers) -> Entry {
  spec is_to_station = is_station_shot(headings.read(text), markers)
  spec unshifted = split(columns.unshifted(text), is_to_station, markers)
  claim if result is :shot(shot) { shot.line == line }
  claim if result is :shot(shot) {
    markers.has(shot.point) == (markers.get(shot.point) is not none)
  }

  claim if result is :unreadable(problem) {
    problem.line == line
      and if unshifted.first() is some(column) {
        problem.numbers.has(label_of(column, markers).number)
      }
  }

  // A shot to a marker is never lost as a heading, and nor is one to a new station.
  claim if result is :heading(_) { not is_marker_shot(unshifted, markers) and not is_to_station }
  claim if result is :ignored { is_ignored(split(text, is_to_station, markers)) }

  parts = take_apart(text, markers)
  if parts.heading is some(heading) { return :heading(heading) }
  if is_ignored(parts.cells) { return :ignored }
  shot = read_shot(parts.cells, line, unit, markers) catch e {
    return :unreadable(Problem {
      line,
      message: e.message,
      numbers: numbers_in(text, parts, markers),
    })
  }

  :shot(shot)
}

pub fn is_heading(text: Str, markers: Markers) -> Bool {
  take_apart(text, markers).heading is not none
}

// Whether the line is blank, a comment or a row of titles.
pub fn is_ignored(cells: [Text]) -> Bool { columns.are_blank(cells) or titles.is_usual_row(cells) }

fn take_apart(text: Str, markers: Markers) -> Parts {
  heading = headings.read(text)
  is_to_station = is_station_shot(heading, markers)
  unshifted = columns.unshifted(text)
  cells = split(unshifted, is_to_station, markers)

  // A shot to a station or a marker wins over a heading, even if it's shifted.
  begins_setup = heading is not none and not is_to_station and not is_marker_shot(cells, markers)
  Parts {
    heading: if begins_setup { heading } else { none },
    name: cells.first(),
    // A shifted line keeps its empty columns, which make it unreadable.
    cells: if unshifted == text { cells } else { split(text, is_to_station, markers) },
  }
}

fn is_station_shot(heading: Heading?, markers: Markers) -> Bool {
  heading is some(written) and stations.is_shot(written, markers.keywords)
}

// The first column names a marker, even one whose line is bad, and something follows it.
fn is_marker_shot(cells: [Text], markers: Markers) -> Bool {
  point = cells.first() else return false
  (markers.has(point) or markers.is_in_doubt(point)) and not columns.are_blank(cells[1..])
}

// Returns a line's columns, with its whole name as the first. The name grows by these three rules
// in turn, and stops as soon as it's a marker's.
fn split(text: Str, is_to_station: Bool, markers: Markers) -> List<Text> {
  var cells = columns.split(text)
  if columns.separator_of(text) is none {
    // 1. It takes in the other words of a marker's name, as in `BM 4 30 120 2.5`.
    if with_marker_name(cells, markers) is some(named) { return named }

    // 2. It takes in a point's brackets, as in `F12 (1) 30 120 2.5`.
    if without_gap(text) is some(closed) and not is_marker_shot(cells, markers) {
      cells = columns.split(closed)
    }
  }

  // 3. It takes in a new station's second word, as in `STN 5 30 120 2.5`.
  if is_to_station and not is_marker_shot(cells, markers) {
    return stations.with_whole_name(cells) else cells
  }

  cells
}

// Joins the first words if they're a marker's name and figures follow. The longest name wins.
fn with_marker_name(words: [Text], markers: Markers) -> List<Text>? {
  for count in reverse 2..=min(columns.most_words_in_name, words.size) {
    name = words[..count].join(" ")
    if markers.has(name) and columns.have_digits(words[count..]) { return [name] + words[count..] }
  }

  none
}

// Turns `F12 (1) …` into `F12(1) …`. Returns none if the line has no such gap to close.
fn without_gap(text: Str) -> Text? {
  at = try text.bytes.find('(')
  (number, rest) = (unicode.trim(text[..at]), text[at..])
  if number.size == at or unicode.words(number).size > columns.most_words_in_name { return none }
  (brackets, _) = headings.cut_word(rest)
  if index_in(brackets) is none { none } else { "{number}{rest}" }
}

// Returns the numbers of the finds that an unreadable line may be a shot to.
fn numbers_in(text: Str, parts: Parts, markers: Markers) -> List<Text> {
  var names = bad_lines.names_in_log(text)
  if parts.name is some(name) { names.push(name) }
  names.map(name => label_of(name, markers).number)
}

fn label_of(name: Str, markers: Markers) -> Label {
  whole = Label { number: name }
  at = name.bytes.find_last('(') else return whole
  index = index_in(name[at..]) else return whole
  number = unicode.trim(name[..at])
  if number.is_empty() or markers.has(name) { whole } else { Label { number, index } }
}

// Reads one or two digits in brackets.
fn index_in(word: Str) -> Int? {
  digits = try word.strip_prefix("(")?.strip_suffix(")")
  if digits.size > 2 { none } else { digits.parse_digits(10) }
}

fn read_shot(cells: [Text], line: Size, unit: AngleUnit, markers: Markers) -> Shot {
  if cells[0].is_empty() { fail Unreadable { message: "The point has no name." } }
  (logged_horizontal, horizontal) = angle(cells, 1, "horizontal angle", unit)
  (logged_zenith, zenith) = angle(cells, 2, "zenith angle", unit)
  distance = length(cells, 3, "distance")
  if distance <= 0.0 {
    fail Unreadable { message: "The distance has to be more than zero." }
  }

  rod = if (cells.get(4) else "").is_empty() { 0.0 } else { length(cells, 4, "rod height") }

  // It can't be checked, and may be the very shot that would fail the setup.
  if markers.is_in_doubt(cells[0]) {
    fail Unreadable { message: "The marker list has a mistake in the line for {cells[0]}." }
  }

  ahead = Vector { north: distance * zenith.sin(), height: distance * zenith.cos() - rod }
  Shot {
    line,
    point: cells[0],
    label: label_of(cells[0], markers),
    measured: Measurement { horizontal: logged_horizontal, zenith: logged_zenith, distance, rod },
    sight: ahead.turned(horizontal),
    note: columns.note(cells, 5),
  }
}

// Returns it as it was logged, and in radians.
fn angle(cells: [Text], index: Size, title: Str, unit: AngleUnit) -> (F64, F64) {
  logged = columns.number(cells, index, title)
  radians = unit.to_radians(logged)
    else fail Unreadable { message: "The {title} has to be {unit.range}." }
  (logged, radians)
}

fn length(cells: [Text], index: Size, title: Str) -> F64 {
  meters = columns.number(cells, index, title)
  if meters.abs() > longest_sight {
    fail Unreadable { message: "The {title} is over 10 km. It has to be in meters." }
  }

  meters
}
