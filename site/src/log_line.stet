// Reads one line of the instrument's log.
import unicode
import ./angles { AngleUnit }
import ./bad_lines { Problem }
import ./columns { Unreadable }
import ./figures { Figures }
import ./markers { Markers }
import ./space { Vector }
import ./titles

const station_words: List<Text> = ["station", "stn"]
const heading_words: List<Text> = ["setup", "station", "stn"]
const word_breaks = ascii_set(" \t,;:\"")

// No total station reaches this many meters.
const longest_sight = 10_000.0

// What a shot's name says. `F12(1)` is point 1 of the number F12, and any name that isn't written
// like that is a number with no `index`.
pub data Label { number: Text, index: Int? = none }

// `sight` runs from the instrument to the point, with north wherever the circle read zero.
pub data Shot {
  key line: Size,
  point: Text,
  label: Label,
  figures: Figures,
  sight: Vector,
  note: Text = "",
}

// A find that has no brackets is its own point 1.
pub fn Shot.point_number(self) -> Int { @label.index else 1 }

pub data Heading { name: Text = "Unnamed", note: Text = "" }

pub type Entry = ignored | heading(Heading) | shot(Shot) | unreadable(Problem)

pub fn read(text: Str, line: Size, unit: AngleUnit, markers: Markers) -> Entry {
  claim if result is :shot(shot) { shot.line == line }
  claim if result is :shot(shot) {
    markers.has(shot.point) == (markers.get(shot.point) is not none)
  }

  claim if result is :unreadable(problem) {
    problem.line == line
      and if cells_of(columns.unshifted(text), markers).first() is some(column) {
        problem.numbers.has(label_of(column, markers).number)
      }
  }

  // A reading to a marker is never lost as a heading, and nor is one to a new station.
  claim if result is :heading(_) {
    not is_aimed_at_marker(cells_of(columns.unshifted(text), markers), markers)
      and not is_aimed_at_station(text, markers)
  }

  claim if result is :ignored { is_ignored(cells_of(text, markers)) }

  if read_heading(text, markers) is some(heading) { return :heading(heading) }
  cells = cells_of(text, markers)
  if is_ignored(cells) { return :ignored }
  shot = read_shot(cells, line, unit, markers) catch e {
    return :unreadable(Problem { line, message: e.message, numbers: numbers_in(text, markers) })
  }

  // It can't be checked, and may be the very shot that would fail the setup.
  if markers.is_in_doubt(shot.point) {
    message = "The marker list has a mistake in the line for {shot.point}."
    return :unreadable(Problem { line, message, numbers: numbers_in(text, markers) })
  }

  :shot(shot)
}

// Whether the line is blank, a comment or a row of titles.
pub fn is_ignored(cells: [Text]) -> Bool { columns.are_blank(cells) or titles.is_usual_row(cells) }

fn label_of(name: Str, markers: Markers) -> Label {
  whole = Label { number: name }
  at = name.bytes.find_last('(') else return whole
  index = index_in(name[at..]) else return whole
  number = unicode.trim(name[..at])
  if number.is_empty() or markers.has(name) { whole } else { Label { number, index } }
}

// Reads one or two digits in brackets.
fn index_in(word: Str) -> Int? {
  digits = try word.strip_prefix("(")?.strip_suffix(")")
  if digits.size > 2 { none } else { digits.parse_digits(10) }
}

// Returns the numbers that an unreadable line may be a shot to. They're its first column that isn't
// empty, and its words before any figures or stray signs.
fn numbers_in(text: Str, markers: Markers) -> List<Text> {
  var names = bad_lines.names_in_log(text)
  if cells_of(columns.unshifted(text), markers).first() is some(column) { names.push(column) }
  names.map(name => label_of(name, markers).number)
}

pub fn read_heading(text: Str, markers: Markers) -> Heading? {
  plain = with_plain_spaces(text)
  (keyword, rest) = first_word(plain)
  if not heading_words.has(keyword.lower_ascii()) or is_aimed_at_station(text, markers) {
    return none
  }

  if is_aimed_at_marker(cells_of(columns.unshifted(text), markers), markers) { return none }
  (name, note) = first_word(rest)
  if name.is_empty() { Heading {} } else { Heading { name, note: without_breaks(note) } }
}

// A no-break space or a byte order mark can't be seen, so it mustn't hide a heading.
fn with_plain_spaces(text: Str) -> Text {
  if text.is_ascii() { text } else { unicode.words(text).join(" ") }
}

// Cave surveyors call their markers stations, so a shot to "STN 4" begins just as a heading does.
fn is_aimed_at_marker(cells: [Text], markers: Markers) -> Bool {
  point = cells.first() else return false
  (markers.has(point) or markers.is_in_doubt(point)) and cells[1..].any(cell => not cell.is_empty())
}

// A crew that has the marker "STN 4" calls its next bolt "STN 5", and shoots it before it's listed.
fn is_aimed_at_station(text: Str, markers: Markers) -> Bool {
  if not station_words.any(word => markers.first_words.has(word)) { return false }
  words = with_plain_spaces(text)
    .lower_ascii()
    .split_in(word_breaks)
    .filter(word => not word.is_empty())
    .map(word => Text(word))
  keyword = words.first() else return false

  // If the first angle is garbled, the two figures after it still show that it's a reading.
  has_figures = List.filled_by(3, at => columns.have_digits([words.get(at + 2) else ""]))
  station_words.has(keyword)
    and markers.first_words.has(keyword)
    and (has_figures[0] or (has_figures[1] and has_figures[2]))
}

// Returns a line's columns, with its name in one piece.
fn cells_of(text: Str, markers: Markers) -> List<Text> {
  cells = with_known_name(text, markers)
  if is_aimed_at_station(text, markers) and not is_aimed_at_marker(cells, markers) {
    return with_station_name(cells) else cells
  }

  cells
}

// Makes a station's two words the first column, if they're apart or an angle has run on after them.
fn with_station_name(cells: [Text]) -> List<Text>? {
  column = try cells.first()
  match unicode.words(column) {
    [word] if first_word(first_word(word).1).0.is_empty() => {
      second = try cells.get(1)
      if second.is_empty() { none } else { ["{word} {second}"] + cells[2..] }
    }
    [word, second] => ["{word} {second}"] + cells[1..]
    [word, second, angle] if columns.to_number(angle) is not none =>
      ["{word} {second}", Text(angle)] + cells[1..]
    else => none
  }
}

// Splits a line. If spaces separate its columns, and figures follow a marker's name that has spaces
// too, the name is kept in one piece. So is a point's that has spaces before its bracket.
fn with_known_name(text: Str, markers: Markers) -> List<Text> {
  cells = columns.split(text)
  if columns.separator_of(text) is not none { return cells }
  for count in reverse 2..=min(columns.most_words_in_name, cells.size) {
    name = cells[..count].join(" ")
    if markers.has(name) and columns.have_digits(cells[count..]) { return [name] + cells[count..] }
  }

  closed = without_gap(text) else return cells
  if is_aimed_at_marker(cells, markers) { cells } else { columns.split(closed) }
}

// Turns `F12 (1) …` into `F12(1) …`. Returns none if the line doesn't begin with a point's name.
fn without_gap(text: Str) -> Text? {
  at = try text.bytes.find('(')
  (number, rest) = (unicode.trim(text[..at]), text[at..])
  if unicode.words(number).size > columns.most_words_in_name { return none }
  if index_in(first_word(rest).0) is none { none } else { "{number}{rest}" }
}

// Returns the word, and what follows it.
fn first_word(text: Str) -> (Str, Str) {
  rest = text[text.bytes.skip(0, word_breaks)..]
  end = rest.bytes.find_in(word_breaks) else rest.size
  (rest[..end], rest[end..])
}

// A spreadsheet pads a short row with separators.
fn without_breaks(text: Str) -> Str {
  last = text.bytes.find_last_where(byte => not word_breaks.has(byte)) else return ""
  text[text.bytes.skip(0, word_breaks)..last + 1]
}

fn read_shot(cells: [Text], line: Size, unit: AngleUnit, markers: Markers) -> Shot {
  if cells[0].is_empty() { fail Unreadable { message: "The point has no name." } }
  (logged_horizontal, horizontal) = angle(cells, 1, "horizontal angle", unit)
  (logged_zenith, zenith) = angle(cells, 2, "zenith angle", unit)
  distance = length(cells, 3, "distance")
  if distance <= 0.0 {
    fail Unreadable { message: "The distance has to be more than zero." }
  }

  rod = if (cells.get(4) else "").is_empty() { 0.0 } else { length(cells, 4, "rod height") }

  ahead = Vector { north: distance * zenith.sin(), height: distance * zenith.cos() - rod }
  Shot {
    line,
    point: cells[0],
    label: label_of(cells[0], markers),
    figures: Figures { horizontal: logged_horizontal, zenith: logged_zenith, distance, rod },
    sight: ahead.turned(horizontal),
    note: columns.note(cells, 5),
  }
}

// Returns it as it was logged, and in radians.
fn angle(cells: [Text], index: Size, title: Str, unit: AngleUnit) -> (F64, F64) {
  logged = columns.number(cells, index, title)
  radians = unit.to_radians(logged)
    else fail Unreadable { message: "The {title} has to be {unit.range}." }
  (logged, radians)
}

fn length(cells: [Text], index: Size, title: Str) -> F64 {
  meters = columns.number(cells, index, title)
  if meters.abs() > longest_sight {
    fail Unreadable { message: "The {title} is over 10 km. It has to be in meters." }
  }

  meters
}
