// Reads the list of permanent wall markers, and adds to it.
import unicode
import ./columns { Problem, Unreadable }
import ./figures { Figures }
import ./space { Position, Vector }
import ./titles { Order }

// Only a bolt that was made from a shot has `placed_by`.
pub data Marker { key name: Text, at: Vector, placed_by: Figures? = none }

pub type Markers {
  // The key is a name's `name_key`. A marker whose line is wrong is kept as none, so that the shots
  // to it can be pointed out.
  by_name: Map<Text, Marker?> = Map(),
  // The opening words of each line that's wrong, as a `name_key`.
  bad_openings: List<Text> = [],
  // The word that each marker's name begins with, in lower case, even if its line is wrong.
  pub readonly first_words: Set<Text> = Set(),
  pub readonly problems: List<Problem> = [],
  // How many of the lines were read north first.
  pub readonly north_first_count: Int = 0,
  // How a line at the end of the list would be read.
  order: Order = :east_first,
}
  claim every name, listed in @by_name {
    if listed is some(marker) { name == unicode.name_key(marker.name) }
  }

pub fn read(text: Str) -> Markers {
  var markers = Markers {}
  for index, line in text.lines() {
    cells = columns.split(line)
    if columns.are_blank(cells) { continue }
    if titles.order_set_by(line, cells) is some(titled) {
      markers.order = titled
      continue
    }

    if markers.order == :north_first { markers.north_first_count += 1 }
    if columns.have_digits(cells) and columns.opening_words(line).first() is some(word) {
      _ = markers.first_words.add(word.cut(':').0.trim_suffix("\"").lower_ascii())
    }

    markers.add(cells) catch e {
      markers.problems.push(Problem { line: index + 1, message: e.message })
      markers.distrust(line)
    }
  }

  markers
}

fn Markers.add(edit self, cells: [Text]) {
  name = cells[0]
  if name.is_empty() { fail Unreadable { message: "The marker has no name." } }
  is_repeated = @has(name)
  @by_name[unicode.name_key(name)] = none
  if is_repeated {
    fail Unreadable { message: "{name} is listed twice, so it isn't used." }
  }

  at = Vector {
    east: coordinate(cells, if @order == :east_first { 1 } else { 2 }, "easting"),
    north: coordinate(cells, if @order == :north_first { 1 } else { 2 }, "northing"),
    height: coordinate(cells, 3, "height"),
  }

  @by_name[unicode.name_key(name)] = Marker {
    name,
    at,
    placed_by: figures.from_note(columns.note(cells, 4)),
  }
}

// A line that's wrong counts against the name that it begins with, even if separators come first or
// stray signs follow.
fn Markers.distrust(edit self, line: Str) {
  @bad_openings.push(unicode.name_key(columns.opening_words(line).join(" ")))
  column = columns.split(columns.unshifted(line)).first() else return
  words = unicode.words(column)
  last = words.find_last_where(word => not word.char_list().all(unicode.is_punctuation_or_symbol))
    else return
  @by_name[unicode.name_key(words[..last + 1].join(" "))] = none
}

fn coordinate(cells: [Text], index: Size, title: Str) -> F64 {
  meters = columns.number(cells, index, title)
  if meters.abs() > 100_000_000.0 { fail Unreadable { message: "The {title} is too large." } }
  meters
}

pub fn Markers.has(self, name: Str) -> Bool {
  claim result == any listed, _ in @by_name { listed == unicode.name_key(name) }

  @by_name.has(unicode.name_key(name))
}

pub fn Markers.get(self, name: Str) -> Marker? {
  // A name leads to the usable marker that has it, and to no other.
  claim if result is some(marker) {
    @has(name) and unicode.name_key(marker.name) == unicode.name_key(name)
  }

  claim every marker in @usable() {
    if unicode.name_key(marker.name) == unicode.name_key(name) { identical(result, some(marker)) }
  }

  try @by_name.get(unicode.name_key(name))
}

// Whether the name may be that of a marker whose line is wrong, even if figures or signs have run
// on after it there.
pub fn Markers.is_in_doubt(self, name: Str) -> Bool {
  claim if @has(name) { result == (@get(name) is none) }

  key = unicode.name_key(name)
  if @by_name.get(key) is some(listed) { return listed is none }
  @bad_openings.any(opening => {
    rest = opening.strip_prefix(key) else return false
    if not rest.starts_with(" ") { return rest.is_empty() or columns.begins_with_sign(rest) }
    columns.may_follow_name(rest.words().list().map(word => Text(word)))
  })
}

pub fn Markers.usable(self) -> List<Marker> {
  claim every _, listed in @by_name {
    listed is none or any marker in result { identical(listed, some(marker)) }
  }

  @by_name.values().filter_map(marker => marker)
}

// Returns the list with a line for one more marker, or none if that wouldn't be read as it's meant.
pub fn with_marker(list: Str, name: Text, at: Position, shot: Figures) -> Text? {
  claim if result is some(longer) {
    longer.starts_with(list) and gains_only(read(list), read(longer), name, at, shot)
  }

  was = read(list)
  (first, second) = if was.order == :east_first { (at.east, at.north) } else { (at.north, at.east) }
  line = columns.join([name, "{first}", "{second}", "{at.height}", shot.to_note()])
  longer = columns.append(list, line)
  now = read(longer)
  marker = Marker {
    name,
    at: Vector { east: F64(at.east), north: F64(at.north), height: F64(at.height) },
    placed_by: shot,
  }

  var expected = copy was.by_name
  expected[unicode.name_key(name)] = marker
  if was.has(name) or now.by_name != expected { return none }
  prove now.get(name)?.placed_by == shot
  longer
}

// The name is new, and leads to a marker that has just that spelling, position and origin. Any
// other name leads where it did.
pub spec fn gains_only(
  was: Markers,
  now: Markers,
  name: Text,
  at: Position,
  shot: Figures,
) -> Bool {
  marker = now.get(name) else return false
  not was.has(name)
    and marker.name == name
    and marker.at.east == F64(at.east)
    and marker.at.north == F64(at.north)
    and marker.at.height == F64(at.height)
    and marker.placed_by == shot
    and every other: Text {
      unicode.name_key(other) == unicode.name_key(name)
        or (now.has(other) == was.has(other) and now.get(other) == was.get(other))
    }
}
