// Reads the list of permanent wall markers, and adds to it.
import unicode
import ./bad_lines { BadMarkers, Problem }
import ./columns { Unreadable }
import ./headings { Keyword }
import ./measurement { Measurement }
import ./space { Position, Vector }
import ./stations
import ./titles { Order }

// Only a bolt that was made from a shot has `placed_by`.
pub data Marker { key name: Text, at: Vector, placed_by: Measurement? = none }

// A held find's offer to be a marker, at the position that its one shot gives.
pub data Offer { name: Text, at: Position, placed_by: Measurement }

pub type Markers {
  // The markers that can be used. The key is a name's `name_key`.
  by_name: Map<Text, Marker> = Map(),
  bad: BadMarkers = BadMarkers(),
  // The headings' keywords that markers' names begin with, as `STN 4` does.
  pub readonly keywords: Set<Keyword> = Set(),
  pub readonly problems: List<Problem> = [],
  // How many of the lines were read north first.
  pub readonly north_first_count: Int = 0,
  // How a line at the end of the list would be read.
  order: Order = :east_first,
}
  claim every key, marker in @by_name { key == unicode.name_key(marker.name) }

pub fn read(text: Str) -> Markers {
  var markers = Markers {}
  for index, line in text.lines() {
    cells = columns.split(line)
    if columns.are_blank(cells) { continue }
    if titles.order_set_by(line, cells) is some(titled) {
      markers.order = titled
      continue
    }

    if markers.order == :north_first { markers.north_first_count += 1 }
    if stations.keyword_of_marker(line, cells) is some(keyword) { markers.keywords.add(keyword) }
    markers.add(cells) catch e {
      markers.problems.push(Problem { line: index + 1, message: e.message })
      markers.bad.add(line, cells[0])
    }
  }

  // A name that's listed twice is trusted neither time.
  markers.by_name.retain((key, _) => not markers.bad.has(key))
  markers
}

fn Markers.add(edit self, cells: [Text]) {
  name = cells[0]
  if name.is_empty() { fail Unreadable { message: "The marker has no name." } }
  if @has(name) {
    fail Unreadable { message: "{name} is listed twice, so it isn't used." }
  }

  at = Vector {
    east: coordinate(cells, if @order == :east_first { 1 } else { 2 }, "easting"),
    north: coordinate(cells, if @order == :north_first { 1 } else { 2 }, "northing"),
    height: coordinate(cells, 3, "height"),
  }

  @by_name[unicode.name_key(name)] = Marker {
    name,
    at,
    placed_by: measurement.from_note(columns.note(cells, 4)),
  }
}

fn coordinate(cells: [Text], index: Size, title: Str) -> F64 {
  meters = columns.number(cells, index, title)
  if meters.abs() > 100_000_000.0 { fail Unreadable { message: "The {title} is too large." } }
  meters
}

// Whether the name is listed, even if its line is bad.
pub fn Markers.has(self, name: Str) -> Bool {
  claim result
    == (@bad.has(unicode.name_key(name))
      or any key, _ in @by_name { key == unicode.name_key(name) })

  key = unicode.name_key(name)
  @by_name.has(key) or @bad.has(key)
}

pub fn Markers.get(self, name: Str) -> Marker? {
  // A name leads to the usable marker that has it, and to no other.
  claim if result is some(marker) {
    @has(name) and unicode.name_key(marker.name) == unicode.name_key(name)
  }

  claim every marker in @usable() {
    if unicode.name_key(marker.name) == unicode.name_key(name) { identical(result, some(marker)) }
  }

  @by_name.get(unicode.name_key(name))
}

// Whether the name has no position, and may be that of a marker whose line is bad.
pub fn Markers.is_in_doubt(self, name: Str) -> Bool {
  claim if @has(name) { result == (@get(name) is none) }

  key = unicode.name_key(name)
  not @by_name.has(key) and @bad.may_have(key)
}

pub fn Markers.usable(self) -> List<Marker> {
  claim every _, listed in @by_name {
    any marker in result { identical(listed, marker) }
  }

  @by_name.values()
}

// Returns the list with a line for one more marker, or none if that wouldn't be read as it's meant.
pub fn with_marker(list: Str, offer: Offer) -> Text? {
  claim if result is some(longer) {
    longer.starts_with(list) and gains_only(read(list), read(longer), offer)
  }

  Offer { name, at, placed_by } = offer
  was = read(list)
  (first, second) = if was.order == :east_first { (at.east, at.north) } else { (at.north, at.east) }
  line = columns.join([name, "{first}", "{second}", "{at.height}", placed_by.to_note()])
  longer = columns.append(list, line)
  now = read(longer)
  marker = Marker {
    name,
    at: Vector { east: F64(at.east), north: F64(at.north), height: F64(at.height) },
    placed_by,
  }

  var expected = copy was.by_name
  expected[unicode.name_key(name)] = marker
  if was.has(name) or now.by_name != expected or now.bad != was.bad { return none }
  prove now.get(name)?.placed_by == placed_by
  longer
}

// The offer's name is new, and leads to a marker that has just its spelling, position and origin.
// Any other name leads where it did.
pub spec fn gains_only(was: Markers, now: Markers, offer: Offer) -> Bool {
  marker = now.get(offer.name) else return false
  not was.has(offer.name)
    and marker.name == offer.name
    and marker.at.east == F64(offer.at.east)
    and marker.at.north == F64(offer.at.north)
    and marker.at.height == F64(offer.at.height)
    and marker.placed_by == offer.placed_by
    and every other: Text {
      unicode.name_key(other) == unicode.name_key(offer.name)
        or (now.has(other) == was.has(other) and now.get(other) == was.get(other))
    }
}
