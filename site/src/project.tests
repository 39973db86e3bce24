import csv
import ./chamber { good_shots, wall_markers }
import ./register
import ./space

// Positions are in tenths of a meter, so that every find is on a layer's boundary, and many are on
// a square's.
type Tenths = Int where 0 <= it < 40
data Spot { east: Tenths, north: Tenths, down: Tenths }
data Day { station: Spot, bearing: u8, finds: List<Spot> }

// Writes the line that an instrument would, without using any of the page's geometry.
fn logged(name: Str, day: Day, east: Int, north: Int, down: Int) -> Text {
  x = F64(east - day.station.east) / 10.0
  y = F64(north - day.station.north) / 10.0
  z = F64(day.station.down - down) / 10.0 - 1.55
  horizontal = (x.atan2(y).to_degrees() - 1.41 * F64(day.bearing)).floor_mod(360.0)
  "{name} {horizontal} {x.hypot(y).atan2(z).to_degrees()} {x.hypot(y).hypot(z)}\n"
}

test "a find's square and layer don't depend on where the instrument stood" (days: List<Day>) {
  var log = "", expected = List<Text>()
  for day in days {
    log.add("SETUP daily\n")
    for (name, east, north) in [("N", 20, 50), ("E", 50, 20), ("S", 20, -10)] {
      log.add(logged(name, day, east, north, -10))
    }

    for spot in day.finds {
      log.add(logged("F{expected.size}", day, spot.east, spot.north, spot.down))
      letter = ["A", "B", "C", "D"][spot.east / 10]
      expected.push("{letter}{spot.north / 10 + 1}/{spot.down + 1}")
    }
  }

  project = Project { markers: wall_markers, log, grid: Grid { layers: 40 } }
  entries = register.entries(project.survey().convert([]), project.grid)
  expect entries.map(entry => "{entry.square}/{entry.layer}") == expected
}

// What follows compares untidy digs with a plain model of the README's rules.

table Wall | east: Int | north: Int {
  n        | 20        | 50
  e        | 50        | 20
  s        | 20        | -10
  w        | -10       | 20
}

// A bad shot is a tenth of a meter low. So the shots agree if none is bad, and also if all are.
data Sighting { wall: Wall, is_bad: Bool = false, is_excluded: Bool = false }

// A find that has no number gets one of its own.
type Number = Int where 0 <= it < 4
type Line = marker(Sighting) | find(Number?, Spot) | comment | garbled(Number?)
type Lines = List<Line> where it.size <= 6
data UntidyDay { station: Spot, bearing: u8, skips_markers: Bool, lines: Lines }
type UntidyDays = List<UntidyDay> where it.size <= 5

fn UntidyDay.all_lines(self) -> List<Line> {
  if @skips_markers { return @lines }
  [Wall.n, :e, :s].map(wall => Line.marker(Sighting { wall })) + @lines
}

fn find_name(number: Number?, line: Int) -> Text {
  if number is some(given) { "F{given}" } else { "L{line}" }
}

// Writes the log, in which every setup has the same name, and excludes shots as the page does.
fn entered(days: [UntidyDay]) -> Project {
  var log = List<Text>(), unticked = List<Int>()
  for untidy in days {
    day = Day { station: untidy.station, bearing: untidy.bearing, finds: [] }
    separator = [" ", "\t", ",", ";"][day.bearing % 4]
    log.push("SETUP{separator}daily\n")
    for line in untidy.all_lines() {
      text: Text = match line {
        :marker(shot) => logged(
          shot.wall.name,
          day,
          shot.wall.east,
          shot.wall.north,
          if shot.is_bad { -9 } else { -10 },
        )
        :find(number, spot) =>
          logged(find_name(number, log.size + 1), day, spot.east, spot.north, spot.down)
        :comment => "# N 1 2 3\n"
        :garbled(number) => "{number.map(given => "f{given}") else "N"} 1 2\n"
      }

      log.push(text.replace(" ", separator))
      if line is :marker(shot) and shot.is_excluded { unticked.push(log.size) }
    }
  }

  var project = Project {
    markers: wall_markers,
    log: log.join(""),
    grid: Grid { columns: 3, layers: 30 },
  }

  for shot in project.outcomes().flat_map(outcome => outcome.check.shots) {
    project = project.with_shot_used(shot.id, false)
    if not unticked.has(shot.line) { project = project.with_shot_used(shot.id, true) }
  }

  project
}

// Returns how many tenths too high the day's finds come out, or none if they're held.
fn modeled_rise(day: UntidyDay) -> Int? {
  var used = List<Sighting>()
  for line in day.all_lines() {
    if line is :garbled(_) { return none }
    if line is :marker(shot) and not shot.is_excluded { used.push(shot) }
  }

  if Wall.all.count(wall => used.any(shot => shot.wall == wall)) < 3 { return none }
  if used.all(shot => shot.is_bad) { return 1 }
  if used.any(shot => shot.is_bad) { none } else { 0 }
}

data ModeledFind { name: Text, line: Int, place: Text?, is_closed: Bool }

fn modeled_finds(days: [UntidyDay]) -> List<ModeledFind> {
  var finds = List<ModeledFind>(), garbled = List<Text>(), line = 0
  for day in days {
    line += 1
    for at, written in day.all_lines() {
      line += 1
      if written is :garbled(number) { garbled.push(find_name(number, line)) }
      :find(number, spot) = written else continue
      finds.push(ModeledFind {
        name: find_name(number, line),
        line,
        place: modeled_place(day, spot),
        is_closed: day.all_lines()[at..]
          .any(later => later is :marker(shot) and not shot.is_excluded),
      })
    }
  }

  names = finds.map(find => find.name) + garbled
  finds.map(find => if names.count(name => name == find.name) > 1 {
    ModeledFind { ..find, place: none }
  } else {
    find
  })
}

fn modeled_place(day: UntidyDay, spot: Spot) -> Text? {
  down = spot.down - try modeled_rise(day)
  if spot.east >= 30 or not (0 <= down < 30) { return none }
  "{["A", "B", "C"][spot.east / 10]}{spot.north / 10 + 1} {down + 1}"
}

test "an untidy dig, once saved and loaded, exports and holds what the model does" (
  days: UntidyDays,
) {
  project = from_saved(json.encode(entered(days))) else panic("it was just saved")
  (outcomes, expected) = (project.outcomes(), modeled_finds(days))
  rows = csv.rows(register.to_csv(register.entries(outcomes, project.grid)), ',')
  expect rows[1..].map(row => "{row[..3].join(" ")} {row[10]} {row[12]}") == expected.filter_map(
    find => some(
      "{find.name} {try find.place} {find.line} {if find.is_closed { "no" } else { "yes" }}"
    )
  )
  expect outcomes.sum(outcome => outcome.count_unclosed())
    == expected.count(find => find.place is not none and not find.is_closed)
  expect register.held(outcomes, project.grid).map(row => "{row.find} {row.line}")
    == expected.filter(find => find.place is none).map(find => "{find.name} {find.line}")
}

// With so few names and readings, most logs have twins.
type DayName = a | b
data Aim { is_north: Bool, is_long: Bool, is_unticked: Bool }
data NamedDay { name: DayName, aims: List<Aim> }

fn log_of(days: [NamedDay]) -> Text {
  days
    .flat_map(
      day => ["SETUP {day.name.name}"] + day.aims.map(aim => {
        "{if aim.is_north { "N" } else { "E" }} 0 90 {if aim.is_long { 3.08 } else { 3.0 }}"
      })
    )
    .join("\n")
}

// Each shot's setup name, marker and reading, and how many shots above it have all three.
fn ranked(days: [NamedDay]) -> List<((DayName, Bool, Bool), Int)> {
  kinds = days.flat_map(day => day.aims.map(aim => (day.name, aim.is_north, aim.is_long)))
  List.filled_by(kinds.size, at => (kinds[at], kinds[..at].count(kind => kind == kinds[at])))
}

fn marker_shots_in(project: Project) -> List<checks.MarkerShot> {
  project.outcomes().flat_map(outcome => outcome.check.shots)
}

test "however the log is edited, only a shot's twins can change whether it's excluded" (
  days: List<NamedDay>,
  above: List<NamedDay>,
  deleted: u8,
) {
  var project = Project { markers: wall_markers, log: log_of(days) }
  var unticked = List<((DayName, Bool, Bool), Int)>()
  (shots, ranks) = (marker_shots_in(project), ranked(days))
  for at, aim in days.flat_map(day => day.aims) {
    if not aim.is_unticked { continue }
    project = project.with_shot_used(shots[at].id, false)
    unticked.push(ranks[at])
  }

  edited = above + days[Int(deleted) % (days.size + 1)..]
  project.log = log_of(edited)
  expect marker_shots_in(project).map(shot => shot.is_used)
    == ranked(edited).map(rank => not unticked.has(rank))
}

// Writes the exclusion as the earlier page did.
fn old_exclusion(days: [NamedDay], own: Size, at: Size, aim: Aim) -> Text {
  day = days[own]
  setup =
    json.fill(`{"name":?,"repeat":?}`, day.name.name, days[..own].count(it => it.name == day.name))
  sight = json.fill(`{"east":0,"north":?,"height":0}`, if aim.is_long { 3.08 } else { 3.0 })
  repeat = day.aims[..min(at, day.aims.size)].count(
    it => (it.is_north, it.is_long) == (aim.is_north, aim.is_long)
  )
  marker = if aim.is_north { "N" } else { "E" }
  "\{\"setup\":{setup},\"marker\":\"{marker}\",\"sight\":{sight},\"repeat\":{repeat}}"
}

fn opened(list: Str, days: [NamedDay], exclusions: [Text]) -> Project {
  texts = "\"markers\":{json.quote(list)},\"log\":{json.quote(log_of(days))}"
  from_saved("\{{texts},\"excluded\":[{exclusions.join(",")}]}") else panic("it can be read")
}

test "a dig that the earlier page saved opens with the same shots excluded" (
  days: List<NamedDay>,
  deleted: Aim,
) {
  var exclusions = List<Text>()
  for own, day in days {
    for at, aim in day.aims {
      if aim.is_unticked { exclusions.push(old_exclusion(days, own, at, aim)) }
    }

    // This one's shot has gone from the end of the setup, and no twin may take its place.
    exclusions.push(old_exclusion(days, own, day.aims.size, deleted))
  }

  project = opened(wall_markers, days, exclusions)
  expect marker_shots_in(project).map(shot => shot.is_used)
    == days.flat_map(day => day.aims.map(aim => not aim.is_unticked))
  expect from_saved(json.encode(project)) == project
}

test "an earlier page's exclusion waits for its marker to be mended, but never passes to a twin" {
  aim = Aim { is_north: true, is_long: true, is_unticked: true }
  days = List.filled(2, NamedDay { name: :a, aims: [aim] })
  own = each(0, 1)
  var project = opened("N 2 5", days, [old_exclusion(days, own, 0, aim)])
  project.markers = wall_markers
  expect marker_shots_in(project).map(shot => shot.is_used) == [own == 1, true]
}

// The claims say nothing of a call that panics.
test "the largest numbers that can be entered are converted without a panic" {
  far = each("1e8", "-1e8")
  list = each("A {far} {far} {far}\nB 0 0 0\nC 0 {far} 0", "A {far} 1e4 {far}\nB {far} -1e4 {far}")
  log = "A 0 90 1e4 1e4\nB 180 90 1e4 1e4\nF1 360 360 1e4 -1e4\nF2 0 0 5e-324"
  corner: space.Coordinate = each(-100_000_000, 100_000_000)
  step: grid.Step = each(0.001, 100)
  layout = Grid {
    west: corner,
    south: corner,
    datum: corner,
    square_size: step,
    layer_thickness: step,
    columns: 200,
    rows: 200,
    layers: 200,
  }

  limits = Limits { least_markers: 2, tolerance: 1_000_000_000_000, reach: 100 }
  outcomes = Project { markers: list, log, limits, grid: layout }.outcomes()
  expect outcomes[0].check.verdict == :accepted
  expect register.entries(outcomes, layout).size + register.held(outcomes, layout).size == 2
}

test "a season's worth of any one kind of line is converted in good time" {
  (line, setups, released, held) = each(
    ("SETUP A", 4801, 0, 0),
    ("SETUP A?", 4801, 0, 0),
    ("F? 30 120 2.5", 1, 4800, 0),
    ("F1 30 120 2.5", 1, 0, 4800),
    ("F1(1) 30 120 2.5", 1, 0, 1),
    ("F?(1) 30 120 2.5", 1, 0, 4800),
    ("F?(1) 30 120 2.5\nF?(2) 30 120 2.4", 1, 4800, 0),
    ("N 270 90 3", 1, 0, 0),
    ("N 270 90", 1, 0, 0),
  )

  log = good_shots + List.filled_by(4800, index => line.replace("?", "{index}")).join("\n")
  outcomes = Project { markers: wall_markers, log }.outcomes()
  expect outcomes.size == setups and register.entries(outcomes, Grid {}).size == released
  expect register.held(outcomes, Grid {}).size == held
}

test "a season of finds that have 99 points each is converted in good time" {
  lines =
    List.filled_by(49 * 99, at => "F{at % 49}({99 - at / 49}) {at % 360} 90 1.{at} 1.5 bit {at}")
  entries = register.entries(
    Project { markers: wall_markers, log: good_shots + lines.join("\n") }.outcomes(),
    Grid {},
  )
  expect entries.map(entry => entry.points.size) == List.filled(49, 99)
  expect register.points_to_csv(entries).lines().size == 49 * 99 + 1
}

test "the longest axis that can be entered is measured without a panic" {
  list = "A 0 1e4 0\nB 0 -1e4 0\nC 1e4 0 0"
  log = "A 0 90 1e4\nB 180 90 1e4\nC 90 90 1e4\nF1(1) 0 0 1e4 -1e4\nF1(2) 0 180 1e4 1e4"
  entries = register.entries(Project { markers: list, log }.outcomes(), Grid {})
  expect entries.map(entry => entry.axis?.length) == [some(40_000)]
}
