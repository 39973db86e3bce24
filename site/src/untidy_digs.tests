// Compares generated digs with a plain model of the README's rules.
import csv
import json
import ./chamber { wall_markers }
import ./grid { Grid }
import ./project { Project, from_saved }
import ./register

// Positions are in tenths of a meter, so that every find is on a layer's boundary, and many are on
// a square's.
type Tenths = Int where 0 <= it < 40
data Spot { east: Tenths, north: Tenths, down: Tenths }
data Day { station: Spot, bearing: u8, finds: List<Spot> }

// Writes the line that an instrument would, without using any of the page's geometry.
fn logged(name: Str, day: Day, east: Int, north: Int, down: Int) -> Text {
  x = F64(east - day.station.east) / 10.0
  y = F64(north - day.station.north) / 10.0
  z = F64(day.station.down - down) / 10.0 - 1.55
  horizontal = (x.atan2(y).to_degrees() - 1.41 * F64(day.bearing)).floor_mod(360.0)
  "{name} {horizontal} {x.hypot(y).atan2(z).to_degrees()} {x.hypot(y).hypot(z)}\n"
}

test "a find's square and layer don't depend on where the instrument stood" (days: List<Day>) {
  var log = "", expected = List<Text>()
  for day in days {
    log.add("SETUP daily\n")
    for (name, east, north) in [("N", 20, 50), ("E", 50, 20), ("S", 20, -10)] {
      log.add(logged(name, day, east, north, -10))
    }

    for spot in day.finds {
      log.add(logged("F{expected.size}", day, spot.east, spot.north, spot.down))
      letter = ["A", "B", "C", "D"][spot.east / 10]
      expected.push("{letter}{spot.north / 10 + 1}/{spot.down + 1}")
    }
  }

  project = Project { markers: wall_markers, log, grid: Grid { layers: 40 } }
  entries = register.entries(project.survey().convert([]), project.grid)
  expect entries.map(entry => "{entry.square}/{entry.layer}") == expected
}

// The digs that follow have bad shots, exclusions, unreadable lines and repeated numbers too.

table Wall | east: Int | north: Int {
  n        | 20        | 50
  e        | 50        | 20
  s        | 20        | -10
  w        | -10       | 20
}

// A bad shot is a tenth of a meter low. So the shots agree if none is bad, and also if all are.
data Sighting { wall: Wall, is_bad: Bool = false, is_excluded: Bool = false }

// A find that has no number gets one of its own.
type Number = Int where 0 <= it < 4
type Line = marker(Sighting) | find(Number?, Spot) | comment | garbled(Number?)
type Lines = List<Line> where it.size <= 6
data UntidyDay { station: Spot, bearing: u8, skips_markers: Bool, lines: Lines }
type UntidyDays = List<UntidyDay> where it.size <= 5

fn UntidyDay.all_lines(self) -> List<Line> {
  if @skips_markers { return @lines }
  [Wall.n, :e, :s].map(wall => Line.marker(Sighting { wall })) + @lines
}

fn find_name(number: Number?, line: Int) -> Text {
  if number is some(given) { "F{given}" } else { "L{line}" }
}

// Writes the log, in which every setup has the same name, and excludes shots as the page does.
fn entered(days: [UntidyDay]) -> Project {
  var log = List<Text>(), unticked = List<Int>()
  for untidy in days {
    day = Day { station: untidy.station, bearing: untidy.bearing, finds: [] }
    separator = [" ", "\t", ",", ";"][day.bearing % 4]
    log.push("SETUP{separator}daily\n")
    for line in untidy.all_lines() {
      text: Text = match line {
        :marker(shot) => logged(
          shot.wall.name,
          day,
          shot.wall.east,
          shot.wall.north,
          if shot.is_bad { -9 } else { -10 },
        )
        :find(number, spot) =>
          logged(find_name(number, log.size + 1), day, spot.east, spot.north, spot.down)
        :comment => "# N 1 2 3\n"
        :garbled(number) => "{number.map(given => "f{given}") else "N"} 1 2\n"
      }

      log.push(text.replace(" ", separator))
      if line is :marker(shot) and shot.is_excluded { unticked.push(log.size) }
    }
  }

  var project = Project {
    markers: wall_markers,
    log: log.join(""),
    grid: Grid { columns: 3, layers: 30 },
  }

  for shot in project.outcomes().flat_map(outcome => outcome.check.shots) {
    project = project.with_shot_used(shot.id, false)
    if not unticked.has(shot.line) { project = project.with_shot_used(shot.id, true) }
  }

  project
}

// Returns how many tenths too high the day's finds come out, or none if they're held.
fn modeled_rise(day: UntidyDay) -> Int? {
  var used = List<Sighting>()
  for line in day.all_lines() {
    if line is :garbled(_) { return none }
    if line is :marker(shot) and not shot.is_excluded { used.push(shot) }
  }

  if Wall.all.count(wall => used.any(shot => shot.wall == wall)) < 3 { return none }
  if used.all(shot => shot.is_bad) { return 1 }
  if used.any(shot => shot.is_bad) { none } else { 0 }
}

data ModeledFind { name: Text, line: Int, place: Text?, is_closed: Bool }

fn modeled_finds(days: [UntidyDay]) -> List<ModeledFind> {
  var finds = List<ModeledFind>(), garbled = List<Text>(), line = 0
  for day in days {
    line += 1
    for at, written in day.all_lines() {
      line += 1
      if written is :garbled(number) { garbled.push(find_name(number, line)) }
      :find(number, spot) = written else continue
      finds.push(ModeledFind {
        name: find_name(number, line),
        line,
        place: modeled_place(day, spot),
        is_closed: day.all_lines()[at..]
          .any(later => later is :marker(shot) and not shot.is_excluded),
      })
    }
  }

  names = finds.map(find => find.name) + garbled
  finds.map(find => if names.count(name => name == find.name) > 1 {
    ModeledFind { ..find, place: none }
  } else {
    find
  })
}

fn modeled_place(day: UntidyDay, spot: Spot) -> Text? {
  down = spot.down - try modeled_rise(day)
  if spot.east >= 30 or not (0 <= down < 30) { return none }
  "{["A", "B", "C"][spot.east / 10]}{spot.north / 10 + 1} {down + 1}"
}

test "an untidy dig, once saved and loaded, exports and holds what the model does" (
  days: UntidyDays,
) {
  project = from_saved(json.encode(entered(days))) else panic("it was just saved")
  (outcomes, expected) = (project.outcomes(), modeled_finds(days))
  rows = csv.rows(register.to_csv(register.entries(outcomes, project.grid)), ',')
  expect rows[1..].map(row => "{row[..3].join(" ")} {row[10]} {row[12]}") == expected.filter_map(
    find => some(
      "{find.name} {try find.place} {find.line} {if find.is_closed { "no" } else { "yes" }}"
    )
  )
  expect outcomes.sum(outcome => outcome.count_unclosed())
    == expected.count(find => find.place is not none and not find.is_closed)
  expect register.held(outcomes, project.grid).map(row => "{row.find} {row.line}")
    == expected.filter(find => find.place is none).map(find => "{find.name} {find.line}")
}
