// A bolt never vouches for the setup that placed it.
import json
import test_tabs { css }
import ./bolt_steps { both_finds, both_setups, make_bolt, open_register, released }
import ./chamber { close_markers, close_shots, good_shots, main_chamber, passage, wall_markers }
import ./checks { Verdict }
import ./project { Project }
import ./screen { retype_log, totals, verdicts }
import ./tenths { shot_to, squared }

test "a bolt doesn't make up the marker count of the setup that placed it" with test_tabs {
  set_time_limit(120s)
  log = "SETUP A\n{good_shots}T1 323.1301 90 5\nF1 30 120 2.5\n{passage}"
  tab = open_register(log)
  make_bolt(tab, 5)
  expect totals(tab) == ["2 of 2", "2", "0"]
  renamed = each(log, log.replace("SETUP A", "SETUP Day").replace("SETUP B", "SETUP Day"))
  retype_log(tab, renamed)
  tab.click("Setups")
  tab.click(css(".setup:first-child > button"))
  tab.click("Use W on line 4")
  for change in ["none", "reload", "comment"] {
    if change == "reload" { tab.reload() }
    if change == "comment" { retype_log(tab, "# Friday\n{renamed}") }
    tab.click("Setups")
    expect verdicts(tab) == ["Too few markers", "Accepted"]
    expect tab.has_text(css(".diagnosis"), "It uses 2 different markers, and needs 3.")
    tab.click("Register")
    expect released(tab) == both_finds[1..] and totals(tab) == ["1 of 2", "1", "1"]
  }
}

test "a bolt doesn't close the finds of the setup that placed it" with test_tabs {
  set_time_limit(120s)
  tab = open_register("SETUP A\n{good_shots}F1 35 120 2.5\nT1 328.1301 90 5")
  make_bolt(tab, 6)
  expect released(tab) == ["F1 unclosed D1 3 3.773 0.758 -0.250"]
}

test "a bolt doesn't widen the reach of the setup that placed it" with test_tabs {
  set_time_limit(120s)
  tab = open_register("{close_shots}F9 90 90 4.9 1.25\nT1 135 90 0.7", list: close_markers)
  make_bolt(tab, 6)
  expect tab.texts(css(".held tbody tr"))
    == ["F9 A It's 4.512 m from its setup's nearest marker, where 1.500 m is allowed 5"]
}

test "a second shot to a bolt can still hold the setup that placed it" with test_tabs {
  set_time_limit(120s)
  tab = open_register("SETUP A\n{good_shots}T1 323.1301 90 5\nF1 35 120 2.5\nT1 328.1301 90 5")
  make_bolt(tab, 5)
  expect tab.texts(css(".held tbody tr")) == ["F1 A Its setup has too much error 6"]
}

test "a bolt that was placed from a bolt vouches in full for a third setup" with test_tabs {
  set_time_limit(120s)
  tab = open_register(
    "SETUP A\n{good_shots}T1 323.1301 90 5\n"
      + "SETUP B\nN 270 90 3\nE 180 90 3\nT1 90 90 1\nT2 0 90 2\n"
      + "SETUP C\nT1 180 90 2\nT2 270 90 1\nN 243.4349 90 4.4721\nF3 216.8699 90 4 1.25"
  )
  make_bolt(tab, 5)
  make_bolt(tab, 10)
  f3: List<Text> = ["F3 unclosed D4 3 3.600 3.800 -0.250"]
  expect released(tab) == f3
  tab.click("Setups")
  summaries = tab.texts(css(".setup small"))
  expect summaries.map(summary => summary.contains(" · 3 markers · ")) == [true, true, true]
  expect verdicts(tab) == ["Accepted", "Accepted", "Accepted"]

  tab.click(css(".setup:nth-child(2) > button"))
  tab.click("Use N on line 7")
  expect verdicts(tab) == ["Accepted", "Too few markers", "Accepted"]
  expect tab.has_text(css(".diagnosis"), "It uses 2 different markers, and needs 3.")
  after = tab.texts(css(".setup small"))
  expect after[0] == summaries[0] and after[2] == summaries[2]
  tab.click("Register")
  expect released(tab) == f3
}

test "the advice can blame a second shot to a setup's own bolt" with test_tabs {
  set_time_limit(120s)
  tab = open_register("SETUP A\n{good_shots}T1 323.1301 90 5\nT1 323.1301 90 5.08\nF1 30 120 2.5")
  make_bolt(tab, 5)
  tab.click("Setups")
  expect verdicts(tab) == ["Too much error"]
  expect tab.texts(css(".setup small")) == ["1 find · 3 markers · worst miss 63.7 mm"]
  expect tab.is_visible("Without T1 on line 6, the other shots agree within 0.0 mm.")

  tab.click("Exclude that shot")
  expect verdicts(tab) == ["Accepted"] and tab.has_text(css(".setup small"), " · 3 markers · ")
  tab.click("Register")
  expect released(tab) == ["F1 unclosed D1 3 3.875 0.917 -0.250"]
}

test "Setups marks a shot to a setup's own bolt, and no other" with test_tabs {
  set_time_limit(120s)
  tab = open_register(both_setups)
  make_bolt(tab, 5)
  tab.click("Setups")
  expect tab.texts(css(".setup small")) == [
    "1 find · 4 markers · worst miss 0.0 mm",
    "1 find · 3 markers · worst miss 0.0 mm · 1 unclosed find",
  ]
  tab.click(css(".setup:first-child > button"))
  expect tab.texts(css(".shots td:has(label)")) == ["E", "S", "W", "T1 own bolt", "N"]
  expect tab.has_text(css(".setup.open"), "a bolt that this setup placed")
  tab.click(css(".setup:last-child > button"))
  expect tab.texts(css(".shots td:has(label)")) == ["N", "E", "T1"]
  expect not tab.has_text(css(".setup.open"), "a bolt that this setup placed")
}

// Makes the first setup's first find a marker.
fn bolted(log: Str) -> Project {
  dig = Project { markers: wall_markers, log }
  dig.with_marker(dig.outcomes()[0].finds[0].offer else panic("it's offered"))
}

// For each shot to T1, whether it's known to be to its setup's own bolt.
fn own_marks(dig: Project) -> List<Bool> {
  dig.outcomes()
    .flat_map(outcome => outcome.check.shots.filter(shot => shot.marker.name == "T1"))
    .map(shot => shot.is_to_own_bolt)
}

const placing_line = "T1 323.1301 90 5"
const shot_twice: Text = "{main_chamber}T1 323.13 90 5\n{passage}"

test "a bolt's origin outlasts a new angle unit, and a placing shot that's only written anew" {
  dig = bolted(shot_twice)
  expect own_marks(Project { ..dig, angle_unit: :gon }) == [true, true, false]
  log = shot_twice.replace(placing_line, `"t1"; 323,13010; 90; 5,0; 0; new bolt`)
  expect own_marks(Project { ..dig, log }) == [true, true, false]
}

test "a bolt's origin is forgotten with its shot, or with the end of its line" {
  dig = bolted(shot_twice)
  log = shot_twice.replace(placing_line, each("", "# {placing_line}", "T2 323.1301 90 5"))
  expect own_marks(Project { ..dig, log }) == [false, false]
  remeasured = shot_twice.replace(placing_line, "T1 323.1301 90 5.001")
  expect own_marks(Project { ..dig, log: remeasured }) == [false, false, false]
  expect own_marks(Project { ..dig, markers: dig.markers.cut_text(" from-shot").0 })
    == [false, false, false]
}

test "a bolt vouches for neither of two setups that have the very shot that placed it" {
  copied = main_chamber.replace("SETUP A", "SETUP C")
  expect own_marks(bolted(main_chamber + passage + copied)) == [true, false, true]
}

// What follows compares digs that have a new bolt with a plain model of who may rely on it.

// Positions are in tenths of a meter. `twin` and `copied` are second names for `a` and `bolt`.
table Pin | east: Int | north: Int | height: Int {
  a       | 0         | 0          | 10
  b       | 3         | 4          | 20
  c       | 0         | 0          | 30
  d       | 0         | 1          | 40
  twin    | 0         | 0          | 10
  bolt    | 10        | 10         | 50
  copied  | 10        | 10         | 50
}

type Tenths = Int where 0 <= it < 40
type Line = pin(Pin, is_excluded: Bool) | find(east: Tenths, north: Tenths) | comment
data Day { is_named_alike: Bool, separator: u8, lines: List<Line> }
type Days = List<Day> where it.size <= 3

// The day that placed the bolt is the only one that isn't turned.
fn log_of(days: [Day], placer: Size) -> Text {
  var log = ""
  for index, day in days {
    turn = if index == placer { 0 } else { 1 + index }
    log.add(if day.is_named_alike { "SETUP Day\n" } else { "SETUP S{index}\n" })
    for at, line in day.lines {
      text: Text = match line {
        :pin(pin, _) => shot_to(pin.name, pin.east, pin.north, pin.height, turn: turn)
        :find(east, north) => shot_to("F{index}-{at}", east, north, -5, turn: turn)
        :comment => "# wet\n"
      }

      log.add(text.replace(" ", [" ", ",", ";", "\t"][day.separator % 4]))
    }
  }

  log
}

fn marker_line(pin: Pin) -> Text {
  "{pin.name} {F64(pin.east) / 10.0} {F64(pin.north) / 10.0} {F64(pin.height) / 10.0}\n"
}

// Places the bolt from a setup that passes, as the page does.
fn with_bolt() -> Project {
  lines = [Pin.a, :b, :c, :bolt].map(pin => Line.pin(pin, false))
  dig = Project {
    markers: [Pin.a, :b, :c, :d, :twin].map(marker_line).join(""),
    log: log_of([Day { is_named_alike: false, separator: 0, lines }], 0),
  }

  var longer = dig.with_marker(dig.outcomes()[0].finds[0].offer else panic("it's offered"))
  longer.markers.add("\n{marker_line(:copied)}")
  longer
}

// The pins that these lines check their day against.
fn relied_on(lines: [Line], is_placer: Bool) -> List<Pin> {
  lines.filter_map(line => {
    :pin(pin, false) = line else return none
    if is_placer and pin is :bolt | :copied { none } else { some(pin) }
  })
}

// Returns the day's verdict, and what becomes of each of its finds.
fn modeled(day: Day, is_placer: Bool) -> (Verdict, List<Text>) {
  pins = relied_on(day.lines, is_placer)
  gaps = pins.flat_map(a => pins.map(b => squared(a.east - b.east, a.north - b.north)))
  spread = gaps.max() else 0
  verdict = if Set.of(pins.map(pin => (pin.east, pin.north, pin.height))).size < 3 {
    Verdict.too_few_markers
  } else if spread < 25 {
    :markers_too_close
  } else {
    :accepted
  }

  var finds = List<Text>()
  for at, line in day.lines {
    :find(east, north) = line else continue
    is_near = pins.any(pin => squared(pin.east - east, pin.north - north) <= 9 * spread)
    if verdict != :accepted or not is_near {
      finds.push("held")
    } else {
      finds.push(
        if relied_on(day.lines[at..], is_placer).is_empty() { "unclosed" } else { "closed" }
      )
    }
  }

  (verdict, finds)
}

// Writes the log, unticks its shots as the page does, and saves and loads the dig.
fn entered(days: [Day], placer: Size) -> Project {
  var dig = Project { ..with_bolt(), log: log_of(days, placer) }
  shots = dig.outcomes().flat_map(outcome => outcome.check.shots)
  for at, line in days.flat_map(day => day.lines.filter(line => line is :pin(_, _))) {
    dig = dig.with_shot_used(shots[at].id, line is :pin(_, false))
  }

  project.from_saved(json.encode(dig)) else panic("it was just saved")
}

test "however the rest of the log is edited, only the other setups rely on a bolt" (
  others: Days,
  own: Day,
  place: u8,
  is_excluded: Bool,
) {
  placer = Int(place) % (others.size + 1)
  drawn = others[..placer] + [own] + others[placer..]

  // These leave the bolt to decide the count, the spread, and then the reach and the closing.
  for pins in [[Pin.a, :b, :twin], [Pin.a, :c, :d], [Pin.a, :b, :c]] {
    opening = pins.map(pin => Line.pin(pin, false))
    ending = [Line.find(5, 5), :find(30, 30), :pin(:bolt, is_excluded)]
    days = drawn.map(day => Day { ..day, lines: opening + day.lines + ending })
    for index, outcome in entered(days, placer).outcomes() {
      finds = outcome.finds.map(find => if not find.is_released() {
        Text("held")
      } else if find.is_unclosed(outcome.check) {
        "unclosed"
      } else {
        "closed"
      })

      expect (outcome.check.verdict, finds) == modeled(days[index], index == placer)
    }
  }
}
