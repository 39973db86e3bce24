// The page stays quick at the size of a whole season.
import json
import test_tabs { css, open_tab }
import ./bolt_steps { both_setups, make_bolt, old_markers }
import ./chamber { good_shots, one_station, season_log, wall_markers }
import ./field_log
import ./grid { Grid }
import ./markers
import ./project { Project }
import ./register
import ./screen { totals }

test "a season's worth of any one kind of line is converted in good time" {
  (line, setups, released, held) = each(
    ("SETUP A", 4801, 0, 0),
    ("SETUP A?", 4801, 0, 0),
    ("F? 30 120 2.5", 1, 4800, 0),
    ("F1 30 120 2.5", 1, 0, 4800),
    ("F1(1) 30 120 2.5", 1, 0, 1),
    ("F?(1) 30 120 2.5", 1, 0, 4800),
    ("F?(1) 30 120 2.5\nF?(2) 30 120 2.4", 1, 4800, 0),
    ("N 270 90 3", 1, 0, 0),
    ("N 270 90", 1, 0, 0),
  )

  log = good_shots + List.filled_by(4800, index => line.replace("?", "{index}")).join("\n")
  outcomes = Project { markers: wall_markers, log }.outcomes()
  expect outcomes.size == setups and register.entries(outcomes, Grid {}).size == released
  expect register.held(outcomes, Grid {}).size == held
}

test "a season of finds that have 99 points each is converted in good time" {
  lines =
    List.filled_by(49 * 99, at => "F{at % 49}({99 - at / 49}) {at % 360} 90 1.{at} 1.5 bit {at}")
  entries = register.entries(
    Project { markers: wall_markers, log: good_shots + lines.join("\n") }.outcomes(),
    Grid {},
  )
  expect entries.map(entry => entry.points.size) == List.filled(49, 99)
  expect register.points_to_csv(entries).lines().size == 49 * 99 + 1
}

// Some instruments put the station in the first column, which makes every line a heading.
test "a season of headings with one name is read in good time" {
  log = "STN 1,F1,30,120,2.5\n".repeat(4800)
  setups = field_log.read(log, :degrees, markers.read("M4,2,5,1"))
  expect setups.size == 4800 and setups[4799].id.label() == "1 (4800)"
  expect field_log.read(log, :degrees, one_station).map(setup => setup.problems.size) == [4800]
}

test "a season of 60 setups and 4,800 finds is converted and exported" with test_tabs {
  set_time_limit(240s)
  log = season_log(60)
  tab = open_tab("/")
  tab.store(:local, "project", json.encode(Project { markers: wall_markers, log }))
  expect totals(tab) == ["60 of 60", "4,800", "0"]
  tab.click("Register")
  tab.click(css("button.primary"))
  expect tab.downloads()[0].text().lines().size == 4801
}

test "a bolt is added to a season of 4,800 finds that could all be markers" with test_tabs {
  set_time_limit(240s)
  finds = List.filled_by(4800, at => "G{at} {at % 360} 90 1.{at}")
  log = "{both_setups}SETUP C\n{good_shots}{finds.join("\n")}"
  tab = open_tab("/")
  tab.store(:local, "project", json.encode(Project { markers: old_markers, log }))
  tab.click("Register")
  expect totals(tab) == ["2 of 3", "1", "4,803"]
  make_bolt(tab, 5)
  expect totals(tab) == ["3 of 3", "2", "4,800"]
}
