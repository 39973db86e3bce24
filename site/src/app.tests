import json
import test_tabs { css, open_tab }
import ./chamber { good_shots, season_log, wall_markers }
import ./screen { open_chamber, totals, verdicts }

with test_tabs

test "the first visit shows the example, which a new dig clears" {
  set_time_limit(120s)
  tab = open_tab("/")
  expect totals(tab) == ["3 of 5", "57", "31"] and tab.is_visible("This is an example dig.")
  tab.click("Start a new dig")
  expect totals(tab) == ["0 of 0", "0", "0"] and tab.value("Shot log") == ""
}

test "a dig outlasts a reload, and shows in a second tab" {
  set_time_limit(120s)
  tab = open_chamber(good_shots)
  tab.reload()
  expect tab.value("Shot log") == good_shots
  open_tab("/").type("Shot log", good_shots + "F1 30 120 2.5")
  expect totals(tab) == ["1 of 1", "1", "0"]
    and tab.value("Shot log") == good_shots + "F1 30 120 2.5"
}

test "a dig of one's own isn't replaced without asking" {
  set_time_limit(120s)
  tab = open_chamber(good_shots)
  tab.click("Start a new dig")
  tab.click("Cancel")
  expect tab.value("Shot log") == good_shots
  tab.click("Load the example")
  tab.click("Replace")
  expect totals(tab) == ["3 of 5", "57", "31"]
}

test "a saved dig that can't be read is reported" {
  set_time_limit(120s)
  tab = open_tab("/")
  tab.store(:local, "project", `{"grid":{"square_size":0}}`)
  tab.reload()
  expect tab.has_text(css(".alert.danger"), "couldn't be read")
}

// The earlier page wrote this, with N excluded in the second of two identical setups.
const earlier_dig = `{"markers":"N 2 5 1\nE 5 2 1\nS 2 -1 1\nW -1 2 1\n","log":"SETUP A\nE 0 90 3\nS 90 90 3\nW 180 90 3\nN 270 90 3.08\nF1 30 120 2.5\nSETUP A\nE 0 90 3\nS 90 90 3\nW 180 90 3\nN 270 90 3.08\nF2 30 120 2.4","angle_unit":"degrees","limits":{"least_markers":3,"tolerance":10.0},"grid":{"west":0.000,"south":0.000,"datum":0.000,"square_size":1.000,"layer_thickness":0.100,"columns":5,"rows":4,"layers":10},"excluded":[{"setup":{"name":"A","repeat":1},"marker":"N","sight":{"east":-3.080,"north":0.000,"height":0.000},"repeat":0}]}`

test "a dig that the earlier page saved keeps its exclusion through an edit, until it's undone" {
  set_time_limit(120s)
  tab = open_tab("/")
  tab.store(:local, "project", earlier_dig)
  tab.reload()
  tab.click("Setups")
  expect verdicts(tab) == ["Too much error", "Accepted"]
  expect tab.value("Reach") == "3"
  tab.click("Register")
  expect tab.texts(css(".released tbody button")) == ["F2"]

  tab.click("Field notes")
  tab.type("Shot log", "SETUP A\n{good_shots}{tab.value("Shot log")}")
  tab.reload()
  tab.click("Setups")
  expect verdicts(tab) == ["Accepted", "Too much error", "Accepted"]
  tab.click(css(".setup:last-child > button"))
  tab.click("Use N on line 15")
  tab.reload()
  expect totals(tab) == ["1 of 3", "0", "2"]
}

test "every stage fits a phone" {
  set_time_limit(120s)
  tab = open_tab("/")
  tab.resize(390, 800)
  for stage in Stage.all {
    tab.click(stage.label)
    expect not tab.overflows_horizontally(css("html"))
  }
}

test "random use breaks nothing" {
  set_time_limit(240s)
  open_tab("/").run_random_steps(40)
}

test "a season of 60 setups and 4,800 finds is converted and exported" {
  set_time_limit(240s)
  log = season_log(60)
  tab = open_tab("/")
  tab.store(:local, "project", json.encode(Project { markers: wall_markers, log }))
  expect totals(tab) == ["60 of 60", "4,800", "0"]
  tab.click("Register")
  tab.click(css("button.primary"))
  expect tab.downloads()[0].text().lines().size == 4801
}
