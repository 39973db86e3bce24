import test_tabs { BrowserTab, css, open_tab }
import ./chamber { bad_shot, close_markers, close_shots, far_finds, good_shots, wall_markers }
import ./screen { open_chamber, retype_log, totals, verdicts }

with test_tabs

fn open_setups(log: Str) -> BrowserTab {
  tab = open_chamber(log)
  tab.click("Setups")
  tab
}

test "the first held setup opens, with each shot's miss" {
  set_time_limit(120s)
  tab = open_setups("SETUP A\n{good_shots}SETUP B\n{good_shots}{bad_shot}F1 30 120 2.5")
  expect tab.texts(css(".setup small"))
    == ["0 finds · 3 markers · worst miss 0.0 mm", "1 find · 4 markers · worst miss 60.0 mm"]
  expect tab.texts(css(".shots tr:has(input)")) == [
    "E 6 20.0 0.0 -20.0 0.0",
    "S 7 20.0 0.0 -20.0 0.0",
    "W 8 20.0 0.0 -20.0 0.0",
    "N 9 60.0 0.0 60.0 0.0",
  ]
  expect tab.is_visible("Without N on line 9, the other shots agree within 0.0 mm.")
}

test "an exclusion releases only its own setup, is saved, and can be undone" {
  set_time_limit(120s)
  setup = "SETUP A\n{good_shots}{bad_shot}"
  tab = open_setups("{setup}F1 30 120 2.5\n{setup}F2 30 120 2.5")
  tab.click("Exclude that shot")
  expect verdicts(tab) == ["Accepted", "Too much error"] and not tab.is_checked("Use N on line 5")
  expect tab.has_text(
    css(".station-note"),
    "E 2.000, N 2.000, H 1.000, with its zero on a bearing of 90.00°",
  )
  tab.reload()
  expect totals(tab) == ["1 of 2", "1", "1"]
  tab.click("Setups")
  tab.click(css(".setup:first-child > button"))
  tab.click("Use N on line 5")
  expect totals(tab) == ["0 of 2", "0", "2"]
}

test "a box excludes its own shot, and not an identical one in this setup or its twin" {
  set_time_limit(120s)
  setup = "SETUP A\n{good_shots}{bad_shot}{bad_shot}"
  tab = open_setups("{setup}F1 30 120 2.5\n{setup}F2 30 120 2.5")
  tab.click(css(".setup:last-child > button"))
  tab.click("Use N on line 13")
  expect tab.is_checked("Use N on line 12") and not tab.is_checked("Use N on line 13")
  expect verdicts(tab) == ["Too much error", "Too much error"]
  tab.click("Use N on line 12")
  expect verdicts(tab) == ["Too much error", "Accepted"]
}

test "two tabs that work on different setups keep each other's exclusions" {
  set_time_limit(120s)
  first = open_setups("SETUP A\n{good_shots}{bad_shot}SETUP B\n{good_shots}{bad_shot}")
  second = open_tab("/")
  second.click("Setups")
  second.click(css(".setup:last-child > button"))
  first.click("Exclude that shot")
  second.click("Use N on line 10")
  expect verdicts(first) == ["Accepted", "Accepted"]
  first.click("Use N on line 5")
  expect verdicts(second) == ["Too much error", "Accepted"]
}

test "excluding too many shots holds a setup, unless fewer markers are needed" {
  set_time_limit(120s)
  tab = open_setups(good_shots + bad_shot)
  tab.click("Use N on line 4")
  tab.click("Use E on line 1")
  expect tab.has_text(css(".diagnosis"), "It uses 2 different markers, and needs 3.")
  tab.type("Markers needed", "2")
  expect verdicts(tab) == ["Accepted"]
}

test "a limit that isn't allowed leaves the last one in force, and says so" {
  set_time_limit(120s)
  tab = open_setups(good_shots + bad_shot)
  tab.type("Largest miss allowed", "60")
  expect verdicts(tab) == ["Accepted"] and tab.value("Largest miss allowed") == "60"
  tab.type("Largest miss allowed", "")
  tab.type("Markers needed", "1")
  expect tab.texts(css(".number-field small")) == [
    "Enter a whole number, 2 or more. Still using 3.",
    "Enter 0.1 or more, to one decimal. Still using 60.0.",
  ]
}

test "no exclusion is offered when the instrument may have moved" {
  set_time_limit(120s)
  tab = open_setups(good_shots + "F1 30 120 2.5\nE 1 90 3")
  expect tab.has_text(css(".diagnosis"), "between lines 3 and 5")
  expect not tab.is_visible("Exclude that shot")
}

test "each other kind of held setup says why, and releases nothing" {
  set_time_limit(120s)
  tab = open_chamber("")
  tab.type("Wall markers", wall_markers + "Above 5 2 4\nBelow 5 2 -2\nPin 1 2")
  for (shots, why) in [
    (good_shots + "N 270 90\n", "can't be read. The distance is missing."),
    (good_shots + "Pin 180 90 1\n", "The marker list has a mistake in the line for Pin."),
    ("E 0 90 3\nAbove 0 90 3 -3\nBelow 0 90 3 3\n", "all within 0.5 m of each other"),
    (good_shots + "S 270 90 3\n", "It lands on N, so it may just have the wrong name."),
    ("E 0 90 3\nS 90 90 3\n" + bad_shot, "No single exclusion would make it pass."),
  ] {
    retype_log(tab, shots + "F1 30 120 2.5")
    tab.click("Setups")
    expect tab.has_text(css(".diagnosis"), why) and totals(tab) == ["0 of 1", "0", "1"]
  }
}

test "east, north and height aren't mixed up" {
  set_time_limit(120s)

  // The instrument is at east 5, north -1. The last shot lands 80 mm west of S, and 20 mm below.
  tab = open_setups("E 0 90 3\nS 270 90 3\nW 296.565051 90 6.708204\nS 270 90 3.08 0.02")
  tab.click("Exclude that shot")
  expect tab.texts(css(".shots tr:has(.excluded)")) == ["S 4 82.5 -80.0 0.0 -20.0"]
  expect tab.has_text(css(".station-note"), "E 5.000, N -1.000, H 1.000")
  ends = ["x1", "y1", "x2", "y2"].map(end => tab.attribute(css(".sight.excluded"), end) else "")
  expect ends == ["620", "470", "400", "470"]
}

const bad_day = "SETUP A\n{good_shots}{bad_shot}F1 30 120 2.5\n"
const earlier_day = "SETUP A\n{good_shots}N 270 90 3\nF2 30 120 2.4\n"

test "a shot stays excluded when a setup of the same name is pasted above it" {
  set_time_limit(120s)
  tab = open_setups(bad_day)
  expect verdicts(tab) == ["Too much error"]
  tab.click("Use N on line 5")
  retype_log(tab, earlier_day + bad_day)
  tab.click("Setups")
  expect verdicts(tab) == ["Accepted", "Accepted"]
  tab.click(css(".setup:first-child > button"))
  expect tab.is_checked("Use N on line 5")
  tab.click(css(".setup:last-child > button"))
  expect not tab.is_checked("Use N on line 11")
  tab.click("Register")
  expect tab.texts(css(".released tbody tr"))
    == ["F2 edge unclosed D1 3 3.800 0.961 -0.200", "F1 unclosed D1 3 3.875 0.917 -0.250"]
}

test "a shot stays excluded when a setup of the same name is deleted above it" {
  set_time_limit(120s)
  tab = open_setups(earlier_day + bad_day)
  tab.click("Use N on line 11")
  retype_log(tab, bad_day)
  tab.click("Setups")
  tab.click(css(".setup > button"))
  expect totals(tab) == ["1 of 1", "1", "0"] and not tab.is_checked("Use N on line 5")
}

test "a find beyond the reach is held until the reach is raised" {
  set_time_limit(120s)
  tab = open_chamber(close_shots + far_finds)
  tab.type("Wall markers", close_markers)
  tab.click("Register")
  expect tab.texts(css(".released tbody tr")) == ["F1 unclosed A2 3 0.500 1.500 -0.250"]
  expect tab.texts(css(".held tbody tr"))
    == ["F2 A It's 1.502 m from its setup's nearest marker, where 1.500 m is allowed 6"]

  tab.click("Setups")
  expect verdicts(tab) == ["Accepted"] and tab.value("Reach") == "3"

  // Like every setting, it takes effect key by key, so 2.5 is typed by way of 2.
  for (refused, in_force) in [("0", 3), ("2.5", 2), ("101", 10)] {
    tab.type("Reach", refused)
    expect tab.texts(css(".number-field small"))
      == ["Enter a whole number from 1 to 100. Still using {in_force}."]
  }

  tab.type("Reach", "4")
  tab.reload()
  tab.click("Register")
  expect tab.texts(css(".released tbody tr"))
    == ["F1 unclosed A2 3 0.500 1.500 -0.250", "F2 unclosed A2 3 0.502 1.498 -0.250"]
}

test "excluding a distant marker's shot shortens the reach" {
  set_time_limit(120s)
  tab = open_chamber("{close_shots}{far_finds}D 90 90 4")
  tab.type("Wall markers", "{close_markers}D 4 2 1")
  expect totals(tab) == ["1 of 1", "2", "0"]
  tab.click("Setups")
  tab.click(css(".setup > button"))
  tab.click("Use D on line 7")
  tab.click("Register")
  expect totals(tab) == ["1 of 1", "1", "1"] and tab.texts(css(".released tbody button")) == ["F1"]
}
