import test_tabs { css }
import ./chamber { good_shots }
import ./screen { open_chamber, totals }

with test_tabs

// F1 is at east 3.875, north 0.917 and height -0.25.
const log = good_shots + "F1 30 120 2.5"

test "each field reassigns the finds" {
  set_time_limit(120s)
  tab = open_chamber(log)
  tab.click("Grid")
  for (field, text, place) in [
    ("West edge", "2", "B1 · layer 3"),
    ("South edge", "-0,083", "B2 · layer 3"),
    ("Square size", "0.5", "D3 · layer 3"),
    ("Datum height", "0.25", "D3 · layer 6"),
    ("Layer thickness", "0.25", "D3 · layer 3"),
  ] {
    tab.type(field, text)
    expect tab.attribute(css(".plan .find"), "data-tip") == "F1 · {place}"
  }
}

test "a grid that stops short of a find holds it back" {
  set_time_limit(120s)
  tab = open_chamber(good_shots + "F1 330 120 2.5")
  tab.click("Grid")
  for (field, needed) in [("Columns", 4), ("Rows", 4), ("Layers", 3)] {
    tab.type(field, "{needed - 1}")
    expect tab.is_visible("1 find is outside the grid, and held back.")
    tab.type(field, "{needed}")
    expect totals(tab) == ["1 of 1", "1", "0"]
  }
}

test "a grid that misses every find can be moved to them" {
  set_time_limit(120s)
  tab = open_chamber(log)
  tab.click("Grid")
  tab.type("West edge", "500")
  tab.click("Move the grid to the finds")
  expect tab.value("West edge") == "3.000" and tab.value("Datum height") == "-0.200"
  expect totals(tab) == ["1 of 1", "1", "0"]
}

test "the finds are counted by layer" {
  set_time_limit(120s)
  tab = open_chamber("{log}\nF2 0 90 1 1.2\nF3 0 90 1 1\nF4 0 90 1")
  tab.click("Grid")
  expect tab.texts(css(".tally .bar"))[..4] == ["1", "0", "2", "0"]
  expect tab.texts(css(".tally small"))[2] == "0.200 to 0.300 m down"
  expect not tab.is_visible("Move the grid to the finds")
}
