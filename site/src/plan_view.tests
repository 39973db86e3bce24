import test_tabs { css }
import ./chamber { bad_shot, femur, good_shots, skull }
import ./screen { center_of, open_chamber }

with test_tabs

// The markers span 6 m each way around east 2, north 2. So that point is drawn at 400, 250, and a
// meter is 440 / 6 units long.

test "finds, markers, stations and labels are drawn where they are" {
  set_time_limit(120s)
  tab = open_chamber("SETUP A\n{good_shots}F1 30 120 2.5\nF2 180 90 2.4\nSETUP B\nF3 0 120 2.5")
  expect tab.count(css(".plan .find")) == 1 and center_of(tab, ".plan .find") == "537.5 329.42"
  expect center_of(tab, ".plan .stray") == "224 250"
  expect tab.attribute(css(".station"), "transform") == "translate(400 250) scale(1)"
  expect tab.attribute(css(".marker", text: "N"), "transform") == "translate(400 30) scale(1)"
  expect tab.attribute(css(".plan .column", text: "D"), "x")?.to_float()?.round() == 510.0
  expect tab.attribute(css(".row-number", text: "1"), "y")?.to_float()?.round() == 360.0
}

test "a chosen find is described, until it's no longer released" {
  set_time_limit(120s)
  tab = open_chamber("SETUP A\n{good_shots}F1 30 120 2.5 0 rib")
  tab.click(css(".plan .find"))
  expect tab.texts(css(".chosen-find > *"))
    == ["F1 rib", "Square D1, layer 3", "E 3.875, N 0.917, H -0.250, from A"]
  expect center_of(tab, ".plan .chosen") == "537.5 329.42"
  tab.type("Wall markers", "")
  expect tab.count(css(".chosen")) == 0
    and tab.is_visible("Finds appear here once they're released.")
}

test "the open setup shows its lines of sight" {
  set_time_limit(120s)
  tab = open_chamber(good_shots + bad_shot)
  tab.click("Setups")
  expect tab.count(css(".sight.missed")) == 4
  tab.click("Exclude that shot")
  expect tab.count(css(".sight.missed")) == 1
    and tab.attribute(css(".sight.excluded"), "y2") == "30"
}

test "the open setup's finds stand out from the others" {
  set_time_limit(120s)
  tab = open_chamber(
    "SETUP A\n{good_shots}F1 30 120 2.5\nSETUP B\n{good_shots}{bad_shot}F2 0 120 2.5"
  )
  tab.click("Setups")
  expect tab.count(css(".faded")) == 0
  tab.click("Exclude that shot")
  expect tab.attribute(css(".plan .faded"), "data-tip") == "F1 · D1 · layer 3"
}

test "two points are drawn as a line, and more as a closed outline in point order" {
  set_time_limit(120s)
  tab = open_chamber(good_shots + femur)
  expect tab.attribute(css(".plan .outline"), "d") == "M458.67 294 L482.13 311.6"
  expect center_of(tab, ".plan .find") == "470.4 302.8"
  tab.type("Shot log", "{good_shots}{skull}F7(1) 30 120 2\nF7(3) 30 120 2.2")
  expect tab.count(css(".plan .outline")) == 1 and tab.count(css(".plan .find")) == 2
  expect tab.attribute(css(".plan .outline"), "d") == "M429.33 228 L458.67 206 L444 191.33 Z"
}
