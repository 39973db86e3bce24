import test_tabs { css }
import ./chamber { femur, good_shots, skull }
import ./screen { center_of, open_chamber }

with test_tabs

// F1 is at east 3.875, north 0.917 and height -0.25, in D1. F2 is at 1.5, 2 and -0.5, in B3. The
// grid's 5 m by 4 m are drawn 672 units wide, and its 1 m of layers 168 high.
const log = good_shots + "F1 30 120 2.5\nF2 180 90 0.5 1.5"

test "a find is drawn at its height, from either side" {
  set_time_limit(120s)
  tab = open_chamber(log)
  expect center_of(tab, ".profile [data-tip^=F1]") == "582.8 52"
  expect tab.texts(css(".band")) == ["A", "B", "C", "D", "E"]
    and tab.is_visible("Heights drawn ×1.25")
  expect tab.attribute(css(".layer", text: "Layer 3"), "y") == "52"
  expect tab.texts(css(".level"))[2] == "-0.200"
  tab.click("Looking west")
  expect center_of(tab, ".profile [data-tip^=F1]") == "216.06 52"
  expect tab.texts(css(".band")) == ["1", "2", "3", "4"] and tab.is_visible("Heights drawn ×1")
}

test "a slice shows only its own finds" {
  set_time_limit(120s)
  tab = open_chamber(log)
  tab.type("Slice", "3")
  expect center_of(tab, ".profile .find") == "263.6 94"
  tab.click("Looking west")
  expect tab.count(css(".profile .find")) == 2
  tab.type("Slice", "D")
  expect center_of(tab, ".profile .find") == "216.06 52"
}

test "a find's points are drawn whole, in the slice of its own square alone" {
  set_time_limit(120s)
  tab = open_chamber(good_shots + femur)
  expect tab.attribute(css(".profile .outline"), "d") == "M438.32 35.2 L481.33 85.6"
  tab.click("Looking west")
  tab.type("Slice", "C")
  expect tab.attribute(css(".profile .outline"), "d") == "M297.2 35.2 L256.88 85.6"
  expect center_of(tab, ".profile .find") == "277.04 60.4"
  tab.type("Slice", "D")
  expect tab.count(css(".profile :is(.outline, .find)")) == 0
  tab.type("Slice", "C")
  tab.type("Shot log", good_shots + skull)
  expect tab.attribute(css(".profile .outline"), "d") == "M448.4 52 L498.8 57.04 L532.4 52 Z"
}
