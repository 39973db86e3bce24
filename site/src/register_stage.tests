import csv
import test_tabs { BrowserTab, css, open_tab }
import ./chamber { bad_shot, femur, good_shots, skull, tiny, upright }
import ./screen { open_chamber, retype_log }

with test_tabs

const log = "SETUP A\n{good_shots}F1 30 120 2.5 0 rib\nF2 0 90 1 1.3\nSETUP B\n{good_shots}{bad_shot}F3 0 120 2.5"

test "every find is in one table or the other" {
  set_time_limit(120s)
  tab = open_chamber(log)
  tab.click("Register")
  expect tab.texts(css(".released tbody tr"))
    == ["F1 unclosed rib D1 3 3.875 0.917 -0.250", "F2 edge unclosed D3 4 3.000 2.000 -0.300"]
  expect tab.texts(css(".held tbody tr")) == ["F3 B Its setup has too much error 12"]
  expect tab.is_visible("1 find is held back, and won't be exported.")
  tab.click("F2")
  expect tab.is_visible("Square D3, layer 4")
}

test "the export has every released find, whatever is searched for, and no held one" {
  set_time_limit(120s)
  tab = open_chamber(log)
  tab.click("Register")
  tab.type(css("section:has(.released) input[type=search]"), "rib")
  tab.click("Export 2 finds as CSV")
  [file] = tab.downloads() else panic("there's one download")
  expect file.name == "find-register.csv"
  expect csv.rows(file.text(), ',').map(row => row[..3].join(" "))
    == ["find square layer", "F1 D1 3", "F2 D3 4"]
}

test "the second export has the released finds' points, whatever is searched for" {
  set_time_limit(120s)
  tab = open_chamber("SETUP A\n{good_shots}{femur}F2 30 120 2.5\nF3(1) 30 120 2.4")
  tab.click("Register")
  tab.type(css("section:has(.released) input[type=search]"), "femur")
  tab.click("Export 3 points for GIS")
  [file] = tab.downloads() else panic("there's one download")
  expect file.name == "find-points.csv"
  expect csv.rows(file.text(), ',').map(row => row[..3].join(" "))
    == ["find point east_m", "F1 1 2.800", "F1 2 3.120", "F2 1 3.875"]
}

test "an empty register can't be exported" {
  set_time_limit(120s)
  tab = open_chamber("")
  tab.click("Register")
  expect tab.is_disabled("Export 0 finds as CSV")
    and tab.is_disabled("Export 0 points for GIS")
    and tab.is_visible("No finds have been released yet.")
}

fn exported_marks(tab: BrowserTab) -> List<Text> {
  tab.click("Export 2 finds as CSV")
  file = tab.downloads().last() else panic("it was just downloaded")
  csv.rows(file.text(), ',').map(row => "{row[0]} {row[12]}")
}

test "a find is unclosed unless a used marker shot follows it in its own setup" {
  set_time_limit(120s)
  tab = open_chamber(
    "SETUP A\n{good_shots}F1 30 120 2.5\nN 270 90 3\nF2 30 120 2.4\nSETUP B\n{good_shots}"
  )
  tab.click("Register")
  expect tab.texts(css(".released tbody tr"))
    == ["F1 D1 3 3.875 0.917 -0.250", "F2 edge unclosed D1 3 3.800 0.961 -0.200"]
  expect exported_marks(tab) == ["find unclosed", "F1 no", "F2 yes"]
  tab.click("Setups")
  expect tab.texts(css(".setup small")) == [
    "2 finds · 4 markers · worst miss 0.0 mm · 1 unclosed find",
    "0 finds · 3 markers · worst miss 0.0 mm",
  ]

  tab.click(css(".setup:first-child > button"))
  tab.click("Use N on line 6")
  expect tab.texts(css(".setup small"))[0]
    == "2 finds · 3 markers · worst miss 0.0 mm · 2 unclosed finds"
  tab.click("Register")
  expect exported_marks(tab) == ["find unclosed", "F1 yes", "F2 yes"]
}

test "a find of several points is listed once, with its marks, and says how it lies when it's chosen" {
  set_time_limit(120s)
  tab = open_chamber("SETUP A\n{good_shots}{femur}{upright}{tiny}F7(1) 30 120 2\nF7(2) 270 90 3")
  expect tab.has_text(css(".shot-log"), "number them in brackets from 1, as F12(1) and F12(2)")
  tab.click("Register")
  expect tab.texts(css(".released tbody tr")) == [
    "F1 edge spans unclosed femur C2 4 2.960 1.280 -0.300",
    "F3 unclosed D1 3 3.600 0.800 -0.235",
    "F4 unclosed D1 3 3.600 0.800 -0.219",
  ]
  expect tab.texts(css(".held tbody tr"))
    == ["F7 A Point 2 lands on marker N, so its name may be mistyped 11"]
  for (find, lie) in [
    ("F1", "Length 0.500 m, bearing 126.9°, plunge 36.9°"),
    ("F3", "Length 0.051 m, no bearing, plunge 90.0°"),
    ("F4", "Length 0.019 m, too short for a bearing or plunge"),
  ] {
    tab.click(find)
    expect tab.is_visible(lie)
  }

  retype_log(tab, "SETUP A\n{good_shots}{skull}")
  tab.click("Setups")
  expect tab.texts(css(".setup small"))
    == ["2 finds · 4 markers · worst miss 0.0 mm · 1 unclosed find"]
}

fn is_on_phone_screen(tab: BrowserTab, target: Str) -> Bool {
  box = tab.bounding_box(target)
  box.y >= 0.0 and box.y + box.height <= 800.0
}

test "on a phone, the drawings are one tap from either table" {
  set_time_limit(120s)
  tab = open_tab("/")
  tab.resize(390, 800)
  tab.click("Register")
  expect is_on_phone_screen(tab, "See the drawings")
  tab.click("F184")
  expect is_on_phone_screen(tab, "See the drawings")
  tab.click("See why")
  expect is_on_phone_screen(tab, "See the drawings") and not is_on_phone_screen(tab, css(".plan"))
  tab.click("See the drawings")
  for part in [".plan", ".profile", ".chosen-find"] { expect is_on_phone_screen(tab, css(part)) }

  tab.resize(1440, 900)
  expect not tab.is_visible("See the drawings")
}
