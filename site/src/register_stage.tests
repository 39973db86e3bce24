import csv
import test_tabs { css }
import ./chamber { bad_shot, good_shots }
import ./screen { open_chamber }

with test_tabs

const log = "SETUP A\n{good_shots}F1 30 120 2.5 0 rib\nF2 0 90 1 1.3\nSETUP B\n{good_shots}{bad_shot}F3 0 120 2.5"

test "every find is in one table or the other" {
  set_time_limit(120s)
  tab = open_chamber(log)
  tab.click("Register")
  expect tab.texts(css(".released tbody tr"))
    == ["F1 rib D1 3 3.875 0.917 -0.250", "F2 edge D3 4 3.000 2.000 -0.300"]
  expect tab.texts(css(".held tbody tr")) == ["F3 B Its setup has too much error 12"]
  expect tab.is_visible("1 find is held back, and won't be exported.")
  tab.click("F2")
  expect tab.is_visible("Square D3, layer 4")
}

test "the export has every released find, whatever is searched for, and no held one" {
  set_time_limit(120s)
  tab = open_chamber(log)
  tab.click("Register")
  tab.type(css("section:has(.released) input[type=search]"), "rib")
  tab.click("Export 2 finds as CSV")
  [file] = tab.downloads() else panic("there's one download")
  expect file.name == "find-register.csv"
  expect csv.rows(file.text(), ',').map(row => row[..3].join(" "))
    == ["find square layer", "F1 D1 3", "F2 D3 4"]
}

test "an empty register can't be exported" {
  set_time_limit(120s)
  tab = open_chamber("")
  tab.click("Register")
  expect tab.is_disabled("Export 0 finds as CSV")
    and tab.is_visible("No finds have been released yet.")
}
