import test_tabs { css, open_tab }
import ./chamber { good_shots }
import ./screen { open_chamber, totals }

with test_tabs

test "the first visit shows the example, which a new dig clears" {
  set_time_limit(120s)
  tab = open_tab("/")
  expect totals(tab) == ["3 of 5", "57", "31"] and tab.is_visible("This is an example dig.")
  tab.click("Start a new dig")
  expect totals(tab) == ["0 of 0", "0", "0"] and tab.value("Shot log") == ""
}

test "a dig outlasts a reload, and shows in a second tab" {
  set_time_limit(120s)
  tab = open_chamber(good_shots)
  tab.reload()
  expect tab.value("Shot log") == good_shots
  open_tab("/").type("Shot log", good_shots + "F1 30 120 2.5")
  expect totals(tab) == ["1 of 1", "1", "0"]
    and tab.value("Shot log") == good_shots + "F1 30 120 2.5"
}

test "a dig of one's own isn't replaced without asking" {
  set_time_limit(120s)
  tab = open_chamber(good_shots)
  tab.click("Start a new dig")
  tab.click("Cancel")
  expect tab.value("Shot log") == good_shots
  tab.click("Load the example")
  tab.click("Replace")
  expect totals(tab) == ["3 of 5", "57", "31"]
}

test "a saved dig that can't be read is reported" {
  set_time_limit(120s)
  tab = open_tab("/")
  tab.store(:local, "project", `{"grid":{"square_size":0}}`)
  tab.reload()
  expect tab.has_text(css(".alert.danger"), "couldn't be read")
}

test "every stage fits a phone" {
  set_time_limit(120s)
  tab = open_tab("/")
  tab.resize(390, 800)
  for stage in Stage.all {
    tab.click(stage.label)
    expect not tab.overflows_horizontally(css("html"))
  }
}

test "random use breaks nothing" {
  set_time_limit(240s)
  open_tab("/").run_random_steps(40)
}
